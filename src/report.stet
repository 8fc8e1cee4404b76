// The sections of the report, as the galley manager reads them.
import unicode
import ./calendar { Span, clock_text, day_text }
import ./plans { Plan }

pub fn meal_counts(plan: Plan, dates: Span) -> Text {
  galley = plan.galley
  meals = galley.meals_in_order()
  var rows: List<List<Text>> = [["Date"], [""]]
  for meal in meals {
    rows[0].push(meal.name)
    rows[1].push(clock_text(galley.time_of(meal)))
  }

  for day in dates.first..=dates.last {
    var row: List<Text> = [day_text(day)]
    for meal in meals {
      diners = plan.diners(day, meal)
      row.push(if galley.sittings(diners) > 1 { "*{diners}" } else { "{diners}" })
    }

    rows.push(row)
  }

  "Meal counts (* is more than the {galley.seats.with_noun("seat")})\n"
    + unicode.format_table(rows, [:left, :right, :right, :right, :right])
}
