// The sections of the report, as the galley manager reads them.
import unicode
import ./calendar { Day, Span, clock_text, day_text }
import ./cycles
import ./galley { Galley, Meal }
import ./meal_counts { MealCounts }
import ./plans { Plan }
import ./date_runs { Run, add_day, days_in, list_runs }

const peak_lines_shown = 10

pub fn meal_table(counts: MealCounts, dates: Span) -> Text {
  "Meal counts (* is more than the {counts.galley.seats.with_noun("seat")})\n"
    + unicode.format_table(count_rows(counts, dates), [:left, :right, :right, :right, :right])
}

fn count_rows(counts: MealCounts, dates: Span) -> List<List<Text>> {
  // Two rows of headings give each column's meal and its time, and then each date has one row.
  spec columns = counts.galley.meals_in_order()
  claim result.size == 2 + (dates.last - dates.first + 1)
  claim result[0].size == 5 and result[1].size == 5
  claim every column, meal in columns {
    result[0][column + 1] == meal.name
      and result[1][column + 1] == clock_text(counts.galley.time_of(meal))
  }

  claim every day: Day {
    if dates.first <= day <= dates.last {
      result[2 + day - dates.first] == count_row(counts, columns, day)
    }
  }

  meals = counts.galley.meals_in_order()
  var rows: List<List<Text>> = [["Date"], [""]]
  for meal in meals {
    rows[0].push(meal.name)
    rows[1].push(clock_text(counts.galley.time_of(meal)))
  }

  for day in dates.first..dates.last + 1 { rows.push(count_row(counts, meals, day)) }
  rows
}

fn count_row(counts: MealCounts, meals: [Meal], day: Day) -> List<Text> {
  // Each cell is its meal's count, with a star exactly when that exceeds the seats.
  claim result.size == 1 + meals.size and result[0] == day_text(day)
  claim every column, meal in meals {
    diners = counts.diners(day, meal)
    result[column + 1] == if diners > counts.galley.seats { "*{diners}" } else { "{diners}" }
  }

  var row: List<Text> = [day_text(day)]
  for meal in meals {
    diners = counts.diners(day, meal)
    row.push(if counts.galley.sittings(diners) > 1 { "*{diners}" } else { "{diners}" })
  }

  row
}

pub fn combined_cycle(plan: Plan) -> Text {
  if plan.crews.is_empty() { return "Combined cycle: none, since there are no crews\n" }
  finishing = plan.crews.count(crew => crew.finish is not none)
  if finishing == plan.crews.size { return "Combined cycle: none, since every crew finishes\n" }
  days = cycles.combined_days(plan.crews).decimal().with_commas()
  left_out = if finishing > 0 { ", without the crews that finish" } else { "" }
  "Combined cycle: {days} days{left_out}\n"
}

pub fn second_sittings(counts: MealCounts, dates: Span) -> Text {
  "Second sittings, {dates.describe()}\n" + list_runs(crowded_runs(counts, dates))
}

fn crowded_runs(counts: MealCounts, dates: Span) -> List<Run> {
  // The lines stand for just the dates that need a second sitting, each with its own meals.
  claim days_in(result) == counts.second_sitting_days(dates)
  claim every run in result {
    every day: Day {
      if run.has(day) { run.note == crowded_meals(counts, day) }
    }
  }

  var runs = List<Run>()
  for day in counts.second_sitting_days(dates) {
    add_day(edit runs, day, crowded_meals(counts, day))
  }

  runs
}

fn crowded_meals(counts: MealCounts, day: Day) -> Text { crowded_notes(counts, day).join(", ") }

fn crowded_notes(counts: MealCounts, day: Day) -> List<Text> {
  // Just the meals that exceed the seats are named, each with its own count.
  spec crowded =
    counts.galley.meals_in_order().filter(meal => counts.diners(day, meal) > counts.galley.seats)
  claim result.size == crowded.size
  claim every i, meal in crowded {
    result[i] == crowded_note(counts.galley, meal, counts.diners(day, meal))
  }

  var notes = List<Text>()
  for meal in counts.galley.meals_in_order() {
    diners = counts.diners(day, meal)
    if counts.galley.sittings(diners) > 1 { notes.push(crowded_note(counts.galley, meal, diners)) }
  }

  notes
}

fn crowded_note(galley: Galley, meal: Meal, diners: Int) -> Text {
  // The sittings are given whenever two wouldn't seat everyone.
  claim result
    == if diners > 2 * galley.seats {
      "{meal.name} {diners} ({galley.sittings(diners)} sittings)"
    } else {
      "{meal.name} {diners}"
    }

  sittings = galley.sittings(diners)
  if sittings > 2 { "{meal.name} {diners} ({sittings} sittings)" } else { "{meal.name} {diners}" }
}

pub fn cycle_peak(plan: Plan, first: Day) -> Text {
  peak = cycles.peak(plan, first)
  var text = "Peak of the cycles, {peak.searched.describe()}\n"
  if peak.is_cut_short {
    text += "  The calendar ends before the combined cycle does.\n"
  }

  if peak.diners == 0 { return text + "  None\n" }

  sittings = plan.galley.sittings(peak.diners)
  text += "  {peak.diners.with_noun("diner")} in {sittings.with_noun("sitting")}, "
  text += "with no visitors or delays, on {peak.days.size.with_noun("date")}:\n"
  text + list_peak_days(plan, peak)
}

fn list_peak_days(plan: Plan, peak: cycles.Peak) -> Text {
  lines = peak_lines(plan, peak)
  left_out = peak.days[lines.days_shown..]
  text = list_runs(lines.runs)
  next = left_out.first() else return text
  text + "  and {left_out.size.with_commas()} more, from {day_text(next)}\n"
}

data PeakLines { runs: List<Run>, days_shown: Int }

fn peak_lines(plan: Plan, peak: cycles.Peak) -> PeakLines {
  // The lines stand for the peak's first days, each with its own meals.
  claim 0 <= result.days_shown <= peak.days.size
  claim days_in(result.runs) == peak.days[..result.days_shown]
  claim every run in result.runs {
    every day: Day {
      if run.has(day) { run.note == peak_note(plan, day, peak.diners) }
    }
  }

  // Days are only left out once there are ten lines.
  claim result.runs.size <= 10
  claim result.days_shown == peak.days.size or result.runs.size == 10

  var runs = List<Run>()
  for listed, day in peak.days {
    invariant runs.size <= peak_lines_shown and days_in(runs) == peak.days[..listed]
    invariant every run in runs {
      every earlier: Day {
        if run.has(earlier) { run.note == peak_note(plan, earlier, peak.diners) }
      }
    }

    add_day(edit runs, day, peak_note(plan, day, peak.diners))
    if runs.size > peak_lines_shown {
      runs.truncate(peak_lines_shown)
      return PeakLines { runs, days_shown: listed }
    }
  }

  PeakLines { runs, days_shown: peak.days.size }
}

fn peak_note(plan: Plan, day: Day, diners: Int) -> Text {
  peak_meals(plan, day, diners).map(meal => meal.name).join(", ")
}

fn peak_meals(plan: Plan, day: Day, diners: Int) -> List<Meal> {
  // A meal is named exactly when the crews alone make it that large.
  claim every meal in Meal.all {
    result.has(meal) == (plan.scheduled_diners(day, meal) == diners)
  }

  plan.galley.meals_in_order().filter(meal => plan.rotation_diners(day, meal) == diners)
}
