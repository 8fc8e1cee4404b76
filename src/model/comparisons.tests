// Compares the program with the slow model, on generated plans.
import random
import ../calendar { Span }
import ../cycles
import ../galley { Meal }
import ../helpers { outcome_of }
import ../meal_counts { MealCounts }
import ../plan_file
import ./worlds { Few, Grounding, Group, World, days_compared, due_hour, new_year }
import ./writing { date_text, delay_line, flight_lines, grounded_line, group_lines, plan_text }

test "the counts and the second sittings match the model's" (world: World) {
  plan = plan_file.parse(plan_text(world))
  counted = MealCounts(plan)
  var crowded = List<Int>()
  for offset, counts in world.counts(days_compared) {
    expect Meal.all.map(meal => counted.diners(new_year + offset, meal)) == counts
    if counts.any(count => count > world.seats) { crowded.push(new_year + offset) }
  }

  dates = Span { first: new_year, last: new_year + days_compared - 1 }
  expect counted.second_sitting_days(dates).map(day => Int(day)) == crowded
}

// Few of those worlds hold a crew aboard through a trip that it misses. Here most flights are days
// late, and the rotations are short.
test "crews that are held aboard through missed trips have the model's shifts and sizes" (
  groups: [Group; 2],
  seed: u64,
) {
  crews = groups.map(group => Group {
    ..group,
    is_visiting: false,
    first: group.first % 2 + 1,
    on: group.on % 2 + 1,
    off: group.off % 2 + 1,
  })

  var text = "seats: 1\n{flight_lines}{group_lines(crews[0], 0)}{group_lines(crews[1], 1)}"
  var late = Map<Int, Int>(), rng = random.new(seed)
  for due in 0..14 * 24 by 6 {
    if rng.below(3) == 0 { continue }
    late[due] = 6 * (1 + rng.below(40))
    text += delay_line(due, late[due])
  }

  plan = plan_file.parse(text)
  for name, crew in crews {
    as_flown = plan.crews[name].without_missed_trips(plan.delays)
    for hour, entry in crew.diary(late, days_compared) {
      at = (new_year * 24 + hour) * 60
      aboard = plan.crews[name].presence(plan.delays, at)
      expect aboard.map(here => (Int(here.shift), Int(here.people))) == entry
      expect as_flown.presence(plan.delays, at) == aboard
    }
  }
}

test "one more change or away is refused exactly when the model has no room for it" (
  group: Group,
  people: Few,
) {
  crew = Group { ..group, is_visiting: false, away: [none; 3] }
  rest = "seats: 1\n{flight_lines}{group_lines(crew, 0)}"
  for date in 1..=31 {
    coming = crew.stays(date + 8).filter(stay => stay.outward >= due_hour(date, 0))
    can_change = not coming.is_empty() and not crew.entered_changes().has(date)
    can_be_away = coming.any(stay => stay.outward / 24 + 1 == date and stay.people >= people)
    expect outcome_of("change {date_text(date)} 0: people {people}\n{rest}").is_accepted()
      == can_change
    expect outcome_of("away {date_text(date)} 0: people {people}\n{rest}").is_accepted()
      == can_be_away
  }
}

test "grounded lines are refused exactly when one starts during another, and that one is named" (
  slots: [Grounding?; 4],
) {
  fogs = slots.filter_map(slot => slot)

  // Each starts during its own spell.
  is_wrong = fogs.map(fog => fogs.count(other => fog.starts_during(other)) > 1)
  match outcome_of("{fogs.map(fog => grounded_line(fog)).join("")}seats: 1\n{flight_lines}") {
    :accepted(_) => expect not is_wrong.has(true)
    :refused(mistake) => expect mistake.line is some(line) and is_wrong[line - 1]
  }
}

test "the combined cycle is the first time that every crew repeats itself" (world: World) {
  expect cycles.combined_days(plan_file.parse(plan_text(world)).crews).decimal()
    == "{world.combined_cycle()}"
}

test "the peak is the model's, and no later cycle beats it" (world: World) {
  plan = plan_file.parse(plan_text(world))
  peak = cycles.peak(plan, new_year)
  expect not peak.is_cut_short

  searched = peak.searched.last - new_year + 1
  largest =
    world.rotations().counts(2 * searched + 40).map(counts => counts.max() else panic("four meals"))
  expect peak.diners == largest.max()

  var days = List<Int>()
  for offset in 0..searched {
    if largest[offset] == peak.diners { days.push(new_year + offset) }
  }

  expect peak.days.map(day => Int(day)) == days
}
