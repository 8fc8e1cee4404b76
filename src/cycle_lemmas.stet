// What follows from the combined cycle, for the galley.
part of cycles

// The crews with no `finish` never settle into repeating themselves in less than the combined
// cycle.
pub proof fn no_shorter_cycle(crews: [Crew], since: Int, days: Exactly) {
  require days.value > 0 and every crew in crews {
    crew.finish is not none or crew.repeats_after(days.value, since)
  }

  claim combined_days(crews).value() <= days.value

  prove every crew in crews {
    crew.finish is not none or days.value % crew.cycle_length() == 0
  } by {
    if crew.finish is none { only_cycles_repeat(crew, since, days.value) }
  }
}

// Once every crew is steady, each meal is the same after any number of combined cycles.
pub proof fn diners_repeat(plan: Plan, day: Int, days: Int, meal: Meal) {
  require days >= 0 and days % combined_days(plan.crews).value() == 0
  require every crew in plan.crews { crew.steady_day() <= day }
  claim plan.scheduled_diners(day + days, meal) == plan.scheduled_diners(day, meal)

  served = day * 24 * 60 + plan.galley.meal_times[Int(meal)]
  prove every crew in plan.crews {
    crew.scheduled_people(served + days * 24 * 60) == crew.scheduled_people(served)
      and (crew.scheduled_people(served) == 0
        or crew.scheduled_shift(served + days * 24 * 60) == crew.scheduled_shift(served))
  } by {
    if crew.finish is none { schedule_repeats(crew, served, days) }
  }
}

// However far ahead one looks, the crews alone never make a meal that's larger than the peak.
pub proof fn peak_is_never_beaten(plan: Plan, first: Day, day: Day, meal: Meal) {
  require day >= first
  require combined_days(plan.crews) returns _  // It does if `peak` does, which calls it.
  claim plan.scheduled_diners(day, meal) <= peak(plan, first).diners

  found = peak(plan, first)
  prove Meal.all.has(meal)
  if day > found.searched.last {
    // The same day of the cycle was searched.
    length = combined_days(plan.crews).value()
    start = found.searched.last + 1 - length
    earlier = start + (day - start) % length
    diners_repeat(plan, earlier, day - earlier, meal)
  }
}
