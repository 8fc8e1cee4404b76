// How the crews' cycles combine, and when they peak together.
import big { Nat }
import ./calendar { Day, Span, is_rising, last_day }
import ./crews { Crew, only_cycles_repeat }
import ./galley { Meal }
import ./multiples { Exactly, least_common_multiple }
import ./plans { Plan }

// The days after which every crew is back on the same day of its rotation, and the same shift.
// A dozen unequal cycles can make this too large for an Int.
pub fn combined_days(crews: [Crew]) -> Nat {
  claim result.value() > 0
  claim every crew in crews { result.value() % crew.cycle_days() == 0 }

  // It divides any other time that's a whole number of each crew's cycles.
  claim every other: Exactly {
    if other.value >= 0 and every crew in crews { other.value % crew.cycle_days() == 0 } {
      other.value % result.value() == 0
    }
  }

  var days = Nat.from_u64(1)
  for done, crew in crews {
    invariant days.value() > 0
    invariant every other: Exactly {
      if other.value >= 0 and every i in 0..done { other.value % crews[i].cycle_days() == 0 } {
        other.value % days.value() == 0
      }
    }

    days = least_common_multiple(days, crew.cycle_days())
  }

  days
}

// The crews never settle into repeating themselves in less than the combined cycle.
pub proof fn no_shorter_cycle(crews: [Crew], since: Int, days: Exactly) {
  require days.value > 0 and every crew in crews { crew.repeats_after(days.value, since) }
  claim combined_days(crews).value() <= days.value

  prove every crew in crews { days.value % crew.cycle_days() == 0 } by {
    only_cycles_repeat(crew, since, days.value)
  }

  prove days.value % combined_days(crews).value() == 0
}

// The dates from `first` until all the crews have been through one combined cycle together, after
// which they only repeat themselves. It's none if the calendar ends sooner.
pub fn whole_cycle(crews: [Crew], first: Day) -> Span? {
  var all_started = first
  for crew in crews { all_started = max(all_started, crew.first_day) }
  days = try combined_days(crews).to_u64()
  if days > u64(last_day - all_started + 1) { return none }
  Span { first, last: all_started + Int(days) - 1 }
}

// The largest meal in some dates, and the days that have one so large.
pub data Peak { diners: Int, days: List<Day> }

pub fn peak(plan: Plan, dates: Span) -> Peak {
  // No meal is larger, and a day is listed exactly when one of its meals is as large.
  claim every day: Day {
    if dates.first <= day <= dates.last {
      every meal in Meal.all { plan.diners(day, meal) <= result.diners }
    }
  }

  claim every day: Day {
    result.days.has(day)
      == (dates.first <= day <= dates.last
        and any meal in Meal.all { plan.diners(day, meal) == result.diners })
  }

  claim result.days.size > 0 and is_rising(result.days)

  var best = Peak { diners: 0, days: [] }
  for day in dates.first..dates.last + 1 {
    diners = largest_meal(plan, day)
    if diners > best.diners { best = Peak { diners, days: [] } }
    if diners == best.diners { best.days.push(day) }
  }

  best
}

fn largest_meal(plan: Plan, day: Day) -> Int {
  claim every meal in Meal.all { plan.diners(day, meal) <= result }
  claim any meal in Meal.all { plan.diners(day, meal) == result }

  var largest = 0
  for meal in Meal.all { largest = max(largest, plan.diners(day, meal)) }
  largest
}
