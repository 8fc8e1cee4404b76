// How the crews' cycles combine, and when they peak together.
part cycle_lemmas

import big { Nat }
import ./calendar { Day, Span, is_rising, last_day }
import ./crews { Crew, only_cycles_repeat, schedule_repeats }
import ./galley { Meal }
import ./multiples { Exactly, least_common_multiple }
import ./plans { Plan }

// The days after which every crew with no `finish` is back on the same day of its rotation, and the
// same shift. A dozen unequal cycles can make this too large for an Int.
pub fn combined_days(crews: [Crew]) -> Nat {
  claim result.value() > 0
  claim every crew in crews {
    crew.finish is not none or result.value() % crew.cycle_length() == 0
  }

  // It divides any other time that's a whole number of each crew's cycles.
  claim every other: Exactly {
    if other.value >= 0 and every crew in crews {
      crew.finish is not none or other.value % crew.cycle_length() == 0
    } {
      other.value % result.value() == 0
    }
  }

  var days = Nat.from_u64(1)
  for crew in crews {
    if crew.finish is none { days = least_common_multiple(days, crew.cycle_days()) }
  }

  days
}

// The dates from `first` until all the crews are steady and have been through one combined cycle,
// after which they only repeat themselves. It's none if the calendar ends sooner.
fn whole_cycle(crews: [Crew], first: Day) -> Span? {
  spec length = combined_days(crews).value()
  claim if result is some(dates) {
    dates.first == first and is_latest_start(crews, first, dates.last + 1 - length)
  } else {
    first + length - 1 > last_day or any crew in crews { crew.steady_day() + length - 1 > last_day }
  }

  var all_steady: Int = first
  for crew in crews { all_steady = max(all_steady, crew.steady_from()) }
  days = try combined_days(crews).to_u64()
  if all_steady > last_day or days > u64(last_day - all_steady + 1) { return none }
  Span { first, last: all_steady + Int(days) - 1 }
}

// Whether `day` is the first on which every crew is steady, from `first` on.
spec fn is_latest_start(crews: [Crew], first: Int, day: Int) -> Bool {
  first <= day
    and every crew in crews { crew.steady_day() <= day }
    and (day == first or any crew in crews { crew.steady_day() == day })
}

pub data Peak {
  searched: Span,
  is_cut_short: Bool,  // The calendar ends before the combined cycle does.
  diners: Int,
  days: List<Day>,
}

// The largest meal that the crews alone make from `first` on, and the days that have one so large.
pub fn peak(plan: Plan, first: Day) -> Peak {
  // The search covers a whole cycle, or else the rest of the calendar.
  claim result.is_cut_short == (whole_cycle(plan.crews, first) is none)
  claim result.searched == (whole_cycle(plan.crews, first) else Span { first, last: last_day })

  // No meal in it is larger, and a day is listed exactly when one of its meals is as large.
  claim every day: Day {
    if first <= day <= result.searched.last {
      every meal in Meal.all { plan.scheduled_diners(day, meal) <= result.diners }
    }
  }

  claim every day: Day {
    result.days.has(day)
      == (first <= day <= result.searched.last
        and any meal in Meal.all { plan.scheduled_diners(day, meal) == result.diners })
  }

  claim result.days.size > 0 and is_rising(result.days)

  cycle = whole_cycle(plan.crews, first)
  searched = cycle else Span { first, last: last_day }
  var diners = 0, days = List<Day>()
  for day in first..searched.last + 1 {
    // No meal so far is larger.
    invariant every earlier: Day {
      if first <= earlier < day {
        every meal in Meal.all { plan.scheduled_diners(earlier, meal) <= diners }
      }
    }

    largest = largest_meal(plan, day)
    if largest > diners {
      diners = largest
      days.clear()
    }

    if largest == diners { days.push(day) }
  }

  Peak { searched, is_cut_short: cycle is none, diners, days }
}

fn largest_meal(plan: Plan, day: Day) -> Int {
  claim every meal in Meal.all { plan.scheduled_diners(day, meal) <= result }
  claim any meal in Meal.all { plan.scheduled_diners(day, meal) == result }

  var largest = 0
  for meal in Meal.all { largest = max(largest, plan.rotation_diners(day, meal)) }
  largest
}
