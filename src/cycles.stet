// How the crews' cycles combine, and when they peak together.
import big { Nat }
import ./calendar { Day, Span, is_rising, last_day }
import ./crews { Crew }
import ./galley { Meal }
import ./plans { Plan }

// The days after which every crew is back on the same day of its rotation, and the same shift.
// A dozen unequal cycles can make this too large for an Int.
pub fn combined_days(crews: [Crew]) -> Nat {
  claim result.value() > 0
  claim every crew in crews { result.value() % crew.cycle_days() == 0 }

  var days = Nat.from_u64(1)
  for crew in crews { days = least_common_multiple(days, crew.cycle_days()) }
  days
}

fn least_common_multiple(large: Nat, small: Int) -> Nat {
  require small > 0
  claim if large.value() > 0 { result.value() > 0 and result.value() % large.value() == 0 }
  claim result.value() % small == 0

  division = large.div_rem(Nat.from_u64(u64(small))) else panic("the divisor is positive")
  remainder = division.remainder.to_u64() else panic("a remainder is less than its divisor")
  large.mul(Nat.from_u64(u64(small / small.gcd(Int(remainder)))))
}

// The dates from `first` until all the crews have been through one combined cycle together, after
// which they only repeat themselves. It's none if the calendar ends sooner.
pub fn whole_cycle(crews: [Crew], first: Day) -> Span? {
  var all_started = first
  for crew in crews { all_started = max(all_started, crew.first_day) }
  days = try combined_days(crews).to_u64()
  if days > u64(last_day - all_started + 1) { return none }
  Span { first, last: all_started + Int(days) - 1 }
}

// The largest meal in some dates, and the days that have one so large.
pub data Peak { diners: Int, days: List<Day> }

pub fn peak(plan: Plan, dates: Span) -> Peak {
  // No meal is larger, and a day is listed exactly when one of its meals is as large.
  claim every day: Day {
    if dates.first <= day <= dates.last {
      every meal in Meal.all { plan.diners(day, meal) <= result.diners }
    }
  }

  claim every day: Day {
    result.days.has(day)
      == (dates.first <= day <= dates.last
        and any meal in Meal.all { plan.diners(day, meal) == result.diners })
  }

  claim result.days.size > 0 and is_rising(result.days)

  var best = Peak { diners: 0, days: [] }
  for day in dates.first..dates.last + 1 {
    diners = largest_meal(plan, day)
    if diners > best.diners { best = Peak { diners, days: [] } }
    if diners == best.diners { best.days.push(day) }
  }

  best
}

fn largest_meal(plan: Plan, day: Day) -> Int {
  claim every meal in Meal.all { plan.diners(day, meal) <= result }
  claim any meal in Meal.all { plan.diners(day, meal) == result }

  var largest = 0
  for meal in Meal.all { largest = max(largest, plan.diners(day, meal)) }
  largest
}
