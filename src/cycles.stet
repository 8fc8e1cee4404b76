// How the crews' cycles combine.
import big { Nat }
import ./crews { Crew }

// The days after which every crew is back on the same day of its rotation, and the same shift.
// A dozen unequal cycles can make this too large for an Int.
pub fn combined_days(crews: [Crew]) -> Nat {
  var days = Nat.from_u64(1)
  for crew in crews { days = least_common_multiple(days, crew.cycle_days()) }
  days
}

fn least_common_multiple(large: Nat, small: Int) -> Nat {
  require small > 0

  division = large.div_rem(Nat.from_u64(u64(small))) else panic("the divisor is positive")
  remainder = division.remainder.to_u64() else panic("a remainder is less than its divisor")
  large.mul(Nat.from_u64(u64(small / small.gcd(Int(remainder)))))
}
