// The least common multiple, and why it's the least.
import big { Nat }

// A number of any size, since `every n: Int` only covers 64 bits.
pub spec data Exactly { value: Int }

pub fn least_common_multiple(large: Nat, small: Int) -> Nat {
  require small > 0
  claim if large.value() > 0 { result.value() > 0 and result.value() % large.value() == 0 }
  claim result.value() % small == 0

  // It divides every other common multiple.
  claim every other: Exactly {
    if large.value() > 0
        and other.value >= 0
        and other.value % large.value() == 0
        and other.value % small == 0 {
      other.value % result.value() == 0
    }
  } by {
    divides_common_multiple(large.value(), small, small.gcd(large.value() % small), other.value)
  }

  division = large.div_rem(Nat.from_u64(u64(small))) else panic("the divisor is positive")
  remainder = division.remainder.to_u64() else panic("a remainder is less than its divisor")
  large.mul(Nat.from_u64(u64(small / small.gcd(Int(remainder)))))
}

spec fn euclid(a: Int, b: Int) -> Int {
  require a > 0 and b >= 0
  claim 0 < result <= a and a % result == 0 and b % result == 0
  decreases b

  if b == 0 { a } else { euclid(b, a % b) }
}

// What divides `a * times` and `b * times` also divides their greatest common divisor's multiple.
proof fn divides_gcd_times(a: Int, b: Int, times: Int, divisor: Int) {
  require a > 0 and b >= 0 and times >= 0 and divisor > 0
  require (a * times) % divisor == 0 and (b * times) % divisor == 0
  claim (euclid(a, b) * times) % divisor == 0
  decreases b

  if b > 0 {
    // Each of Euclid's remainders is the difference of two multiples of the divisor.
    prove (a % b) * times == a * times - (a / b) * (b * times)
    divides_gcd_times(b, a % b, times, divisor)
  }
}

proof fn divides_common_multiple(large: Int, small: Int, gcd: Int, multiple: Int) {
  require large > 0 and small > 0 and gcd > 0 and multiple >= 0
  require small % gcd == 0 and gcd % euclid(small, large % small) == 0
  require multiple % large == 0 and multiple % small == 0
  claim small / gcd > 0 and multiple % (large * (small / gcd)) == 0

  times = multiple / large
  rest = large % small
  prove multiple == large * times
  prove rest * times == (multiple / small - large / small * times) * small
  divides_gcd_times(small, rest, times, small)
  common = euclid(small, rest)
  factor = gcd / common * (common * times / small)
  prove gcd * times == factor * small
  prove times == factor * (small / gcd)
  prove multiple == factor * (large * (small / gcd))
}
