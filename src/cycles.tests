import ./calendar { Days }
import ./crews { Shifts }
import ./helpers { drillers }

fn crew(days_on: Days, days_off: Days, shifts: Shifts = [:day]) -> Crew {
  Crew { ..drillers(), days_on, days_off, shifts }
}

expect combined_days([]).decimal() == "1"
expect combined_days([crew(14, 21), crew(14, 14), crew(21, 21)]).decimal() == "420"

test "alternating shifts lengthen a cycle, and writing them out twice doesn't" {
  expect combined_days([crew(14, 21, [:day, :night])]).decimal() == "70"
  expect combined_days([crew(14, 21, [:day, :night, :day])]).decimal() == "105"
  expect combined_days([crew(14, 21, [:night, :night])]).decimal() == "35"
  expect combined_days([crew(14, 21, [:day, :night, :day, :night])]).decimal() == "70"
}

test "a cycle that's too long for an Int is still exact" {
  primes = [2, 3, 5, 7, 11, 13, 17, 19, 23, 29, 31, 37, 41, 43, 47, 53, 59]
  expect combined_days(primes.map(prime => crew(1, prime - 1))).decimal()
    == "1922760350154212639070"
}
