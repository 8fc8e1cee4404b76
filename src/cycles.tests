import ./calendar { Days }
import ./crews { Shifts }
import ./helpers { day, drillers, minute }

fn crew(days_on: Days, days_off: Days, shifts: Shifts = [:day]) -> Crew {
  Crew { ..drillers(), days_on, days_off, shifts }
}

expect combined_days([]).decimal() == "1"
expect combined_days([crew(14, 21), crew(14, 14), crew(21, 21)]).decimal() == "420"

test "alternating shifts lengthen a cycle, and writing them out twice doesn't" {
  expect combined_days([crew(14, 21, [:day, :night])]).decimal() == "70"
  expect combined_days([crew(14, 21, [:day, :night, :day])]).decimal() == "105"
  expect combined_days([crew(14, 21, [:night, :night])]).decimal() == "35"
  expect combined_days([crew(14, 21, [:day, :night, :day, :night])]).decimal() == "70"
}

test "a cycle that's too long for an Int is still exact" {
  primes = [2, 3, 5, 7, 11, 13, 17, 19, 23, 29, 31, 37, 41, 43, 47, 53, 59]
  expect combined_days(primes.map(prime => crew(1, prime - 1))).decimal()
    == "1922760350154212639070"
}

test "a whole cycle is counted from the day that the last crew starts" {
  late = Crew { ..crew(1, 4), first_day: day("2027-03-01") }
  expect whole_cycle([crew(1, 1), late], day("2027-01-01"))?.last == day("2027-03-10")
  expect whole_cycle([crew(1, 1), late], day("2027-04-01"))?.last == day("2027-04-10")
}

test "a whole cycle may end with the calendar, but no later" {
  expect whole_cycle([crew(1, 1)], day("9999-12-30"))?.last == last_day
  expect whole_cycle([crew(1, 1)], day("9999-12-31")) is none
}

test "a crew that finishes is left out of the cycle, which starts on the next day" {
  finishing = Crew { ..crew(1, 4), finish: minute("2027-03-01 00:00") }
  expect whole_cycle([crew(1, 1), finishing], day("2027-01-01"))?.last == day("2027-03-03")
  expect whole_cycle([finishing], day("2027-01-01"))?.last == day("2027-03-02")
}

test "a finish on the calendar's last day leaves no room for a cycle" {
  expect whole_cycle([Crew { ..crew(1, 1), finish: minute("9999-12-31 09:30") }], last_day) is none
}

test "the cycle starts after a change's first trip is home, even if the size stays the same" {
  var changed = crew(2, 2)
  changed.sizes.change(3, each(20, 21))
  expect whole_cycle([changed], day("2027-01-01"))?.last == day("2027-01-22")
}
