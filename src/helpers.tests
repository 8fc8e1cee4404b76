// Lets the tests write dates and times as a plan does.
import ./calendar { ClockTime, Day, Minute }

pub fn day(text: Str) -> Day {
  calendar.parse_day(text) else panic("the test's date is valid")
}

pub fn clock(text: Str) -> ClockTime {
  calendar.parse_clock(text) else panic("the test's time is valid")
}

// Reads a date and a time, such as "2027-01-04 09:30".
pub fn minute(text: Str) -> Minute { calendar.minute_of(day(text[..10]), clock(text[11..])) }
