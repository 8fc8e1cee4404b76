// Dates and times on the platform's own clock, on which every day has 24 hours.
import time

pub const minutes_per_day = 1440
pub const days_in_calendar = 3_652_425  // These are the years 0000 to 9999.
pub const last_day = 2_932_896          // This is 9999-12-31.

// A date, as the number of days since 1970-01-01.
pub type Day = time.DayNumber

// A length of time that fits in the calendar.
pub type Days = Int where 1 <= it <= days_in_calendar

// A time of day, as the number of minutes since midnight.
pub type ClockTime = Int where 0 <= it < minutes_per_day

// A date and a time, as the number of minutes since 1970-01-01 began.
pub type Minute = Int

pub fn minute_of(day: Int, clock: ClockTime) -> Minute {
  claim result == day * 24 * 60 + clock

  day * minutes_per_day + clock
}

pub fn day_of(at: Minute) -> Day { at.floor_div(minutes_per_day) }

// This may be past the end of the calendar.
pub fn day_after(at: Minute) -> Int { at.floor_div(minutes_per_day) + 1 }

pub fn parse_day(text: Str) -> Day? { time.Date.parse(text).map(date => date.day_number()) }

// Reads HH:MM.
pub fn parse_clock(text: Str) -> ClockTime? {
  if text.size != 5 { return none }
  parsed = try time.TimeOfDay.parse(text)
  parsed.hour * 60 + parsed.minute
}

// One or more consecutive dates.
pub data Span { first: Day, last: Day } where first <= last

// Returns none if the dates would run off the end of the calendar.
pub fn Span.starting(first: Day, length: Days) -> Span? {
  Span { first, last: try Day.of(first + length - 1) }
}

// Whether these are in order, with none of them twice.
pub spec fn is_rising(days: [Day]) -> Bool {
  every later in 0..days.size {
    every earlier in 0..later { days[earlier] < days[later] }
  }
}

const weekdays: [Str; 7] = ["Mon", "Tue", "Wed", "Thu", "Fri", "Sat", "Sun"]

pub fn day_text(day: Day) -> Text {
  date = time.Date.from_day_number(day)
  "{weekdays[date.weekday() - 1]} {date}"
}

pub fn Span.describe(self) -> Text {
  if @first == @last { day_text(@first) } else { "{day_text(@first)} to {day_text(@last)}" }
}

pub fn clock_text(clock: ClockTime) -> Text {
  "{(clock / 60).zero_pad(2)}:{(clock % 60).zero_pad(2)}"
}

pub fn minute_text(at: Minute) -> Text {
  "{day_text(day_of(at))} {clock_text(at.floor_mod(minutes_per_day))}"
}
