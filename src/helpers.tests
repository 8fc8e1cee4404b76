// What the tests share: dates and times as a plan writes them, a sample crew, and trying a plan.
import ./calendar { ClockTime, Day, Minute }
import ./crews { Crew }
import ./entries { Mistake }
import ./plan_file
import ./plans { Plan }
import ./trip_sizes { TripSizes }

pub fn day(text: Str) -> Day {
  calendar.parse_day(text) else panic("the test's date is valid")
}

pub fn clock(text: Str) -> ClockTime {
  calendar.parse_clock(text) else panic("the test's time is valid")
}

// Reads a date and a time, such as "2027-01-04 09:30".
pub fn minute(text: Str) -> Minute { calendar.minute_of(day(text[..10]), clock(text[11..])) }

// Two weeks on and three off, on days and then on nights.
pub fn drillers() -> Crew {
  Crew {
    name: "Drillers",
    sizes: TripSizes(20),
    first_day: day("2027-01-04"),
    days_on: 14,
    days_off: 21,
    arrives: clock("09:30"),
    leaves: clock("15:00"),
    shifts: [:day, :night],
  }
}

pub type Outcome = accepted(Plan) | refused(Mistake)

pub fn outcome_of(text: Str) -> Outcome {
  plan = plan_file.parse(text) catch mistake {
    expect mistake.message != ""
    return :refused(mistake)
  }

  :accepted(plan)
}

pub fn Outcome.is_accepted(self) -> Bool { self is :accepted(_) }

pub fn Outcome.describe(self) -> Text {
  match self {
    :accepted(_) => "accepted"
    :refused(mistake) => "{mistake.line else 0}: {mistake.message}"
  }
}
