// Reads the `flight` lines, and the flights that other lines name.
import unicode
import ../calendar { ClockTime, Day, Minute, minute_of }
import ../delays { is_flight_due }
import ../entries { Entry }

// The time at which each helicopter is due every day, by its name in lower case.
pub type Flights = Map<Text, ClockTime>

pub fn read_flights(lines: [Entry]) -> Flights {
  var flights = Flights()
  for entry in lines {
    if entry.kind != "flight" { continue }
    if entry.name.contains(",") { fail entry.mistake("a flight's name can't have a comma") }
    due = entry.clock(entry.value)

    // Delays are kept by their due times, so one of these couldn't be late without the other.
    if flights.values().has(due) {
      fail entry.mistake("another flight is due at the same minute")
    }

    flights[unicode.name_key(entry.required_name())] = due
  }

  flights
}

pub fn flight_time(entry: Entry, name: Str, flights: Flights) -> ClockTime {
  claim if succeeds { flights.values().has(result) }

  flights.get(unicode.name_key(name)) else fail entry.mistake("no flight is named '{name}'")
}

// Reads a date and a flight, such as `2027-01-04 morning`.
pub fn read_booking(entry: Entry, text: Str, flights: Flights) -> (Day, ClockTime) {
  (date, some(name)) = text.cut(' ') else fail entry.expected("a date and a flight's name", text)
  (entry.day(date), flight_time(entry, name, flights))
}

pub fn read_due_time(entry: Entry, text: Str, flights: Flights) -> Minute {
  claim if succeeds { is_flight_due(flights.values(), result) }

  (day, clock) = read_booking(entry, text, flights)
  minute_of(day, clock)
}
