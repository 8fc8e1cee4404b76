// Reads the `crew` and `visitors` lines.
import ../calendar { minute_of }
import ../crews { Crew, Shift, Shifts, Trip, Visitors }
import ../entries { Entry }
import ../trip_sizes { TripSizes }
import ./flight_lines { Flights, flight_time, read_booking, read_due_time }
import ./size_lines { SizeLines, apply_size_lines }

pub fn read_crew(entry: Entry, flights: Flights, size_lines: SizeLines) -> Crew {
  claim if succeeds { result.keeps_to(flights.values()) }

  details = entry.details(["people", "on", "off", "arrive", "leave", "shifts", "finish"])
  (first_day, arrives) = read_booking(entry, details.required("arrive"), flights)
  homeward = details.optional("leave")
  finish = details.optional("finish").map(text => read_due_time(entry, text, flights))
  if finish is some(due) and due <= minute_of(first_day, arrives) {
    fail entry.mistake("a crew has to finish after it arrives")
  }

  var crew = Crew {
    name: entry.required_name(),
    sizes: TripSizes(entry.people(details.required("people"))),
    first_day,
    days_on: entry.days(details.required("on")),
    days_off: entry.days(details.required("off")),
    arrives,
    leaves: if homeward is some(name) { flight_time(entry, name, flights) } else { arrives },
    shifts: read_shifts(entry, details.optional("shifts") else "day"),
    finish,
  }

  apply_size_lines(edit crew, size_lines)
  crew
}

fn read_shifts(entry: Entry, text: Str) -> Shifts {
  var shifts = List<Shift>()
  for word in text.words() { shifts.push(entry.shift(word)) }
  if shifts.is_empty() { fail entry.expected("day or night", text) }
  shifts
}

pub fn read_visitors(entry: Entry, flights: Flights) -> Visitors {
  claim if succeeds { result.trip.keeps_to(flights.values()) }

  details = entry.details(["people", "arrive", "leave", "shift"])
  trip = Trip {
    arrival: read_due_time(entry, details.required("arrive"), flights),
    departure: read_due_time(entry, details.required("leave"), flights),
    shift: entry.shift(details.optional("shift") else "day"),
  }

  if trip.departure <= trip.arrival {
    fail entry.mistake("visitors have to leave after they arrive")
  }

  Visitors { name: entry.required_name(), people: entry.people(details.required("people")), trip }
}
