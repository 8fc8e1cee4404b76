// Reads the text of a plan. README.md describes its lines.
import unicode
import ./calendar { Day, Minute, day_of, day_text, last_day, minute_of, minute_text }
import ./crews { Crew, Shift, Shifts, Trip, Visitors }
import ./delays { Spell, are_apart }
import ./entries { Entry }
import ./galley { Galley }
import ./lines/flight_lines { Flights, flight_time, read_booking, read_due_time, read_flights }
import ./lines/galley_lines { read_seats, set_meal_time, set_waking_hours }
import ./plans { Plan }
import ./trip_sizes { People, TripSizes }

const max_days_grounded = 30  // Any more is taken for a typing mistake.

// A `change` or an `away` line.
data SizeLine { entry: Entry, is_away: Bool, day: Day, people: People }

// Each crew's lines in the order that they apply, by its name in lower case.
type SizeLines = Map<Text, List<SizeLine>>

pub fn parse(text: Str) -> Plan {
  // What's claimed of `read_plan` holds for all of the text's entries.
  claim if succeeds {
    entries.split(text) returns lines and read_plan(lines) returns plan and result == plan
  }

  read_plan(entries.split(text))
}

fn read_plan(lines: [Entry]) -> Plan {
  // A plan is only accepted if each of its lines is of a known kind.
  claim if succeeds {
    every entry in lines {
      entry.kind is "seats" | "flight" | "meal" | "awake" | "crew" | "change" | "away" | "visitors"
        | "delay" | "grounded"
    }
  }

  // There's one group for each line of crews or visitors, and nobody else.
  claim if succeeds {
    result.crews.size == lines.count(entry => entry.kind == "crew")
      and result.visitors.size == lines.count(entry => entry.kind == "visitors")
  }

  // No flight is late unless a line says so.
  claim if succeeds {
    result.delays.own.size == lines.count(entry => entry.kind == "delay")
      and every due in result.delays.own { has_delay_line(lines, read_flights(lines), due) }
  }

  claim if succeeds {
    read_spells(lines, read_flights(lines)) returns spells
      and result.delays.spells == spells
      and result.delays.is_grounded(read_flights(lines).values())
  }

  // Everyone travels by the plan's flights, so nobody gets around a `grounded` line.
  claim if succeeds { result.keeps_to(read_flights(lines).values()) }

  // No crew, visit or delay is left out.
  claim if succeeds {
    every entry in lines {
      is_in_plan(entry, read_flights(lines), read_size_lines(lines), result)
    }
  }

  refuse_repeats(lines)
  flights = read_flights(lines)
  size_lines = read_size_lines(lines)
  var plan = Plan { galley: Galley { seats: read_seats(lines) } }
  for done, entry in lines {
    invariant every earlier in lines[..done] { is_in_plan(earlier, flights, size_lines, plan) }
    invariant every due in plan.delays.own { has_delay_line(lines, flights, due) }
    invariant plan.keeps_to(flights.values())

    match entry.kind {
      "seats" | "flight" | "change" | "away" => {}  // These were read first.
      "meal" => set_meal_time(edit plan.galley, entry)
      "awake" => set_waking_hours(edit plan.galley, entry)
      "crew" => plan.crews.push(read_crew(entry, flights, size_lines))
      "visitors" => plan.visitors.push(read_visitors(entry, flights))
      "delay" => {
        late = read_delay(entry, flights)
        plan.delays.add(late.due, late.flies)
      }
      "grounded" => {}  // These are read last.
      else => fail entry.expected(
        "seats, meal, awake, flight, crew, change, away, visitors, delay or grounded",
        entry.kind,
      )
    }
  }

  plan.delays.ground(read_spells(lines, flights), flights.values())
  plan
}

// Whether the plan has this line's crew or visitors, or has its flight as late as it says.
spec fn is_in_plan(entry: Entry, flights: Flights, size_lines: SizeLines, plan: Plan) -> Bool {
  match entry.kind {
    "crew" => read_crew(entry, flights, size_lines) returns crew and plan.crews.has(crew)
    "visitors" => read_visitors(entry, flights) returns party and plan.visitors.has(party)
    "delay" =>
      read_delay(entry, flights) returns late and plan.delays.flown.get(late.due) == late.flies
    else => true
  }
}

spec fn has_delay_line(lines: [Entry], flights: Flights, due: Minute) -> Bool {
  any entry in lines {
    entry.kind == "delay" and read_delay(entry, flights) returns late and late.due == due
  }
}

// A repeated line would count its people twice, or quietly replace the earlier one.
fn refuse_repeats(lines: [Entry]) {
  var first_lines = Map<Text, Int>()
  for entry in lines {
    heading = "{entry.kind} {entry.name}"
    first = first_lines.get_or_insert(unicode.name_key(heading), entry.line)
    if first != entry.line {
      fail entry.mistake("'{heading.trim()}' is already on line {first}")
    }
  }
}

fn read_shifts(entry: Entry, text: Str) -> Shifts {
  var shifts = List<Shift>()
  for word in text.words() { shifts.push(entry.shift(word)) }
  if shifts.is_empty() { fail entry.expected("day or night", text) }
  shifts
}

fn read_crew(entry: Entry, flights: Flights, size_lines: SizeLines) -> Crew {
  claim if succeeds { result.keeps_to(flights.values()) }

  details = entry.details(["people", "on", "off", "arrive", "leave", "shifts", "finish"])
  (first_day, arrives) = read_booking(entry, details.required("arrive"), flights)
  homeward = details.optional("leave")
  finish = details.optional("finish").map(text => read_due_time(entry, text, flights))
  if finish is some(due) and due <= minute_of(first_day, arrives) {
    fail entry.mistake("a crew has to finish after it arrives")
  }

  var crew = Crew {
    name: entry.required_name(),
    sizes: TripSizes(entry.people(details.required("people"))),
    first_day,
    days_on: entry.days(details.required("on")),
    days_off: entry.days(details.required("off")),
    arrives,
    leaves: if homeward is some(name) { flight_time(entry, name, flights) } else { arrives },
    shifts: read_shifts(entry, details.optional("shifts") else "day"),
    finish,
  }

  if size_lines.get(unicode.name_key(crew.name)) is some(own_lines) {
    for line in own_lines {
      if line.is_away { leave_off(edit crew, line) } else { change_size(edit crew, line) }
    }
  }

  crew
}

fn read_size_lines(lines: [Entry]) -> SizeLines {
  var by_crew = SizeLines()
  for entry in lines {
    if entry.kind == "crew" { by_crew[unicode.name_key(entry.name)] = [] }
  }

  for entry in lines {
    if entry.kind is not "change" | "away" { continue }
    (date, some(name)) =
      entry.name.cut(' ') else fail entry.expected("a date and a crew's name", entry.name)
    day = entry.day(date)
    number = entry.value.strip_prefix("people ")
      else fail entry.expected("'people' and a number", entry.value)
    people = entry.people(number)
    edit own_lines =
      by_crew.get(unicode.name_key(name)) else fail entry.mistake("no crew is named '{name}'")
    own_lines.push(SizeLine { entry, is_away: entry.kind == "away", day, people })
  }

  // An `away` is taken from its trip's size, so it follows a `change` of the same date.
  for _, edit own_lines in by_crew { own_lines.sort_by(line => (line.day, line.is_away)) }
  by_crew
}

fn change_size(edit crew: Crew, line: SizeLine) {
  // Only sizes are altered, and just those of the trips that are due out on or after the date.
  claim identical(crew, Crew { ..old crew, sizes: crew.sizes })
  claim if succeeds {
    every number: Int {
      if crew.is_planned(number) {
        crew.sizes.size_of(number)
          == if crew.day_out(number) >= line.day {
            line.people
          } else {
            (old crew).sizes.size_of(number)
          }
      }
    }
  }

  trip = crew.next_trip(line.day) else fail line.entry.mistake(
    "crew {crew.name} finishes with no trip due out on or after {day_text(line.day)}"
  )
  crew.sizes.change(trip, line.people)
}

fn leave_off(edit crew: Crew, line: SizeLine) {
  // A trip is due out on the date, and only its size is altered.
  claim identical(crew, Crew { ..old crew, sizes: crew.sizes })
  claim if succeeds {
    any number: Int { crew.is_planned(number) and crew.day_out(number) == line.day }
  }

  claim if succeeds {
    every number: Int {
      crew.sizes.size_of(number)
        == (old crew).sizes.size_of(number)
          - if crew.day_out(number) == line.day { line.people } else { 0 }
    }
  }

  no_trip = "crew {crew.name} has no trip due out on {day_text(line.day)}"
  trip = crew.next_trip(line.day) else fail line.entry.mistake("{no_trip}, or after it")
  due = crew.trip(trip).arrival
  if due != minute_of(line.day, crew.arrives) {
    next = if due < minute_of(last_day + 1, 0) {
      "on {day_text(day_of(due))}"
    } else {
      "after 9999-12-31"
    }

    fail line.entry.mistake("{no_trip}, and its next is {next}")
  }

  people = crew.sizes.on_trip(trip)
  if line.people > people {
    fail line.entry.mistake("{line.people} people can't be away from a trip of {people}")
  }

  crew.sizes.leave_off(trip, line.people)
  prove crew.is_planned(trip) and crew.day_out(trip) == line.day
}

fn read_visitors(entry: Entry, flights: Flights) -> Visitors {
  claim if succeeds { result.trip.keeps_to(flights.values()) }

  details = entry.details(["people", "arrive", "leave", "shift"])
  trip = Trip {
    arrival: read_due_time(entry, details.required("arrive"), flights),
    departure: read_due_time(entry, details.required("leave"), flights),
    shift: entry.shift(details.optional("shift") else "day"),
  }

  if trip.departure <= trip.arrival {
    fail entry.mistake("visitors have to leave after they arrive")
  }

  Visitors { name: entry.required_name(), people: entry.people(details.required("people")), trip }
}

data LateFlight { due: Minute, flies: Minute } where due < flies

fn read_delay(entry: Entry, flights: Flights) -> LateFlight {
  (day, clock) = read_booking(entry, entry.name, flights)
  flies = match entry.value.words().list() {
    ["until", time] => minute_of(day, entry.clock(time))
    ["until", date, time] => minute_of(entry.day(date), entry.clock(time))
    else => fail entry.expected("'until TIME' or 'until DATE TIME'", entry.value)
  }

  due = minute_of(day, clock)
  if flies <= due {
    fail entry.mistake("a delayed flight has to fly later than it's due")
  }

  LateFlight { due, flies }
}

data GroundedLine { entry: Entry, spell: Spell }

// In the order that they start.
fn read_spells(lines: [Entry], flights: Flights) -> List<Spell> {
  // These are the spells of the `grounded` lines, and no others.
  claim if succeeds {
    every entry in lines {
      if entry.kind == "grounded" {
        read_spell(entry, flights) returns spell and result.has(spell)
      }
    }
  }

  claim if succeeds {
    every spell in result {
      any entry in lines {
        entry.kind == "grounded" and read_spell(entry, flights) returns own and own == spell
      }
    }
  }

  claim if succeeds {
    result.size == lines.count(entry => entry.kind == "grounded") and are_apart(result)
  }

  var grounded = List<GroundedLine>()
  for done, entry in lines {
    invariant every earlier in lines[..done] {
      if earlier.kind == "grounded" {
        read_spell(earlier, flights) returns spell
          and grounded.has(GroundedLine { entry: earlier, spell })
      }
    }

    if entry.kind == "grounded" {
      grounded.push(GroundedLine { entry, spell: read_spell(entry, flights) })
    }
  }

  grounded.sort_by(line => line.spell.start)
  refuse_overlaps(grounded)
  grounded.map(line => line.spell)
}

// A spell can't even start in another's `until` minute, since that one's flights all fly then.
fn refuse_overlaps(in_order: [GroundedLine]) {
  claim succeeds == every j in 0..in_order.size {
    every i in 0..j { in_order[i].spell.until < in_order[j].spell.start }
  }

  for index in 1..in_order.size {
    earlier = in_order[index - 1]
    later = in_order[index]
    if later.spell.start <= earlier.spell.until {
      fail later.entry.mistake(
        "line {earlier.entry.line} already grounds flights until {minute_text(earlier.spell.until)}"
      )
    }
  }
}

fn read_spell(entry: Entry, flights: Flights) -> Spell {
  // A line is read as a `delay` would be, and only refused besides if it runs over 30 days.
  claim if read_delay(entry, flights) returns late
      and late.flies.floor_div(24 * 60) <= late.due.floor_div(24 * 60) + 30 {
    succeeds and result.start == late.due and result.until == late.flies
  } else {
    fails
  }

  first = read_delay(entry, flights)
  if day_of(first.flies) - day_of(first.due) > max_days_grounded {
    fail entry.mistake(
      "the 'until' date is more than {max_days_grounded} days after the line's own"
    )
  }

  Spell { start: first.due, until: first.flies }
}
