// Reads the `change` and `away` lines, and applies them to their crews.
import unicode
import ../calendar { Day, day_of, day_text, last_day, minute_of }
import ../crews { Crew }
import ../entries { Entry, Mistake }
import ../trip_sizes { People }

// An `away` is taken from its trip's size, so it follows a `change` of the same date.
table SizeKind | order_in_day: Int {
  change       | 0
  away         | 1
}

pub type SizeLine { entry: Entry, kind: SizeKind, day: Day, people: People }

// Each crew's lines in the order that they apply, by its name in lower case.
pub type SizeLines = Map<Text, List<SizeLine>>

pub fn read_size_lines(lines: [Entry]) -> SizeLines {
  var by_crew = SizeLines()
  for entry in lines {
    if entry.kind == "crew" { by_crew[unicode.name_key(entry.name)] = [] }
  }

  for entry in lines {
    kind = SizeKind.from_name(entry.kind) else continue
    (date, some(name)) =
      entry.name.cut(' ') else fail entry.expected("a date and a crew's name", entry.name)
    day = entry.day(date)
    number = entry.value.strip_prefix("people ")
      else fail entry.expected("'people' and a number", entry.value)
    people = entry.people(number)
    edit own_lines =
      by_crew.get(unicode.name_key(name)) else fail entry.mistake("no crew is named '{name}'")
    own_lines.push(SizeLine { entry, kind, day, people })
  }

  for _, edit own_lines in by_crew {
    own_lines.sort_by(line => (line.day, line.kind.order_in_day))
  }

  by_crew
}

pub fn apply_size_lines(edit crew: Crew, by_crew: SizeLines) {
  claim identical(crew, Crew { ..old crew, sizes: crew.sizes })

  own_lines = by_crew.get(unicode.name_key(crew.name)) else return
  for line in own_lines {
    match line.kind {
      :change => change_size(edit crew, line)
      :away => leave_off(edit crew, line)
    }
  }
}

fn change_size(edit crew: Crew, line: SizeLine) {
  // Only sizes are altered, and just those of the trips that are due out on or after the date.
  claim identical(crew, Crew { ..old crew, sizes: crew.sizes })
  claim if succeeds {
    every number: Int {
      if crew.is_planned(number) {
        crew.sizes.size_of(number)
          == if crew.day_out(number) >= line.day {
            line.people
          } else {
            (old crew).sizes.size_of(number)
          }
      }
    }
  }

  number = crew.next_trip_number(line.day) else fail line.entry.mistake(
    "crew {crew.name} finishes with no trip due out on or after {day_text(line.day)}"
  )
  crew.sizes.change(number, line.people)
}

fn leave_off(edit crew: Crew, line: SizeLine) {
  // A trip is due out on the date, and only its size is altered.
  claim identical(crew, Crew { ..old crew, sizes: crew.sizes })
  claim if succeeds {
    any number: Int { crew.is_planned(number) and crew.day_out(number) == line.day }
  }

  claim if succeeds {
    every number: Int {
      crew.sizes.size_of(number)
        == (old crew).sizes.size_of(number)
          - if crew.day_out(number) == line.day { line.people } else { 0 }
    }
  }

  number = crew.next_trip_number(line.day) else fail no_trip_that_day(crew, line)
  if crew.trip(number).arrival != minute_of(line.day, crew.arrives) {
    fail no_trip_that_day(crew, line)
  }

  people = crew.sizes.on_trip(number)
  if line.people > people {
    fail line.entry.mistake("{line.people} people can't be away from a trip of {people}")
  }

  crew.sizes.leave_off(number, line.people)
  prove crew.is_planned(number) and crew.day_out(number) == line.day
}

// This gives the date of the crew's next trip, which may be the one that was meant.
fn no_trip_that_day(crew: Crew, line: SizeLine) -> Mistake {
  no_trip = "crew {crew.name} has no trip due out on {day_text(line.day)}"
  number = crew.next_trip_number(line.day) else return line.entry.mistake("{no_trip}, or after it")
  due = crew.trip(number).arrival
  is_in_calendar = due < minute_of(last_day + 1, 0)
  next = if is_in_calendar { "on {day_text(day_of(due))}" } else { "after 9999-12-31" }
  line.entry.mistake("{no_trip}, and its next is {next}")
}
