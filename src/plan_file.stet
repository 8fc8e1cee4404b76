// Reads the text of a plan. README.md describes its lines, and lines/ has a reader for each kind.
import unicode
import ./calendar { Minute }
import ./entries { Entry }
import ./galley { Galley }
import ./lines/delay_lines { read_delay, read_spells }
import ./lines/flight_lines { Flights, read_flights }
import ./lines/galley_lines { read_seats, set_meal_time, set_waking_hours }
import ./lines/group_lines { read_crew, read_visitors }
import ./lines/size_lines { SizeLines, read_size_lines }
import ./plans { Plan }

const kinds: [Str; 10] = [
  "seats", "meal", "awake", "flight", "crew", "change", "away", "visitors", "delay", "grounded",
]

pub fn parse(text: Str) -> Plan {
  // What's claimed of `read_plan` holds for all of the text's entries.
  claim if succeeds {
    entries.split(text) returns lines and read_plan(lines) returns plan and result == plan
  }

  read_plan(entries.split(text))
}

// This reads the lines that others depend on, then the rest from the top down, and the `grounded`
// lines last. That order decides which of several mistakes a refusal names.
fn read_plan(lines: [Entry]) -> Plan {
  // A plan is only accepted if each of its lines is of a known kind.
  claim if succeeds {
    every entry in lines {
      entry.kind is "seats" | "flight" | "meal" | "awake" | "crew" | "change" | "away" | "visitors"
        | "delay" | "grounded"
    }
  }

  // There's one group for each line of crews or visitors, and nobody else.
  claim if succeeds {
    result.crews.size == lines.count(entry => entry.kind == "crew")
      and result.visitors.size == lines.count(entry => entry.kind == "visitors")
  }

  // No flight is late unless a line says so.
  claim if succeeds {
    result.delays.own.size == lines.count(entry => entry.kind == "delay")
      and every due in result.delays.own { has_delay_line(lines, read_flights(lines), due) }
  }

  claim if succeeds {
    read_spells(lines, read_flights(lines)) returns spells
      and result.delays.spells == spells
      and result.delays.is_grounded(read_flights(lines).values())
  }

  // Everyone travels by the plan's flights, so nobody gets around a `grounded` line.
  claim if succeeds { result.keeps_to(read_flights(lines).values()) }

  // No crew, visit or delay is left out.
  claim if succeeds {
    every entry in lines {
      is_in_plan(entry, read_flights(lines), read_size_lines(lines), result)
    }
  }

  refuse_repeats(lines)
  flights = read_flights(lines)
  size_lines = read_size_lines(lines)
  var plan = Plan { galley: Galley { seats: read_seats(lines) } }
  for done, entry in lines {
    invariant every earlier in lines[..done] { is_in_plan(earlier, flights, size_lines, plan) }
    invariant every due in plan.delays.own { has_delay_line(lines, flights, due) }
    invariant plan.keeps_to(flights.values())

    match entry.kind {
      "meal" => set_meal_time(edit plan.galley, entry)
      "awake" => set_waking_hours(edit plan.galley, entry)
      "crew" => plan.crews.push(read_crew(entry, flights, size_lines))
      "visitors" => plan.visitors.push(read_visitors(entry, flights))
      "delay" => {
        late = read_delay(entry, flights)
        plan.delays.add(late.due, late.flies)
      }
      else => refuse_unknown_kind(entry)
    }
  }

  plan.delays.ground(read_spells(lines, flights), flights.values())
  plan
}

// Whether the plan has this line's crew or visitors, or has its flight as late as it says.
spec fn is_in_plan(entry: Entry, flights: Flights, size_lines: SizeLines, plan: Plan) -> Bool {
  match entry.kind {
    "crew" => read_crew(entry, flights, size_lines) returns crew and plan.crews.has(crew)
    "visitors" => read_visitors(entry, flights) returns party and plan.visitors.has(party)
    "delay" =>
      read_delay(entry, flights) returns late and plan.delays.flown.get(late.due) == late.flies
    else => true
  }
}

spec fn has_delay_line(lines: [Entry], flights: Flights, due: Minute) -> Bool {
  any entry in lines {
    entry.kind == "delay" and read_delay(entry, flights) returns late and late.due == due
  }
}

// A repeated line would count its people twice, or quietly replace the earlier one.
fn refuse_repeats(lines: [Entry]) {
  var first_lines = Map<Text, Int>()
  for entry in lines {
    heading = "{entry.kind} {entry.name}"
    first = first_lines.get_or_insert(unicode.name_key(heading), entry.line)
    if first != entry.line {
      fail entry.mistake("'{heading.trim()}' is already on line {first}")
    }
  }
}

fn refuse_unknown_kind(entry: Entry) {
  if kinds.has(entry.kind) { return }
  last = kinds.size - 1
  fail entry.expected("{kinds[..last].join(", ")} or {kinds[last]}", entry.kind)
}
