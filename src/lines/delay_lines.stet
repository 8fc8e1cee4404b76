// Reads the `delay` and `grounded` lines.
import ../calendar { Minute, day_of, minute_of, minute_text }
import ../delays { Spell, are_apart }
import ../entries { Entry }
import ./flight_lines { Flights, read_booking }

const max_days_grounded = 30  // Any more is taken for a typing mistake.

pub data LateFlight { due: Minute, flies: Minute } where due < flies

pub fn read_delay(entry: Entry, flights: Flights) -> LateFlight {
  (day, clock) = read_booking(entry, entry.name, flights)
  flies = match entry.value.words().list() {
    ["until", time] => minute_of(day, entry.clock(time))
    ["until", date, time] => minute_of(entry.day(date), entry.clock(time))
    else => fail entry.expected("'until TIME' or 'until DATE TIME'", entry.value)
  }

  due = minute_of(day, clock)
  if flies <= due {
    fail entry.mistake("a delayed flight has to fly later than it's due")
  }

  LateFlight { due, flies }
}

data GroundedLine { entry: Entry, spell: Spell }

// In the order that they start.
pub fn read_spells(lines: [Entry], flights: Flights) -> List<Spell> {
  // These are the spells of the `grounded` lines, and no others.
  claim if succeeds {
    every entry in lines {
      if entry.kind == "grounded" {
        read_spell(entry, flights) returns spell and result.has(spell)
      }
    }
  }

  claim if succeeds {
    every spell in result {
      any entry in lines {
        entry.kind == "grounded" and read_spell(entry, flights) returns own and own == spell
      }
    }
  }

  claim if succeeds {
    result.size == lines.count(entry => entry.kind == "grounded") and are_apart(result)
  }

  var grounded = List<GroundedLine>()
  for done, entry in lines {
    invariant every earlier in lines[..done] {
      if earlier.kind == "grounded" {
        read_spell(earlier, flights) returns spell
          and grounded.has(GroundedLine { entry: earlier, spell })
      }
    }

    if entry.kind == "grounded" {
      grounded.push(GroundedLine { entry, spell: read_spell(entry, flights) })
    }
  }

  grounded.sort_by(line => line.spell.start)
  refuse_overlaps(grounded)
  grounded.map(line => line.spell)
}

// A spell can't even start in another's `until` minute, since that one's flights all fly then.
fn refuse_overlaps(in_order: [GroundedLine]) {
  claim succeeds == every j in 0..in_order.size {
    every i in 0..j { in_order[i].spell.until < in_order[j].spell.start }
  }

  for index in 1..in_order.size {
    earlier = in_order[index - 1]
    later = in_order[index]
    if later.spell.start <= earlier.spell.until {
      fail later.entry.mistake(
        "line {earlier.entry.line} already grounds flights until {minute_text(earlier.spell.until)}"
      )
    }
  }
}

fn read_spell(entry: Entry, flights: Flights) -> Spell {
  // A line is read as a `delay` would be, and only refused besides if it runs over 30 days.
  claim if read_delay(entry, flights) returns late
      and late.flies.floor_div(24 * 60) <= late.due.floor_div(24 * 60) + 30 {
    succeeds and result.start == late.due and result.until == late.flies
  } else {
    fails
  }

  first = read_delay(entry, flights)
  if day_of(first.flies) - day_of(first.due) > max_days_grounded {
    fail entry.mistake(
      "the 'until' date is more than {max_days_grounded} days after the line's own"
    )
  }

  Spell { start: first.due, until: first.flies }
}
