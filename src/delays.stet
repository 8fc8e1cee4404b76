// When flights really fly. One helicopter lands at a time, so a flight is known by when it's due.
import ./calendar { ClockTime, Minute, day_of, minute_of }

// A time in which flights are grounded, from when the first is due to when they all fly.
pub data Spell { start: Minute, until: Minute } where start < until

pub spec fn Spell.has(self, at: Int) -> Bool { @start <= at < @until }

// Whether each starts after all those before it have ended.
pub spec fn are_apart(spells: [Spell]) -> Bool {
  every later in 0..spells.size {
    every earlier in 0..later { spells[earlier].until < spells[later].start }
  }
}

pub spec fn is_flight_due(timetable: [ClockTime], at: Int) -> Bool {
  any clock in timetable { clock == at.floor_mod(24 * 60) }
}

pub type Delays {
  pub readonly flown: Map<Minute, Minute> = Map(),  // When each late flight flies, by its due time.
  pub readonly longest: Int = 0,                    // In minutes.
}
  claim @longest >= 0
  claim every due, flies in @flown { due < flies <= due + @longest }

pub fn Delays.new() -> Delays {
  claim result.flown.is_empty() and result.longest == 0

  Delays {}
}

pub fn Delays.add(edit self, due: Minute, flies: Minute) {
  require due < flies
  require not @flown.has(due)  // A second delay would quietly replace the first.

  // Only this flight moves.
  claim @flown.size == (old @flown).size + 1
  claim @flies(due) == flies
  claim every other: Minute {
    if other != due { @flies(other) == (old self).flies(other) }
  }

  @longest = max(@longest, flies - due)
  @flown[due] = flies
}

// Holds the spell's flights, given the times at which they're due each day. One that's already
// delayed keeps its own time.
pub fn Delays.ground(edit self, spell: Spell, timetable: [ClockTime]) {
  // Just those flights move, and they all fly as the spell ends.
  claim every at: Minute {
    @flown.get(at) == (old self).if_grounded(at, spell, timetable)
  }

  for day in day_of(spell.start)..day_of(spell.until) + 1 {
    invariant every at: Minute {
      if at < day * 24 * 60 {
        @flown.get(at) == (old self).if_grounded(at, spell, timetable)
      } else {
        @flown.get(at) == (old @flown).get(at)
      }
    }

    spec before = self
    for done, clock in timetable {
      invariant every at: Minute {
        if at.floor_div(24 * 60) == day {
          @flown.get(at) == before.if_grounded(at, spell, timetable[..done])
        } else {
          @flown.get(at) == before.flown.get(at)
        }
      }

      due = minute_of(day, clock)
      if spell.start <= due < spell.until and not @flown.has(due) { @add(due, spell.until) }
    }
  }
}

// When a flight would fly if the spell were grounded, or none if it would be on time.
spec fn Delays.if_grounded(self, due: Minute, spell: Spell, timetable: [ClockTime]) -> Minute? {
  if @flown.has(due) { return @flown.get(due) }
  if spell.has(due) and is_flight_due(timetable, due) { some(spell.until) } else { none }
}

pub fn Delays.flies(self, due: Minute) -> Minute {
  claim result == @real_time(due)

  @flown.get(due) else due
}

// What `flies` means, for claims.
pub spec fn Delays.real_time(self, due: Int) -> Int {
  claim due <= result <= due + @longest

  if Int.min_value() <= due <= Int.max_value() and @flown.get(due) is some(late) {
    late
  } else {
    due
  }
}
