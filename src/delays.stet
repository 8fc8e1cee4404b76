// When flights really fly. One helicopter lands at a time, so a flight is known by when it's due.
import ./calendar { ClockTime, Minute, day_of, minute_of }

// A time in which flights are grounded, from when the first is due to when they all fly.
pub data Spell { start: Minute, until: Minute } where start < until

pub type Delays {
  pub readonly flown: Map<Minute, Minute> = Map(),  // When each late flight flies, by its due time.
  pub readonly longest: Int = 0,                    // In minutes.
}
  claim @longest >= 0
  claim every due, flies in @flown { due < flies <= due + @longest }

pub fn Delays.new() -> Delays {
  claim result.flown.is_empty() and result.longest == 0

  Delays {}
}

pub fn Delays.add(edit self, due: Minute, flies: Minute) {
  require due < flies
  require not @flown.has(due)  // A second delay would quietly replace the first.

  // Only this flight moves.
  claim @flown.size == (old @flown).size + 1
  claim @flies(due) == flies
  claim every other: Minute {
    if other != due { @flies(other) == (old self).flies(other) }
  }

  @longest = max(@longest, flies - due)
  @flown[due] = flies
}

// Holds the spell's flights, given the times at which they're due each day. One that's already
// delayed keeps its own time.
pub fn Delays.ground(edit self, spell: Spell, timetable: [ClockTime]) {
  for day in day_of(spell.start)..day_of(spell.until) + 1 {
    for clock in timetable {
      due = minute_of(day, clock)
      if spell.start <= due < spell.until and not @flown.has(due) { @add(due, spell.until) }
    }
  }
}

pub fn Delays.flies(self, due: Minute) -> Minute {
  claim result == @real_time(due)

  @flown.get(due) else due
}

// What `flies` means, for claims.
pub spec fn Delays.real_time(self, due: Int) -> Int {
  claim due <= result <= due + @longest

  if Int.min_value() <= due <= Int.max_value() and @flown.get(due) is some(late) {
    late
  } else {
    due
  }
}
