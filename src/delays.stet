// When flights really fly. One helicopter lands at a time, so a flight is known by when it's due.
import ./calendar { ClockTime, Minute, day_of, minute_of }

// A time in which flights are grounded, from when the first is due to when they all fly.
pub data Spell { start: Minute, until: Minute } where start < until

pub spec fn Spell.has(self, at: Int) -> Bool { @start <= at < @until }

// Whether each starts after all those before it have ended.
pub spec fn are_apart(spells: [Spell]) -> Bool {
  every later in 0..spells.size {
    every earlier in 0..later { spells[earlier].until < spells[later].start }
  }
}

pub spec fn is_flight_due(timetable: [ClockTime], at: Int) -> Bool {
  any clock in timetable { clock == at.floor_mod(24 * 60) }
}

pub type Delays {
  pub readonly flown: Map<Minute, Minute> = Map(),  // When each late flight flies, by its due time.
  pub readonly longest: Int = 0,  // In minutes.
  pub readonly own: List<Minute> = [],  // The due times of those with their own `delay` lines.
  pub readonly spells: List<Spell> = [],  // In the order that they start.
}
  claim @longest >= 0
  claim every due, flies in @flown { due < flies <= due + @longest }
  claim are_apart(@spells)

  // A flight with its own line is late. Any other that's late is waiting for its spell to end.
  claim every due in @own { @flown.has(due) }
  claim every due, flies in @flown {
    @own.has(due) or any spell in @spells { spell.has(due) and flies == spell.until }
  }

pub fn Delays.new() -> Delays {
  claim result.flown.is_empty() and result.longest == 0
  claim result.own.is_empty() and result.spells.is_empty()

  Delays {}
}

// Enters a `delay` line.
pub fn Delays.add(edit self, due: Minute, flies: Minute) {
  require due < flies
  require not @flown.has(due)  // A second delay would quietly replace the first.

  // Only this flight moves.
  claim @flown.size == (old @flown).size + 1
  claim @flies(due) == flies
  claim every other: Minute {
    if other != due { @flies(other) == (old self).flies(other) }
  }

  claim @own == old @own + [due] and @spells == old @spells

  @longest = max(@longest, flies - due)
  @flown[due] = flies
  @own.push(due)
}

// Enters all the `grounded` lines, given the times at which flights are due each day. This comes
// after the `delay` lines, so that a flight's own line wins.
pub fn Delays.ground(edit self, spells: [Spell], timetable: [ClockTime]) {
  proved require @spells.is_empty() and are_apart(spells)
  claim @own == old @own and @spells == spells
  claim every due, flies in old @flown { @flown.get(due) == flies }
  claim @is_grounded(timetable)

  @spells = copy spells
  for spell in spells { @hold_flights(spell, timetable) }
}

// A flight that's already delayed keeps its own time.
fn Delays.hold_flights(edit self, spell: Spell, timetable: [ClockTime]) {
  proved require @spells.has(spell)

  // Just those flights move, and they all fly as the spell ends.
  claim every at: Minute {
    @flown.get(at) == (old self).if_grounded(at, spell, timetable)
  }

  for day in day_of(spell.start)..day_of(spell.until) + 1 {
    invariant every at: Minute {
      if at < day * 24 * 60 {
        @flown.get(at) == (old self).if_grounded(at, spell, timetable)
      } else {
        @flown.get(at) == (old @flown).get(at)
      }
    }

    spec before = self
    for done, clock in timetable {
      invariant every at: Minute {
        if at.floor_div(24 * 60) == day {
          @flown.get(at) == before.if_grounded(at, spell, timetable[..done])
        } else {
          @flown.get(at) == before.flown.get(at)
        }
      }

      due = minute_of(day, clock)
      if spell.start <= due < spell.until and not @flown.has(due) {
        @longest = max(@longest, spell.until - due)
        @flown[due] = spell.until
      }
    }
  }
}

// When a flight would fly if the spell were grounded, or none if it would be on time.
spec fn Delays.if_grounded(self, due: Minute, spell: Spell, timetable: [ClockTime]) -> Minute? {
  if @flown.has(due) { return @flown.get(due) }
  if spell.has(due) and is_flight_due(timetable, due) { some(spell.until) } else { none }
}

// Whether the flights with no `delay` line are late exactly when they're due in a spell, and until
// that ends.
pub spec fn Delays.is_grounded(self, timetable: [ClockTime]) -> Bool {
  every due: Minute {
    @own.has(due)
      or if @flown.get(due) is some(flies) {
        any spell in @spells { spell.has(due) and flies == spell.until }
      } else {
        not is_flight_due(timetable, due) or every spell in @spells { not spell.has(due) }
      }
  }
}

pub fn Delays.spell_at(self, at: Minute) -> Spell? {
  claim if result is some(found) { found.has(at) and @spells.has(found) }
  claim every spell in @spells {
    if spell.has(at) { result == spell }
  }

  begun = @spells.partition_point(spell => spell.start <= at)
  if begun > 0 and at < @spells[begun - 1].until { @spells[begun - 1] } else { none }
}

pub fn Delays.flies(self, due: Minute) -> Minute {
  claim result == @real_time(due)

  @flown.get(due) else due
}

// What `flies` means, for claims.
pub spec fn Delays.real_time(self, due: Int) -> Int {
  claim due <= result <= due + @longest

  if Int.min_value() <= due <= Int.max_value() and @flown.get(due) is some(late) {
    late
  } else {
    due
  }
}
