// Why no crew repeats itself sooner than its cycle says.
part of crews

// Whether, from the minute `since` on, the crew's schedule is always the same `days` later.
pub spec fn Crew.repeats_after(self, days: Int, since: Int) -> Bool {
  every at: Exactly {
    if at.value >= since {
      @scheduled_shift(at.value + days * 24 * 60) == @scheduled_shift(at.value)
    }
  }
}

// A crew only repeats itself after a whole number of its cycles.
pub proof fn only_cycles_repeat(crew: Crew, since: Int, days: Int) {
  require days > 0 and crew.repeats_after(days, since)
  claim days % crew.cycle_length() == 0

  trips = days / crew.rotation_days()
  repeat = shortest_repeat(crew.shifts)
  rounds = max(crew.rotation_at(since), 0) + 1
  first_number = rounds * crew.shifts.size

  // Follow one round of the shifts, which begins after `since`.
  landing_repeats(crew, since, days, first_number)
  prove every i in 0..crew.shifts.size { crew.shift_on(i + trips) == crew.shift_on(i) } by {
    landing_repeats(crew, since, days, first_number + i)
    prove (first_number + i).floor_mod(crew.shifts.size) == i
    prove (first_number + i + trips).floor_mod(crew.shifts.size)
      == (i + trips).floor_mod(crew.shifts.size)
  }

  // Any remainder would be a repeat that's shorter than the shortest.
  shortest_repeat_holds(crew)
  remainder_repeats(crew, trips, repeat)
  if trips % repeat > 0 { no_sooner_repeat(crew, trips % repeat) }
}

// A crew is ashore in the minute before it lands, and aboard in the next. That only happens again
// when a later trip begins.
proof fn landing_repeats(crew: Crew, since: Int, days: Int, number: Int) {
  require days > 0 and crew.repeats_after(days, since)
  require number >= 0 and crew.due_out(number) > since
  claim days % crew.rotation_days() == 0
  claim crew.shift_on(number + days / crew.rotation_days()) == crew.shift_on(number)

  landing = Exactly { value: crew.due_out(number) }
  before = Exactly { value: landing.value - 1 }
  later = landing.value + days * 24 * 60
  prove crew.rotation_at(landing.value) == number
  prove crew.rotation_at(before.value) == number - 1
  prove crew.scheduled_shift(later) == some(crew.shift_on(number))
  prove crew.rotation_at(later - 1) != crew.rotation_at(later)

  // A new trip begins in that very minute.
  prove crew.due_out(crew.rotation_at(later)) == later
  prove days == (crew.rotation_at(later) - number) * crew.rotation_days()
}

proof fn shortest_repeat_holds(crew: Crew) {
  claim crew.shifts_repeat_after(shortest_repeat(crew.shifts))
}

spec fn Crew.shifts_repeat_after(self, trips: Int) -> Bool {
  every i in 0..@shifts.size { @shift_on(i + trips) == @shift_on(i) }
}

proof fn repeat_holds_for_any_trip(crew: Crew, trips: Int, number: Int) {
  require crew.shifts_repeat_after(trips)
  claim crew.shift_on(number + trips) == crew.shift_on(number)

  i = number.floor_mod(crew.shifts.size)
  prove (i + trips).floor_mod(crew.shifts.size) == (number + trips).floor_mod(crew.shifts.size)
}

proof fn repeats_are_dropped(crew: Crew, trips: Int, number: Int, many: Int) {
  require trips > 0 and many >= 0 and crew.shifts_repeat_after(trips)
  claim crew.shift_on(number + many) == crew.shift_on(number + many % trips)
  decreases many

  if many >= trips {
    repeats_are_dropped(crew, trips, number, many - trips)
    repeat_holds_for_any_trip(crew, trips, number + many - trips)
  }
}

proof fn remainder_repeats(crew: Crew, many: Int, trips: Int) {
  require many >= 0
    and trips > 0
    and crew.shifts_repeat_after(many)
    and crew.shifts_repeat_after(trips)
  claim crew.shifts_repeat_after(many % trips)

  prove every i in 0..crew.shifts.size { crew.shift_on(i + many % trips) == crew.shift_on(i) } by {
    repeats_are_dropped(crew, trips, i, many)
  }
}

// `shortest_repeat` only tries the divisors of the number of shifts. That's enough, since any other
// repeat leaves a remainder, which is a shorter one.
proof fn no_sooner_repeat(crew: Crew, trips: Int) {
  require trips > 0 and crew.shifts_repeat_after(trips)
  claim trips >= shortest_repeat(crew.shifts)
  decreases trips

  size = crew.shifts.size
  if size % trips == 0 {
    prove every i in 0..size { crew.shifts[i] == crew.shifts[i % trips] } by {
      repeats_are_dropped(crew, trips, 0, i)
    }
  } else {
    remainder_repeats(crew, size, trips)
    no_sooner_repeat(crew, size % trips)
  }
}
