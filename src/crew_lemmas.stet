// What follows from a crew's definitions: first for delays, then for its cycle, and last for a
// `finish`, a `change` or an `away`.
part of crews

// A crew's count and its shift only change when a flight flies.
pub proof fn only_a_flight_moves_crew(
  crew: Crew,
  delays: Delays,
  timetable: [ClockTime],
  at: Minute,
  later: Minute,
) {
  require crew.keeps_to(timetable) and at <= later
  require every due: Minute {
    if is_flight_due(timetable, due) { not (at < delays.real_time(due) <= later) }
  }

  claim crew.presence(delays, later) == crew.presence(delays, at)

  prove every number: Int { is_flight_due(timetable, crew.due_out(number)) }
  prove every number: Int { is_flight_due(timetable, crew.due_home(number)) }
  prove every number: Int {
    crew.has_come_aboard(delays, number, later) == crew.has_come_aboard(delays, number, at)
  }
}

// With no delays, a crew keeps to its schedule.
pub proof fn keeps_to_schedule(crew: Crew, at: Minute) {
  claim if crew.presence(Delays(), at) is some(aboard) {
    aboard.people == crew.scheduled_people(at) and crew.scheduled_shift(at) == aboard.shift
  } else {
    crew.scheduled_people(at) == 0
  }
}

// A crew that has landed stays aboard until its flight home really flies.
pub proof fn late_flight_keeps_crew_aboard(crew: Crew, delays: Delays, number: Int, at: Minute) {
  require crew.is_made(number)
  require delays.real_time(crew.due_out(number)) <= at < delays.real_time(crew.due_home(number))
  claim crew.presence(delays, at) is not none
}

// A crew that has gone home from its earlier trips stays ashore until its flight out really flies.
pub proof fn late_flight_keeps_crew_ashore(crew: Crew, delays: Delays, number: Int, at: Minute) {
  require at < crew.due_out(number + 1) and at < delays.real_time(crew.due_out(number))
  require every earlier in 0..number {
    if crew.is_made(earlier) { delays.real_time(crew.due_home(earlier)) <= at }
  }

  claim crew.presence(delays, at) is none
}

// However long a crew is held aboard, its shift only changes when it lands for a trip that isn't
// missed.
pub proof fn only_a_landing_changes_shift(crew: Crew, delays: Delays, at: Minute, later: Minute) {
  require at <= later
  require every number: Int {
    if crew.is_made(number) and not crew.misses(delays, number) {
      not (at < delays.real_time(crew.due_out(number)) <= later)
    }
  }

  claim if crew.presence(delays, at) is some(before)
      and crew.presence(delays, later) is some(after) {
    before.shift == after.shift
  }
}

// A crew's count and its shift depend only on which of its trips have come aboard, and on the sizes
// of those that still are.
proof fn same_trips_give_same_presence(crew: Crew, other: Crew, delays: Delays, at: Minute) {
  require other.shifts == crew.shifts
  require every number: Int {
    other.has_come_aboard(delays, number, at) == crew.has_come_aboard(delays, number, at)
  }

  require every number: Int {
    other.is_on_trip(delays, number, at) == crew.is_on_trip(delays, number, at)
  }

  require every number: Int {
    if crew.is_on_trip(delays, number, at) {
      other.sizes.size_of(number) == crew.sizes.size_of(number)
    }
  }

  claim other.presence(delays, at) == crew.presence(delays, at)
}

// A missed trip gives just the counts and the shifts that it would if everyone were away from it.
pub proof fn missed_trips_count_for_nothing(
  crew: Crew,
  sizes: TripSizes,
  delays: Delays,
  at: Minute,
) {
  require every number: Int {
    if not crew.misses(delays, number) { sizes.size_of(number) == crew.sizes.size_of(number) }
  }

  spec resized = Crew { ..crew, sizes }
  claim resized.presence(delays, at) == crew.presence(delays, at)

  same_trips_give_same_presence(crew, resized, delays, at)
}

// Except while a flight is overdue, a crew is where it would have been with no delays at all, and
// on the same shift.
pub proof fn delays_shift_no_rotation(crew: Crew, delays: Delays, at: Minute) {
  require every due, flies in delays.flown { at < due or flies <= at }
  claim crew.presence(delays, at) == crew.presence(Delays(), at)
}

// Once it's steady, a crew whose flights are on time repeats itself after any whole number of its
// cycles.
pub proof fn cycle_repeats(crew: Crew, at: Minute, days: Int, later: Minute) {
  require days >= 0 and days % crew.cycle_length() == 0
  require at >= crew.steady_day() * 24 * 60 and later == at + days * 24 * 60
  require later <= Int.max_value()  // A lemma's numbers have no limit, but a Minute has.
  claim crew.presence(Delays(), later) == crew.presence(Delays(), at)

  keeps_to_schedule(crew, at)
  schedule_repeats(crew, at, days)
}

pub proof fn schedule_repeats(crew: Crew, at: Int, days: Int) {
  require days >= 0 and days % crew.cycle_length() == 0 and at >= crew.first_day * 24 * 60
  claim crew.scheduled_shift(at + days * 24 * 60) == crew.scheduled_shift(at)
  claim if at >= crew.steady_day() * 24 * 60 {
    crew.scheduled_people(at + days * 24 * 60) == crew.scheduled_people(at)
  }

  repeat = shortest_repeat(crew.shifts)
  cycles = days / crew.cycle_length()
  trips = cycles * repeat
  number = crew.rotation_at(at)

  // The later time is the same point of a later trip, which has the same shift.
  prove crew.full_term(number + trips) == crew.full_term(number) + days * 24 * 60
  prove crew.rotation_at(at + days * 24 * 60) == number + trips

  // A steady crew is home from the last trip that was given a size, and later ones are all alike.
  if number > (crew.sizes.last_entered else -1) { size_settles(crew.sizes, number, number + trips) }
}

// Until a finish flight is due, the crew is counted as if it had none, whatever the delays.
pub proof fn finish_alters_nothing_sooner(crew: Crew, delays: Delays, at: Minute) {
  require crew.finish is some(finish) and at < finish

  spec endless = Crew { ..crew, finish: none }
  claim crew.presence(delays, at) == endless.presence(delays, at)

  same_trips_give_same_presence(crew, endless, delays, at)
}

// The size of a trip makes no difference until it's due out, even if everyone is away.
pub proof fn size_alters_nothing_sooner(crew: Crew, sizes: TripSizes, delays: Delays, at: Minute) {
  require every number: Int {
    if crew.is_planned(number) and crew.due_out(number) <= at {
      sizes.size_of(number) == crew.sizes.size_of(number)
    }
  }

  spec resized = Crew { ..crew, sizes }
  claim resized.presence(delays, at) == crew.presence(delays, at)

  same_trips_give_same_presence(crew, resized, delays, at)
}

// Every trip keeps its flight out and its shift, and its flight home unless the finish is sooner.
pub proof fn no_trip_moves(crew: Crew, sizes: TripSizes, finish: Minute?, number: Int) {
  require crew.finish is none and number >= 0

  spec before = crew.trip(number)
  spec after = Crew { ..crew, sizes, finish }.trip(number)
  claim after.arrival == before.arrival and after.shift == before.shift
  claim after.departure == before.departure
    or (finish == after.departure and after.departure < before.departure)
}

// Once a finished crew's flights home have all flown, it's never counted again.
pub proof fn finished_crew_is_gone(crew: Crew, delays: Delays, at: Minute) {
  require every number: Int {
    if crew.is_made(number) { delays.real_time(crew.due_home(number)) <= at }
  }

  claim crew.presence(delays, at) is none
}

// None of those flights is due after the finish, so a later one's delay can't hold the crew.
pub proof fn no_later_flight_holds_crew(crew: Crew, finish: Minute, delays: Delays, at: Minute) {
  require crew.finish == finish and finish <= at
  require every due, flies in delays.flown { due > finish or flies <= at }
  claim crew.presence(delays, at) is none
}
