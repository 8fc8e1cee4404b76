// What it means for a crew to be aboard, in the spec's terms, and what follows for delays.
part of crews

pub spec fn Crew.day_out(self, number: Int) -> Int { @first_day + number * (@days_on + @days_off) }

spec fn Crew.due_out(self, number: Int) -> Int {
  (@first_day + number * (@days_on + @days_off)) * 24 * 60 + @arrives
}

// When a trip is due home if no `finish` shortens it.
spec fn Crew.full_term(self, number: Int) -> Int {
  (@first_day + number * (@days_on + @days_off) + @days_on) * 24 * 60 + @leaves
}

spec fn Crew.due_home(self, number: Int) -> Int {
  if @finish is some(finish) and @full_term(number) > finish { finish } else { @full_term(number) }
}

spec fn Crew.is_before_finish(self, number: Int) -> Bool {
  if @finish is some(finish) { @due_out(number) < finish } else { true }
}

spec fn Crew.is_due(self, number: Int, at: Int) -> Bool {
  @is_before_finish(number) and @due_out(number) <= at
}

// Whether the crew has this trip, even if everyone is away from it.
pub spec fn Crew.is_planned(self, number: Int) -> Bool { number >= 0 and @is_before_finish(number) }

pub spec fn Crew.is_made(self, number: Int) -> Bool {
  @is_planned(number) and @sizes.size_of(number) > 0
}

// What `steady_from` means, for claims.
pub spec fn Crew.steady_day(self) -> Int {
  var day: Int = @first_day
  if @finish is some(finish) { day = max(day, finish.floor_div(24 * 60) + 1) }
  if @sizes.last_entered is some(number) {
    day = max(day, @due_home(number).floor_div(24 * 60) + 1)
  }

  day
}

spec fn Crew.shift_on(self, number: Int) -> Shift { @shifts[number.floor_mod(@shifts.size)] }

// What `cycle_days` means, for claims.
pub spec fn Crew.cycle_length(self) -> Int {
  claim result > 0

  (@days_on + @days_off) * shortest_repeat(@shifts)
}

spec fn Crew.is_on_trip(self, delays: Delays, number: Int, at: Int) -> Bool {
  @is_made(number)
    and delays.real_time(@due_out(number)) <= at < delays.real_time(@due_home(number))
}

spec fn Crew.is_ashore(self, delays: Delays, at: Int) -> Bool {
  every number: Int { not @is_on_trip(delays, number, at) }
}

spec fn Crew.is_held(self, delays: Delays, number: Int, at: Int) -> Bool {
  @is_on_trip(delays, number, at) and @due_home(number) <= at
}

spec fn Crew.has_trip_aboard(self, delays: Delays, at: Int, people: Int) -> Bool {
  any number: Int {
    @is_on_trip(delays, number, at) and @sizes.size_of(number) == people
  }
}

// Whether `people` is the size of the largest trip that's aboard, or 0 if none is.
spec fn Crew.is_largest_aboard(self, delays: Delays, at: Int, people: Int) -> Bool {
  (people == 0 or @has_trip_aboard(delays, at, people)) and every number: Int {
    if @is_on_trip(delays, number, at) { @sizes.size_of(number) <= people }
  }
}

// Nobody comes aboard for a trip that's missed, even once its flight out has landed.
spec fn Crew.has_come_aboard(self, delays: Delays, number: Int, at: Int) -> Bool {
  @is_made(number) and not @misses(delays, number) and delays.real_time(@due_out(number)) <= at
}

spec fn Crew.is_last_to_come_aboard(self, delays: Delays, number: Int, at: Int) -> Bool {
  (number < 0 or @has_come_aboard(delays, number, at)) and every later: Int {
    if later > number { not @has_come_aboard(delays, later, at) }
  }
}

// Whether `shift` is that of the last trip to come aboard, or none if no trip has the crew aboard.
spec fn Crew.is_working(self, delays: Delays, at: Int, shift: Shift?) -> Bool {
  worked = shift else return @is_ashore(delays, at)
  not @is_ashore(delays, at) and any number: Int {
    number >= 0 and @is_last_to_come_aboard(delays, number, at) and worked == @shift_on(number)
  }
}

// Which turn of the rotation a time falls in, as if the crew never finished. Each turn has the
// number of the trip that begins it.
spec fn Crew.rotation_at(self, at: Int) -> Int {
  claim @due_out(result) <= at < @due_out(result + 1)

  (at - @due_out(0)).floor_div((@days_on + @days_off) * 24 * 60)
}

pub spec fn Crew.is_trip(self, trip: Trip, number: Int) -> Bool {
  trip.arrival == @due_out(number) and trip.departure == @due_home(number)
}

pub spec fn Crew.misses(self, delays: Delays, number: Int) -> Bool {
  @is_made(number) and delays.real_time(@due_out(number)) >= delays.real_time(@due_home(number))
}

// Whether this is `crew`, but with nobody on the trips that it misses.
pub spec fn Crew.is_without_missed(self, crew: Crew, delays: Delays) -> Bool {
  identical(self, Crew { ..crew, sizes: @sizes }) and every number: Int {
    @sizes.size_of(number)
      == if crew.misses(delays, number) { 0 } else { crew.sizes.size_of(number) }
  }
}

// Whether this is the flight out or home of a trip that's made.
pub spec fn Crew.travels_by(self, due: Int) -> Bool {
  any number: Int {
    @is_made(number) and (due == @due_out(number) or due == @due_home(number))
  }
}

// Whether this is one of the crew's trips.
pub spec fn Crew.makes(self, trip: Trip) -> Bool {
  number = @rotation_at(trip.arrival)
  @is_made(number) and @is_trip(trip, number)
}

pub spec fn Trip.keeps_to(self, timetable: [ClockTime]) -> Bool {
  is_flight_due(timetable, @arrival) and is_flight_due(timetable, @departure)
}

// Whether each flight that the crew's line names is one of these.
pub spec fn Crew.keeps_to(self, timetable: [ClockTime]) -> Bool {
  timetable.has(@arrives)
    and timetable.has(@leaves)
    and if @finish is some(finish) { is_flight_due(timetable, finish) } else { true }
}

// A crew's count and its shift only change when a flight flies.
pub proof fn only_a_flight_moves_crew(
  crew: Crew,
  delays: Delays,
  timetable: [ClockTime],
  at: Minute,
  later: Minute,
) {
  require crew.keeps_to(timetable) and at <= later
  require every due: Minute {
    if is_flight_due(timetable, due) { not (at < delays.real_time(due) <= later) }
  }

  claim crew.presence(delays, later) == crew.presence(delays, at)

  prove every number: Int { is_flight_due(timetable, crew.due_out(number)) }
  prove every number: Int { is_flight_due(timetable, crew.due_home(number)) }
  prove every number: Int {
    crew.has_come_aboard(delays, number, later) == crew.has_come_aboard(delays, number, at)
  }
}

// The shift that the rotation alone gives the crew, or none in its time off.
pub spec fn Crew.scheduled_shift(self, at: Int) -> Shift? {
  number = @rotation_at(at)
  if number >= 0 and at < @full_term(number) { some(@shift_on(number)) } else { none }
}

// How many of the crew are aboard if every flight is on time.
pub spec fn Crew.scheduled_people(self, at: Int) -> Int {
  claim result >= 0

  number = @rotation_at(at)
  if @is_made(number) and at < @due_home(number) { @sizes.size_of(number) } else { 0 }
}

// With no delays, a crew keeps to its schedule.
pub proof fn keeps_to_schedule(crew: Crew, at: Minute) {
  claim if crew.presence(Delays(), at) is some(aboard) {
    aboard.people == crew.scheduled_people(at) and crew.scheduled_shift(at) == aboard.shift
  } else {
    crew.scheduled_people(at) == 0
  }
}

// A crew that has landed stays aboard until its flight home really flies.
pub proof fn late_flight_keeps_crew_aboard(crew: Crew, delays: Delays, number: Int, at: Minute) {
  require crew.is_made(number)
  require delays.real_time(crew.due_out(number)) <= at < delays.real_time(crew.due_home(number))
  claim crew.presence(delays, at) is not none
}

// A crew that has gone home from its earlier trips stays ashore until its flight out really flies.
pub proof fn late_flight_keeps_crew_ashore(crew: Crew, delays: Delays, number: Int, at: Minute) {
  require at < crew.due_out(number + 1) and at < delays.real_time(crew.due_out(number))
  require every earlier in 0..number {
    if crew.is_made(earlier) { delays.real_time(crew.due_home(earlier)) <= at }
  }

  claim crew.presence(delays, at) is none
}

// However long a crew is held aboard, its shift only changes when it lands for a trip that isn't
// missed.
pub proof fn only_a_landing_changes_shift(crew: Crew, delays: Delays, at: Minute, later: Minute) {
  require at <= later
  require every number: Int {
    if crew.is_made(number) and not crew.misses(delays, number) {
      not (at < delays.real_time(crew.due_out(number)) <= later)
    }
  }

  claim if crew.presence(delays, at) is some(before)
      and crew.presence(delays, later) is some(after) {
    before.shift == after.shift
  }
}

// A missed trip gives just the counts and the shifts that it would if everyone were away from it.
pub proof fn missed_trips_count_for_nothing(
  crew: Crew,
  sizes: TripSizes,
  delays: Delays,
  at: Minute,
) {
  require every number: Int {
    if not crew.misses(delays, number) { sizes.size_of(number) == crew.sizes.size_of(number) }
  }

  spec resized = Crew { ..crew, sizes }
  claim resized.presence(delays, at) == crew.presence(delays, at)

  prove every number: Int {
    resized.has_come_aboard(delays, number, at) == crew.has_come_aboard(delays, number, at)
  }

  prove every number: Int {
    resized.is_on_trip(delays, number, at) == crew.is_on_trip(delays, number, at)
  }

  prove (resized.presence(delays, at)?.people else 0) == (crew.presence(delays, at)?.people else 0)
}

// Except while a flight is overdue, a crew is where it would have been with no delays at all, and
// on the same shift.
pub proof fn delays_shift_no_rotation(crew: Crew, delays: Delays, at: Minute) {
  require every due, flies in delays.flown { at < due or flies <= at }
  claim crew.presence(delays, at) == crew.presence(Delays(), at)
}

// Once it's steady, a crew whose flights are on time repeats itself after any whole number of its
// cycles.
pub proof fn cycle_repeats(crew: Crew, at: Minute, days: Int, later: Minute) {
  require days >= 0 and days % crew.cycle_length() == 0
  require at >= crew.steady_day() * 24 * 60 and later == at + days * 24 * 60
  require later <= Int.max_value()  // A lemma's numbers have no limit, but a Minute has.
  claim crew.presence(Delays(), later) == crew.presence(Delays(), at)

  keeps_to_schedule(crew, at)
  schedule_repeats(crew, at, days)
}

pub proof fn schedule_repeats(crew: Crew, at: Int, days: Int) {
  require days >= 0 and days % crew.cycle_length() == 0 and at >= crew.first_day * 24 * 60
  claim crew.scheduled_shift(at + days * 24 * 60) == crew.scheduled_shift(at)
  claim if at >= crew.steady_day() * 24 * 60 {
    crew.scheduled_people(at + days * 24 * 60) == crew.scheduled_people(at)
  }

  repeat = shortest_repeat(crew.shifts)
  cycles = days / crew.cycle_length()
  trips = cycles * repeat
  number = crew.rotation_at(at)

  // The later time is the same point of a later trip, which has the same shift.
  prove crew.full_term(number + trips) == crew.full_term(number) + days * 24 * 60
  prove crew.rotation_at(at + days * 24 * 60) == number + trips

  // A steady crew is home from the last trip that was given a size, and later ones are all alike.
  if number > (crew.sizes.last_entered else -1) { size_settles(crew.sizes, number, number + trips) }
}
