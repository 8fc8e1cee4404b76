// The terms that claims about crews use, such as what it means for one to be aboard.
part of crews

pub spec fn Crew.day_out(self, number: Int) -> Int { @first_day + number * (@days_on + @days_off) }

spec fn Crew.due_out(self, number: Int) -> Int {
  (@first_day + number * (@days_on + @days_off)) * 24 * 60 + @arrives
}

// When a trip is due home if no `finish` shortens it.
spec fn Crew.full_term(self, number: Int) -> Int {
  (@first_day + number * (@days_on + @days_off) + @days_on) * 24 * 60 + @leaves
}

spec fn Crew.due_home(self, number: Int) -> Int {
  if @finish is some(finish) and @full_term(number) > finish { finish } else { @full_term(number) }
}

spec fn Crew.is_before_finish(self, number: Int) -> Bool {
  if @finish is some(finish) { @due_out(number) < finish } else { true }
}

spec fn Crew.is_due(self, number: Int, at: Int) -> Bool {
  @is_before_finish(number) and @due_out(number) <= at
}

// Whether the crew has this trip, even if everyone is away from it.
pub spec fn Crew.is_planned(self, number: Int) -> Bool { number >= 0 and @is_before_finish(number) }

pub spec fn Crew.is_made(self, number: Int) -> Bool {
  @is_planned(number) and @sizes.size_of(number) > 0
}

// What `steady_from` means, for claims.
pub spec fn Crew.steady_day(self) -> Int {
  var day: Int = @first_day
  if @finish is some(finish) { day = max(day, finish.floor_div(24 * 60) + 1) }
  if @sizes.last_entered is some(number) {
    day = max(day, @due_home(number).floor_div(24 * 60) + 1)
  }

  day
}

spec fn Crew.shift_on(self, number: Int) -> Shift { @shifts[number.floor_mod(@shifts.size)] }

// What `cycle_days` means, for claims.
pub spec fn Crew.cycle_length(self) -> Int {
  claim result > 0

  (@days_on + @days_off) * shortest_repeat(@shifts)
}

spec fn Crew.is_on_trip(self, delays: Delays, number: Int, at: Int) -> Bool {
  @is_made(number)
    and delays.real_time(@due_out(number)) <= at < delays.real_time(@due_home(number))
}

spec fn Crew.is_ashore(self, delays: Delays, at: Int) -> Bool {
  every number: Int { not @is_on_trip(delays, number, at) }
}

spec fn Crew.is_held(self, delays: Delays, number: Int, at: Int) -> Bool {
  @is_on_trip(delays, number, at) and @due_home(number) <= at
}

spec fn Crew.has_trip_aboard(self, delays: Delays, at: Int, people: Int) -> Bool {
  any number: Int {
    @is_on_trip(delays, number, at) and @sizes.size_of(number) == people
  }
}

// Whether `people` is the size of the largest trip that's aboard, or 0 if none is.
spec fn Crew.is_largest_aboard(self, delays: Delays, at: Int, people: Int) -> Bool {
  (people == 0 or @has_trip_aboard(delays, at, people)) and every number: Int {
    if @is_on_trip(delays, number, at) { @sizes.size_of(number) <= people }
  }
}

// Nobody comes aboard for a trip that's missed, even once its flight out has landed.
spec fn Crew.has_come_aboard(self, delays: Delays, number: Int, at: Int) -> Bool {
  @is_made(number) and not @misses(delays, number) and delays.real_time(@due_out(number)) <= at
}

spec fn Crew.is_last_to_come_aboard(self, delays: Delays, number: Int, at: Int) -> Bool {
  (number < 0 or @has_come_aboard(delays, number, at)) and every later: Int {
    if later > number { not @has_come_aboard(delays, later, at) }
  }
}

// Whether `shift` is that of the last trip to come aboard, or none if no trip has the crew aboard.
spec fn Crew.is_working(self, delays: Delays, at: Int, shift: Shift?) -> Bool {
  worked = shift else return @is_ashore(delays, at)
  not @is_ashore(delays, at) and any number: Int {
    number >= 0 and @is_last_to_come_aboard(delays, number, at) and worked == @shift_on(number)
  }
}

// Which turn of the rotation a time falls in, as if the crew never finished. Each turn has the
// number of the trip that begins it.
spec fn Crew.rotation_at(self, at: Int) -> Int {
  claim @due_out(result) <= at < @due_out(result + 1)

  (at - @due_out(0)).floor_div((@days_on + @days_off) * 24 * 60)
}

pub spec fn Crew.is_trip(self, trip: Trip, number: Int) -> Bool {
  trip.arrival == @due_out(number) and trip.departure == @due_home(number)
}

pub spec fn Crew.misses(self, delays: Delays, number: Int) -> Bool {
  @is_made(number) and delays.real_time(@due_out(number)) >= delays.real_time(@due_home(number))
}

// Whether this is `crew`, but with nobody on the trips that it misses.
pub spec fn Crew.is_without_missed(self, crew: Crew, delays: Delays) -> Bool {
  identical(self, Crew { ..crew, sizes: @sizes }) and every number: Int {
    @sizes.size_of(number)
      == if crew.misses(delays, number) { 0 } else { crew.sizes.size_of(number) }
  }
}

// Whether this is the flight out or home of a trip that's made.
pub spec fn Crew.travels_by(self, due: Int) -> Bool {
  any number: Int {
    @is_made(number) and (due == @due_out(number) or due == @due_home(number))
  }
}

// Whether this is one of the crew's trips.
pub spec fn Crew.makes(self, trip: Trip) -> Bool {
  number = @rotation_at(trip.arrival)
  @is_made(number) and @is_trip(trip, number)
}

pub spec fn Trip.keeps_to(self, timetable: [ClockTime]) -> Bool {
  is_flight_due(timetable, @arrival) and is_flight_due(timetable, @departure)
}

// Whether each flight that the crew's line names is one of these.
pub spec fn Crew.keeps_to(self, timetable: [ClockTime]) -> Bool {
  timetable.has(@arrives)
    and timetable.has(@leaves)
    and if @finish is some(finish) { is_flight_due(timetable, finish) } else { true }
}

// The shift that the rotation alone gives the crew, or none in its time off.
pub spec fn Crew.scheduled_shift(self, at: Int) -> Shift? {
  number = @rotation_at(at)
  if number >= 0 and at < @full_term(number) { some(@shift_on(number)) } else { none }
}

// How many of the crew are aboard if every flight is on time.
pub spec fn Crew.scheduled_people(self, at: Int) -> Int {
  claim result >= 0

  number = @rotation_at(at)
  if @is_made(number) and at < @due_home(number) { @sizes.size_of(number) } else { 0 }
}
