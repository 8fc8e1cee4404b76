// Crews and visitors, and which trip they're on at a given time. A `number` is the number of one
// of a crew's trips, counted from 0, and a `trip` is always a Trip.
part crew_definitions, crew_lemmas, shortest_cycle

import ./calendar { ClockTime, Day, Days, Minute, day_after, minute_of, minutes_per_day }
import ./delays { Delays, is_flight_due }
import ./multiples { Exactly }
import ./trip_sizes { Headcount, People, TripSizes, size_settles }

// About this many delays can be looked through in the time that it takes to look up one trip.
const delays_per_trip = 32

pub type Shift = day | night
pub type Shifts = List<Shift> where it.size > 0

// One stay on the platform, between the times when its two flights are due.
pub data Trip { arrival: Minute, departure: Minute, shift: Shift }

pub data Visitors { name: Text, people: People, trip: Trip }

pub data Crew {
  name: Text,
  sizes: TripSizes,
  first_day: Day,
  days_on: Days,
  days_off: Days,
  arrives: ClockTime,
  leaves: ClockTime,
  shifts: Shifts,          // Successive trips take these in turn.
  finish: Minute? = none,  // When the flight is due by which it goes home for good.
}

// How many of a crew are aboard, and the shift that they're working.
pub data Presence { people: People, shift: Shift }

fn Trip.is_aboard(self, delays: Delays, at: Minute) -> Bool {
  delays.flies(@arrival) <= at < delays.flies(@departure)
}

pub fn Trip.is_booked_on(self, due: Minute) -> Bool { due == @arrival or due == @departure }

pub fn Trip.is_missed(self, delays: Delays) -> Bool {
  claim result == (delays.real_time(@arrival) >= delays.real_time(@departure))

  delays.flies(@arrival) >= delays.flies(@departure)
}

pub fn Visitors.shift_at(self, delays: Delays, at: Minute) -> Shift? {
  claim result
    == if delays.real_time(@trip.arrival) <= at < delays.real_time(@trip.departure) {
      some(@trip.shift)
    } else {
      none
    }

  if @trip.is_aboard(delays, at) { @trip.shift } else { none }
}

// The days from one arrival to the next.
pub fn Crew.rotation_days(self) -> Int { @days_on + @days_off }

// The days after which the rotation and the shifts both repeat.
pub fn Crew.cycle_days(self) -> Int {
  claim result == @cycle_length()

  @rotation_days() * shortest_repeat(@shifts)
}

// The number of trips after which the shifts repeat, which is 2 for `day night day night`.
fn shortest_repeat(shifts: Shifts) -> Int {
  claim result >= 1 and shifts.size % result == 0
  claim every i in 0..shifts.size { shifts[i] == shifts[i % result] }
  claim every fewer in 1..result {
    shifts.size % fewer != 0 or any i in 0..shifts.size { shifts[i] != shifts[i % fewer] }
  }

  for trips in 1..shifts.size {
    if shifts.size % trips == 0 and every i in 0..shifts.size { shifts[i] == shifts[i % trips] } {
      return trips
    }
  }

  shifts.size
}

// The first trip is number 0.
pub fn Crew.trip(self, number: Int) -> Trip {
  require number >= 0
  claim result.arrival == @due_out(number) and result.departure == @due_home(number)
  claim result.shift == @shift_on(number)

  day = @first_day + number * @rotation_days()
  full_term = minute_of(day + @days_on, @leaves)
  Trip {
    arrival: minute_of(day, @arrives),
    departure: if @finish is some(finish) { min(full_term, finish) } else { full_term },
    shift: @shifts[number % @shifts.size],
  }
}

// The last trip that's due out by this time and before any `finish`. Its number is negative before
// the first.
fn Crew.latest_trip_number(self, at: Minute) -> Int {
  claim @is_due(result, at) and not @is_due(result + 1, at)

  until = if @finish is some(finish) { min(at, finish - 1) } else { at }
  (until - minute_of(@first_day, @arrives)).floor_div(@rotation_days() * minutes_per_day)
}

// The number of the first trip that's due out on or after this day, unless the crew finishes first.
pub fn Crew.next_trip_number(self, day: Day) -> Int? {
  claim if result is some(next) { @is_planned(next) }
  claim every number: Int {
    if @is_planned(number) {
      (@day_out(number) >= day) == (result is some(next) and number >= next)
    }
  }

  number = max((day - @first_day).ceil_div(@rotation_days()), 0)
  if @finish is some(finish) and @trip(number).arrival >= finish { return none }
  number
}

// The first day from which the crew only repeats its cycle, or stays ashore. This may be past the
// end of the calendar.
pub fn Crew.steady_from(self) -> Int {
  claim result == @steady_day()

  if @finish is some(finish) { return max(@first_day, day_after(finish)) }
  if @sizes.last_entered is some(number) { return day_after(@trip(number).departure) }
  @first_day
}

fn Crew.has_people_on(self, number: Int) -> Bool { number >= 0 and @sizes.on_trip(number) > 0 }

pub fn Crew.is_booked_on(self, due: Minute) -> Bool {
  claim result == @travels_by(due)

  number = @latest_trip_number(due)
  @has_people_on(number) and @trip(number).is_booked_on(due)
}

// When the last trip is due home, if that's before the `finish` flight is due. This goes by the
// schedule alone, and the last trip may be one that everyone is away from.
pub fn Crew.home_before_finish(self) -> Minute? {
  claim (result is not none)
    == (@finish is some(finish) and @is_planned(0) and every number: Int {
      if @is_planned(number) { @full_term(number) < finish }
    })

  claim if result is some(home) {
    any number: Int {
      @is_planned(number) and not @is_planned(number + 1) and home == @full_term(number)
    }
  }

  finish = try @finish
  last = @latest_trip_number(finish)
  if last < 0 { return none }
  due_home = @trip(last).departure
  if due_home < finish { due_home } else { none }
}

// In minutes. Only the last trip before a finish can be shorter than the rest.
fn Crew.shortest_stay(self) -> Int {
  claim every number: Int {
    if @is_planned(number) { result <= @due_home(number) - @due_out(number) }
  }

  trip = @trip(if @finish is some(finish) { max(@latest_trip_number(finish), 0) } else { 0 })
  trip.departure - trip.arrival
}

// A trip can only be missed if its flight out is late by the whole stay, so this looks through the
// delays, and not through the crew's endless trips.
pub fn Crew.missed_trips(self, delays: Delays) -> List<Trip> {
  // These are all of the crew's missed trips, and nothing else, with none of them twice.
  claim every number: Int {
    if @misses(delays, number) {
      any trip in result { @is_trip(trip, number) }
    }
  }

  claim every trip in result {
    @makes(trip) and delays.real_time(trip.arrival) >= delays.real_time(trip.departure)
  }

  claim every later in 0..result.size {
    every earlier in 0..later { result[earlier].arrival != result[later].arrival }
  }

  stay = @shortest_stay()
  if delays.longest < stay { return [] }
  var missed = List<Trip>()
  for due, flies in delays.flown {
    invariant every number: Int {
      if @misses(delays, number) and not _rest.has(@due_out(number)) {
        any trip in missed { @is_trip(trip, number) }
      }
    }

    invariant every trip in missed { not _rest.has(trip.arrival) }

    if flies - due < stay { continue }
    number = @latest_trip_number(due)
    if not @has_people_on(number) { continue }
    trip = @trip(number)
    if trip.arrival == due and trip.is_missed(delays) { missed.push(trip) }
  }

  missed
}

// The crew with everyone away from the trips that it misses. This is only for speed: `presence`
// gives the same answers, but can pass over a run of those trips at once. Use the result for
// nothing else, since it has a different schedule and `steady_from`.
pub fn Crew.without_missed_trips(self, delays: Delays) -> Crew {
  claim result.is_without_missed(self, delays)

  missed = Set.of(@missed_trips(delays).map(trip => @latest_trip_number(trip.arrival)))
  Crew { ..self, sizes: @sizes.without(missed) }
}

// This is none if the crew is ashore. A long delay can keep it aboard into its next trip, and it
// changes shifts when that trip's flight lands, unless the trip is missed.
pub fn Crew.presence(self, delays: Delays, at: Minute) -> Presence? {
  claim @is_working(delays, at, result?.shift)
  claim @is_largest_aboard(delays, at, result?.people else 0)

  people = @people_aboard(delays, at)
  if people == 0 { return none }
  Presence { people, shift: @trip(@working_trip_number(delays, at)).shift }
}

// Trips that are aboard at once have the same people, so this is the size of the largest.
fn Crew.people_aboard(self, delays: Delays, at: Minute) -> Headcount {
  claim @is_largest_aboard(delays, at, result)

  last = @latest_trip_number(at)
  if last < 0 { return 0 }
  people = if @trip(last).is_aboard(delays, at) { @sizes.on_trip(last) } else { 0 }
  if @sizes.is_largest(people) { return people }

  // An earlier trip only lasts until now if its flight home is overdue.
  if last == 0 or @trip(last - 1).departure + delays.longest <= at { return people }

  // Either search gives the same count.
  held = if @is_quicker_by_trips(delays) {
    @largest_held_by_trips(last, delays, at)
  } else {
    @largest_held_by_delays(delays, at)
  }

  max(people, held)
}

// One search looks through all the delays, and the other through the trips as far back as the
// longest delay. Grounded flights make many delays but none that's long, which suits the second.
fn Crew.is_quicker_by_trips(self, delays: Delays) -> Bool {
  trips_for_same_cost = delays.flown.size / delays_per_trip
  minutes_covered = trips_for_same_cost * @rotation_days() * minutes_per_day
  delays.longest < minutes_covered
}

// The size of the largest trip that's held aboard, found by going back through those before `last`.
fn Crew.largest_held_by_trips(self, last: Int, delays: Delays, at: Minute) -> Headcount {
  proved require @is_planned(last)
  claim result == 0 or @has_trip_aboard(delays, at, result)
  claim every earlier: Int {
    if earlier < last and @is_on_trip(delays, earlier, at) { @sizes.size_of(earlier) <= result }
  }

  var largest: Headcount = 0
  for number in reverse 0..last {
    invariant largest == 0 or @has_trip_aboard(delays, at, largest)
    invariant every seen: Int {
      if number <= seen < last and @is_on_trip(delays, seen, at) { @sizes.size_of(seen) <= largest }
    }

    trip = @trip(number)
    if trip.departure + delays.longest <= at { break }
    if trip.is_aboard(delays, at) { largest = max(largest, @sizes.on_trip(number)) }
  }

  largest
}

// The size of the largest trip that's held aboard, found by looking through the overdue flights.
fn Crew.largest_held_by_delays(self, delays: Delays, at: Minute) -> Headcount {
  claim result == 0 or @has_trip_aboard(delays, at, result)
  claim every number: Int {
    if @is_held(delays, number, at) { @sizes.size_of(number) <= result }
  }

  var largest: Headcount = 0
  for due, flies in delays.flown {
    invariant largest == 0 or @has_trip_aboard(delays, at, largest)
    invariant every number: Int {
      if @is_held(delays, number, at) and @sizes.size_of(number) > largest {
        _rest.has(@due_home(number))
      }
    }

    if not (due <= at < flies) { continue }
    number = @latest_trip_number(due)
    prove every other: Int {
      if @is_planned(other) and @due_home(other) == due { other == number }
    }

    if number >= 0 and @trip(number).is_aboard(delays, at) {
      largest = max(largest, @sizes.on_trip(number))
      if @sizes.is_largest(largest) { return largest }
    }
  }

  largest
}

// The trip whose shift the crew works: the last that has landed and isn't missed. Its number is
// negative before the first. The rule that a missed trip never sets a shift is here, and
// `without_missed_trips` only makes this search quicker.
fn Crew.working_trip_number(self, delays: Delays, at: Minute) -> Int {
  claim @is_last_to_come_aboard(delays, result, at)

  var number = @latest_trip_number(at)
  while number >= 0 {
    if not @has_people_on(number) {
      number = @sizes.same_since(number) - 1
      continue
    }

    trip = @trip(number)
    if delays.flies(trip.arrival) <= at and not trip.is_missed(delays) { break }
    number -= 1
  }

  number
}
