// All that the galley manager has entered, and the headcounts that follow from it.
part grounding

import ./calendar { ClockTime, Day, Minute, Span, is_rising, minute_of }
import ./crews { Crew, Presence, Shift, Trip, Visitors }
import ./delays { Delays, Spell, are_apart, is_flight_due }
import ./galley { Galley, Meal }
import ./trip_sizes { People }

pub data Plan {
  galley: Galley,
  crews: List<Crew> = [],
  visitors: List<Visitors> = [],
  delays: Delays = Delays(),
  own_delays: List<Minute> = [],  // The due times of the flights that have their own `delay` lines.
  spells: List<Spell> = [],       // In the order that they start.
}

// The number of people who are aboard and awake when a meal is served.
pub fn Plan.diners(self, day: Day, meal: Meal) -> Int {
  spec served = minute_of(day, @galley.meal_times[Int(meal)])
  spec crew_diners = @crews.sum(crew => @number_fed(crew.presence(@delays, served), meal))
  spec visitors_fed = @visitors.filter(party => @is_fed(party.shift_at(@delays, served), meal))
  claim result == crew_diners + visitors_fed.sum(party => party.people)

  // Nobody is counted twice, however the delays make trips overlap.
  claim 0
    <= result
    <= @crews.sum(crew => crew.sizes.largest()) + @visitors.sum(party => party.people)

  at = minute_of(day, @galley.time_of(meal))
  @crews.sum(crew => @crew_eating(crew, @delays, at, meal))
    + @visitors.sum(party => @eating(party.people, party.shift_at(@delays, at), meal))
}

// The same, with no visitors, and every flight on time.
pub fn Plan.rotation_diners(self, day: Day, meal: Meal) -> Int {
  claim result == @scheduled_diners(day, meal)

  at = minute_of(day, @galley.time_of(meal))
  on_time = Delays()
  @crews.sum(crew => @crew_eating(crew, on_time, at, meal))
}

// What the crews' schedules alone make a meal. The plan's visitors and delays play no part.
pub spec fn Plan.scheduled_diners(self, day: Int, meal: Meal) -> Int {
  claim result >= 0

  served = day * 24 * 60 + @galley.meal_times[Int(meal)]
  @crews.sum(crew => if @is_fed(crew.scheduled_shift(served), meal) {
    crew.scheduled_people(served)
  } else {
    0
  })
}

spec fn Plan.is_fed(self, shift: Shift?, meal: Meal) -> Bool {
  shift is some(worked) and @galley.waking_hours[Int(worked)].has(@galley.meal_times[Int(meal)])
}

spec fn Plan.number_fed(self, presence: Presence?, meal: Meal) -> Int {
  if presence is some(aboard) and @is_fed(aboard.shift, meal) { aboard.people } else { 0 }
}

// People who are ashore have no shift.
fn Plan.eating(self, people: People, shift: Shift?, meal: Meal) -> Int {
  if shift is some(worked) and @galley.is_awake(worked, meal) { people } else { 0 }
}

fn Plan.crew_eating(self, crew: Crew, delays: Delays, at: Minute, meal: Meal) -> Int {
  claim result == @number_fed(crew.presence(delays, at), meal)
  claim 0 <= result <= crew.sizes.largest()

  aboard = crew.presence(delays, at) else return 0
  @eating(aboard.people, aboard.shift, meal)
}

pub fn Plan.second_sitting_days(self, dates: Span) -> List<Day> {
  // A date is listed exactly when one of its meals exceeds the seats.
  claim every day: Day {
    result.has(day)
      == (dates.first <= day <= dates.last
        and any meal in Meal.all { @diners(day, meal) > @galley.seats })
  }

  claim is_rising(result)

  var found = List<Day>()
  for day in dates.first..dates.last + 1 {
    if Meal.all.any(meal => @galley.sittings(@diners(day, meal)) > 1) { found.push(day) }
  }

  found
}

// The due times of the `delay` lines' flights that carry nobody, whose dates may be mistyped.
pub fn Plan.empty_delays(self) -> List<Minute> {
  @own_delays.filter(due => not @has_anyone_on(due))
}

// What `has_anyone_on` means, for claims.
pub spec fn Plan.carries_anyone(self, due: Int) -> Bool {
  @crews.any(crew => crew.travels_by(due))
    or @visitors.any(party => party.trip.arrival == due or party.trip.departure == due)
}

fn Plan.has_anyone_on(self, due: Minute) -> Bool {
  claim result == @carries_anyone(due)

  @crews.any(crew => crew.is_booked_on(due)) or @visitors.any(party => party.trip.is_booked_on(due))
}

// These are named as a plan's lines are.
pub type GroupKind = crew | visitors

pub data MissedTrip { kind: GroupKind, name: Text, trip: Trip }

// In the order that the flights out were due. The sort is stable, so for one flight, crews come
// before visitors, each in the plan's order.
pub fn Plan.missed_trips(self) -> List<MissedTrip> {
  // Every trip that's missed is there, under its own group's name.
  claim every crew in @crews {
    every number: Int {
      if crew.misses(@delays, number) {
        any each in result {
          each.kind == :crew and each.name == crew.name and crew.is_trip(each.trip, number)
        }
      }
    }
  }

  claim every party in @visitors {
    if @delays.real_time(party.trip.arrival) >= @delays.real_time(party.trip.departure) {
      result.has(MissedTrip { kind: :visitors, name: party.name, trip: party.trip })
    }
  }

  // Nothing else is.
  claim every each in result { @is_booked(each) }
  claim every each in result {
    @delays.real_time(each.trip.arrival) >= @delays.real_time(each.trip.departure)
  }

  claim every i in 1..result.size { result[i - 1].trip.arrival <= result[i].trip.arrival }

  var missed = List<MissedTrip>()
  for crew in @crews {
    for trip in crew.missed_trips(@delays) {
      missed.push(MissedTrip { kind: :crew, name: crew.name, trip })
    }
  }

  for party in @visitors {
    if party.trip.is_missed(@delays) {
      missed.push(MissedTrip { kind: :visitors, name: party.name, trip: party.trip })
    }
  }

  missed.sorted_by(each => each.trip.arrival)
}

// A plan with the same `diners`, which are quicker to count when a crew is held aboard through many
// missed trips. It's no use for the warnings or the peak, which need those trips.
pub fn Plan.without_missed_trips(self) -> Plan {
  claim identical(result, Plan { ..self, crews: result.crews }) and result.crews.size == @crews.size
  claim every i, crew in @crews { result.crews[i].is_without_missed(crew, @delays) }

  var as_flown = List<Crew>()
  for crew in @crews { as_flown.push(crew.without_missed_trips(@delays)) }
  Plan { ..self, crews: as_flown }
}

// Whether a group of this kind and name really has this trip.
spec fn Plan.is_booked(self, missed: MissedTrip) -> Bool {
  match missed.kind {
    :crew => any crew in @crews { crew.name == missed.name and crew.makes(missed.trip) }
    :visitors => any party in @visitors { party.name == missed.name and party.trip == missed.trip }
  }
}

// Visitors are either aboard at some time, so that a meal then would count them, or warned about.
pub proof fn no_visit_is_lost_unwarned(plan: Plan, party: Visitors) {
  require plan.visitors.has(party)

  spec lands = plan.delays.flies(party.trip.arrival)
  claim party.shift_at(plan.delays, lands) is not none
    or plan.missed_trips().has(MissedTrip { kind: :visitors, name: party.name, trip: party.trip })
}

// So is a crew, on each of its trips.
pub proof fn no_trip_is_lost_unwarned(plan: Plan, crew: Crew, number: Int) {
  require plan.crews.has(crew) and crew.is_made(number)

  spec due = crew.trip(number).arrival
  claim crew.presence(plan.delays, plan.delays.flies(due)) is not none
    or any each in plan.missed_trips() {
      each.kind == :crew and each.name == crew.name and each.trip.arrival == due
    }
}

// Visitors who are warned about are never aboard, so no meal counts them.
pub proof fn warned_visitors_never_come(plan: Plan, party: Visitors, at: Minute) {
  claim if plan.missed_trips()
      .has(MissedTrip { kind: :visitors, name: party.name, trip: party.trip }) {
    party.shift_at(plan.delays, at) is none
  }
}

// Leaving out the missed trips alters no crew's number or shift, and so no count.
pub proof fn missed_trips_feed_nobody(plan: Plan, index: Int, at: Minute) {
  require 0 <= index < plan.crews.size and plan.without_missed_trips() returns _

  spec crew = plan.crews[index]
  spec as_flown = plan.without_missed_trips().crews[index]
  claim if as_flown.presence(plan.delays, at) returns aboard {
    aboard == crew.presence(plan.delays, at)
  }

  crews.missed_trips_count_for_nothing(crew, as_flown.sizes, plan.delays, at)
}
