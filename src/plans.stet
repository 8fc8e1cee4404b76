// All that the galley manager has entered, and the meals that its rotations alone make.
part grounding

import ./calendar { ClockTime, Day, Minute, minute_of }
import ./crews { Crew, Trip, Visitors }
import ./delays { Delays, is_flight_due }
import ./galley { Galley, Meal }

pub data Plan {
  galley: Galley,
  crews: List<Crew> = [],
  visitors: List<Visitors> = [],
  delays: Delays = Delays(),
}

// The number of people who'd be aboard and awake for a meal with no visitors, and every flight on
// time.
pub fn Plan.rotation_diners(self, day: Day, meal: Meal) -> Int {
  claim result == @scheduled_diners(day, meal)

  at = minute_of(day, @galley.time_of(meal))
  on_time = Delays()
  @crews.sum(crew => @galley.crew_eating(crew, on_time, at, meal))
}

// What the crews' schedules alone make a meal. The plan's visitors and delays play no part.
pub spec fn Plan.scheduled_diners(self, day: Int, meal: Meal) -> Int {
  claim result >= 0

  served = day * 24 * 60 + @galley.meal_times[Int(meal)]
  @crews.sum(crew => if @galley.is_fed(crew.scheduled_shift(served), meal) {
    crew.scheduled_people(served)
  } else {
    0
  })
}

// The due times of the `delay` lines' flights that carry nobody, whose dates may be mistyped.
pub fn Plan.empty_delays(self) -> List<Minute> {
  @delays.own.filter(due => not @has_anyone_on(due))
}

// What `has_anyone_on` means, for claims.
pub spec fn Plan.carries_anyone(self, due: Int) -> Bool {
  @crews.any(crew => crew.travels_by(due))
    or @visitors.any(party => party.trip.arrival == due or party.trip.departure == due)
}

fn Plan.has_anyone_on(self, due: Minute) -> Bool {
  claim result == @carries_anyone(due)

  @crews.any(crew => crew.is_booked_on(due)) or @visitors.any(party => party.trip.is_booked_on(due))
}

// These are named as a plan's lines are.
pub type GroupKind = crew | visitors

pub data MissedTrip { kind: GroupKind, name: Text, trip: Trip }

// In the order that the flights out were due. The sort is stable, so for one flight, crews come
// before visitors, each in the plan's order.
pub fn Plan.missed_trips(self) -> List<MissedTrip> {
  // Every trip that's missed is there, under its own group's name.
  claim every crew in @crews {
    every number: Int {
      if crew.misses(@delays, number) {
        any each in result {
          each.kind == :crew and each.name == crew.name and crew.is_trip(each.trip, number)
        }
      }
    }
  }

  claim every party in @visitors {
    if @delays.real_time(party.trip.arrival) >= @delays.real_time(party.trip.departure) {
      result.has(MissedTrip { kind: :visitors, name: party.name, trip: party.trip })
    }
  }

  // Nothing else is.
  claim every each in result { @is_booked(each) }
  claim every each in result {
    @delays.real_time(each.trip.arrival) >= @delays.real_time(each.trip.departure)
  }

  claim every i in 1..result.size { result[i - 1].trip.arrival <= result[i].trip.arrival }

  var missed = List<MissedTrip>()
  for crew in @crews {
    for trip in crew.missed_trips(@delays) {
      missed.push(MissedTrip { kind: :crew, name: crew.name, trip })
    }
  }

  for party in @visitors {
    if party.trip.is_missed(@delays) {
      missed.push(MissedTrip { kind: :visitors, name: party.name, trip: party.trip })
    }
  }

  missed.sorted_by(each => each.trip.arrival)
}

// Whether a group of this kind and name really has this trip.
spec fn Plan.is_booked(self, missed: MissedTrip) -> Bool {
  match missed.kind {
    :crew => any crew in @crews { crew.name == missed.name and crew.makes(missed.trip) }
    :visitors => any party in @visitors { party.name == missed.name and party.trip == missed.trip }
  }
}

// Visitors are either aboard at some time, so that a meal then would count them, or warned about.
pub proof fn no_visit_is_lost_unwarned(plan: Plan, party: Visitors) {
  require plan.visitors.has(party)

  spec lands = plan.delays.flies(party.trip.arrival)
  claim party.shift_at(plan.delays, lands) is not none
    or plan.missed_trips().has(MissedTrip { kind: :visitors, name: party.name, trip: party.trip })
}

// So is a crew, on each of its trips.
pub proof fn no_trip_is_lost_unwarned(plan: Plan, crew: Crew, number: Int) {
  require plan.crews.has(crew) and crew.is_made(number)

  spec due = crew.trip(number).arrival
  claim crew.presence(plan.delays, plan.delays.flies(due)) is not none
    or any each in plan.missed_trips() {
      each.kind == :crew and each.name == crew.name and each.trip.arrival == due
    }
}

// Visitors who are warned about are never aboard, so no meal counts them.
pub proof fn warned_visitors_never_come(plan: Plan, party: Visitors, at: Minute) {
  claim if plan.missed_trips()
      .has(MissedTrip { kind: :visitors, name: party.name, trip: party.trip }) {
    party.shift_at(plan.delays, at) is none
  }
}
