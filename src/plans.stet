// All that the galley manager has entered, and the meals that its rotations alone make.
part grounding_lemmas

import ./calendar { ClockTime, Day, Minute, minute_of }
import ./crews { Crew, Visitors }
import ./delays { Delays, is_flight_due }
import ./galley { Galley, Meal }

pub data Plan {
  galley: Galley,
  crews: List<Crew> = [],
  visitors: List<Visitors> = [],
  delays: Delays = Delays(),
}

// The number of people who'd be aboard and awake for a meal with no visitors, and every flight on
// time.
pub fn Plan.rotation_diners(self, day: Day, meal: Meal) -> Int {
  claim result == @scheduled_diners(day, meal)

  at = minute_of(day, @galley.time_of(meal))
  on_time = Delays()
  @crews.sum(crew => @galley.crew_eating(crew, on_time, at, meal))
}

// What the crews' schedules alone make a meal. The plan's visitors and delays play no part.
pub spec fn Plan.scheduled_diners(self, day: Int, meal: Meal) -> Int {
  claim result >= 0

  served = day * 24 * 60 + @galley.meal_times[Int(meal)]
  @crews.sum(crew => if @galley.is_fed(crew.scheduled_shift(served), meal) {
    crew.scheduled_people(served)
  } else {
    0
  })
}

// What `has_anyone_on` means, for claims.
pub spec fn Plan.carries_anyone(self, due: Int) -> Bool {
  @crews.any(crew => crew.travels_by(due))
    or @visitors.any(party => party.trip.arrival == due or party.trip.departure == due)
}

pub fn Plan.has_anyone_on(self, due: Minute) -> Bool {
  claim result == @carries_anyone(due)

  @crews.any(crew => crew.is_booked_on(due)) or @visitors.any(party => party.trip.is_booked_on(due))
}

// Whether everyone travels by these flights.
pub spec fn Plan.keeps_to(self, timetable: [ClockTime]) -> Bool {
  @crews.all(crew => crew.keeps_to(timetable))
    and @visitors.all(party => party.trip.keeps_to(timetable))
}
