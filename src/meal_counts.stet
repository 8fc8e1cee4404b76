// How many people really come to each meal, with the plan's visitors and delays.
import ./calendar { Day, Minute, Span, is_rising, minute_of }
import ./crews { Crew, Visitors, missed_trips_count_for_nothing }
import ./delays { Delays }
import ./galley { Galley, Meal }
import ./plans { Plan }

pub type MealCounts {
  pub readonly galley: Galley,

  // For speed, these have nobody on the trips that they miss. That alters no count, but the peak
  // and the warnings need those trips, so these crews are private.
  crews: List<Crew>,
  visitors: [Visitors],
  delays: read Delays,
}

pub fn MealCounts.new(plan: Plan) -> MealCounts {
  claim result.galley == plan.galley and result.visitors == plan.visitors
  claim identical(result.delays, plan.delays) and result.crews.size == plan.crews.size
  claim every i, crew in plan.crews { result.crews[i].is_without_missed(crew, plan.delays) }

  var as_flown = List<Crew>()
  for crew in plan.crews { as_flown.push(crew.without_missed_trips(plan.delays)) }
  MealCounts { galley: plan.galley, crews: as_flown, visitors: plan.visitors, delays: plan.delays }
}

// The number of people who are aboard and awake when a meal is served.
pub fn MealCounts.diners(self, day: Day, meal: Meal) -> Int {
  spec served = minute_of(day, @galley.meal_times[Int(meal)])
  spec crew_diners = @crews.sum(crew => @galley.number_fed(crew.presence(@delays, served), meal))
  spec visitors_fed =
    @visitors.filter(party => @galley.is_fed(party.shift_at(@delays, served), meal))
  claim result == crew_diners + visitors_fed.sum(party => party.people)

  // Nobody is counted twice, however the delays make trips overlap.
  claim 0
    <= result
    <= @crews.sum(crew => crew.sizes.largest()) + @visitors.sum(party => party.people)

  at = minute_of(day, @galley.time_of(meal))
  @crews.sum(crew => @galley.crew_eating(crew, @delays, at, meal))
    + @visitors.sum(party => @galley.eating(party.people, party.shift_at(@delays, at), meal))
}

pub fn MealCounts.second_sitting_days(self, dates: Span) -> List<Day> {
  // A date is listed exactly when one of its meals exceeds the seats.
  claim every day: Day {
    result.has(day)
      == (dates.first <= day <= dates.last
        and any meal in Meal.all { @diners(day, meal) > @galley.seats })
  }

  claim is_rising(result)

  var found = List<Day>()
  for day in dates.first..dates.last + 1 {
    if Meal.all.any(meal => @galley.sittings(@diners(day, meal)) > 1) { found.push(day) }
  }

  found
}

// Leaving out the missed trips alters no crew's number or shift, and so no count.
pub proof fn missed_trips_feed_nobody(plan: Plan, index: Int, at: Minute) {
  require 0 <= index < plan.crews.size and MealCounts(plan) returns _

  spec crew = plan.crews[index]
  spec as_flown = MealCounts(plan).crews[index]
  claim if as_flown.presence(plan.delays, at) returns aboard {
    aboard == crew.presence(plan.delays, at)
  }

  missed_trips_count_for_nothing(crew, as_flown.sizes, plan.delays, at)
}
