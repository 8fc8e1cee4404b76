// What never happens without a warning.
part of warnings

// Visitors are either aboard at some time, so that a meal then would count them, or warned about.
pub proof fn no_visit_is_lost_unwarned(plan: Plan, party: Visitors) {
  require plan.visitors.has(party)

  spec lands = plan.delays.flies(party.trip.arrival)
  claim party.shift_at(plan.delays, lands) is not none
    or missed_trips(plan).any(each => each.is_visit(party))
}

// So is a crew, on each of its trips.
pub proof fn no_trip_is_lost_unwarned(plan: Plan, crew: Crew, number: Int) {
  require plan.crews.has(crew) and crew.is_made(number)

  spec due = crew.trip(number).arrival
  claim crew.presence(plan.delays, plan.delays.flies(due)) is not none
    or any each in missed_trips(plan) {
      each.kind == :crew and each.name == crew.name and each.trip.arrival == due
    }
}

// Visitors who are warned about are never aboard, so no meal counts them.
pub proof fn warned_visitors_never_come(plan: Plan, party: Visitors, at: Minute) {
  claim if missed_trips(plan).any(each => each.is_visit(party)) {
    party.shift_at(plan.delays, at) is none
  }
}

// Nobody flies while flights are grounded without a warning that names the flight, whether or not
// it has a `delay` line.
pub proof fn nobody_flies_unwarned(plan: Plan, timetable: [ClockTime], due: Minute) {
  require plan.delays.is_grounded(timetable)
  require is_flight_due(timetable, due) and plan.carries_anyone(due)
  require plan.delays.spells.any(spell => spell.start <= plan.delays.real_time(due) < spell.until)
  claim flights_in_spells(plan).any(flight => flight.due == due)

  // It's enough to look through the `delay` lines.
  nothing_flies_in_a_spell(plan.delays, timetable, due)
}
