// What `grounded` lines do to a plan, and what they must never do.
part of plans

// A flight with no `delay` line flies as its spell ends, and on time if it isn't due in one.
pub proof fn spells_move_only_their_flights(delays: Delays, timetable: [ClockTime], due: Minute) {
  require delays.is_grounded(timetable)
  require is_flight_due(timetable, due) and not delays.own.has(due)
  claim every spell in delays.spells {
    if spell.start <= due < spell.until { delays.flies(due) == spell.until }
  }

  claim if delays.spells.all(spell => due < spell.start or due >= spell.until) {
    delays.flies(due) == due
  }
}

// While flights are grounded, none flies unless it has its own `delay` line.
pub proof fn nothing_flies_in_a_spell(delays: Delays, timetable: [ClockTime], due: Minute) {
  require delays.is_grounded(timetable)
  require is_flight_due(timetable, due)
  claim every spell in delays.spells {
    if spell.start <= delays.flies(due) < spell.until { delays.own.has(due) }
  }
}

// In each minute of a spell, everyone is where they were a minute ago, unless a flight with its own
// `delay` line flies then.
pub proof fn nobody_moves_in_a_spell(
  plan: Plan,
  timetable: [ClockTime],
  before: Minute,
  at: Minute,
) {
  require plan.delays.is_grounded(timetable) and plan.keeps_to(timetable)
  require plan.delays.spells.any(spell => spell.start <= at < spell.until) and before == at - 1
  require every due in plan.delays.own { plan.delays.flies(due) != at }
  claim every crew in plan.crews {
    crew.presence(plan.delays, at) == crew.presence(plan.delays, before)
  }

  claim every party in plan.visitors {
    party.shift_at(plan.delays, at) == party.shift_at(plan.delays, before)
  }

  prove every crew in plan.crews {
    crew.presence(plan.delays, at) == crew.presence(plan.delays, before)
  } by {
    crews.only_a_flight_moves_crew(crew, plan.delays, timetable, before, at)
  }
}
