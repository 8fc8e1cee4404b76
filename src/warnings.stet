// The four kinds of warning about a plan: their order, and how each is found and worded.
part warning_lemmas

import ./calendar { ClockTime, Minute, day_of, day_text, minute_text }
import ./crews { Crew, Trip, Visitors }
import ./delays { Delays, is_flight_due }
import ./plans { Plan, nothing_flies_in_a_spell }

pub fn for_each(plan: Plan, warn: fn(Str)) {
  for empty in empty_delays(plan) { warn(empty.describe()) }
  for missed in missed_trips(plan) { warn(missed.describe()) }
  for flight in flights_in_spells(plan) { warn(flight.describe()) }
  for late in late_finishes(plan) { warn(late.describe()) }
}

// A flight that has a `delay` line but carries nobody, so its date may be mistyped.
data EmptyDelay { due: Minute }

// In the plan's order.
fn empty_delays(plan: Plan) -> List<EmptyDelay> {
  plan.delays.own.filter(due => not plan.has_anyone_on(due)).map(due => EmptyDelay { due })
}

fn EmptyDelay.describe(self) -> Text {
  "nobody is booked on the delayed flight of {minute_text(@due)}"
}

// These are named as a plan's lines are.
type GroupKind = crew | visitors

// A trip whose flight out `lands` in or after the minute that its flight home `leaves`.
data MissedTrip { kind: GroupKind, name: Text, trip: Trip, lands: Minute, leaves: Minute }

fn MissedTrip.new(kind: GroupKind, name: Str, trip: Trip, delays: Delays) -> MissedTrip {
  lands = delays.flies(trip.arrival)
  leaves = delays.flies(trip.departure)
  MissedTrip { kind, name, trip, lands, leaves }
}

// In the order that the flights out were due. The sort is stable, so for one flight, crews come
// before visitors, each in the plan's order.
fn missed_trips(plan: Plan) -> List<MissedTrip> {
  // Every trip that's missed is there, under its own group's name.
  claim every crew in plan.crews {
    every number: Int {
      if crew.misses(plan.delays, number) {
        any each in result {
          each.kind == :crew and each.name == crew.name and crew.is_trip(each.trip, number)
        }
      }
    }
  }

  claim every party in plan.visitors {
    if plan.delays.real_time(party.trip.arrival) >= plan.delays.real_time(party.trip.departure) {
      any each in result { each.is_visit(party) }
    }
  }

  // Nothing else is.
  claim every each in result { is_booked(plan, each) }
  claim every each in result {
    each.lands == plan.delays.real_time(each.trip.arrival)
      and each.leaves == plan.delays.real_time(each.trip.departure)
      and each.lands >= each.leaves
  }

  claim every i in 1..result.size { result[i - 1].trip.arrival <= result[i].trip.arrival }

  var missed = List<MissedTrip>()
  for crew in plan.crews {
    for trip in crew.missed_trips(plan.delays) {
      missed.push(MissedTrip(:crew, crew.name, trip, plan.delays))
    }
  }

  for party in plan.visitors {
    if party.trip.is_missed(plan.delays) {
      missed.push(MissedTrip(:visitors, party.name, party.trip, plan.delays))
    }
  }

  missed.sorted_by(each => each.trip.arrival)
}

// Whether a group of this kind and name really has this trip.
spec fn is_booked(plan: Plan, missed: MissedTrip) -> Bool {
  match missed.kind {
    :crew => any crew in plan.crews { crew.name == missed.name and crew.makes(missed.trip) }
    :visitors => any party in plan.visitors {
      party.name == missed.name and party.trip == missed.trip
    }
  }
}

spec fn MissedTrip.is_visit(self, party: Visitors) -> Bool {
  @kind == :visitors and @name == party.name and @trip == party.trip
}

fn MissedTrip.describe(self) -> Text {
  "{@kind.name} {@name} will miss the trip of {day_text(day_of(@trip.arrival))}: the flight out "
    + "lands {minute_text(@lands)}, and the flight home leaves {minute_text(@leaves)}"
}

// A flight that flies during a spell, which ends in the minute `until`.
data FlightInSpell { due: Minute, flies: Minute, until: Minute }

// Those that someone is booked on, in the order that they were due. Only a `delay` line makes one.
fn flights_in_spells(plan: Plan) -> List<FlightInSpell> {
  // Every such flight is there, with its own times.
  claim every due in plan.delays.own {
    every spell in plan.delays.spells {
      if spell.has(plan.delays.real_time(due)) and plan.carries_anyone(due) {
        result.has(FlightInSpell { due, flies: plan.delays.flies(due), until: spell.until })
      }
    }
  }

  // Nothing else is.
  claim every flight in result {
    plan.carries_anyone(flight.due)
      and flight.flies == plan.delays.real_time(flight.due)
      and any spell in plan.delays.spells {
        spell.has(flight.flies) and spell.until == flight.until
      }
  }

  claim every i in 1..result.size { result[i - 1].due <= result[i].due }

  var found = List<FlightInSpell>()
  for due in plan.delays.own {
    flies = plan.delays.flies(due)
    spell = plan.delays.spell_at(flies) else continue
    if plan.has_anyone_on(due) { found.push(FlightInSpell { due, flies, until: spell.until }) }
  }

  found.sorted_by(flight => flight.due)
}

fn FlightInSpell.describe(self) -> Text {
  "the delayed flight of {minute_text(@due)} flies {minute_text(@flies)}, "
    + "while flights are grounded until {minute_text(@until)}"
}

// A `finish` flight that's due after the crew's last trip is due home, and so keeps nobody on.
data LateFinish { name: Text, due_home: Minute, finish: Minute }

// In the plan's order.
fn late_finishes(plan: Plan) -> List<LateFinish> { plan.crews.filter_map(late_finish) }

fn late_finish(crew: Crew) -> LateFinish? {
  claim result?.due_home == crew.home_before_finish()
  claim if result is some(late) { late.name == crew.name and crew.finish == late.finish }

  LateFinish { name: crew.name, due_home: try crew.home_before_finish(), finish: try crew.finish }
}

fn LateFinish.describe(self) -> Text {
  "the last trip of crew {@name} is due home {minute_text(@due_home)}, "
    + "before its finish on {minute_text(@finish)}"
}
