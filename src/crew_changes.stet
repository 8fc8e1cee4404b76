// What a `finish`, a `change` or an `away` must never do.
part of crews

// Until a finish flight is due, the crew is counted as if it had none, whatever the delays.
pub proof fn finish_alters_nothing_sooner(crew: Crew, delays: Delays, at: Minute) {
  require crew.finish is some(finish) and at < finish

  spec endless = Crew { ..crew, finish: none }
  claim crew.presence(delays, at) == endless.presence(delays, at)

  prove every number: Int {
    endless.has_come_aboard(delays, number, at) == crew.has_come_aboard(delays, number, at)
  }

  prove every number: Int {
    endless.is_on_trip(delays, number, at) == crew.is_on_trip(delays, number, at)
  }
}

// The size of a trip makes no difference until it's due out, even if everyone is away.
pub proof fn size_alters_nothing_sooner(crew: Crew, sizes: TripSizes, delays: Delays, at: Minute) {
  require every number: Int {
    if crew.is_planned(number) and crew.due_out(number) <= at {
      sizes.size_of(number) == crew.sizes.size_of(number)
    }
  }

  spec resized = Crew { ..crew, sizes }
  claim resized.presence(delays, at) == crew.presence(delays, at)

  prove every number: Int {
    resized.has_come_aboard(delays, number, at) == crew.has_come_aboard(delays, number, at)
  }

  prove every number: Int {
    resized.is_on_trip(delays, number, at) == crew.is_on_trip(delays, number, at)
  }

  prove (resized.presence(delays, at)?.people else 0) == (crew.presence(delays, at)?.people else 0)
}

// Every trip keeps its flight out and its shift, and its flight home unless the finish is sooner.
pub proof fn no_trip_moves(crew: Crew, sizes: TripSizes, finish: Minute?, number: Int) {
  require crew.finish is none and number >= 0

  spec before = crew.trip(number)
  spec after = Crew { ..crew, sizes, finish }.trip(number)
  claim after.arrival == before.arrival and after.shift == before.shift
  claim after.departure == before.departure
    or (finish == after.departure and after.departure < before.departure)
}

// Once a finished crew's flights home have all flown, it's never counted again.
pub proof fn finished_crew_is_gone(crew: Crew, delays: Delays, at: Minute) {
  require every number: Int {
    if crew.is_made(number) { delays.real_time(crew.due_home(number)) <= at }
  }

  claim crew.presence(delays, at) is none
}

// None of those flights is due after the finish, so a later one's delay can't hold the crew.
pub proof fn no_later_flight_holds_crew(crew: Crew, finish: Minute, delays: Delays, at: Minute) {
  require crew.finish == finish and finish <= at
  require every due, flies in delays.flown { due > finish or flies <= at }
  claim crew.presence(delays, at) is none
}
