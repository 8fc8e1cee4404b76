// How many people each of a crew's trips has. Trips are known by their numbers.

pub type People = Int where 1 <= it <= 1_000_000_000
pub type Headcount = Int where 0 <= it <= 1_000_000_000

// The size of each trip from this one until the next step.
data Step { first_trip: Int, people: Headcount }

// Sizes are entered in the order of their trips. Each step differs from the one before, so any run
// of trips that nobody makes is a single step, and can be passed over at once.
pub type TripSizes {
  initial: People,
  steps: List<Step> = [],
  most: People,  // No trip is larger.
  // The trip of the latest entry, even if it altered nothing.
  pub readonly last_entered: Int? = none,
}
  claim every later in 0..@steps.size {
    every earlier in 0..later { @steps[earlier].first_trip < @steps[later].first_trip }
  }
  claim @initial <= @most and every step in @steps { step.people <= @most }
  claim if @last_entered is some(last) {
    last >= 0 and every step in @steps { step.first_trip <= last + 1 }
  } else {
    @steps.is_empty()
  }

pub fn TripSizes.new(initial: People) -> TripSizes {
  claim every trip: Int { result.size_of(trip) == initial }

  TripSizes { initial, most: initial }
}

// The number of steps that begin with this trip or an earlier one.
fn TripSizes.steps_until(self, trip: Int) -> Int {
  claim 0 <= result <= @steps.size
  claim every i, step in @steps { (i < result) == (step.first_trip <= trip) }

  @steps.partition_point(step => step.first_trip <= trip)
}

pub fn TripSizes.on_trip(self, trip: Int) -> Headcount {
  claim result == @size_of(trip)

  begun = @steps_until(trip)
  if begun == 0 { @initial } else { @steps[begun - 1].people }
}

// The earliest of the trips up to this one that all have its size.
pub fn TripSizes.same_since(self, trip: Int) -> Int {
  claim if trip >= 0 { result <= trip }
  claim every other: Int {
    if result <= other <= trip { @size_of(other) == @size_of(trip) }
  }

  begun = @steps_until(trip)
  if begun == 0 { 0 } else { @steps[begun - 1].first_trip }
}

// If this is true, it's no use looking for a larger trip.
pub fn TripSizes.is_largest(self, people: Headcount) -> Bool {
  claim if result {
    people > 0 and every trip: Int { @size_of(trip) <= people }
  }

  people == @most
}

// Sets the size of this trip and every later one.
pub fn TripSizes.change(edit self, trip: Int, people: Headcount) {
  require trip >= (@last_entered else 0)
  claim every other: Int {
    @size_of(other) == if other >= trip { people } else { (old self).size_of(other) }
  }

  claim @last_entered == trip

  @last_entered = trip
  @set_from(trip, people)
}

// Takes people off this one trip.
pub fn TripSizes.leave_off(edit self, trip: Int, away: People) {
  require trip >= (@last_entered else 0)
  require away <= @on_trip(trip)
  claim @size_of(trip) == (old self).size_of(trip) - away
  claim every other: Int {
    if other != trip { @size_of(other) == (old self).size_of(other) }
  }

  claim @last_entered == trip

  @last_entered = trip
  usual = @on_trip(trip + 1)
  @set_from(trip, @on_trip(trip) - away)
  @set_from(trip + 1, usual)
}

// The same sizes, but with nobody on these trips. They're entered afresh, so the result's
// `last_entered` may be sooner or later than this one's, and says nothing about the plan's lines.
pub fn TripSizes.without(self, trips: Set<Int>) -> TripSizes {
  claim every trip: Int {
    result.size_of(trip) == if trips.has(trip) { 0 } else { @size_of(trip) }
  }

  // These are the only trips that may differ from the one before.
  var firsts = @steps.map(step => step.first_trip)
  for trip in trips { firsts.extend([trip, trip + 1]) }
  firsts.sort()

  prove every step in @steps { firsts.has(step.first_trip) }
  prove every trip in trips { firsts.has(trip) and firsts.has(trip + 1) }

  var rest = TripSizes(@initial)
  for done, first in firsts {
    invariant every trip: Int {
      if done == firsts.size or trip < firsts[done] {
        rest.size_of(trip) == if trips.has(trip) { 0 } else { @size_of(trip) }
      }
    }

    prove every trip: Int {
      if first < trip and (done + 1 == firsts.size or trip < firsts[done + 1]) {
        not trips.has(first) and not trips.has(trip) and @size_of(trip) == @size_of(first)
      }
    }

    rest.change(first, if trips.has(first) { 0 } else { @on_trip(first) })
  }

  rest
}

fn TripSizes.set_from(edit self, trip: Int, people: Headcount) {
  proved require @last_entered is some(last) and trip <= last + 1
  claim every other: Int {
    @size_of(other) == if other >= trip { people } else { (old self).size_of(other) }
  }

  @most = max(@most, people)
  @steps.truncate(@steps_until(trip - 1))
  if people != @on_trip(trip) { @steps.push(Step { first_trip: trip, people }) }
}

// What `on_trip` means, for claims.
pub spec fn TripSizes.size_of(self, trip: Int) -> Int {
  opaque

  claim 0 <= result <= @largest()

  if @steps.find_last_where(step => step.first_trip <= trip) is some(i) {
    @steps[i].people
  } else {
    @initial
  }
}

// The most people that the crew ever has.
pub spec fn TripSizes.largest(self) -> Int {
  claim result >= @initial and every step in @steps { step.people <= result }
  claim result == @initial or any step in @steps { step.people == result }

  var most: Int = @initial
  for step in @steps { most = max(most, step.people) }
  most
}

// After the last entry, every trip is the same size.
pub proof fn size_settles(sizes: TripSizes, trip: Int, later: Int) {
  require trip <= later and if sizes.last_entered is some(last) { last < trip }
  claim sizes.size_of(later) == sizes.size_of(trip)
}
