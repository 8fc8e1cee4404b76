// How many people each of a crew's trips has. Trips are known by their numbers.

pub type People = Int where 1 <= it <= 1_000_000_000
pub type Headcount = Int where 0 <= it <= 1_000_000_000

// The size of each trip from this one until the next step.
data Step { first_number: Int, people: Headcount }

// Sizes are entered in the order of their trips. Each step differs from the one before, so any run
// of trips that nobody makes is a single step, and can be passed over at once.
pub type TripSizes {
  initial: People,
  steps: List<Step> = [],
  most: People,  // No trip is larger.
  // The trip of the latest entry, even if it altered nothing.
  pub readonly last_entered: Int? = none,
}
  claim every later in 0..@steps.size {
    every earlier in 0..later { @steps[earlier].first_number < @steps[later].first_number }
  }
  claim @initial <= @most and every step in @steps { step.people <= @most }
  claim if @last_entered is some(last) {
    last >= 0 and every step in @steps { step.first_number <= last + 1 }
  } else {
    @steps.is_empty()
  }

pub fn TripSizes.new(initial: People) -> TripSizes {
  claim every number: Int { result.size_of(number) == initial }

  TripSizes { initial, most: initial }
}

// The number of steps that begin with this trip or an earlier one.
fn TripSizes.steps_until(self, number: Int) -> Int {
  claim 0 <= result <= @steps.size
  claim every i, step in @steps { (i < result) == (step.first_number <= number) }

  @steps.partition_point(step => step.first_number <= number)
}

pub fn TripSizes.on_trip(self, number: Int) -> Headcount {
  claim result == @size_of(number)

  begun = @steps_until(number)
  if begun == 0 { @initial } else { @steps[begun - 1].people }
}

// The earliest of the trips up to this one that all have its size.
pub fn TripSizes.same_since(self, number: Int) -> Int {
  claim if number >= 0 { result <= number }
  claim every other: Int {
    if result <= other <= number { @size_of(other) == @size_of(number) }
  }

  begun = @steps_until(number)
  if begun == 0 { 0 } else { @steps[begun - 1].first_number }
}

// If this is true, it's no use looking for a larger trip.
pub fn TripSizes.is_largest(self, people: Headcount) -> Bool {
  claim if result {
    people > 0 and every number: Int { @size_of(number) <= people }
  }

  people == @most
}

// Sets the size of this trip and every later one.
pub fn TripSizes.change(edit self, number: Int, people: Headcount) {
  require number >= (@last_entered else 0)
  claim every other: Int {
    @size_of(other) == if other >= number { people } else { (old self).size_of(other) }
  }

  claim @last_entered == number

  @last_entered = number
  @set_from(number, people)
}

// Takes people off this one trip.
pub fn TripSizes.leave_off(edit self, number: Int, away: People) {
  require number >= (@last_entered else 0)
  require away <= @on_trip(number)
  claim @size_of(number) == (old self).size_of(number) - away
  claim every other: Int {
    if other != number { @size_of(other) == (old self).size_of(other) }
  }

  claim @last_entered == number

  @last_entered = number
  usual = @on_trip(number + 1)
  @set_from(number, @on_trip(number) - away)
  @set_from(number + 1, usual)
}

// The same sizes, but with nobody on these trips. They're entered afresh, so the result's
// `last_entered` may be sooner or later than this one's, and says nothing about the plan's lines.
pub fn TripSizes.without(self, numbers: Set<Int>) -> TripSizes {
  claim every number: Int {
    result.size_of(number) == if numbers.has(number) { 0 } else { @size_of(number) }
  }

  // These are the only trips that may differ from the one before.
  var firsts = @steps.map(step => step.first_number)
  for number in numbers { firsts.extend([number, number + 1]) }
  firsts.sort()

  prove every step in @steps { firsts.has(step.first_number) }
  prove every number in numbers { firsts.has(number) and firsts.has(number + 1) }

  var rest = TripSizes(@initial)
  for done, first in firsts {
    invariant every number: Int {
      if done == firsts.size or number < firsts[done] {
        rest.size_of(number) == if numbers.has(number) { 0 } else { @size_of(number) }
      }
    }

    prove every number: Int {
      if first < number and (done + 1 == firsts.size or number < firsts[done + 1]) {
        not numbers.has(first) and not numbers.has(number) and @size_of(number) == @size_of(first)
      }
    }

    rest.change(first, if numbers.has(first) { 0 } else { @on_trip(first) })
  }

  rest
}

fn TripSizes.set_from(edit self, number: Int, people: Headcount) {
  proved require @last_entered is some(last) and number <= last + 1
  claim every other: Int {
    @size_of(other) == if other >= number { people } else { (old self).size_of(other) }
  }

  @most = max(@most, people)
  @steps.truncate(@steps_until(number - 1))
  if people != @on_trip(number) { @steps.push(Step { first_number: number, people }) }
}

// What `on_trip` means, for claims.
pub spec fn TripSizes.size_of(self, number: Int) -> Int {
  opaque

  claim 0 <= result <= @largest()

  if @steps.find_last_where(step => step.first_number <= number) is some(i) {
    @steps[i].people
  } else {
    @initial
  }
}

// The most people that the crew ever has.
pub spec fn TripSizes.largest(self) -> Int {
  claim result >= @initial and every step in @steps { step.people <= result }
  claim result == @initial or any step in @steps { step.people == result }

  var most: Int = @initial
  for step in @steps { most = max(most, step.people) }
  most
}

// After the last entry, every trip is the same size.
pub proof fn size_settles(sizes: TripSizes, number: Int, later: Int) {
  require number <= later and if sizes.last_entered is some(last) { last < number }
  claim sizes.size_of(later) == sizes.size_of(number)
}
