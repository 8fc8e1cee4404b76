// When the meals are served, who is awake for them, and how many sittings they take.
import ./calendar { ClockTime, Minute }
import ./crews { Crew, Presence, Shift }
import ./delays { Delays }
import ./trip_sizes { People }

pub type Meal = breakfast | lunch | dinner | midnight
pub type Seats = Int where it >= 1

// These may run past midnight.
pub data WakingHours { wakes: ClockTime, sleeps: ClockTime } where wakes != sleeps

pub data Galley {
  seats: Seats,

  // One for each Meal, in order: 06:00, 12:00, 18:00 and 23:30.
  meal_times: [ClockTime; 4] = [6 * 60, 12 * 60, 18 * 60, 23 * 60 + 30],

  // One for each Shift, in order.
  waking_hours: [WakingHours; 2] = [
    WakingHours { wakes: 5 * 60, sleeps: 22 * 60 },
    WakingHours { wakes: 17 * 60, sleeps: 10 * 60 },
  ],
}

pub fn WakingHours.has(self, clock: ClockTime) -> Bool {
  // People are awake if they woke more recently than they went to sleep.
  claim result == ((clock - @wakes).floor_mod(24 * 60) < (clock - @sleeps).floor_mod(24 * 60))

  if @wakes < @sleeps { @wakes <= clock < @sleeps } else { clock >= @wakes or clock < @sleeps }
}

pub fn Galley.time_of(self, meal: Meal) -> ClockTime { @meal_times[Int(meal)] }

pub fn Galley.is_awake(self, shift: Shift, meal: Meal) -> Bool {
  @waking_hours[Int(shift)].has(@time_of(meal))
}

pub spec fn Galley.is_fed(self, shift: Shift?, meal: Meal) -> Bool {
  shift is some(worked) and @waking_hours[Int(worked)].has(@meal_times[Int(meal)])
}

pub spec fn Galley.number_fed(self, presence: Presence?, meal: Meal) -> Int {
  if presence is some(aboard) and @is_fed(aboard.shift, meal) { aboard.people } else { 0 }
}

// People who are ashore have no shift.
pub fn Galley.eating(self, people: People, shift: Shift?, meal: Meal) -> Int {
  if shift is some(worked) and @is_awake(worked, meal) { people } else { 0 }
}

pub fn Galley.crew_eating(self, crew: Crew, delays: Delays, at: Minute, meal: Meal) -> Int {
  claim result == @number_fed(crew.presence(delays, at), meal)
  claim 0 <= result <= crew.sizes.largest()

  aboard = crew.presence(delays, at) else return 0
  @eating(aboard.people, aboard.shift, meal)
}

pub fn Galley.meals_in_order(self) -> List<Meal> {
  // Each meal is there once, and none comes before one that's served earlier.
  claim result.size == 4 and is_permutation(result, Meal.all)
  claim every i in 1..4 {
    @meal_times[Int(result[i - 1])] <= @meal_times[Int(result[i])]
  }

  Meal.all.sorted_by(meal => @time_of(meal))
}

pub fn Galley.sittings(self, diners: Int) -> Int {
  // Everyone gets a seat, and one sitting fewer wouldn't do.
  claim result * @seats >= diners
  claim (result - 1) * @seats < diners
  claim (result > 1) == (diners > @seats)

  diners.ceil_div(@seats)
}
