// Crews and visitors, and which trip they're on at a given time.
import ./calendar { ClockTime, Day, Days, Minute, minute_of, minutes_per_day }

pub type Shift = day | night
pub type Shifts = List<Shift> where it.size > 0
pub type People = Int where 1 <= it <= 1_000_000_000

// One stay on the platform, between the times when its two flights are due.
pub data Trip { arrival: Minute, departure: Minute, shift: Shift }

pub data Visitors { name: Text, people: People, trip: Trip }

pub data Crew {
  name: Text,
  people: People,
  first_day: Day,
  days_on: Days,
  days_off: Days,
  arrives: ClockTime,
  leaves: ClockTime,
  shifts: Shifts,  // Successive trips take these in turn.
}

pub fn Visitors.shift_at(self, at: Minute) -> Shift? {
  if @trip.arrival <= at < @trip.departure { @trip.shift } else { none }
}

// The days from one arrival to the next.
pub fn Crew.rotation_days(self) -> Int { @days_on + @days_off }

// The first trip is number 0.
pub fn Crew.trip(self, number: Int) -> Trip {
  require number >= 0

  day = @first_day + number * @rotation_days()
  Trip {
    arrival: minute_of(day, @arrives),
    departure: minute_of(day + @days_on, @leaves),
    shift: @shifts[number % @shifts.size],
  }
}

// The number of the last trip that's due to have begun, which is negative before the first.
fn Crew.last_trip_due(self, at: Minute) -> Int {
  (at - minute_of(@first_day, @arrives)).floor_div(@rotation_days() * minutes_per_day)
}

// The shift that the crew is working, or none if it's ashore.
pub fn Crew.shift_at(self, at: Minute) -> Shift? {
  number = @last_trip_due(at)
  if number < 0 { return none }
  trip = @trip(number)
  if at < trip.departure { trip.shift } else { none }
}
