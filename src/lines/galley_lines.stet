// Reads the `seats`, `meal` and `awake` lines.
import ../entries { Entry, Mistake }
import ../galley { Galley, Meal, Seats, WakingHours }

pub fn read_seats(lines: [Entry]) -> Seats {
  if lines.first_where(entry => entry.kind == "seats" and entry.name != "") is some(named) {
    fail named.expected("a colon after 'seats'", named.name)
  }

  entry = lines.first_where(entry => entry.kind == "seats")
    else fail Mistake { line: none, message: "the plan needs a line such as 'seats: 40'" }
  if entry.number(entry.value) is some(number) and Seats.of(number) is some(seats) { return seats }
  fail entry.expected("a number of seats, 1 or more", entry.value)
}

pub fn set_meal_time(edit galley: Galley, entry: Entry) {
  meal = Meal.from_name(entry.name.lower_ascii())
    else fail entry.expected("breakfast, lunch, dinner or midnight", entry.name)
  galley.meal_times[Int(meal)] = entry.clock(entry.value)
}

pub fn set_waking_hours(edit galley: Galley, entry: Entry) {
  shift = entry.shift(entry.name.lower_ascii())
  (start, some(end)) = entry.value.cut_text(" to ")
    else fail entry.expected("hours such as '05:00 to 22:00'", entry.value)
  wakes = entry.clock(start)
  sleeps = entry.clock(end)
  if wakes == sleeps {
    fail entry.mistake("a shift can't wake and go to sleep at the same time")
  }

  galley.waking_hours[Int(shift)] = WakingHours { wakes, sleeps }
}
