import ./helpers { clock }

fn meals_eaten(shift: Shift) -> List<Meal> {
  Meal.all.filter(meal => Galley { seats: 1 }.is_awake(shift, meal))
}

expect meals_eaten(:day) == [:breakfast, :lunch, :dinner]
expect meals_eaten(:night) == [:breakfast, :dinner, :midnight]

test "people are awake from the minute that they wake until the minute that they sleep" {
  nights = WakingHours { wakes: clock("17:00"), sleeps: clock("07:00") }
  expect nights.has(clock(each("17:00", "00:00", "06:59")))
  expect not nights.has(clock(each("07:00", "16:59")))
}

test "a meal after midnight is the first of its date" {
  var galley = Galley { seats: 1 }
  galley.meal_times[Int(Meal.midnight)] = clock("00:30")
  expect galley.meals_in_order() == [:midnight, :breakfast, :lunch, :dinner]
}

expect [0, 1, 40, 41, 80, 81].map(diners => Galley { seats: 40 }.sittings(diners))
  == [0, 1, 1, 2, 2, 3]
