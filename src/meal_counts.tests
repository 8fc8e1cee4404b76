import ./crews { Trip }
import ./helpers { day, drillers, minute }
import ./plan_file
import ./trip_sizes { TripSizes }

fn counts(plan: Plan, date: Str) -> List<Int> {
  Meal.all.map(meal => MealCounts(plan).diners(day(date), meal))
}

test "a crew counts only for the meals when it's aboard and awake" {
  plan = Plan { galley: Galley { seats: 40 }, crews: [drillers()] }
  expect counts(plan, "2027-01-04") == [0, 20, 20, 0]
  expect counts(plan, "2027-01-18") == [20, 20, 0, 0]
  expect counts(plan, "2027-01-19") == [0, 0, 0, 0]
  expect counts(plan, "2027-02-09") == [20, 0, 20, 20]
}

test "crews add up" {
  divers = Crew { ..drillers(), sizes: TripSizes(3), shifts: [:night] }
  plan = Plan { galley: Galley { seats: 40 }, crews: [drillers(), divers] }
  expect counts(plan, "2027-01-05") == [23, 20, 23, 3]
}

expect counts(Plan { galley: Galley { seats: 40 } }, "2027-01-05") == [0, 0, 0, 0]

test "visitors count for a meal that's served as they land, and not for one as they leave" {
  trip = Trip {
    arrival: minute("2027-01-05 12:00"),
    departure: minute("2027-01-05 18:00"),
    shift: :day,
  }

  visitors: List<Visitors> = [Visitors { name: "Auditors", people: 3, trip }]
  plan = Plan { galley: Galley { seats: 40 }, crews: [drillers()], visitors }
  expect counts(plan, "2027-01-05") == [20, 23, 20, 0]
}

test "one late flight holds up the crew that's leaving, its relief and the visitors" {
  plan = plan_file.parse("""
    seats: 40
    flight early: 09:30
    crew Leaving: people 20, on 2 weeks, off 2 weeks, arrive 2027-01-04 early
    crew Relief: people 30, on 2 weeks, off 2 weeks, arrive 2027-01-18 early
    visitors Auditors: people 3, arrive 2027-01-18 early, leave 2027-01-20 early
    delay 2027-01-18 early: until 2027-01-19 14:00
    """)
  expect counts(plan, "2027-01-18") == [20, 20, 20, 0]
  expect counts(plan, "2027-01-19") == [20, 20, 33, 0]
  expect counts(plan, "2027-01-20") == [33, 30, 30, 0]
  expect counts(plan, "2027-02-01") == [30, 20, 20, 0]
}
