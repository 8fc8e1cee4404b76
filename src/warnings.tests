import ./helpers { minute }
import ./plan_file

test "a delay is empty only if nobody arrives or leaves by it" {
  (date, is_empty) = each(
    ("2026-12-14", true),
    ("2027-01-04", false),
    ("2027-01-05", true),
    ("2027-01-06", false),
    ("2027-01-07", false),
    ("2027-02-22", false),
  )
  plan = plan_file.parse("""
    seats: 40
    flight early: 09:30
    crew Drillers: people 20, on 2 weeks, off 3 weeks, arrive 2027-01-04 early
    visitors Auditors: people 3, arrive 2027-01-06 early, leave 2027-01-07 early
    delay {date} early: until 14:00
    """)
  expect empty_delays(plan).size == Int(is_empty)
}

test "flights that fly during spells are in the order that they were due, each with its own spell" {
  plan = plan_file.parse("""
    seats: 40
    flight early: 09:30
    crew Wireline: people 6, on 1 day, off 1 day, arrive 2027-01-04 early
    grounded 2027-01-20 early: until 2027-01-21 08:00
    grounded 2027-01-10 early: until 2027-01-11 08:00
    delay 2027-01-07 early: until 2027-01-15 09:30
    delay 2027-01-06 early: until 2027-01-10 09:30
    delay 2027-01-05 early: until 2027-01-21 07:59
    delay 2027-01-03 early: until 2027-01-10 12:00
    """)
  expect flights_in_spells(plan).map(flight => (flight.due, flight.until)) == [
    (minute("2027-01-05 09:30"), minute("2027-01-21 08:00")),
    (minute("2027-01-06 09:30"), minute("2027-01-11 08:00")),
  ]
}

test "missed trips are in the order that they were due, then crews first, then in the plan's order" {
  plan = plan_file.parse("""
    seats: 40
    flight early: 09:30
    flight late: 15:00
    visitors Vendors: people 3, arrive 2027-01-06 early, leave 2027-01-07 early
    visitors Auditors: people 3, arrive 2027-01-06 early, leave 2027-01-06 late
    visitors Stayers: people 3, arrive 2027-01-06 early, leave 2027-01-31 early
    crew Wireline: people 6, on 1 day, off 1 day, arrive 2027-01-04 early
    crew Divers: people 6, on 1 day, off 1 week, arrive 2027-01-06 early
    visitors Medics: people 3, arrive 2027-01-04 late, leave 2027-01-05 early
    delay 2027-01-06 early: until 2027-01-10 12:00
    delay 2027-01-04 late: until 2027-01-11 12:00
    delay 2027-01-04 early: until 2027-01-12 12:00
    """)
  expect missed_trips(plan).map(missed => (missed.kind, missed.name, missed.trip.arrival)) == [
    (:crew, "Wireline", minute("2027-01-04 09:30")),
    (:visitors, "Medics", minute("2027-01-04 15:00")),
    (:crew, "Wireline", minute("2027-01-06 09:30")),
    (:crew, "Divers", minute("2027-01-06 09:30")),
    (:visitors, "Vendors", minute("2027-01-06 09:30")),
    (:visitors, "Auditors", minute("2027-01-06 09:30")),
  ]
}
