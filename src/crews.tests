import ./helpers { drillers, minute }

// Each late flight is given by when it's due and when it flies.
fn delays_of(late: [(Str, Str)]) -> Delays {
  var delays = Delays()
  for (due, flies) in late { delays.add(minute(due), minute(flies)) }
  delays
}

fn shift_at(at: Str, late: [(Str, Str)] = []) -> Shift? {
  drillers().presence(delays_of(late), minute(at))?.shift
}

fn missed_trips(late: [(Str, Str)]) -> List<Trip> { drillers().missed_trips(delays_of(late)) }

test "a crew is aboard from the minute that it lands until the minute that it leaves" {
  expect shift_at("2027-01-04 09:29") is none
  expect shift_at("2027-01-04 09:30") == :day
  expect shift_at("2027-01-18 14:59") == :day
  expect shift_at("2027-01-18 15:00") is none
}

test "successive trips take the shifts in turn" {
  expect shift_at("2027-02-08 09:29") is none
  expect shift_at("2027-02-08 09:30") == :night
  expect shift_at("2027-03-15 09:30") == :day
}

test "a crew makes no trips before its first" { expect shift_at("2026-12-01 12:00") is none }

test "a late flight out keeps a crew ashore, and it still leaves on time" {
  late: List<(Str, Str)> = [("2027-01-04 09:30", "2027-01-06 13:00")]
  expect shift_at("2027-01-06 12:59", late) is none
  expect shift_at("2027-01-06 13:00", late) == :day
  expect shift_at("2027-01-18 15:00", late) is none
}

test "a late flight home keeps a crew aboard, and it still comes back on time" {
  late: List<(Str, Str)> = [("2027-01-18 15:00", "2027-01-20 08:00")]
  expect shift_at("2027-01-20 07:59", late) == :day
  expect shift_at("2027-01-20 08:00", late) is none
  expect shift_at("2027-02-08 09:30", late) == :night
}

test "a crew that's kept ashore for a whole trip misses it, and that trip's shift" {
  late: List<(Str, Str)> = [("2027-01-04 09:30", "2027-01-19 09:30")]
  expect shift_at(each("2027-01-10 12:00", "2027-01-19 09:30"), late) is none
  expect shift_at("2027-02-08 09:30", late) == :night
}

test "a crew that's kept aboard into its next trip changes shifts, and stays" {
  late: List<(Str, Str)> = [("2027-01-18 15:00", "2027-02-10 15:00")]
  expect shift_at("2027-02-08 09:29", late) == :day
  expect shift_at(each("2027-02-08 09:30", "2027-02-10 15:00"), late) == :night
}

test "a crew that's kept aboard past the end of its next trip stays on that trip's shift" {
  late: List<(Str, Str)> = [("2027-01-18 15:00", "2027-02-25 15:00")]
  expect shift_at(each("2027-02-22 14:59", "2027-02-22 15:00", "2027-02-25 14:59"), late) == :night
  expect shift_at("2027-02-25 15:00", late) is none
}

test "a trip is missed from the minute that its flight home leaves" {
  expect missed_trips([("2027-02-08 09:30", "2027-02-22 14:59")]) == []
  expect missed_trips([("2027-02-08 09:30", "2027-02-22 15:00")]) == [drillers().trip(1)]
}

test "a late flight home saves a trip only if it leaves after the flight out lands" {
  outward = ("2027-01-04 09:30", "2027-01-19 09:30")
  expect missed_trips([outward, ("2027-01-18 15:00", "2027-01-19 09:31")]) == []
  expect missed_trips([outward, ("2027-01-18 15:00", "2027-01-19 09:30")]) == [drillers().trip(0)]
}

test "a delay that outlasts several trips only makes a crew miss the one that it belongs to" {
  expect missed_trips([("2027-01-04 09:30", "9999-12-31 23:59")]) == [drillers().trip(0)]
}

test "a crew misses no trip before its first" {
  expect missed_trips([("2026-11-30 09:30", "2027-01-01 09:30")]) == []
}

test "a trip is missed even while an earlier one holds the crew aboard" {
  late: List<(Str, Str)> = [
    ("2027-01-18 15:00", "2027-03-01 15:00"),
    ("2027-02-08 09:30", "2027-02-23 09:30"),
  ]
  expect shift_at("2027-02-15 12:00", late) == :day
  expect missed_trips(late) == [drillers().trip(1)]
}

test "a missed trip's landing doesn't change the shift of a crew that's held aboard" {
  late: List<(Str, Str)> = [
    ("2027-01-18 15:00", "2027-05-01 15:00"),
    ("2027-02-08 09:30", each("2027-02-22 15:00", "2027-02-23 09:30")),
  ]
  expect shift_at(each("2027-02-23 09:30", "2027-03-15 09:30", "2027-04-19 09:29"), late) == :day
  expect shift_at("2027-04-19 09:30", late) == :night
}

fn finishing(at: Str) -> Crew { Crew { ..drillers(), finish: minute(at) } }

fn Crew.is_here(self, at: Str, late: [(Str, Str)] = []) -> Bool {
  @presence(delays_of(late), minute(at)) is not none
}

test "a crew goes home by its finish flight, in place of a later one, and never comes back" {
  crew = finishing("2027-02-10 15:00")
  replaced: List<(Str, Str)> = [("2027-02-22 15:00", "2027-04-01 15:00")]
  expect crew.is_here("2027-02-10 14:59")
  expect not crew.is_here(
    each("2027-02-10 15:00", "2027-02-23 12:00", "2027-03-16 12:00"),
    replaced,
  )
  expect crew.is_booked_on(minute("2027-02-10 15:00"))
  expect not crew.is_booked_on(minute(each("2027-02-22 15:00", "2027-03-15 09:30")))
}

test "a late finish flight holds a crew aboard, on the same shift" {
  late = delays_of([("2027-02-10 15:00", "2027-03-17 15:00")])
  expect finishing("2027-02-10 15:00").presence(late, minute("2027-03-17 14:59"))?.shift == :night
  expect finishing("2027-02-10 15:00").presence(late, minute("2027-03-17 15:00")) is none
}

test "a shortened trip is missed, or not, by the finish flight" {
  crew = finishing("2027-02-08 15:00")
  outward = ("2027-02-08 09:30", "2027-02-08 15:00")
  expect crew.missed_trips(delays_of([outward])) == [crew.trip(1)]
  expect crew.missed_trips(delays_of([outward, ("2027-02-08 15:00", "2027-02-08 15:01")])) == []
}

test "a finish flight that's due between trips, or as one begins, carries nobody" {
  finish = each("2027-01-20 09:30", "2027-02-08 09:30")
  late: List<(Str, Str)> = [(finish, "2027-03-01 09:30")]
  expect not finishing(finish).is_here(finish, late)
  expect not finishing(finish).is_booked_on(minute(finish))
  expect finishing(finish).missed_trips(delays_of(late)) == []
}

test "a crew that's held aboard waits for its own flight, even after its finish" {
  crew = finishing(each("2027-01-20 09:30", "2027-02-10 15:00"))
  late: List<(Str, Str)> = [("2027-01-18 15:00", "2027-06-01 15:00")]
  expect crew.is_here("2027-06-01 14:59", late)
  expect not crew.is_here("2027-06-01 15:00", late)
}

test "of the trips that are aboard at once the largest counts, on the latest one's shift" {
  (people, counted) = each((12, 20), (26, 26))
  var crew = drillers()
  crew.sizes.change(1, people)
  late = delays_of([("2027-01-18 15:00", "2027-02-10 15:00")])
  expect crew.presence(late, minute("2027-02-08 09:29")) == Presence { people: 20, shift: :day }
  expect crew.presence(late, minute("2027-02-08 09:30"))
    == Presence { people: counted, shift: :night }
  expect crew.presence(late, minute("2027-02-10 15:00")) == Presence { people, shift: :night }
}

test "a crew that's held over several trips counts the same, however many others are late" {
  var crew = drillers()
  crew.sizes.change(1, 12)
  var late = delays_of([("2027-01-18 15:00", "2027-04-10 15:00")])
  for due in 0..each(0, 1000) { late.add(due, due + 1) }
  expect crew.presence(late, minute(each("2027-03-16 12:00", "2027-04-10 14:59")))
    == Presence { people: 20, shift: :day }
  expect crew.presence(late, minute("2027-04-10 15:00")) is none
}

fn away_from(numbers: [Int]) -> Crew {
  var crew = drillers()
  for number in numbers { crew.sizes.leave_off(number, 20) }
  crew
}

test "a trip with everyone away isn't made, but takes its turn in the shifts" {
  expect not away_from([0]).is_here("2027-01-04 09:30")
  expect away_from([0]).presence(Delays(), minute("2027-02-08 09:30"))
    == Presence { people: 20, shift: :night }
}

test "trips that aren't made don't change the shift of a crew that's held aboard" {
  late = delays_of([("2027-01-18 15:00", "2028-01-01 15:00")])
  expect away_from([1, 2, 3]).presence(late, minute(each("2027-02-09 12:00", "2027-04-20 12:00")))
    == Presence { people: 20, shift: :day }
}

test "a finish is late from a minute after the last trip is due home, until the next is due out" {
  expect finishing(each("2027-01-18 14:59", "2027-01-18 15:00", "2027-02-08 09:31"))
      .home_before_finish()
    is none
  expect finishing(each("2027-01-18 15:01", "2027-02-08 09:30")).home_before_finish()
    == minute("2027-01-18 15:00")
}

test "a finish is judged by the last trip, even if everyone is away from it" {
  expect Crew { ..away_from([1]), finish: minute("2027-02-10 15:00") }.home_before_finish() is none
  expect Crew { ..away_from([1]), finish: minute("2027-02-23 15:00") }.home_before_finish()
    == minute("2027-02-22 15:00")
}

test "a trip that isn't made is never missed, and books nobody" {
  expect away_from([1]).missed_trips(delays_of([("2027-02-08 09:30", "2027-02-23 09:30")])) == []
  expect not away_from([1]).is_booked_on(minute(each("2027-02-08 09:30", "2027-02-22 15:00")))
  finish = minute("2027-02-10 15:00")
  expect not Crew { ..away_from([1]), finish }.is_booked_on(finish)
}

type Few = Int where 1 <= it <= 4

// Each late flight is given by its trip, whether it's the one home, and how many days late it is.
// These run far beyond the calendar, so that looking back over past trips would never finish.
test "a crew is found quickly, however long its delays and however far off the date" (
  days_on: Few,
  days_off: Few,
  late: [(u8, Bool, u32); 3],
) {
  crew = Crew { ..drillers(), days_on, days_off }
  var delays = Delays()
  for (number, is_homeward, days) in late {
    trip = crew.trip(number)
    due = if is_homeward { trip.departure } else { trip.arrival }
    if not delays.flown.has(due) { delays.add(due, due + (Int(days) + 1) * minutes_per_day) }
  }

  for day in 0..4_000_000_000 by 9_999_991 {
    at = minute_of(day, 12 * 60)
    aboard = crew.presence(delays, at)
    if not delays.flown.any((due, flies) => due <= at < flies) {
      expect aboard == crew.presence(Delays(), at)
    }
  }
}
