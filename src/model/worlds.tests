// A slow model that follows the spec's words. It keeps a diary of where each group is, hour by
// hour, and calls nothing of the program's. comparisons.tests checks the program against it.
import time

// The world is small, so that flights, meals and delays often coincide.
pub type Few = Int where 1 <= it <= 4
type Date = Int where 1 <= it <= 9  // A day of January 2027.
type Hour = Int where 0 <= it <= 23
type Flight = Int where 0 <= it <= 3  // These are due every six hours, from midnight.
type HoursAwake = Int where 1 <= it <= 23
type HoursLate = Int where 1 <= it <= 200
type FlightsLater = Int where 1 <= it <= 60
type LaterDate = Int where 1 <= it <= 20

pub data Group {
  people: Few,
  is_visiting: Bool,  // Visitors make only the first trip.
  first: Date,
  on: Few,
  off: Few,
  outward: Flight,
  homeward: Flight,
  nights: [Bool; 4],  // For each trip in turn, up to `trips_in_turn`.
  trips_in_turn: Few,
  finish: FlightsLater?,  // Counted from a crew's first flight out.
  changes: [(LaterDate, Few)?; 3],
  // From each of a crew's first trips. More than the trip has stands for everyone.
  away: [Few?; 3],
}

pub data Grounding { date: Date, flight: Flight, hours: HoursLate }

pub data World {
  seats: Few,
  meal_hours: [Hour; 4],
  waking: [(Hour, HoursAwake); 2],  // When each shift wakes, and for how many hours.
  groups: [Group?; 4],
  delays: List<(Date, Flight, HoursLate)>,
  groundings: [Grounding?; 3],
}

pub const new_year = time.Date { year: 2027, month: 1, day: 1 }.day_number()
pub const days_compared = 24

// Hours are counted from the start of 2027.
pub fn due_hour(date: Int, flight: Flight) -> Int { (date - 1) * 24 + flight * 6 }

pub fn Group.finish_hour(self) -> Int? {
  if @is_visiting { return none }
  @finish.map(flights => due_hour(@first, @outward) + flights * 6)
}

// Each change's size by its date, without those that a plan would be refused for.
pub fn Group.entered_changes(self) -> Map<Int, Int> {
  var entered = Map<Int, Int>()
  for (date, people) in @changes.filter_map(slot => slot) {
    var next = Int(@first)
    while next < date { next += @on + @off }
    is_too_late = @finish_hour() is some(finish) and due_hour(next, @outward) >= finish
    if not @is_visiting and not is_too_late { entered[date] = people }
  }

  entered
}

fn Group.size_on(self, date: Int) -> Int {
  changes = @entered_changes()
  latest = changes.keys().filter(changed => changed <= date).max() else return @people
  changes[latest]
}

// A trip, with the hours when its flights are due.
pub data Stay { turn: Int, outward: Int, homeward: Int, people: Int, away: Int }

// The trips that are due out in the first `days` days, even with everyone away.
pub fn Group.stays(self, days: Int) -> List<Stay> {
  var stays = List<Stay>(), date = Int(@first)
  while date <= days {
    outward = due_hour(date, @outward)
    var homeward = due_hour(date + @on, @homeward)
    if @finish_hour() is some(finish) {
      if outward >= finish { break }
      if homeward > finish { homeward = finish }
    }

    size = @size_on(date)
    var away = 0
    if not @is_visiting and stays.size < 3 and @away[stays.size] is some(few) {
      away = min(few, size)
    }

    stays.push(Stay { turn: stays.size, outward, homeward, people: size - away, away })
    if @is_visiting { break }
    date += @on + @off
  }

  stays
}

pub fn Group.stays_made(self, days: Int) -> List<Stay> {
  @stays(days).filter(stay => stay.people > 0)
}

pub fn Group.stays_with_away(self) -> List<Stay> { @stays(31).filter(stay => stay.away > 0) }

pub fn Grounding.start(self) -> Int { due_hour(@date, @flight) }
pub fn Grounding.end(self) -> Int { @start() + @hours }

pub fn Grounding.starts_during(self, other: Grounding) -> Bool {
  other.start() <= @start() <= other.end()
}

// This leaves out those that a plan would be refused for.
pub fn World.entered_groundings(self) -> List<Grounding> {
  var entered = List<Grounding>()
  for next in @groundings.filter_map(slot => slot) {
    if not entered.any(other => next.starts_during(other) or other.starts_during(next)) {
      entered.push(next)
    }
  }

  entered
}

pub fn World.entered_delays(self) -> Map<Int, Int> {
  var late = Map<Int, Int>()
  for (date, flight, hours) in @delays { late[due_hour(date, flight)] = hours }
  late
}

pub fn World.hours_late(self) -> Map<Int, Int> {
  var late = Map<Int, Int>()
  for fog in @entered_groundings() {
    for due in fog.start()..fog.end() by 6 { late[due] = fog.end() - due }
  }

  for due, hours in @entered_delays() { late[due] = hours }
  late
}

// When the flight that's due in this hour really flies.
pub fn real_hour(due: Int, late: Map<Int, Int>) -> Int { due + (late.get(due) else 0) }

// The group's shift and size in each hour, or none while it's ashore.
pub fn Group.diary(self, late: Map<Int, Int>, days: Int) -> List<(Int, Int)?> {
  var aboard = List.filled(days * 24, 0), landings = Map<Int, Int>()
  for stay in @stays_made(days) {
    lands = real_hour(stay.outward, late)
    leaves = real_hour(stay.homeward, late)
    if lands >= leaves { continue }  // It's missed.
    landings[lands] = stay.turn
    for hour in lands..leaves {
      if hour < aboard.size { aboard[hour] = max(aboard[hour], stay.people) }
    }
  }

  var diary = List<(Int, Int)?>(), latest_trip = 0
  for hour, people in aboard {
    if landings.get(hour) is some(landed) { latest_trip = max(latest_trip, landed) }
    diary.push(if people > 0 { (Int(@nights[latest_trip % @trips_in_turn]), people) } else { none })
  }

  diary
}

// The four counts of each day.
pub fn World.counts(self, days: Int) -> List<List<Int>> {
  var counts = List.filled(days, List.filled(4, 0))
  for group in @groups.filter_map(slot => slot) {
    for hour, entry in group.diary(@hours_late(), days) {
      (shift, people) = entry else continue
      (wakes, hours) = @waking[shift]
      if (hour + 24 - wakes) % 24 >= hours { continue }
      for meal, served in @meal_hours {
        if served == hour % 24 { counts[hour / 24][meal] += people }
      }
    }
  }

  counts
}

// Whether a crew's rotation is as it was `days` earlier in every hour, once it has started.
fn Group.repeats_after(self, days: Int) -> Bool {
  longest_cycle = 8 * 4
  diary =
    Group { ..self, changes: [none; 3], away: [none; 3] }.diary(Map(), 10 + longest_cycle + days)
  every hour in 10 * 24..(10 + longest_cycle) * 24 { diary[hour] == diary[hour + days * 24] }
}

pub fn World.crews(self) -> List<Group> {
  @groups.filter_map(slot => slot).filter(group => not group.is_visiting)
}

pub fn World.combined_cycle(self) -> Int {
  own_cycles = @crews().filter(group => group.finish is none).map(group => {
    var days = 1
    while not group.repeats_after(days) { days += 1 }
    days
  })

  var combined = 1
  while own_cycles.any(days => combined % days != 0) { combined += 1 }
  combined
}

pub fn World.rotations(self) -> World {
  var rotations = World { ..self, delays: [], groundings: [none; 3] }
  for edit slot in rotations.groups {
    if slot?.is_visiting == true { slot = none }
  }

  rotations
}
