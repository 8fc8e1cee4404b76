// Compares the program with a slow model that follows the spec's words. The model keeps a diary
// of where each group is, hour by hour, and calls nothing of the program's.
import random
import time
import ./calendar { Span }
import ./cycles
import ./galley { Meal }
import ./helpers { outcome_of }
import ./plan_file

// The world is small, so that flights, meals and delays often coincide.
type Few = Int where 1 <= it <= 4
type Date = Int where 1 <= it <= 9  // A day of January 2027.
type Hour = Int where 0 <= it <= 23
type Flight = Int where 0 <= it <= 3  // These are due every six hours, from midnight.
type HoursAwake = Int where 1 <= it <= 23
type HoursLate = Int where 1 <= it <= 200
type FlightsLater = Int where 1 <= it <= 60
type LaterDate = Int where 1 <= it <= 20

pub data Group {
  people: Few,
  is_visiting: Bool,  // Visitors make only the first trip.
  first: Date,
  on: Few,
  off: Few,
  outward: Flight,
  homeward: Flight,
  nights: [Bool; 4],  // For each trip in turn, up to `trips_in_turn`.
  trips_in_turn: Few,
  finish: FlightsLater?,  // Counted from a crew's first flight out.
  changes: [(LaterDate, Few)?; 3],
  // From each of a crew's first trips. More than the trip has stands for everyone.
  away: [Few?; 3],
}

pub data Grounding { date: Date, flight: Flight, hours: HoursLate }

pub data World {
  seats: Few,
  meal_hours: [Hour; 4],
  waking: [(Hour, HoursAwake); 2],  // When each shift wakes, and for how many hours.
  groups: [Group?; 4],
  delays: List<(Date, Flight, HoursLate)>,
  groundings: [Grounding?; 3],
}

const days_compared = 24
const meal_names: [Str; 4] = ["breakfast", "lunch", "dinner", "midnight"]
const shift_names: [Str; 2] = ["day", "night"]

fn hour_text(hour: Int) -> Text { "{(hour % 24).zero_pad(2)}:00" }

const flight_lines: Text =
  List.filled_by(4, flight => "flight f{flight}: {hour_text(flight * 6)}\n").join("")

// Hours are counted from the start of 2027.
fn due_hour(date: Int, flight: Flight) -> Int { (date - 1) * 24 + flight * 6 }
fn date_text(date: Int) -> Text { "2027-01-{date.zero_pad(2)}" }
fn flight_text(due: Int) -> Text { "{date_text(due / 24 + 1)} f{due % 24 / 6}" }

fn Group.finish_hour(self) -> Int? {
  if @is_visiting { return none }
  @finish.map(flights => due_hour(@first, @outward) + flights * 6)
}

// Each change's size by its date, without those that a plan would be refused for.
fn Group.entered_changes(self) -> Map<Int, Int> {
  var entered = Map<Int, Int>()
  for (date, people) in @changes.filter_map(slot => slot) {
    var next = Int(@first)
    while next < date { next += @on + @off }
    is_too_late = @finish_hour() is some(finish) and due_hour(next, @outward) >= finish
    if not @is_visiting and not is_too_late { entered[date] = people }
  }

  entered
}

fn Group.size_on(self, date: Int) -> Int {
  changes = @entered_changes()
  latest = changes.keys().filter(changed => changed <= date).max() else return @people
  changes[latest]
}

// A trip, with the hours when its flights are due.
data Stay { turn: Int, outward: Int, homeward: Int, people: Int, away: Int }

// The trips that are due out in the first `days` days, even with everyone away.
fn Group.stays(self, days: Int) -> List<Stay> {
  var stays = List<Stay>(), date = Int(@first)
  while date <= days {
    outward = due_hour(date, @outward)
    var homeward = due_hour(date + @on, @homeward)
    if @finish_hour() is some(finish) {
      if outward >= finish { break }
      if homeward > finish { homeward = finish }
    }

    size = @size_on(date)
    var away = 0
    if not @is_visiting and stays.size < 3 and @away[stays.size] is some(few) {
      away = min(few, size)
    }

    stays.push(Stay { turn: stays.size, outward, homeward, people: size - away, away })
    if @is_visiting { break }
    date += @on + @off
  }

  stays
}

fn Group.stays_made(self, days: Int) -> List<Stay> { @stays(days).filter(stay => stay.people > 0) }

fn Group.stays_with_away(self) -> List<Stay> { @stays(31).filter(stay => stay.away > 0) }

fn until_text(hour: Int) -> Text { "until {date_text(hour / 24 + 1)} {hour_text(hour)}" }

fn Grounding.start(self) -> Int { due_hour(@date, @flight) }
fn Grounding.end(self) -> Int { @start() + @hours }

fn Grounding.starts_during(self, other: Grounding) -> Bool {
  other.start() <= @start() <= other.end()
}

fn Grounding.line(self) -> Text { "grounded {flight_text(@start())}: {until_text(@end())}\n" }

// This leaves out those that a plan would be refused for.
fn World.entered_groundings(self) -> List<Grounding> {
  var entered = List<Grounding>()
  for next in @groundings.filter_map(slot => slot) {
    if not entered.any(other => next.starts_during(other) or other.starts_during(next)) {
      entered.push(next)
    }
  }

  entered
}

fn World.entered_delays(self) -> Map<Int, Int> {
  var late = Map<Int, Int>()
  for (date, flight, hours) in @delays { late[due_hour(date, flight)] = hours }
  late
}

fn World.hours_late(self) -> Map<Int, Int> {
  var late = Map<Int, Int>()
  for fog in @entered_groundings() {
    for due in fog.start()..fog.end() by 6 { late[due] = fog.end() - due }
  }

  for due, hours in @entered_delays() { late[due] = hours }
  late
}

// When the flight that's due in this hour really flies.
fn real_hour(due: Int, late: Map<Int, Int>) -> Int { due + (late.get(due) else 0) }

fn Group.lines(self, name: Int) -> Text {
  shifts = @nights[..@trips_in_turn].map(is_night => shift_names[Int(is_night)])
  shared = "{name}: people {@people}, arrive {date_text(@first)} f{@outward}"
  if @is_visiting {
    return "visitors {shared}, leave {date_text(@first + @on)} f{@homeward}, shift {shifts[0]}\n"
  }

  finish = if @finish_hour() is some(due) { ", finish {flight_text(due)}" } else { "" }
  var text = "crew {shared}, on {@on} days, off {@off} days, leave f{@homeward}, "
  text += "shifts {shifts.join(" ")}{finish}\n"
  for date, people in @entered_changes() {
    text += "change {date_text(date)} {name}: people {people}\n"
  }

  for stay in @stays_with_away() {
    text += "away {date_text(stay.outward / 24 + 1)} {name}: people {stay.away}\n"
  }

  text
}

pub fn World.plan_text(self) -> Text {
  var text = "seats: {@seats}\n{flight_lines}"
  for meal, hour in @meal_hours { text += "meal {meal_names[meal]}: {hour_text(hour)}\n" }
  for shift, (wakes, hours) in @waking {
    text += "awake {shift_names[shift]}: {hour_text(wakes)} to {hour_text(wakes + hours)}\n"
  }

  for name, slot in @groups {
    if slot is some(group) { text += group.lines(name) }
  }

  for fog in @entered_groundings() { text += fog.line() }
  for due, hours in @entered_delays() {
    text += "delay {flight_text(due)}: {until_text(due + hours)}\n"
  }

  text
}

// The group's shift and size in each hour, or none while it's ashore.
fn Group.diary(self, late: Map<Int, Int>, days: Int) -> List<(Int, Int)?> {
  var aboard = List.filled(days * 24, 0), landings = Map<Int, Int>()
  for stay in @stays_made(days) {
    lands = real_hour(stay.outward, late)
    leaves = real_hour(stay.homeward, late)
    if lands >= leaves { continue }  // It's missed.
    landings[lands] = stay.turn
    for hour in lands..leaves {
      if hour < aboard.size { aboard[hour] = max(aboard[hour], stay.people) }
    }
  }

  var diary = List<(Int, Int)?>(), latest_trip = 0
  for hour, people in aboard {
    if landings.get(hour) is some(landed) { latest_trip = max(latest_trip, landed) }
    diary.push(if people > 0 { (Int(@nights[latest_trip % @trips_in_turn]), people) } else { none })
  }

  diary
}

// The four counts of each day.
fn World.counts(self, days: Int) -> List<List<Int>> {
  var counts = List.filled(days, List.filled(4, 0))
  for group in @groups.filter_map(slot => slot) {
    for hour, entry in group.diary(@hours_late(), days) {
      (shift, people) = entry else continue
      (wakes, hours) = @waking[shift]
      if (hour + 24 - wakes) % 24 >= hours { continue }
      for meal, served in @meal_hours {
        if served == hour % 24 { counts[hour / 24][meal] += people }
      }
    }
  }

  counts
}

const new_year = time.Date { year: 2027, month: 1, day: 1 }.day_number()

test "the counts and the second sittings match the model's" (world: World) {
  plan = plan_file.parse(world.plan_text())
  var crowded = List<Int>()
  for offset, counts in world.counts(days_compared) {
    expect Meal.all.map(meal => plan.diners(new_year + offset, meal)) == counts
    if counts.any(count => count > world.seats) { crowded.push(new_year + offset) }
  }

  dates = Span { first: new_year, last: new_year + days_compared - 1 }
  expect plan.second_sitting_days(dates).map(day => Int(day)) == crowded
}

// Few of those worlds hold a crew aboard through a trip that it misses. Here most flights are days
// late, and the rotations are short.
test "crews that are held aboard through missed trips have the model's shifts and sizes" (
  groups: [Group; 2],
  seed: u64,
) {
  crews = groups.map(group => Group {
    ..group,
    is_visiting: false,
    first: group.first % 2 + 1,
    on: group.on % 2 + 1,
    off: group.off % 2 + 1,
  })

  var text = "seats: 1\n{flight_lines}{crews[0].lines(0)}{crews[1].lines(1)}"
  var late = Map<Int, Int>(), rng = random.new(seed)
  for due in 0..14 * 24 by 6 {
    if rng.below(3) == 0 { continue }
    late[due] = 6 * (1 + rng.below(40))
    text += "delay {flight_text(due)}: {until_text(due + late[due])}\n"
  }

  plan = plan_file.parse(text)
  as_flown = plan.without_missed_trips()
  for name, crew in crews {
    for hour, entry in crew.diary(late, days_compared) {
      at = (new_year * 24 + hour) * 60
      aboard = plan.crews[name].presence(plan.delays, at)
      expect aboard.map(here => (Int(here.shift), Int(here.people))) == entry
      expect as_flown.crews[name].presence(plan.delays, at) == aboard
    }
  }
}

test "one more change or away is refused exactly when the model has no room for it" (
  group: Group,
  people: Few,
) {
  crew = Group { ..group, is_visiting: false, away: [none; 3] }
  rest = "seats: 1\n{flight_lines}{crew.lines(0)}"
  for date in 1..=31 {
    coming = crew.stays(date + 8).filter(stay => stay.outward >= due_hour(date, 0))
    can_change = not coming.is_empty() and not crew.entered_changes().has(date)
    can_be_away = coming.any(stay => stay.outward / 24 + 1 == date and stay.people >= people)
    expect outcome_of("change {date_text(date)} 0: people {people}\n{rest}").is_accepted()
      == can_change
    expect outcome_of("away {date_text(date)} 0: people {people}\n{rest}").is_accepted()
      == can_be_away
  }
}

test "grounded lines are refused exactly when one starts during another, and that one is named" (
  slots: [Grounding?; 4],
) {
  fogs = slots.filter_map(slot => slot)

  // Each starts during its own spell.
  is_wrong = fogs.map(fog => fogs.count(other => fog.starts_during(other)) > 1)
  match outcome_of("{fogs.map(fog => fog.line()).join("")}seats: 1\n{flight_lines}") {
    :accepted(_) => expect not is_wrong.has(true)
    :refused(mistake) => expect mistake.line is some(line) and is_wrong[line - 1]
  }
}

// Whether a crew's rotation is as it was `days` earlier in every hour, once it has started.
fn Group.repeats_after(self, days: Int) -> Bool {
  longest_cycle = 8 * 4
  diary =
    Group { ..self, changes: [none; 3], away: [none; 3] }.diary(Map(), 10 + longest_cycle + days)
  every hour in 10 * 24..(10 + longest_cycle) * 24 { diary[hour] == diary[hour + days * 24] }
}

fn World.crews(self) -> List<Group> {
  @groups.filter_map(slot => slot).filter(group => not group.is_visiting)
}

fn World.combined_cycle(self) -> Int {
  own_cycles = @crews().filter(group => group.finish is none).map(group => {
    var days = 1
    while not group.repeats_after(days) { days += 1 }
    days
  })

  var combined = 1
  while own_cycles.any(days => combined % days != 0) { combined += 1 }
  combined
}

test "the combined cycle is the first time that every crew repeats itself" (world: World) {
  expect cycles.combined_days(plan_file.parse(world.plan_text()).crews).decimal()
    == "{world.combined_cycle()}"
}

fn World.rotations(self) -> World {
  var rotations = World { ..self, delays: [], groundings: [none; 3] }
  for edit slot in rotations.groups {
    if slot?.is_visiting == true { slot = none }
  }

  rotations
}

test "the peak is the model's, and no later cycle beats it" (world: World) {
  plan = plan_file.parse(world.plan_text())
  peak = cycles.peak(plan, new_year)
  expect not peak.is_cut_short

  searched = peak.searched.last - new_year + 1
  largest =
    world.rotations().counts(2 * searched + 40).map(counts => counts.max() else panic("four meals"))
  expect peak.diners == largest.max()

  var days = List<Int>()
  for offset in 0..searched {
    if largest[offset] == peak.diners { days.push(new_year + offset) }
  }

  expect peak.days.map(day => Int(day)) == days
}

// The rest is the model of what's printed, which main.tests compares with the real command. It has
// one space between words, and counts days from the start of 2027.

pub type Start = Int where 0 <= it <= 20
pub type Length = Int where 1 <= it <= 30

pub data Request { from: Start, days: Length, ahead: Length }

pub fn Request.options(self) -> Text {
  "--from {date_text(@from + 1)} --days {@days} --ahead {@ahead}"
}

const weekdays_from_new_year: [Str; 7] = ["Fri", "Sat", "Sun", "Mon", "Tue", "Wed", "Thu"]

fn day_name(day: Int) -> Text {
  "{weekdays_from_new_year[day % 7]} {time.Date.from_day_number(new_year + day)}"
}

fn days_name(first: Int, last: Int) -> Text {
  if first == last { day_name(first) } else { "{day_name(first)} to {day_name(last)}" }
}

// Meals that are served at the same time keep their usual order.
fn World.meals_by_hour(self) -> List<Int> {
  var meals = List<Int>()
  for hour in 0..24 {
    for meal, served in @meal_hours {
      if served == hour { meals.push(meal) }
    }
  }

  meals
}

fn World.sittings(self, diners: Int) -> Int {
  var sittings = 0
  while sittings * @seats < diners { sittings += 1 }
  sittings
}

// Given a note for each day, which may be empty, this is the first and last day of each line.
fn stretches(notes: [Text]) -> List<(Int, Int)> {
  var found = List<(Int, Int)>(), first = 0
  for day, note in notes {
    if notes.get(day + 1) == note { continue }
    if note != "" { found.push((first, day)) }
    first = day + 1
  }

  found
}

fn stretch_lines(notes: [Text], shown: [(Int, Int)]) -> List<Text> {
  if shown.is_empty() { return ["None"] }
  shown.map(((first, last)) => "{days_name(first, last)} {notes[first]}")
}

fn World.count_lines(self, from: Int, days: Int) -> List<Text> {
  meals = @meals_by_hour()
  var lines: List<Text> = [
    "Meal counts (* is more than the {@seats.with_noun("seat")})",
    "Date {meals.map(meal => meal_names[meal]).join(" ")}",
    meals.map(meal => hour_text(@meal_hours[meal])).join(" "),
  ]
  for day, counts in @counts(from + days) {
    cells = meals.map(meal => "{if counts[meal] > @seats { "*" } else { "" }}{counts[meal]}")
    if day >= from { lines.push("{day_name(day)} {cells.join(" ")}") }
  }

  lines
}

fn World.cycle_line(self) -> Text {
  if @crews().is_empty() { return "Combined cycle: none, since there are no crews" }
  if @crews().all(crew => crew.finish is not none) {
    return "Combined cycle: none, since every crew finishes"
  }

  line = "Combined cycle: {@combined_cycle().with_commas()} days"
  if @crews().all(crew => crew.finish is none) { return line }
  "{line}, without the crews that finish"
}

fn World.sitting_lines(self, from: Int, days: Int) -> List<Text> {
  var notes = List<Text>()
  for day, counts in @counts(from + days) {
    crowded = @meals_by_hour().filter(meal => day >= from and counts[meal] > @seats)
    notes.push(
      crowded
        .map(meal => {
          sittings = @sittings(counts[meal])
          "{meal_names[meal]} {counts[meal]}{if sittings == 2 { "" } else { " ({sittings} sittings)" }}"
        })
        .join(", ")
    )
  }

  heading: List<Text> = ["Second sittings, {days_name(from, from + days - 1)}"]
  heading + stretch_lines(notes, stretches(notes))
}

fn World.peak_lines(self, from: Int) -> List<Text> {
  var start = from
  for crew in @crews() {
    start = max(start, crew.first - 1)
    if crew.finish_hour() is some(due) { start = max(start, due / 24 + 1) }
    for date in crew.entered_changes().keys() {
      stays = crew.stays(date + 8).filter(stay => stay.outward >= due_hour(date, 0))
      start = max(start, stays[0].homeward / 24 + 1)
    }

    for stay in crew.stays_with_away() { start = max(start, stay.homeward / 24 + 1) }
  }

  end = start + @combined_cycle()
  var lines: List<Text> = ["Peak of the cycles, {days_name(from, end - 1)}"]

  counts = @rotations().counts(end)
  diners = counts[from..].flat_map(meals => meals).max() else panic("a cycle has a day")
  if diners == 0 { return lines + ["None"] }

  var notes = List<Text>()
  meals = @meals_by_hour()
  for day in 0..end {
    largest = meals.filter(meal => day >= from and counts[day][meal] == diners)
    notes.push(largest.map(meal => meal_names[meal]).join(", "))
  }

  lines.push(
    "{diners.with_noun("diner")} in {@sittings(diners).with_noun("sitting")}, "
      + "with no visitors or delays, on {notes.count(note => note != "").with_noun("date")}:"
  )
  all = stretches(notes)
  lines.append(stretch_lines(notes, all.first_items(10)))
  if all.get(10) is some((next, _)) {
    more = notes[next..].count(note => note != "")
    lines.push("and {more.with_commas()} more, from {day_name(next)}")
  }

  lines
}

pub fn World.report(self, request: Request) -> List<Text> {
  @count_lines(request.from, request.days)
    + ["", @cycle_line(), ""]
    + @sitting_lines(request.from, request.ahead)
    + [""]
    + @peak_lines(request.from)
}

// Whether the group arrives or leaves by the flight that's due in this hour.
fn Group.flies_at(self, due: Int) -> Bool {
  @stays_made(days_compared).any(stay => due == stay.outward or due == stay.homeward)
}

fn hour_name(hour: Int) -> Text { "{day_name(hour / 24)} {hour_text(hour)}" }

// The warnings about trips whose flight out is due in this hour, and that leave no hour aboard.
fn Group.missed_at(self, name: Int, due: Int, late: Map<Int, Int>) -> List<Text> {
  var lines = List<Text>()
  for stay in @stays_made(days_compared) {
    if stay.outward != due { continue }
    lands = real_hour(due, late)
    leaves = real_hour(stay.homeward, late)
    if lands < leaves { continue }
    who = "{if @is_visiting { "visitors" } else { "crew" }} {name}"
    lines.push(
      "headcount: warning: {who} will miss the trip of {day_name(due / 24)}: "
        + "the flight out lands {hour_name(lands)}, and the flight home leaves {hour_name(leaves)}"
    )
  }

  lines
}

// The warnings about flights that someone takes while flights are grounded, for whatever reason.
fn World.flown_in_fog(self) -> List<Text> {
  groups = @groups.filter_map(slot => slot)
  late = @hours_late()
  var lines = List<Text>()
  for due in 0..days_compared * 24 by 6 {
    if not groups.any(group => group.flies_at(due)) { continue }
    flies = real_hour(due, late)
    for fog in @entered_groundings() {
      if flies < fog.start() or flies >= fog.end() { continue }
      lines.push(
        "headcount: warning: the delayed flight of {hour_name(due)} flies {hour_name(flies)}, "
          + "while flights are grounded until {hour_name(fog.end())}"
      )
    }
  }

  lines
}

// The warning that the crew's trips are all due home before its finish, if they are.
fn Group.left_before_finish(self, name: Int) -> Text? {
  finish = try @finish_hour()
  home = @stays(31).map(stay => stay.homeward).max() else panic("a crew has a first trip")
  if home == finish { return none }
  "headcount: warning: the last trip of crew {name} is due home {hour_name(home)}, "
    + "before its finish on {hour_name(finish)}"
}

pub fn World.warnings(self, is_upside_down: Bool) -> List<Text> {
  groups = @groups.filter_map(slot => slot)
  late = @hours_late()
  var empty = @entered_delays().keys().filter(due => not groups.any(group => group.flies_at(due)))
  var names: List<Int> = [0, 1, 2, 3]
  if is_upside_down {
    empty.reverse()
    names.reverse()
  }

  var lines = empty.map(due => {
    "headcount: warning: nobody is booked on the delayed flight of {hour_name(due)}"
  })

  for due in 0..days_compared * 24 {
    for is_visiting in [false, true] {
      for name in names {
        group = @groups[name] else continue
        if group.is_visiting == is_visiting { lines.append(group.missed_at(name, due, late)) }
      }
    }
  }

  lines.append(@flown_in_fog())
  for name in names {
    if @groups[name] is some(group) and group.left_before_finish(name) is some(line) {
      lines.push(line)
    }
  }

  lines
}
