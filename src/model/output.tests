// The model of what's printed, which main.tests compares with the real command. It has one space
// between words, and counts days from the start of 2027.
import time
import ./worlds { Group, World, days_compared, due_hour, new_year, real_hour }
import ./writing { date_text, hour_text, meal_names }

pub type Start = Int where 0 <= it <= 20
pub type Length = Int where 1 <= it <= 30

pub data Request { from: Start, days: Length, ahead: Length }

pub fn Request.options(self) -> Text {
  "--from {date_text(@from + 1)} --days {@days} --ahead {@ahead}"
}

const weekdays_from_new_year: [Str; 7] = ["Fri", "Sat", "Sun", "Mon", "Tue", "Wed", "Thu"]

fn day_name(day: Int) -> Text {
  "{weekdays_from_new_year[day % 7]} {time.Date.from_day_number(new_year + day)}"
}

fn days_name(first: Int, last: Int) -> Text {
  if first == last { day_name(first) } else { "{day_name(first)} to {day_name(last)}" }
}

// Meals that are served at the same time keep their usual order.
fn World.meals_by_hour(self) -> List<Int> {
  var meals = List<Int>()
  for hour in 0..24 {
    for meal, served in @meal_hours {
      if served == hour { meals.push(meal) }
    }
  }

  meals
}

fn World.sittings(self, diners: Int) -> Int {
  var sittings = 0
  while sittings * @seats < diners { sittings += 1 }
  sittings
}

// Given a note for each day, which may be empty, this is the first and last day of each line.
fn stretches(notes: [Text]) -> List<(Int, Int)> {
  var found = List<(Int, Int)>(), first = 0
  for day, note in notes {
    if notes.get(day + 1) == note { continue }
    if note != "" { found.push((first, day)) }
    first = day + 1
  }

  found
}

fn stretch_lines(notes: [Text], shown: [(Int, Int)]) -> List<Text> {
  if shown.is_empty() { return ["None"] }
  shown.map(((first, last)) => "{days_name(first, last)} {notes[first]}")
}

fn World.count_lines(self, from: Int, days: Int) -> List<Text> {
  meals = @meals_by_hour()
  var lines: List<Text> = [
    "Meal counts (* is more than the {@seats.with_noun("seat")})",
    "Date {meals.map(meal => meal_names[meal]).join(" ")}",
    meals.map(meal => hour_text(@meal_hours[meal])).join(" "),
  ]
  for day, counts in @counts(from + days) {
    cells = meals.map(meal => "{if counts[meal] > @seats { "*" } else { "" }}{counts[meal]}")
    if day >= from { lines.push("{day_name(day)} {cells.join(" ")}") }
  }

  lines
}

fn World.cycle_line(self) -> Text {
  if @crews().is_empty() { return "Combined cycle: none, since there are no crews" }
  if @crews().all(crew => crew.finish is not none) {
    return "Combined cycle: none, since every crew finishes"
  }

  line = "Combined cycle: {@combined_cycle().with_commas()} days"
  if @crews().all(crew => crew.finish is none) { return line }
  "{line}, without the crews that finish"
}

fn World.sitting_lines(self, from: Int, days: Int) -> List<Text> {
  var notes = List<Text>()
  for day, counts in @counts(from + days) {
    crowded = @meals_by_hour().filter(meal => day >= from and counts[meal] > @seats)
    notes.push(
      crowded
        .map(meal => {
          sittings = @sittings(counts[meal])
          "{meal_names[meal]} {counts[meal]}{if sittings == 2 { "" } else { " ({sittings} sittings)" }}"
        })
        .join(", ")
    )
  }

  heading: List<Text> = ["Second sittings, {days_name(from, from + days - 1)}"]
  heading + stretch_lines(notes, stretches(notes))
}

fn World.peak_lines(self, from: Int) -> List<Text> {
  var start = from
  for crew in @crews() {
    start = max(start, crew.first - 1)
    if crew.finish_hour() is some(due) { start = max(start, due / 24 + 1) }
    for date in crew.entered_changes().keys() {
      stays = crew.stays(date + 8).filter(stay => stay.outward >= due_hour(date, 0))
      start = max(start, stays[0].homeward / 24 + 1)
    }

    for stay in crew.stays_with_away() { start = max(start, stay.homeward / 24 + 1) }
  }

  end = start + @combined_cycle()
  var lines: List<Text> = ["Peak of the cycles, {days_name(from, end - 1)}"]

  counts = @rotations().counts(end)
  diners = counts[from..].flat_map(meals => meals).max() else panic("a cycle has a day")
  if diners == 0 { return lines + ["None"] }

  var notes = List<Text>()
  meals = @meals_by_hour()
  for day in 0..end {
    largest = meals.filter(meal => day >= from and counts[day][meal] == diners)
    notes.push(largest.map(meal => meal_names[meal]).join(", "))
  }

  lines.push(
    "{diners.with_noun("diner")} in {@sittings(diners).with_noun("sitting")}, "
      + "with no visitors or delays, on {notes.count(note => note != "").with_noun("date")}:"
  )
  all = stretches(notes)
  lines.append(stretch_lines(notes, all.first_items(10)))
  if all.get(10) is some((next, _)) {
    more = notes[next..].count(note => note != "")
    lines.push("and {more.with_commas()} more, from {day_name(next)}")
  }

  lines
}

pub fn report_lines(world: World, request: Request) -> List<Text> {
  world.count_lines(request.from, request.days)
    + ["", world.cycle_line(), ""]
    + world.sitting_lines(request.from, request.ahead)
    + [""]
    + world.peak_lines(request.from)
}

// Whether the group arrives or leaves by the flight that's due in this hour.
fn Group.flies_at(self, due: Int) -> Bool {
  @stays_made(days_compared).any(stay => due == stay.outward or due == stay.homeward)
}

fn hour_name(hour: Int) -> Text { "{day_name(hour / 24)} {hour_text(hour)}" }

// The warnings about trips whose flight out is due in this hour, and that leave no hour aboard.
fn Group.missed_at(self, name: Int, due: Int, late: Map<Int, Int>) -> List<Text> {
  var lines = List<Text>()
  for stay in @stays_made(days_compared) {
    if stay.outward != due { continue }
    lands = real_hour(due, late)
    leaves = real_hour(stay.homeward, late)
    if lands < leaves { continue }
    who = "{if @is_visiting { "visitors" } else { "crew" }} {name}"
    lines.push(
      "headcount: warning: {who} will miss the trip of {day_name(due / 24)}: "
        + "the flight out lands {hour_name(lands)}, and the flight home leaves {hour_name(leaves)}"
    )
  }

  lines
}

// The warnings about flights that someone takes while flights are grounded, for whatever reason.
fn World.flown_in_fog(self) -> List<Text> {
  groups = @groups.filter_map(slot => slot)
  late = @hours_late()
  var lines = List<Text>()
  for due in 0..days_compared * 24 by 6 {
    if not groups.any(group => group.flies_at(due)) { continue }
    flies = real_hour(due, late)
    for fog in @entered_groundings() {
      if flies < fog.start() or flies >= fog.end() { continue }
      lines.push(
        "headcount: warning: the delayed flight of {hour_name(due)} flies {hour_name(flies)}, "
          + "while flights are grounded until {hour_name(fog.end())}"
      )
    }
  }

  lines
}

// The warning that the crew's trips are all due home before its finish, if they are.
fn Group.left_before_finish(self, name: Int) -> Text? {
  finish = try @finish_hour()
  home = @stays(31).map(stay => stay.homeward).max() else panic("a crew has a first trip")
  if home == finish { return none }
  "headcount: warning: the last trip of crew {name} is due home {hour_name(home)}, "
    + "before its finish on {hour_name(finish)}"
}

pub fn warning_lines(world: World, is_upside_down: Bool) -> List<Text> {
  groups = world.groups.filter_map(slot => slot)
  late = world.hours_late()
  var empty =
    world.entered_delays().keys().filter(due => not groups.any(group => group.flies_at(due)))
  var names: List<Int> = [0, 1, 2, 3]
  if is_upside_down {
    empty.reverse()
    names.reverse()
  }

  var lines = empty.map(due => {
    "headcount: warning: nobody is booked on the delayed flight of {hour_name(due)}"
  })

  for due in 0..days_compared * 24 {
    for is_visiting in [false, true] {
      for name in names {
        group = world.groups[name] else continue
        if group.is_visiting == is_visiting { lines.append(group.missed_at(name, due, late)) }
      }
    }
  }

  lines.append(world.flown_in_fog())
  for name in names {
    if world.groups[name] is some(group) and group.left_before_finish(name) is some(line) {
      lines.push(line)
    }
  }

  lines
}
