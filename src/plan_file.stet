// Reads the text of a plan. README.md describes its lines.
import unicode
import ./crews { Shift }
import ./entries { Entry, Mistake }
import ./galley { Galley, Meal, Seats, WakingHours }
import ./plans { Plan }

pub fn parse(text: Str) -> Plan {
  lines = entries.split(text)
  refuse_repeats(lines)
  var plan = Plan { galley: Galley { seats: read_seats(lines) } }
  for entry in lines {
    match entry.kind {
      "seats" => {}  // This was read first.
      "meal" => set_meal_time(edit plan.galley, entry)
      "awake" => set_waking_hours(edit plan.galley, entry)
      else => fail entry.expected("seats, meal or awake", entry.kind)
    }
  }

  plan
}

// A repeated line would count its people twice, or quietly replace the earlier one.
fn refuse_repeats(lines: [Entry]) {
  var first_lines = Map<Text, Int>()
  for entry in lines {
    heading = "{entry.kind} {entry.name}"
    first = first_lines.get_or_insert(unicode.name_key(heading), entry.line)
    if first != entry.line {
      fail entry.mistake("'{heading.trim()}' is already on line {first}")
    }
  }
}

fn read_seats(lines: [Entry]) -> Seats {
  if lines.first_where(entry => entry.kind == "seats" and entry.name != "") is some(named) {
    fail named.expected("a colon after 'seats'", named.name)
  }

  entry = lines.first_where(entry => entry.kind == "seats")
    else fail Mistake { line: none, message: "the plan needs a line such as 'seats: 40'" }
  if entry.value.to_int() is some(number) and Seats.of(number) is some(seats) { return seats }
  fail entry.expected("a number of seats, 1 or more", entry.value)
}

fn set_meal_time(edit galley: Galley, entry: Entry) {
  meal = Meal.from_name(entry.name.lower_ascii())
    else fail entry.expected("breakfast, lunch, dinner or midnight", entry.name)
  galley.meal_times[Int(meal)] = entry.clock(entry.value)
}

fn set_waking_hours(edit galley: Galley, entry: Entry) {
  shift = read_shift(entry, entry.name.lower_ascii())
  (start, some(end)) = entry.value.cut_text(" to ")
    else fail entry.expected("hours such as '05:00 to 22:00'", entry.value)
  wakes = entry.clock(start)
  sleeps = entry.clock(end)
  if wakes == sleeps {
    fail entry.mistake("a shift can't wake and go to sleep at the same time")
  }

  galley.waking_hours[Int(shift)] = WakingHours { wakes, sleeps }
}

fn read_shift(entry: Entry, text: Str) -> Shift {
  Shift.from_name(text) else fail entry.expected("day or night", text)
}
