// Writes one of the model's worlds as a plan, for the program to read.
import ./worlds { Grounding, Group, World }

pub const meal_names: [Str; 4] = ["breakfast", "lunch", "dinner", "midnight"]
const shift_names: [Str; 2] = ["day", "night"]

pub fn hour_text(hour: Int) -> Text { "{(hour % 24).zero_pad(2)}:00" }
pub fn date_text(date: Int) -> Text { "2027-01-{date.zero_pad(2)}" }
fn flight_text(due: Int) -> Text { "{date_text(due / 24 + 1)} f{due % 24 / 6}" }

pub const flight_lines: Text =
  List.filled_by(4, flight => "flight f{flight}: {hour_text(flight * 6)}\n").join("")

fn until_text(hour: Int) -> Text { "until {date_text(hour / 24 + 1)} {hour_text(hour)}" }

pub fn delay_line(due: Int, hours: Int) -> Text {
  "delay {flight_text(due)}: {until_text(due + hours)}\n"
}

pub fn grounded_line(fog: Grounding) -> Text {
  "grounded {flight_text(fog.start())}: {until_text(fog.end())}\n"
}

pub fn group_lines(group: Group, name: Int) -> Text {
  shifts = group.nights[..group.trips_in_turn].map(is_night => shift_names[Int(is_night)])
  shared = "{name}: people {group.people}, arrive {date_text(group.first)} f{group.outward}"
  if group.is_visiting {
    return "visitors {shared}, leave {date_text(group.first + group.on)} f{group.homeward}, shift {shifts[0]}\n"
  }

  finish = if group.finish_hour() is some(due) { ", finish {flight_text(due)}" } else { "" }
  var text = "crew {shared}, on {group.on} days, off {group.off} days, leave f{group.homeward}, "
  text += "shifts {shifts.join(" ")}{finish}\n"
  for date, people in group.entered_changes() {
    text += "change {date_text(date)} {name}: people {people}\n"
  }

  for stay in group.stays_with_away() {
    text += "away {date_text(stay.outward / 24 + 1)} {name}: people {stay.away}\n"
  }

  text
}

pub fn plan_text(world: World) -> Text {
  var text = "seats: {world.seats}\n{flight_lines}"
  for meal, hour in world.meal_hours { text += "meal {meal_names[meal]}: {hour_text(hour)}\n" }
  for shift, (wakes, hours) in world.waking {
    text += "awake {shift_names[shift]}: {hour_text(wakes)} to {hour_text(wakes + hours)}\n"
  }

  for name, slot in world.groups {
    if slot is some(group) { text += group_lines(group, name) }
  }

  for fog in world.entered_groundings() { text += grounded_line(fog) }
  for due, hours in world.entered_delays() { text += delay_line(due, hours) }

  text
}
