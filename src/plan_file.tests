import ./crews { Shift, Trip, Visitors }
import ./entries { Mistake }
import ./galley { WakingHours }
import ./helpers { clock, drillers, minute, outcome_of }

// What's wrong with a plan that has these lines, and then its seats and a flight.
fn refusal(lines: Str) -> Text {
  outcome_of("{lines}\nseats: 40\nflight early: 09:30").describe()
}

expect parse("seats: 40") == Plan { galley: Galley { seats: 40 } }

test "meal times and waking hours can be changed" {
  read = parse("meal lunch: 11:30\nawake night: 16:00 to 08:00\nseats: 9").galley
  expect read.time_of(:lunch) == clock("11:30")
  expect read.time_of(:dinner) == clock("18:00")
  expect read.waking_hours[1] == WakingHours { wakes: clock("16:00"), sleeps: clock("08:00") }
}

test "comments, spacing, capitals and a Windows editor's marks make no difference" {
  expect parse("\u{feff}# The galley\r\n\r\n  Seats :\t40\r\nMEAL\u{a0} Lunch:11:30 \r\n")
    == parse("seats: 40\nmeal lunch: 11:30")
}

test "a comment ends with its line, however that ends" {
  ending = each("\n", "\r\n", "\r")
  expect parse("seats: 40\n# Note{ending}meal lunch: 11:30")
    == parse("seats: 40\nmeal lunch: 11:30")
  expect refusal("# Note{ending}seats 40") == "2: expected a colon, as in 'seats: 40'"
}

test "a comment can't hide a line behind a break that only some editors show" {
  ending = each("\u{b}", "\u{c}", "\u{85}", "\u{2028}", "\u{2029}")
  expect parse("seats: 40\n# Note{ending}meal lunch: 11:30") fails Mistake { line: some(2), .. }
}

expect refusal("flight a\u{2028}flight b: 10:00")
  == "1: remove the control character U+2028, or start a new line"

test "such a break does no harm at either end of a line" {
  expect parse("\u{c}\n\u{c}# Page 2\u{2028}\nseats: 40\u{b}") == parse("seats: 40")
}

test "a plan has to give its seats, once" {
  expect parse("") fails Mistake { line: none, .. }
  expect parse("seats: {each("0", "-1", "many", "")}") fails Mistake { line: some(1), .. }
  expect refusal("SEATS: 30") == "2: 'seats' is already on line 1"
  expect refusal("seats aft: 30") == "1: expected a colon after 'seats', but found 'aft'"
}

test "a mistake in the galley's lines is named" {
  expect refusal("\n# Note\nseats 40") == "3: expected a colon, as in 'seats: 40'"
  expect refusal("menu: fish")
    == "1: expected seats, meal, awake, flight, crew, change, away, visitors, delay or grounded, "
      + "but found 'menu'"
  expect refusal("meal tea: 16:00")
    == "1: expected breakfast, lunch, dinner or midnight, but found 'tea'"
  expect refusal("meal lunch:") == "1: expected a time from 00:00 to 23:59, but found nothing"
  expect refusal("awake swing: 10:00 to 02:00") == "1: expected day or night, but found 'swing'"
  expect refusal("awake day: 05:00")
    == "1: expected hours such as '05:00 to 22:00', but found '05:00'"
  expect refusal("awake day: 05:00 to 05:00")
    == "1: a shift can't wake and go to sleep at the same time"
}

const divers = "crew Divers: people 6, on 10 days, off 1 week, arrive 2027-01-04 early"

test "a crew may name flights that come later in the plan" {
  plan = parse("""
    crew Drillers: people 20, on 2 weeks, off 21 days, arrive 2027-01-04 Early, leave Late Ø, shifts day night
    flight early: 09:30
    flight late ø: 15:00
    seats: 40
    """)
  expect plan.crews == [drillers()]
}

test "a crew works days and leaves by the flight that brings it, unless its line says otherwise" {
  crew = parse("seats: 40\nflight early: 09:30\n{divers}").crews[0]
  expect (crew.leaves, crew.shifts) == (clock("09:30"), [:day])
}

test "a crew can't be entered twice" {
  expect refusal("{divers}\n{divers.upper_ascii()}") == "2: 'crew DIVERS' is already on line 1"
}

test "a mistake in a crew's line is named" {
  (right, wrong, message) = each(
    ("Divers", "", "expected a name before the colon, but found nothing"),
    ("people 6, ", "", "'people' is missing"),
    ("people 6", "people 0", "expected a number of people, from 1 to a billion, but found '0'"),
    ("people 6", "people 6, people 7", "'people' is given twice"),
    (
      "people",
      "men",
      "expected one of people, on, off, arrive, leave, shifts, finish, but found 'men'",
    ),
    ("10 days", "2", "expected a length such as '14 days' or '2 weeks', but found '2'"),
    ("01-04", "02-30", "expected a date such as 2027-01-31, but found '2027-02-30'"),
    (" early", "", "expected a date and a flight's name, but found '2027-01-04'"),
    ("early", "early, leave late", "no flight is named 'late'"),
    ("early", "early, shifts day swing", "expected day or night, but found 'swing'"),
    ("early", "early, shifts", "expected day or night, but found nothing"),
    (
      "early",
      "early, finish 2027-02-01",
      "expected a date and a flight's name, but found '2027-02-01'",
    ),
    ("early", "early, finish 2027-01-04 early", "a crew has to finish after it arrives"),
    ("early", "early, finish 2027-01-03 early", "a crew has to finish after it arrives"),
  )
  expect refusal(divers.replace(right, wrong)) == "1: {message}"
}

test "a rotation is made of whole days that fit in the calendar" {
  length = each("0 days", "-1 week", "1.5 weeks", "3652426 days", "9223372036854775807 weeks")
  expect refusal(divers.replace("1 week", length)).ends_with("10,000 years, but found '{length}'")
}

// The sizes of the divers' trips of January 4 and 21, and February 7 and 24.
fn diver_sizes(lines: Str) -> List<Int> {
  crew = parse("{lines}\nseats: 40\nflight early: 09:30\n{divers}").crews[0]
  List.filled_by(4, number => Int(crew.sizes.on_trip(number)))
}

test "a change applies to each trip that's due out on or after its date" {
  expect diver_sizes("change {each("2027-01-05", "2027-01-21")} DIVERS: people 8") == [6, 8, 8, 8]
  expect diver_sizes("change {each("0000-01-01", "2027-01-04")} divers: people 8") == [8, 8, 8, 8]
}

test "the change with the latest date wins, in any order" {
  (earlier, later) = ("change 2027-01-10 Divers: people 9", "change 2027-01-11 Divers: people 2")
  expect diver_sizes(each("{earlier}\n{later}", "{later}\n{earlier}")) == [6, 2, 2, 2]
}

test "a mistake in a change is named" {
  (rest, message) = each(
    ("2027-01-21 Drivers: people 2", "no crew is named 'Drivers'"),
    ("2027-01-12 Auditors: people 2", "no crew is named 'Auditors'"),
    ("2027-01-21: people 2", "expected a date and a crew's name, but found '2027-01-21'"),
    ("Divers 2027-01-21: people 2", "expected a date such as 2027-01-31, but found 'Divers'"),
    ("2027-01-21 Divers: 2", "expected 'people' and a number, but found '2'"),
    (
      "2027-01-21 Divers: people 0",
      "expected a number of people, from 1 to a billion, but found '0'",
    ),
    (
      "2027-01-21 Divers: people 1000000001",
      "expected a number of people, from 1 to a billion, but found '1000000001'",
    ),
  )
  expect refusal("change {rest}\n{divers}\n{auditors}") == "1: {message}"
}

test "a change needs a trip before the crew finishes" {
  change = "change 2027-01-05 Divers: people 8"
  expect refusal("{divers}, finish 2027-01-22 early\n{change}") == "accepted"
  expect refusal("{divers}, finish 2027-01-21 early\n{change}")
    == "2: crew Divers finishes with no trip due out on or after Tue 2027-01-05"
}

test "an away is taken from one trip, at the size that the changes give it" {
  expect diver_sizes("away 2027-01-21 DIVERS: people 6") == [6, 0, 6, 6]
  (away, change) = ("away 2027-01-21 Divers: people 7", "change 2027-01-21 Divers: people 9")
  expect diver_sizes(each("{away}\n{change}", "{change}\n{away}")) == [6, 2, 9, 9]
  expect diver_sizes("{away}\n{change}\nchange 2027-01-22 Divers: people 1") == [6, 2, 1, 1]
}

test "a mistake in an away is named" {
  (rest, message) = each(
    ("Drivers: people 2", "no crew is named 'Drivers'"),
    ("Divers: people 0", "expected a number of people, from 1 to a billion, but found '0'"),
    ("Divers: people 7", "7 people can't be away from a trip of 6"),
  )
  expect refusal("away 2027-01-21 {rest}\n{divers}") == "1: {message}"
}

test "an away on a date with no trip is told of the next" {
  (finish, weekday, date, next) = each(
    ("", "Fri", "2026-12-18", "and its next is on Mon 2027-01-04"),
    ("", "Tue", "2027-01-05", "and its next is on Thu 2027-01-21"),
    ("", "Fri", "9999-12-31", "and its next is after 9999-12-31"),
    (", finish 2027-01-21 early", "Tue", "2027-01-05", "or after it"),
    (", finish 2027-01-21 early", "Thu", "2027-01-21", "or after it"),
  )
  expect refusal("{divers}{finish}\naway {date} Divers: people 1")
    == "2: crew Divers has no trip due out on {weekday} {date}, {next}"
}

expect refusal("flight a, b: 10:00") == "1: a flight's name can't have a comma"

const auditors = "visitors Auditors: people 3, arrive 2027-01-12 early, leave 2027-01-14 early"

test "visitors keep the day shift's hours, unless their line says otherwise" {
  (ending, shift) = each(("", Shift.day), (", shift night", Shift.night))
  trip = Trip { arrival: minute("2027-01-12 09:30"), departure: minute("2027-01-14 09:30"), shift }
  expect parse("seats: 40\nflight early: 09:30\n{auditors}{ending}").visitors
    == [Visitors { name: "Auditors", people: 3, trip }]
}

test "visitors have to leave after they arrive" {
  expect refusal(auditors.replace("01-14", each("01-11", "01-12")))
    == "1: visitors have to leave after they arrive"
}

test "a delay lasts until a time on the same day, or on a later one" {
  (until, flies) = each(("14:00", "2027-01-18 14:00"), ("2027-01-20 08:00", "2027-01-20 08:00"))
  plan = parse("seats: 40\nflight early: 09:30\ndelay 2027-01-18 early: until {until}")
  expect plan.delays.flown == Map.of_pairs([(minute("2027-01-18 09:30"), minute(flies))])
}

test "a mistake in a delay is named" {
  expect refusal("delay 2027-01-18 early: until {each("09:30", "01:00", "2027-01-17 14:00")}")
    == "1: a delayed flight has to fly later than it's due"
  expect refusal("delay 2027-01-18 early: 2 hours")
    == "1: expected 'until TIME' or 'until DATE TIME', but found '2 hours'"
  expect refusal("delay 2027-01-18 early: until 14:00\ndelay 2027-01-18  Early : until 15:00")
    == "2: 'delay 2027-01-18 Early' is already on line 1"
}

// The delays of a plan that has these lines, and flights at 15:00 and 09:30.
fn late_flights(lines: [Str]) -> Map<Minute, Minute> {
  parse("{lines.join("\n")}\nseats: 40\nflight late: 15:00\nflight early: 09:30").delays.flown
}

test "a grounded line holds its flight, and each later one that's due before its until minute" {
  expect late_flights(["grounded 2027-01-11 late: until 2027-01-12 15:00"]) == late_flights([
    "delay 2027-01-11 late: until 2027-01-12 15:00",
    "delay 2027-01-12 early: until 2027-01-12 15:00",
  ])

  date = each("0000-01-01", "1969-12-31", "9999-12-31")
  expect late_flights(["Grounded {date} EARLY: until 15:01"])
    == late_flights(["delay {date} early: until 15:01", "delay {date} late: until 15:01"])
}

test "a flight's own delay wins over a grounded line, sooner or later, and in either order" {
  (own, other) = each(("early", "late"), ("late", "early"))
  delay = "delay 2027-01-11 {own}: until {each("16:00", "18:00", "2027-03-01 10:00")}"
  grounded = "grounded 2027-01-11 early: until 18:00"
  expected = late_flights([delay, "delay 2027-01-11 {other}: until 18:00"])
  expect late_flights([delay, grounded]) == expected
  expect late_flights([grounded, delay]) == expected
}

test "a grounded line is refused for whatever a delay would be" {
  rest = each(
    "2027-01-18 early: until 09:30",
    "2027-01-18 early: until 2027-01-17 14:00",
    "2027-01-18 early: until 2027-01-32 14:00",
    "2027-01-18 early: until 24:00",
    "2027-01-18 early: 2 hours",
    "2027-01-18 late: until 18:00",
    "2027-02-30 early: until 18:00",
    "2027-01-18: until 18:00",
  )
  expect refusal("grounded {rest}").starts_with("1: ")
  expect refusal("grounded {rest}") == refusal("delay {rest}")
}

test "flights are grounded until 30 days later at most, whatever the time of day" {
  time = each("00:00", "09:30", "23:59")
  expect refusal("grounded 2027-01-11 early: until 2027-02-10 {time}") == "accepted"
  expect refusal("grounded 2027-01-11 early: until {each("2027-02-11", "9999-12-31")} {time}")
    == "1: the 'until' date is more than 30 days after the line's own"
}

test "a grounded line that starts in another's spell, or as it ends, is refused in either order" {
  time = each("09:30", "09:31", "23:59")
  earlier = "grounded 2027-01-11 early: until 2027-01-13 {time}"
  later = "grounded 2027-01-13 early: until 16:00"
  between =
    each("", "grounded 2027-03-01 early: until 10:00", "delay 2027-01-13 early: until 10:00")
  reason = "already grounds flights until Wed 2027-01-13 {time}"
  expect refusal("{earlier}\n{between}\n{later}") == "3: line 1 {reason}"
  expect refusal("{later}\n{between}\n{earlier}") == "1: line 3 {reason}"
}

test "a grounded line may start a minute after another ends" {
  lines = ["2027-01-12 early: until 10:00", "2027-01-11 late: until 2027-01-12 09:29"]
  expect late_flights(["grounded {lines[0]}", "grounded {lines[1]}"])
    == late_flights(["delay {lines[0]}", "delay {lines[1]}"])
}

test "of several grounded lines that start in another's spell, the soonest is named" {
  expect refusal("""
    grounded 2027-01-15 early: until 10:00
    grounded 2027-01-13 early: until 10:00
    grounded 2027-01-11 early: until 2027-01-20 10:00
    """)
    == "2: line 3 already grounds flights until Wed 2027-01-20 10:00"
}

test "a repeated line is refused ahead of a sooner overlap" {
  expect refusal("""
    grounded 2027-01-11 early: until 2027-01-20 10:00
    grounded 2027-01-13 early: until 10:00
    grounded 2027-02-01 early: until 10:00
    grounded 2027-02-01 early: until 11:00
    """)
    == "4: 'grounded 2027-02-01 early' is already on line 3"
}

test "of two mistakes, the one in the kind of line that's read sooner is named" {
  in_order = [
    "flight late: noon",
    "change 2027-01-21 Nobody: people 2",
    "seats aft: 30",
    each("menu: fish", "meal tea: 16:00", "crew A: men 3", "delay today: until 10:00"),
    "grounded today: until 10:00",
  ]
  at = each(1..in_order.size)
  expect refusal("{in_order[at - 1]}\n{in_order[at]}").starts_with("1: ")
  expect refusal("{in_order[at]}\n{in_order[at - 1]}").starts_with("2: ")
}

expect refusal("flight other: 09:30") == "3: another flight is due at the same minute"

const every_kind_of_line: Text =
  "seats: 40\nmeal lunch: 11:30\nawake day: 05:00 to 22:00\nflight early: 09:30\n"
    + "{divers}, leave early, shifts day night, finish 2027-03-01 early\n"
    + "{auditors}, shift night\n"
    + "change 2027-01-10 Divers: people 8\naway 2027-02-07 Divers: people 2\n"
    + "# Fog\ndelay 2027-01-14 early: until 2027-01-15 14:00\n"
    + "grounded 2027-01-21 early: until 2027-01-23 08:00\ndelay 2027-02-24 early: until 23:00\n"

test "no kind of line can be repeated, however it's capitalized or spaced" {
  line = each(every_kind_of_line.lines().filter(text => not text.starts_with("#")))
  again = each("{line}", line.upper_ascii(), line.replace(" ", "\u{a0}\t"))
  expect not outcome_of("{every_kind_of_line}{again}").is_accepted()
  expect refusal("{line}\n{again}").ends_with("is already on line 1")
}

// Where each number in that plan begins, including the parts of its dates and times.
fn number_starts() -> List<Int> {
  var starts = List<Int>()
  for at, byte in every_kind_of_line.bytes {
    if byte.is_digit() and not every_kind_of_line[at - 1].is_digit() { starts.push(at) }
  }

  starts
}

fn line_at(at: Int) -> Int { every_kind_of_line[..at].count("\n") + 1 }

test "no number may have a sign, whether before its first digit or in place of it" {
  at = each(number_starts())
  sign = each("+", "-", "\u{2212}", "\u{ff0b}")
  signed = every_kind_of_line[..at] + sign + every_kind_of_line[at + each(0, 1)..]
  expect outcome_of(signed).describe().starts_with("{line_at(at)}: ")
}

test "no time may have an hour of one digit, whichever digit it is" {
  at = each(number_starts().filter(start => every_kind_of_line[start + 2] == ':'))
  time = "{each(0..10)}{every_kind_of_line[at + 2..at + 5]}"
  expect outcome_of(every_kind_of_line[..at] + time + every_kind_of_line[at + 5..]).describe()
    == "{line_at(at)}: expected two digits for the hour, on the 24-hour clock, but found '{time}'"
}

// Changes one byte of that plan, or cuts it short there.
fn damaged(index: Int, new_byte: u8?) -> Text {
  var bytes = copy every_kind_of_line.bytes
  if new_byte is some(byte) { bytes[index] = byte } else { bytes.truncate(index) }
  bytes.utf8_lossy()
}

// If a plan is read, then each character outside its comments has to count, so spoiling one gives
// another plan or a refusal. Only those near the damage are tried, and the first of every line.
// This returns a line as far as its first character that doesn't count, without its spaces.
fn skipped_part(text: Str, damage: Int) -> Text? {
  :accepted(plan) = outcome_of(text) else return none
  var line = ""
  for (at, char) in unicode.char_indices(text) {
    if char is '\n' | '\r' { line = "" }
    if char.is_space() { continue }
    is_first = line.is_empty()
    line.push_char(char.lower_ascii())
    if line.starts_with("#") or not (is_first or (at - damage).abs() <= 8) { continue }

    // A flight that nobody takes could have any name, except one with a comma.
    junk = if line.starts_with("flight") { "," } else { "ø" }
    spoiled = text[..at] + junk + text[at + char.utf8_size()..]
    if outcome_of(spoiled) == :accepted(plan) { return line }
  }

  none
}

test "a damaged plan is refused, or else none of it is skipped" (position: u16, new_byte: u8?) {
  index = Int(position) % every_kind_of_line.size
  expect skipped_part(damaged(index, new_byte), index) == none
}

test "the same holds for the likeliest slips, at every position" {
  set_time_limit(120s)
  expect outcome_of(every_kind_of_line).is_accepted()
  for index in 0..every_kind_of_line.size {
    expect skipped_part(damaged(index, none), index) == none
    for byte in "x1 ,:#\n\r".bytes { expect skipped_part(damaged(index, byte), index) == none }
  }
}

// Editors agree on the tab, LF and CR. Some show these as a line break, and others don't.
fn is_shown_either_way(char: Char) -> Bool {
  char is not '\t' | '\n' | '\r' and unicode.category(char).label is "Cc" | "Zl" | "Zp"
}

fn characters_below(limit: u32) -> List<Char> {
  var chars = List<Char>()
  for code in 0..limit {
    if Char.of(code) is some(char) { chars.push(char) }
  }

  chars
}

test "a plan that's accepted means the same, however an editor shows its characters" {
  set_time_limit(120s)
  unclear = characters_below(0x110000).filter(char => is_shown_either_way(char))
  for at in 0..every_kind_of_line.size {
    // The character goes in before a byte, or in its place.
    for after in [every_kind_of_line[at..], every_kind_of_line[at + 1..]] {
      before = every_kind_of_line[..at]
      for char in unclear {
        :accepted(plan) = outcome_of("{before}{char}{after}") else continue
        expect outcome_of("{before}\n{after}") == :accepted(plan)
        expect outcome_of("{before} {after}") == :accepted(plan)
      }
    }
  }
}

test "a comment may hold any other character" (char: Char) {
  if is_shown_either_way(char) or char is '\n' | '\r' { return }
  expect parse("# Note{char}meal lunch: 11:30\nseats: 40") == parse("seats: 40")
}
