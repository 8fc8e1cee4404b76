import ./helpers { clock }

// What's wrong with a plan that has these lines, and then its seats.
fn refusal(lines: Str) -> Text {
  _ = parse("{lines}\nseats: 40") catch mistake {
    return "{mistake.line else 0}: {mistake.message}"
  }

  "accepted"
}

expect parse("seats: 40") == Plan { galley: Galley { seats: 40 } }

test "meal times and waking hours can be changed" {
  read = parse("meal lunch: 11:30\nawake night: 16:00 to 8:00\nseats: 9").galley
  expect read.time_of(:lunch) == clock("11:30")
  expect read.time_of(:dinner) == clock("18:00")
  expect read.waking_hours[1] == WakingHours { wakes: clock("16:00"), sleeps: clock("08:00") }
}

test "comments, spacing, capitals and a Windows editor's marks make no difference" {
  expect parse("\u{feff}# The galley\r\n\r\n  Seats :\t40\r\nMEAL\u{a0} Lunch:11:30 \r\n")
    == parse("seats: 40\nmeal lunch: 11:30")
}

test "a plan has to give its seats, once" {
  expect parse("") fails Mistake { line: none, .. }
  expect parse("seats: {each("0", "-1", "many", "")}") fails Mistake { line: some(1), .. }
  expect refusal("SEATS: 30") == "2: 'seats' is already on line 1"
  expect refusal("seats aft: 30") == "1: expected a colon after 'seats', but found 'aft'"
}

test "a mistake in the galley's lines is named" {
  expect refusal("\n# Note\nseats 40") == "3: expected a colon, as in 'seats: 40'"
  expect refusal("menu: fish").ends_with("but found 'menu'")
  expect refusal("meal tea: 16:00")
    == "1: expected breakfast, lunch, dinner or midnight, but found 'tea'"
  expect refusal("meal lunch:") == "1: expected a time from 00:00 to 23:59, but found nothing"
  expect refusal("awake swing: 10:00 to 02:00") == "1: expected day or night, but found 'swing'"
  expect refusal("awake day: 05:00")
    == "1: expected hours such as '05:00 to 22:00', but found '05:00'"
  expect refusal("awake day: 05:00 to 5:00")
    == "1: a shift can't wake and go to sleep at the same time"
}
