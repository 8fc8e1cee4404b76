// The form that every line of a plan has, `KIND NAME: VALUE`, and the values that it may hold.
import unicode
import ./calendar { ClockTime, Day, Days }
import ./crews { Shift }
import ./trip_sizes { People }

// What's wrong with a plan, and on which line, unless the trouble is that a line is missing.
pub data Mistake { line: Int?, message: Text }

pub data Entry {
  line: Int,
  kind: Text,
  name: Text,  // This may be empty.
  value: Text,
}

// Leaves out blank lines, and comments, which begin with #.
pub fn split(text: Str) -> List<Entry> {
  // Every other line has its entry, or else the whole plan is refused.
  claim if succeeds {
    every index, line in lines_of(text) {
      is_remark(line) or (read_entry(index + 1, line) returns entry and result.has(entry))
    }
  }

  // Nothing else is there, and no line has two entries.
  claim if succeeds {
    result.size == lines_of(text).count(line => not is_remark(line))
  }

  var found = List<Entry>()
  for index, line in lines_of(text) {
    refuse_hidden_breaks(index + 1, line)
    if not is_remark(line) { found.push(read_entry(index + 1, line)) }
  }

  found
}

// Some editors show these as a line break, and others don't. Either guess could skip a line that
// seems to follow a comment, or read one that seems to be part of it.
fn refuse_hidden_breaks(number: Int, line: Str) {
  for char in line.chars {
    if char != '\t'
        and unicode.category(char) is :control | :line_separator | :paragraph_separator {
      code = "U+{Int(char).hex(4).upper_ascii()}"
      fail Mistake {
        line: number,
        message: "remove the control character {code}, or start a new line",
      }
    }
  }
}

fn is_remark(line: Str) -> Bool {
  claim result == (line.size == 0 or line[0] == '#')

  line.is_empty() or line.starts_with("#")
}

fn read_entry(number: Int, line: Str) -> Entry {
  single_spaced = unicode.words(line).join(" ")
  (heading, some(value)) = single_spaced.cut(':')
    else fail Mistake { line: number, message: "expected a colon, as in 'seats: 40'" }
  (kind, name) = heading.trim().cut(' ')
  Entry {
    line: number,
    kind: kind.lower_ascii(),
    name: name else "",
    value: value.trim().lower_ascii(),
  }
}

// The lines, with no spaces around them.
// Editors show a lone CR as a line break, so a comment has to end there, or it would hide a line.
fn lines_of(text: Str) -> List<Text> {
  text.trim_prefix("\u{feff}")
    .replace("\r\n", "\n")
    .replace("\r", "\n")
    .lines()
    .map(line => "{unicode.trim(line)}")
}

pub fn Entry.mistake(self, message: Str) -> Mistake { Mistake { line: @line, message } }

pub fn Entry.expected(self, wanted: Str, found: Str) -> Mistake {
  @mistake("expected {wanted}, but found {if found.is_empty() { "nothing" } else { "'{found}'" }}")
}

pub fn Entry.required_name(self) -> Text {
  if @name.is_empty() { fail @expected("a name before the colon", "") }
  @name
}

pub fn Entry.shift(self, text: Str) -> Shift {
  Shift.from_name(text) else fail @expected("day or night", text)
}

pub fn Entry.clock(self, text: Str) -> ClockTime {
  // `2:00` may mean 2 p.m.
  if text.find(':') == 1 and text[0].is_digit() {
    fail @expected("two digits for the hour, on the 24-hour clock", text)
  }

  calendar.parse_clock(text) else fail @expected("a time from 00:00 to 23:59", text)
}

pub fn Entry.day(self, text: Str) -> Day {
  calendar.parse_day(text) else fail @expected("a date such as 2027-01-31", text)
}

// This is none for anything but digits, and the caller says which numbers it takes. A plus has its
// own refusal, since `+3` seems to be in range, and may mean three more.
pub fn Entry.number(self, text: Str) -> Int? {
  if text.starts_with("+") { fail @expected("a number with no sign", text) }
  text.parse_digits(10)
}

pub fn Entry.people(self, text: Str) -> People {
  if @number(text) is some(number) and People.of(number) is some(people) { return people }
  fail @expected("a number of people, from 1 to a billion", text)
}

// The unit is required, so that two weeks can't be taken for two days.
pub fn Entry.days(self, text: Str) -> Days {
  (digits, unit) = text.cut(' ')
  days_each = match unit else "" {
    "day" | "days" => 1
    "week" | "weeks" => 7
    else => fail @expected("a length such as '14 days' or '2 weeks'", text)
  }

  days = @number(digits)?.checked_mul(days_each)
  if days is some(count) and Days.of(count) is some(length) { return length }
  fail @expected("a whole number of days or weeks, from 1 day to 10,000 years", text)
}

// The parts of a value such as `people 20, on 2 weeks`, by their first words.
pub type Details { entry: read Entry, by_label: Map<Text, Text> }

pub fn Entry.details(self, labels: [Str]) -> Details {
  var by_label = Map<Text, Text>()
  for part in @value.split(',') {
    (label, rest) = part.trim().cut(' ')
    if not labels.has(label) { fail @expected("one of {labels.join(", ")}", label) }
    if by_label.has(label) { fail @mistake("'{label}' is given twice") }
    by_label[label] = rest else ""
  }

  Details { entry: self, by_label }
}

pub fn Details.optional(self, label: Str) -> Text? { @by_label.get(label) }

pub fn Details.required(self, label: Str) -> Text {
  @optional(label) else fail @entry.mistake("'{label}' is missing")
}
