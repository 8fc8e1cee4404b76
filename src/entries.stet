// The form that every line of a plan has, `KIND NAME: VALUE`, and the values that it may hold.
import unicode
import ./calendar { ClockTime, Day }

// What's wrong with a plan, and on which line, unless the trouble is that a line is missing.
pub data Mistake { line: Int?, message: Text }

pub data Entry {
  line: Int,
  kind: Text,
  name: Text,  // This may be empty.
  value: Text,
}

// Leaves out blank lines, and comments, which begin with #.
pub fn split(text: Str) -> List<Entry> {
  var found = List<Entry>()
  for index, raw in text.trim_prefix("\u{feff}").lines() {
    line = unicode.words(raw).list().join(" ")
    if line.is_empty() or line.starts_with("#") { continue }
    (heading, some(value)) = line.cut(':')
      else fail Mistake { line: index + 1, message: "expected a colon, as in 'seats: 40'" }
    (kind, name) = heading.trim().cut(' ')
    found.push(Entry {
      line: index + 1,
      kind: kind.lower_ascii(),
      name: name else "",
      value: value.trim().lower_ascii(),
    })
  }

  found
}

pub fn Entry.mistake(self, message: Str) -> Mistake { Mistake { line: @line, message } }

pub fn Entry.expected(self, wanted: Str, found: Str) -> Mistake {
  @mistake("expected {wanted}, but found {if found.is_empty() { "nothing" } else { "'{found}'" }}")
}

pub fn Entry.clock(self, text: Str) -> ClockTime {
  calendar.parse_clock(text) else fail @expected("a time from 00:00 to 23:59", text)
}

pub fn Entry.day(self, text: Str) -> Day {
  calendar.parse_day(text) else fail @expected("a date such as 2027-01-31", text)
}
