// Lists of dates, in which consecutive dates that have the same note share a line.
import unicode
import ./calendar { Day, Span }

pub data Run { dates: Span, note: Text }

pub spec fn Run.has(self, day: Int) -> Bool { @dates.first <= day <= @dates.last }

// The dates that a reader takes these lines to mean, in order.
pub spec fn days_in(runs: [Run]) -> [Int] {
  runs.flat_map(run => range_list(run.dates.first, run.dates.last + 1))
}

pub fn add_day(edit runs: List<Run>, day: Day, note: Str) {
  // The day is added at the end with its note, and the other days keep theirs.
  spec before = old runs
  claim days_in(runs) == days_in(before) + [day]
  claim runs.size > 0 and before.size <= runs.size <= before.size + 1
  claim runs[..runs.size - 1] == before[..runs.size - 1]
  claim runs[runs.size - 1].note == note and runs[runs.size - 1].dates.last == day
  claim if runs.size > before.size {
    runs[runs.size - 1].dates.first == day
  } else {
    last = before[before.size - 1]
    last.note == note
      and last.dates.last + 1 == day
      and runs[runs.size - 1].dates.first == last.dates.first
  }

  if edit runs.last() is some(run) and run.dates.last + 1 == day and run.note == note {
    run.dates.last = day
  } else {
    runs.push(Run { dates: Span { first: day, last: day }, note })
  }
}

pub fn list_runs(runs: [Run]) -> Text {
  if runs.is_empty() { return "  None\n" }
  rows: List<List<Text>> = runs.map(run => ["  {run.dates.describe()}", run.note])
  unicode.format_table(rows, [])
}
