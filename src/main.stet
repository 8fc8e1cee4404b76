// The command: reads a plan, and prints its report.
import cli
import io
import system
import time
import zone
import ./calendar { Day, Days, Span }
import ./entries { Mistake }
import ./meal_counts { MealCounts }
import ./plan_file
import ./report
import ./warnings

const default_days_ahead = 90

// Counts an offshore galley's meals, from a plan of crews and flights.
data Options {
  plan: cli.FileOrDash,  // the plan's file, or - for standard input
  from: time.Date?,  // the first date to report on, if it isn't today
  days: Days = 14,  // how many days of meal counts to print
  ahead: Days?,  // how many days to check for second sittings (90, or --days if that's more)
}

Options is cli.Cli {
  plan as "PLAN", from as "--from DATE", days as "--days N", ahead as "--ahead N"
}

type Failure { exit_code: u8, message: Text }

fn bad_plan(mistake: Mistake) -> Failure {
  place = if mistake.line is some(line) { "line {line}: " } else { "" }
  Failure { exit_code: 1, message: place + mistake.message }
}

fn cannot_start(message: Str) -> Failure { Failure { exit_code: 2, message } }

fn today() -> Day {
  local = zone.local(system.time_zone()) catch e {
    fail cannot_start("can't tell today's date, so give --from: {e}")
  }

  local.to_local(Clock.now()).date.day_number()
}

fn span_of(first: Day, length: Days) -> Span {
  Span.starting(first, length) else fail cannot_start("the report would run past 9999-12-31")
}

fn read_text(path: Path?) -> Text {
  bytes = io.reader_or_stdin(path).read_all() catch e { fail cannot_start("{e}") }
  bytes.into_text() else fail bad_plan(Mistake { line: none, message: "the plan isn't UTF-8 text" })
}

fn warn(message: Str) { io.print_error("headcount: warning: {message}") }

fn run(options: Options) {
  first = options.from?.day_number() else today()
  counted = span_of(first, options.days)
  ahead = span_of(first, options.ahead else max(options.days, default_days_ahead))
  text = read_text(options.plan.path())
  plan = plan_file.parse(text) catch mistake { fail bad_plan(mistake) }
  warnings.for_each(plan, warn)
  counts = MealCounts(plan)
  sections = [
    report.meal_table(counts, counted),
    report.combined_cycle(plan),
    report.second_sittings(counts, ahead),
    report.cycle_peak(plan, first),
  ]
  io.with_stdout(add => add(sections.join("\n"))) catch e {
    fail Failure { exit_code: 3, message: "the report is incomplete: {e}" }
  }
}

fn main() -> u8 {
  options = cli.read<Options>("headcount") catch e { return cli.report(e) }
  run(options) catch failure {
    return io.report(failure.exit_code, "headcount: {system.unquoted_line(failure.message)}")
  }

  0
}
