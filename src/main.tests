// These tests run the real main on a simulated machine. So do those in runs/, which has a file for
// each subject, and uses the helpers here.
import server/scenarios { CommandResult, run_command, start_command }
import ./model/output { Request, report_lines, warning_lines }
import ./model/worlds { World }
import ./model/writing { plan_text }

with scenarios

pub const small_plan = """
  seats: 20
  flight early: 09:30
  crew Drill: people 20, on 2 days, off 1 day, arrive 2027-01-04 early, shifts day night
  crew Deck: people 5, on 1 week, off 1 week, arrive 2027-01-05 early
  """

pub fn with_tool(scene: fn()) {
  scenarios.run(main, autostart: false, files: [("plan", small_plan)], scene)
}

// Runs the command once, with this plan on standard input.
pub fn run_plan(plan: Str, options: Str) -> CommandResult {
  var printed = CommandResult {}
  with_tool(() => { printed = run_command("- {options}", input: plan) })
  printed
}

// The first three lines of most of the tests' plans.
pub fn opening(seats: Int) -> Text {
  "seats: {seats}\nflight morning: 09:30\nflight afternoon: 15:00\n"
}

pub fn refused(exit_code: u8, message: Str) -> CommandResult {
  CommandResult { exit_code, stderr: "headcount: {message}\n" }
}

test "the whole report" {
  stdout = """
    Meal counts (* is more than the 20 seats)
    Date            breakfast  lunch  dinner  midnight
                        06:00  12:00   18:00     23:30
    Mon 2027-01-04          0     20      20         0
    Tue 2027-01-05         20    *25     *25         0
    Wed 2027-01-06        *25      5       5         0
    Thu 2027-01-07          5      5     *25        20

    Combined cycle: 42 days

    Second sittings, Mon 2027-01-04 to Sat 2027-01-09
      Tue 2027-01-05  lunch 25, dinner 25
      Wed 2027-01-06  breakfast 25
      Thu 2027-01-07  dinner 25
      Fri 2027-01-08  breakfast 25, dinner 25
      Sat 2027-01-09  breakfast 25

    Peak of the cycles, Mon 2027-01-04 to Mon 2027-02-15
      25 diners in 2 sittings, with no visitors or delays, on 22 dates:
      Tue 2027-01-05  lunch, dinner
      Wed 2027-01-06  breakfast
      Thu 2027-01-07  dinner
      Fri 2027-01-08  breakfast, dinner
      Sat 2027-01-09  breakfast
      Sun 2027-01-10  lunch, dinner
      Mon 2027-01-11  breakfast, lunch, dinner
      Tue 2027-01-12  breakfast
      Tue 2027-01-19  dinner
      Wed 2027-01-20  breakfast, dinner
      and 12 more, from Thu 2027-01-21

    """
  with_tool(() => {
    expect run_command("plan --from 2027-01-04 --days 4 --ahead 6") == CommandResult { stdout }
    expect run_command("- --from 2027-01-04 --days 4 --ahead 6", input: small_plan)
      == CommandResult { stdout }
  })
}

const readme: [u8] = embed "../README.md"
const example_plan: [u8] = embed "../example.plan"

test "the example in README.md runs as shown" {
  options = "--from 2027-01-07 --days 3 --ahead 7"
  printed = run_plan(example_plan.utf8_lossy(), options)
  expect printed.exit_code == 0 and printed.stderr == ""
  expect readme.contains("tmp/main example.plan {options}\n\n```\n{printed.stdout}```")
}

test "a midnight meal at 00:30 is its date's first, and a meal may need three sittings" {
  plan = """
    seats: 10
    meal midnight: 00:30
    awake night: 18:00 to 06:00
    flight morning: 09:30
    flight afternoon: 15:00
    crew Drilling: people 18, on 2 days, off 2 days, arrive 2027-01-05 morning, shifts night
    visitors Divers: people 3, arrive 2027-01-06 morning, leave 2027-01-07 morning, shift night
    """
  stdout = """
    Meal counts (* is more than the 10 seats)
    Date            midnight  breakfast  lunch  dinner
                       00:30      06:00  12:00   18:00
    Tue 2027-01-05         0          0      0     *18
    Wed 2027-01-06       *18          0      0     *21
    Thu 2027-01-07       *21          0      0       0

    Combined cycle: 4 days

    Second sittings, Tue 2027-01-05 to Thu 2027-01-07
      Tue 2027-01-05  dinner 18
      Wed 2027-01-06  midnight 18, dinner 21 (3 sittings)
      Thu 2027-01-07  midnight 21 (3 sittings)

    Peak of the cycles, Tue 2027-01-05 to Fri 2027-01-08
      18 diners in 2 sittings, with no visitors or delays, on 3 dates:
      Tue 2027-01-05  dinner
      Wed 2027-01-06  midnight, dinner
      Thu 2027-01-07  midnight

    """
  expect run_plan(plan, "--from 2027-01-05 --days 3 --ahead 3") == CommandResult { stdout }
}

test "all that's printed is what the model says, whichever way up the plan is" (
  world: World,
  request: Request,
  is_upside_down: Bool,
) {
  var lines = plan_text(world).lines().map(line => "{line}")
  if is_upside_down { lines.reverse() }
  with_tool(() => {
    printed = run_command("- {request.options()}", input: lines.join("\n"))
    expect printed.exit_code == 0
    expect printed.stdout.lines().map(line => line.words().list().join(" "))
      == report_lines(world, request)
    expect printed.stderr.lines().map(line => "{line}") == warning_lines(world, is_upside_down)
  })
}

test "the report begins today, in the user's time zone" {
  with_tool(() => {
    (zone_rule, offset) = each(("EAST-12", 12h), ("WEST12", -12h))
    expect run_command("TZ={zone_rule} plan")
      == run_command("plan --from {time.date(Clock.now() + offset)}")
  })
}

test "second sittings are looked for 90 days ahead, or as far as the counts go" {
  with_tool(() => {
    expect run_command("plan --from 2027-01-01").stdout.contains("01-01 to Wed 2027-03-31\n")
    expect run_command("plan --from 2027-01-01 --days 365").stdout.contains("to Fri 2027-12-31\n")
  })
}

test "a bad plan exits with 1, and prints no counts" {
  with_tool(() => {
    expect run_command("-", input: "{small_plan}\nmeal lunch: noon")
      == refused(1, "line 5: expected a time from 00:00 to 23:59, but found 'noon'")
    expect run_command("-") == refused(1, "the plan needs a line such as 'seats: 40'")
    expect run_command("-", input: [0xff]) == refused(1, "the plan isn't UTF-8 text")
  })
}

test "a bad command line exits with 2" {
  with_tool(() => {
    expect run_command("x") == refused(2, "\"x\": no such file or folder")
    expect run_command("{each("plan", "-")} --from 9999-12-31 --days 2", input: "seats: 20\n")
      == refused(2, "the report would run past 9999-12-31")
    expect run_command(each("", "plan --days 0", "plan --from 2027-02-30")).exit_code == 2
    expect run_command("TZ=Nowhere/Known plan").exit_code == 2
  })
}

test "a reader that goes away ends the tool with 141" {
  with_tool(() => {
    process = start_command("plan")
    process.close_output()
    expect process.wait_for_exit(1m) == 141
  })
}
