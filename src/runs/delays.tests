// Whole runs with a delay that makes nobody miss a trip.
import server/scenarios { CommandResult, run_command }
import ../main { opening, run_plan, small_plan, with_tool }

with scenarios

test "a delay that holds nobody up gets a warning, and the same report" {
  with_tool(() => {
    on_time = run_command("plan --from 2027-01-01")
    stderr = "headcount: warning: nobody is booked on the delayed flight of Sun 2027-01-03 09:30\n"
    expect run_command(
      "- --from 2027-01-01",
      input: "{small_plan}\ndelay 2027-01-03 early: until 19:00",
    ) == CommandResult { ..on_time, stderr }
  })
}

test "a delay with the wrong year holds a crew for a year" {
  plan = opening(seats: 20) + """
    crew Deck: people 22, on 2 weeks, off 2 weeks, arrive 2027-01-05 morning
    delay 2027-01-19 morning: until 2028-01-20 10:00
    """
  stdout = """
    Meal counts (* is more than the 20 seats)
    Date            breakfast  lunch  dinner  midnight
                        06:00  12:00   18:00     23:30
    Mon 2027-01-25        *22    *22     *22         0
    Tue 2027-01-26        *22    *22     *22         0

    Combined cycle: 28 days

    Second sittings, Mon 2027-01-25 to Mon 2028-01-24
      Mon 2027-01-25 to Wed 2028-01-19  breakfast 22, lunch 22, dinner 22
      Thu 2028-01-20                    breakfast 22

    Peak of the cycles, Mon 2027-01-25 to Sun 2027-02-21
      22 diners in 2 sittings, with no visitors or delays, on 15 dates:
      Tue 2027-02-02                    lunch, dinner
      Wed 2027-02-03 to Mon 2027-02-15  breakfast, lunch, dinner
      Tue 2027-02-16                    breakfast

    """
  expect run_plan(plan, "--from 2027-01-25 --days 2 --ahead 365") == CommandResult { stdout }
}
