// Whole runs that turn on how a plan is written.
import server/scenarios { CommandResult, run_command, write_file }
import ../main { opening, refused, run_plan, with_tool }

with scenarios

test "a change of +3 people is refused" {
  plan = opening(seats: 20) + """
    crew Deck: people 22, on 2 weeks, off 2 weeks, arrive 2027-01-05 morning
    change 2027-02-01 Deck: people +3
    """
  expect run_plan(plan, "--from 2027-01-19")
    == refused(1, "line 5: expected a number with no sign, but found '+3'")
}

test "a spell that ends at 2:00 is refused" {
  plan = opening(seats: 20) + """
    crew Deck: people 22, on 2 weeks, off 2 weeks, arrive 2027-01-05 morning
    grounded 2027-01-19 morning: until 2027-01-20 2:00
    """
  expect run_plan(plan, "--from 2027-01-19") == refused(
    1,
    "line 5: expected two digits for the hour, on the 24-hour clock, but found '2:00'",
  )
}

test "a plan is read from a file with Windows line endings, capitals and extra spaces" {
  plan = """
    # January

    SEATS: 20
    flight morning: 09:30
    flight afternoon: 15:00
    crew Wireline: people 6, on 2 days, off 5 days, arrive 2027-01-05 morning
    Crew  Core: people 12, on 5 weeks, off 2 weeks, arrive 2027-01-04 morning

    """
  stdout = """
    Meal counts (* is more than the 20 seats)
    Date            breakfast  lunch  dinner  midnight
                        06:00  12:00   18:00     23:30
    Mon 2027-01-04          0     12      12         0
    Tue 2027-01-05         12     18      18         0
    Wed 2027-01-06         18     18      18         0
    Thu 2027-01-07         18     12      12         0
    Fri 2027-01-08         12     12      12         0
    Sat 2027-01-09         12     12      12         0
    Sun 2027-01-10         12     12      12         0
    Mon 2027-01-11         12     12      12         0
    Tue 2027-01-12         12     18      18         0
    Wed 2027-01-13         18     18      18         0
    Thu 2027-01-14         18     12      12         0
    Fri 2027-01-15         12     12      12         0
    Sat 2027-01-16         12     12      12         0
    Sun 2027-01-17         12     12      12         0

    Combined cycle: 49 days

    Second sittings, Mon 2027-01-04 to Sat 2027-04-03
      None

    Peak of the cycles, Mon 2027-01-04 to Mon 2027-02-22
      18 diners in 1 sitting, with no visitors or delays, on 15 dates:
      Tue 2027-01-05  lunch, dinner
      Wed 2027-01-06  breakfast, lunch, dinner
      Thu 2027-01-07  breakfast
      Tue 2027-01-12  lunch, dinner
      Wed 2027-01-13  breakfast, lunch, dinner
      Thu 2027-01-14  breakfast
      Tue 2027-01-19  lunch, dinner
      Wed 2027-01-20  breakfast, lunch, dinner
      Thu 2027-01-21  breakfast
      Tue 2027-01-26  lunch, dinner
      and 5 more, from Wed 2027-01-27

    """
  with_tool(() => {
    write_file("rig/january.plan", plan.replace("\n", "\r\n"))
    expect run_command("rig/january.plan --from 2027-01-04") == CommandResult { stdout }
  })
}
