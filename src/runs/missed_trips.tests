// Whole runs in which a delay takes all of a trip, or nearly all.
import server/scenarios { CommandResult, run_command }
import ../main { opening, refused, run_plan, small_plan, with_tool }

with scenarios

test "visitors who land after their flight home has left are warned about, and not counted" {
  plan = opening(seats: 48) + """
    crew Core: people 44, on 2 weeks, off 2 weeks, arrive 2027-01-04 morning
    visitors Auditors: people 9, arrive 2027-01-08 morning, leave 2027-01-09 morning
    delay 2027-01-08 morning: until 2027-01-09 11:00
    """
  stdout = """
    Meal counts (* is more than the 48 seats)
    Date            breakfast  lunch  dinner  midnight
                        06:00  12:00   18:00     23:30
    Fri 2027-01-08         44     44      44         0
    Sat 2027-01-09         44     44      44         0
    Sun 2027-01-10         44     44      44         0

    Combined cycle: 28 days

    Second sittings, Fri 2027-01-08 to Sun 2027-01-10
      None

    Peak of the cycles, Fri 2027-01-08 to Thu 2027-02-04
      44 diners in 1 sitting, with no visitors or delays, on 15 dates:
      Fri 2027-01-08 to Sun 2027-01-17  breakfast, lunch, dinner
      Mon 2027-01-18                    breakfast
      Mon 2027-02-01                    lunch, dinner
      Tue 2027-02-02 to Thu 2027-02-04  breakfast, lunch, dinner

    """
  stderr = """
    headcount: warning: visitors Auditors will miss the trip of Fri 2027-01-08: the flight out lands Sat 2027-01-09 11:00, and the flight home leaves Sat 2027-01-09 09:30

    """
  expect run_plan(plan, "--from 2027-01-08 --days 3 --ahead 3") == CommandResult { stdout, stderr }
}

test "with a later flight home, they're counted, and there's no warning" {
  plan = opening(seats: 48) + """
    crew Core: people 44, on 2 weeks, off 2 weeks, arrive 2027-01-04 morning
    visitors Auditors: people 9, arrive 2027-01-08 morning, leave 2027-01-10 morning
    delay 2027-01-08 morning: until 2027-01-09 11:00
    """
  stdout = """
    Meal counts (* is more than the 48 seats)
    Date            breakfast  lunch  dinner  midnight
                        06:00  12:00   18:00     23:30
    Fri 2027-01-08         44     44      44         0
    Sat 2027-01-09         44    *53     *53         0
    Sun 2027-01-10        *53     44      44         0

    Combined cycle: 28 days

    Second sittings, Fri 2027-01-08 to Sun 2027-01-10
      Sat 2027-01-09  lunch 53, dinner 53
      Sun 2027-01-10  breakfast 53

    Peak of the cycles, Fri 2027-01-08 to Thu 2027-02-04
      44 diners in 1 sitting, with no visitors or delays, on 15 dates:
      Fri 2027-01-08 to Sun 2027-01-17  breakfast, lunch, dinner
      Mon 2027-01-18                    breakfast
      Mon 2027-02-01                    lunch, dinner
      Tue 2027-02-02 to Thu 2027-02-04  breakfast, lunch, dinner

    """
  expect run_plan(plan, "--from 2027-01-08 --days 3 --ahead 3") == CommandResult { stdout }
}

test "landing in the minute that the flight home leaves is too late" {
  plan = """
    seats: 48
    flight morning: 09:30
    flight noon: 12:01
    visitors Medics: people 2, arrive 2027-01-08 morning, leave 2027-01-08 noon
    delay 2027-01-08 morning: until 12:01
    """
  stdout = """
    Meal counts (* is more than the 48 seats)
    Date            breakfast  lunch  dinner  midnight
                        06:00  12:00   18:00     23:30
    Fri 2027-01-08          0      0       0         0

    Combined cycle: none, since there are no crews

    Second sittings, Fri 2027-01-08
      None

    Peak of the cycles, Fri 2027-01-08
      None

    """
  stderr = """
    headcount: warning: visitors Medics will miss the trip of Fri 2027-01-08: the flight out lands Fri 2027-01-08 12:01, and the flight home leaves Fri 2027-01-08 12:01

    """
  expect run_plan(plan, "--from 2027-01-08 --days 1 --ahead 1") == CommandResult { stdout, stderr }
}

test "a trip of one minute isn't missed" {
  plan = """
    seats: 48
    flight morning: 09:30
    flight noon: 12:01
    visitors Medics: people 2, arrive 2027-01-08 morning, leave 2027-01-08 noon
    delay 2027-01-08 morning: until 12:00
    """
  stdout = """
    Meal counts (* is more than the 48 seats)
    Date            breakfast  lunch  dinner  midnight
                        06:00  12:00   18:00     23:30
    Fri 2027-01-08          0      2       0         0

    Combined cycle: none, since there are no crews

    Second sittings, Fri 2027-01-08
      None

    Peak of the cycles, Fri 2027-01-08
      None

    """
  expect run_plan(plan, "--from 2027-01-08 --days 1 --ahead 1") == CommandResult { stdout }
}

test "a crew misses a later trip, before the report's dates, though its flight home is late too" {
  plan = opening(seats: 48) + """
    crew Wireline: people 6, on 2 days, off 5 days, arrive 2027-01-05 morning, shifts day night
    delay 2027-01-19 morning: until 2027-01-22 10:00
    delay 2027-01-21 morning: until 2027-01-22 08:00
    """
  stdout = """
    Meal counts (* is more than the 48 seats)
    Date            breakfast  lunch  dinner  midnight
                        06:00  12:00   18:00     23:30
    Tue 2027-01-26          0      0       6         6
    Wed 2027-01-27          6      0       6         6
    Thu 2027-01-28          6      0       0         0

    Combined cycle: 14 days

    Second sittings, Tue 2027-01-26 to Thu 2027-01-28
      None

    Peak of the cycles, Tue 2027-01-26 to Mon 2027-02-08
      6 diners in 1 sitting, with no visitors or delays, on 6 dates:
      Tue 2027-01-26  dinner, midnight
      Wed 2027-01-27  breakfast, dinner, midnight
      Thu 2027-01-28  breakfast
      Tue 2027-02-02  lunch, dinner
      Wed 2027-02-03  breakfast, lunch, dinner
      Thu 2027-02-04  breakfast

    """
  stderr = """
    headcount: warning: crew Wireline will miss the trip of Tue 2027-01-19: the flight out lands Fri 2027-01-22 10:00, and the flight home leaves Fri 2027-01-22 08:00

    """
  expect run_plan(plan, "--from 2027-01-26 --days 3 --ahead 3") == CommandResult { stdout, stderr }
}

test "a longer delay of its flight home saves the trip" {
  plan = opening(seats: 48) + """
    crew Wireline: people 6, on 2 days, off 5 days, arrive 2027-01-05 morning, shifts day night
    delay 2027-01-19 morning: until 2027-01-22 10:00
    delay 2027-01-21 morning: until 2027-01-23 08:00
    """
  stdout = """
    Meal counts (* is more than the 48 seats)
    Date            breakfast  lunch  dinner  midnight
                        06:00  12:00   18:00     23:30
    Thu 2027-01-21          0      0       0         0
    Fri 2027-01-22          0      6       6         0
    Sat 2027-01-23          6      0       0         0

    Combined cycle: 14 days

    Second sittings, Thu 2027-01-21 to Sat 2027-01-23
      None

    Peak of the cycles, Thu 2027-01-21 to Wed 2027-02-03
      6 diners in 1 sitting, with no visitors or delays, on 6 dates:
      Thu 2027-01-21  breakfast
      Tue 2027-01-26  dinner, midnight
      Wed 2027-01-27  breakfast, dinner, midnight
      Thu 2027-01-28  breakfast
      Tue 2027-02-02  lunch, dinner
      Wed 2027-02-03  breakfast, lunch, dinner

    """
  expect run_plan(plan, "--from 2027-01-21 --days 3 --ahead 3") == CommandResult { stdout }
}

test "several missed trips are in the order that they were due, with crews first" {
  plan = opening(seats: 48) + """
    crew Core: people 44, on 2 weeks, off 2 weeks, arrive 2027-01-08 morning
    crew Wireline: people 6, on 1 day, off 6 days, arrive 2027-01-08 morning
    visitors Crane Inspectors: people 3, arrive 2027-01-08 morning, leave 2027-01-08 afternoon
    visitors Auditors: people 9, arrive 2027-01-07 afternoon, leave 2027-01-08 afternoon
    delay 2027-01-08 morning: until 2027-01-09 11:00
    delay 2027-01-07 afternoon: until 2027-01-09 13:00
    """
  stdout = """
    Meal counts (* is more than the 48 seats)
    Date            breakfast  lunch  dinner  midnight
                        06:00  12:00   18:00     23:30
    Fri 2027-01-08          0      0       0         0
    Sat 2027-01-09          0     44      44         0

    Combined cycle: 28 days

    Second sittings, Fri 2027-01-08 to Sat 2027-01-09
      None

    Peak of the cycles, Fri 2027-01-08 to Thu 2027-02-04
      50 diners in 2 sittings, with no visitors or delays, on 4 dates:
      Fri 2027-01-08  lunch, dinner
      Sat 2027-01-09  breakfast
      Fri 2027-01-15  lunch, dinner
      Sat 2027-01-16  breakfast

    """
  stderr = """
    headcount: warning: visitors Auditors will miss the trip of Thu 2027-01-07: the flight out lands Sat 2027-01-09 13:00, and the flight home leaves Fri 2027-01-08 15:00
    headcount: warning: crew Wireline will miss the trip of Fri 2027-01-08: the flight out lands Sat 2027-01-09 11:00, and the flight home leaves Sat 2027-01-09 09:30
    headcount: warning: visitors Crane Inspectors will miss the trip of Fri 2027-01-08: the flight out lands Sat 2027-01-09 11:00, and the flight home leaves Fri 2027-01-08 15:00

    """
  expect run_plan(plan, "--from 2027-01-08 --days 2 --ahead 2") == CommandResult { stdout, stderr }
}

test "a missed night trip leaves a day crew on days" {
  plan = opening(seats: 20) + """
    crew Deck: people 22, on 2 days, off 2 days, arrive 2027-01-05 morning, shifts day night
    delay 2027-01-07 morning: until 2027-01-13 09:00
    grounded 2027-01-05 morning: until 2027-01-12 08:00
    """
  stdout = """
    Meal counts (* is more than the 20 seats)
    Date            breakfast  lunch  dinner  midnight
                        06:00  12:00   18:00     23:30
    Mon 2027-01-11          0      0       0         0
    Tue 2027-01-12          0    *22     *22         0
    Wed 2027-01-13        *22    *22     *22         0
    Thu 2027-01-14        *22    *22     *22         0
    Fri 2027-01-15        *22      0       0         0
    Sat 2027-01-16          0      0       0         0
    Sun 2027-01-17          0      0     *22       *22
    Mon 2027-01-18        *22      0     *22       *22

    Combined cycle: 8 days

    Second sittings, Mon 2027-01-11 to Mon 2027-01-18
      Tue 2027-01-12                    lunch 22, dinner 22
      Wed 2027-01-13 to Thu 2027-01-14  breakfast 22, lunch 22, dinner 22
      Fri 2027-01-15                    breakfast 22
      Sun 2027-01-17                    dinner 22, midnight 22
      Mon 2027-01-18                    breakfast 22, dinner 22, midnight 22

    Peak of the cycles, Mon 2027-01-11 to Mon 2027-01-18
      22 diners in 2 sittings, with no visitors or delays, on 6 dates:
      Mon 2027-01-11  breakfast
      Wed 2027-01-13  lunch, dinner
      Thu 2027-01-14  breakfast, lunch, dinner
      Fri 2027-01-15  breakfast
      Sun 2027-01-17  dinner, midnight
      Mon 2027-01-18  breakfast, dinner, midnight

    """
  stderr = """
    headcount: warning: crew Deck will miss the trip of Sat 2027-01-09: the flight out lands Tue 2027-01-12 08:00, and the flight home leaves Tue 2027-01-12 08:00

    """
  expect run_plan(plan, "--from 2027-01-11 --days 8 --ahead 8") == CommandResult { stdout, stderr }
}

// Nobody else takes the flight that's delayed.
const fogbound = """
  flight late: 15:00
  visitors Søren's TEAM: people 3, arrive 2027-01-06 late, leave 2027-01-07 early
  delay 2027-01-06 late: until 2027-01-07 11:00
  """

const fogbound_warning: Text =
  "headcount: warning: visitors Søren's TEAM will miss the trip of Wed 2027-01-06: "
    + "the flight out lands Thu 2027-01-07 11:00, and the flight home leaves Thu 2027-01-07 09:30\n"

test "a missed trip gets a warning whatever the dates, and the same report" {
  with_tool(() => {
    from = each("2026-01-01", "2027-01-06", "2028-01-01")
    options = "--from {from}{each("", " --days 1 --ahead 1")}"
    expect run_command("- {options}", input: "{small_plan}\n{fogbound}")
      == CommandResult { ..run_command("plan {options}"), stderr: fogbound_warning }
  })
}

test "a missed trip's warning follows one about an empty flight, even a later one" {
  with_tool(() => {
    expect run_command(
      "-",
      input: "{small_plan}\n{fogbound}\ndelay 2027-02-01 late: until 19:00",
    ).stderr
      == "headcount: warning: nobody is booked on the delayed flight of Mon 2027-02-01 15:00\n"
        + fogbound_warning
  })
}

test "a trip that's lost to a grounded line still gets its warning" {
  with_tool(() => {
    delayed = "{small_plan}\n{fogbound}\ndelay 2027-01-07 early: until 2027-01-07 11:00"
    grounded = "{small_plan}\n{fogbound.replace("delay", "grounded")}"
    stdout = run_command("- --from 2027-01-04", input: delayed).stdout
    stderr = fogbound_warning.replace("09:30", "11:00")  // The flight home is held too.
    expect run_command("- --from 2027-01-04", input: grounded) == CommandResult { stdout, stderr }
  })
}

test "a plan that's refused gets no warning about a missed trip" {
  with_tool(() => {
    expect run_command("-", input: "{small_plan}\n{fogbound}\nmeal lunch: noon")
      == refused(1, "line 8: expected a time from 00:00 to 23:59, but found 'noon'")
  })
}
