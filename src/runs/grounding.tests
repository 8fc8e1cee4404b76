// Whole runs in which flights are grounded.
import server/scenarios { CommandResult, run_command }
import ../main { opening, refused, run_plan, small_plan, with_tool }

with scenarios

test "one line grounds three days of flights, with no warning about the empty ones" {
  plan = opening(seats: 48) + """
    crew Production A: people 18, on 2 weeks, off 2 weeks, arrive 2026-12-28 morning
    crew Production B: people 20, on 2 weeks, off 2 weeks, arrive 2027-01-11 morning
    crew Deck: people 25, on 2 weeks, off 2 weeks, arrive 2027-01-05 afternoon
    visitors Auditors: people 9, arrive 2027-01-08 morning, leave 2027-01-12 afternoon
    grounded 2027-01-11 morning: until 2027-01-14 08:00
    """
  stdout = """
    Meal counts (* is more than the 48 seats)
    Date            breakfast  lunch  dinner  midnight
                        06:00  12:00   18:00     23:30
    Sun 2027-01-10        *52    *52     *52         0
    Mon 2027-01-11        *52    *52     *52         0
    Tue 2027-01-12        *52    *52     *52         0
    Wed 2027-01-13        *52    *52     *52         0
    Thu 2027-01-14        *52     45      45         0
    Fri 2027-01-15         45     45      45         0

    Combined cycle: 28 days

    Second sittings, Sun 2027-01-10 to Fri 2027-01-15
      Sun 2027-01-10 to Wed 2027-01-13  breakfast 52, lunch 52, dinner 52
      Thu 2027-01-14                    breakfast 52

    Peak of the cycles, Sun 2027-01-10 to Sun 2027-02-07
      45 diners in 1 sitting, with no visitors or delays, on 9 dates:
      Mon 2027-01-11                    lunch, dinner
      Tue 2027-01-12 to Mon 2027-01-18  breakfast, lunch, dinner
      Tue 2027-01-19                    breakfast, lunch

    """
  expect run_plan(plan, "--from 2027-01-10 --days 6 --ahead 6") == CommandResult { stdout }
}

test "a flight that's due earlier on a grounded line's date isn't held" {
  plan = opening(seats: 48) + """
    crew Production A: people 18, on 2 weeks, off 2 weeks, arrive 2026-12-28 morning, leave afternoon
    crew Production B: people 20, on 2 weeks, off 2 weeks, arrive 2027-01-11 morning
    grounded 2027-01-11 afternoon: until 19:00
    """
  stdout = """
    Meal counts (* is more than the 48 seats)
    Date            breakfast  lunch  dinner  midnight
                        06:00  12:00   18:00     23:30
    Sun 2027-01-10         18     18      18         0
    Mon 2027-01-11         18     38      38         0
    Tue 2027-01-12         20     20      20         0

    Combined cycle: 28 days

    Second sittings, Sun 2027-01-10 to Tue 2027-01-12
      None

    Peak of the cycles, Sun 2027-01-10 to Sun 2027-02-07
      38 diners in 1 sitting, with no visitors or delays, on 1 date:
      Mon 2027-01-11  lunch

    """
  expect run_plan(plan, "--from 2027-01-10 --days 3 --ahead 3") == CommandResult { stdout }
}

test "flights with their own delays fly during a spell, and after it" {
  plan = opening(seats: 48) + """
    crew Production A: people 18, on 2 weeks, off 2 weeks, arrive 2026-12-28 morning
    crew Production B: people 20, on 2 weeks, off 2 weeks, arrive 2027-01-11 morning
    crew Deck: people 7, on 2 weeks, off 2 weeks, arrive 2027-01-12 morning
    crew Marine: people 4, on 2 weeks, off 2 weeks, arrive 2027-01-12 afternoon
    delay 2027-01-12 morning: until 13:00
    delay 2027-01-12 afternoon: until 2027-01-14 10:00
    grounded 2027-01-11 morning: until 2027-01-13 14:00
    """
  stdout = """
    Meal counts (* is more than the 48 seats)
    Date            breakfast  lunch  dinner  midnight
                        06:00  12:00   18:00     23:30
    Mon 2027-01-11         18     18      18         0
    Tue 2027-01-12         18     18      25         0
    Wed 2027-01-13         25     25      27         0
    Thu 2027-01-14         27     31      31         0

    Combined cycle: 28 days

    Second sittings, Mon 2027-01-11 to Thu 2027-01-14
      None

    Peak of the cycles, Mon 2027-01-11 to Mon 2027-02-08
      31 diners in 1 sitting, with no visitors or delays, on 14 dates:
      Tue 2027-01-12                    dinner
      Wed 2027-01-13 to Sun 2027-01-24  breakfast, lunch, dinner
      Mon 2027-01-25                    breakfast

    """
  stderr = """
    headcount: warning: the delayed flight of Tue 2027-01-12 09:30 flies Tue 2027-01-12 13:00, while flights are grounded until Wed 2027-01-13 14:00

    """
  expect run_plan(plan, "--from 2027-01-11 --days 4 --ahead 4") == CommandResult { stdout, stderr }
}

test "several spells come in any order, and one holds a finish flight" {
  plan = opening(seats: 48) + """
    crew Drilling: people 22, on 1 week, off 1 week, arrive 2026-12-22 morning, shifts day night, finish 2027-01-08 afternoon
    change 2027-01-01 Drilling: people 26
    crew Production B: people 20, on 2 weeks, off 2 weeks, arrive 2027-01-11 morning
    grounded 2027-01-11 morning: until 12:01
    grounded 2027-01-08 morning: until 2027-01-09 12:00
    """
  stdout = """
    Meal counts (* is more than the 48 seats)
    Date            breakfast  lunch  dinner  midnight
                        06:00  12:00   18:00     23:30
    Fri 2027-01-08         26      0      26        26
    Sat 2027-01-09         26      0       0         0
    Sun 2027-01-10          0      0       0         0
    Mon 2027-01-11          0      0      20         0

    Combined cycle: 28 days, without the crews that finish

    Second sittings, Fri 2027-01-08 to Mon 2027-01-11
      None

    Peak of the cycles, Fri 2027-01-08 to Sun 2027-02-07
      26 diners in 1 sitting, with no visitors or delays, on 1 date:
      Fri 2027-01-08  breakfast

    """
  expect run_plan(plan, "--from 2027-01-08 --days 4 --ahead 4") == CommandResult { stdout }
}

test "a spell of 30 days with nobody on its flights gets no warning" {
  plan = opening(seats: 48) + """
    crew Survey: people 6, on 1 week, off 5 weeks, arrive 2027-01-03 morning
    grounded 2027-01-10 afternoon: until 2027-02-09 23:59
    """
  stdout = """
    Meal counts (* is more than the 48 seats)
    Date            breakfast  lunch  dinner  midnight
                        06:00  12:00   18:00     23:30
    Sat 2027-01-09          6      6       6         0
    Sun 2027-01-10          6      0       0         0
    Mon 2027-01-11          0      0       0         0

    Combined cycle: 42 days

    Second sittings, Sat 2027-01-09 to Mon 2027-01-11
      None

    Peak of the cycles, Sat 2027-01-09 to Fri 2027-02-19
      6 diners in 1 sitting, with no visitors or delays, on 8 dates:
      Sat 2027-01-09                    breakfast, lunch, dinner
      Sun 2027-01-10                    breakfast
      Sun 2027-02-14                    lunch, dinner
      Mon 2027-02-15 to Fri 2027-02-19  breakfast, lunch, dinner

    """
  expect run_plan(plan, "--from 2027-01-09 --days 3 --ahead 3") == CommandResult { stdout }
}

test "an empty flight that's grounded only gets a warning if it has its own delay" {
  with_tool(() => {
    on_time = run_command("plan --from 2027-01-01")
    plan = "{small_plan}\ngrounded 2027-01-01 early: until 2027-01-04 09:30"
    expect run_command("- --from 2027-01-01", input: plan) == on_time

    delay = "delay 2027-01-03 early: until {each("19:00", "2027-01-04 09:30")}"
    stderr = "headcount: warning: nobody is booked on the delayed flight of Sun 2027-01-03 09:30\n"
    expect run_command("- --from 2027-01-01", input: "{plan}\n{delay}")
      == CommandResult { ..on_time, stderr }
  })
}

test "an empty flight with its own delay is warned about during a spell" {
  plan = opening(seats: 48) + """
    crew Production A: people 18, on 2 weeks, off 2 weeks, arrive 2026-12-28 morning
    crew Production B: people 20, on 2 weeks, off 2 weeks, arrive 2027-01-11 morning
    delay 2027-01-12 afternoon: until 17:00
    grounded 2027-01-11 morning: until 2027-01-13 08:00
    """
  stdout = """
    Meal counts (* is more than the 48 seats)
    Date            breakfast  lunch  dinner  midnight
                        06:00  12:00   18:00     23:30
    Mon 2027-01-11         18     18      18         0
    Tue 2027-01-12         18     18      18         0
    Wed 2027-01-13         18     20      20         0

    Combined cycle: 28 days

    Second sittings, Mon 2027-01-11 to Wed 2027-01-13
      None

    Peak of the cycles, Mon 2027-01-11 to Sun 2027-02-07
      20 diners in 1 sitting, with no visitors or delays, on 15 dates:
      Mon 2027-01-11                    lunch, dinner
      Tue 2027-01-12 to Sun 2027-01-24  breakfast, lunch, dinner
      Mon 2027-01-25                    breakfast

    """
  stderr = "headcount: warning: nobody is booked on the delayed flight of Tue 2027-01-12 15:00\n"
  expect run_plan(plan, "--from 2027-01-11 --days 3 --ahead 3") == CommandResult { stdout, stderr }
}

test "a delayed flight that flies during a spell is warned about, and still flies" {
  plan = opening(seats: 20) + """
    crew Deck: people 22, on 2 weeks, off 2 weeks, arrive 2027-01-05 morning
    delay 2027-01-19 morning: until 2027-01-20 14:00
    grounded 2027-01-20 morning: until 2027-01-23 08:00
    """
  stdout = """
    Meal counts (* is more than the 20 seats)
    Date            breakfast  lunch  dinner  midnight
                        06:00  12:00   18:00     23:30
    Tue 2027-01-19        *22    *22     *22         0
    Wed 2027-01-20        *22    *22       0         0
    Thu 2027-01-21          0      0       0         0

    Combined cycle: 28 days

    Second sittings, Tue 2027-01-19 to Thu 2027-01-21
      Tue 2027-01-19  breakfast 22, lunch 22, dinner 22
      Wed 2027-01-20  breakfast 22, lunch 22

    Peak of the cycles, Tue 2027-01-19 to Mon 2027-02-15
      22 diners in 2 sittings, with no visitors or delays, on 15 dates:
      Tue 2027-01-19                    breakfast
      Tue 2027-02-02                    lunch, dinner
      Wed 2027-02-03 to Mon 2027-02-15  breakfast, lunch, dinner

    """
  stderr = """
    headcount: warning: the delayed flight of Tue 2027-01-19 09:30 flies Wed 2027-01-20 14:00, while flights are grounded until Sat 2027-01-23 08:00

    """
  expect run_plan(plan, "--from 2027-01-19 --days 3 --ahead 3") == CommandResult { stdout, stderr }
}

test "one that flies a minute before the spell, or in its until minute, isn't" {
  plan = opening(seats: 20) + """
    crew Deck: people 22, on 2 weeks, off 2 weeks, arrive 2027-01-05 morning
    crew Marine: people 4, on 2 weeks, off 2 weeks, arrive 2027-01-05 afternoon
    delay 2027-01-19 morning: until 2027-01-20 09:29
    delay 2027-01-19 afternoon: until 2027-01-23 08:00
    grounded 2027-01-20 morning: until 2027-01-23 08:00
    """
  stdout = """
    Meal counts (* is more than the 20 seats)
    Date            breakfast  lunch  dinner  midnight
                        06:00  12:00   18:00     23:30
    Tue 2027-01-19        *26    *26     *26         0
    Wed 2027-01-20        *26      4       4         0
    Thu 2027-01-21          4      4       4         0
    Fri 2027-01-22          4      4       4         0
    Sat 2027-01-23          4      0       0         0

    Combined cycle: 28 days

    Second sittings, Tue 2027-01-19 to Sat 2027-01-23
      Tue 2027-01-19  breakfast 26, lunch 26, dinner 26
      Wed 2027-01-20  breakfast 26

    Peak of the cycles, Tue 2027-01-19 to Mon 2027-02-15
      26 diners in 2 sittings, with no visitors or delays, on 15 dates:
      Tue 2027-01-19                    breakfast
      Tue 2027-02-02                    dinner
      Wed 2027-02-03 to Mon 2027-02-15  breakfast, lunch, dinner

    """
  expect run_plan(plan, "--from 2027-01-19 --days 5 --ahead 5") == CommandResult { stdout }
}

test "a spell that ends 31 days later is refused" {
  plan = opening(seats: 48) + """
    crew Production A: people 18, on 2 weeks, off 2 weeks, arrive 2026-12-28 morning
    grounded 2027-01-11 morning: until 2027-02-11 00:00
    """
  expect run_plan(plan, "--from 2027-01-10")
    == refused(1, "line 5: the 'until' date is more than 30 days after the line's own")
}

test "a spell that starts as another ends is refused" {
  plan = opening(seats: 48) + """
    crew Production A: people 18, on 2 weeks, off 2 weeks, arrive 2026-12-28 morning
    grounded 2027-01-13 morning: until 16:00
    grounded 2027-01-11 morning: until 2027-01-13 09:30
    """
  expect run_plan(plan, "--from 2027-01-10")
    == refused(1, "line 5: line 6 already grounds flights until Wed 2027-01-13 09:30")
}

test "a repeated grounded line is named ahead of a sooner overlap, whatever its capitals" {
  plan = """
    seats: 20
    flight morning: 09:30
    grounded 2027-01-11 morning: until 2027-01-20 10:00
    grounded 2027-01-13 morning: until 10:00
    grounded 2027-02-01 morning: until 10:00
    grounded 2027-02-01 Morning: until 11:00
    """
  expect run_plan(plan, "--from 2027-01-07")
    == refused(1, "line 6: 'grounded 2027-02-01 Morning' is already on line 5")
}
