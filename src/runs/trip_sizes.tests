// Whole runs in which a crew changes size or has people away.
import server/scenarios { CommandResult }
import ../main { opening, refused, run_plan }

with scenarios

test "each change applies from the next trip, and the peak sees them all" {
  plan = opening(seats: 48) + """
    crew Core: people 40, on 1 week, off 1 week, arrive 2027-01-04 morning
    change 2027-01-06 Core: people 44
    change 2027-03-01 Core: people 50
    change 2027-03-02 Core: people 36
    """
  stdout = """
    Meal counts (* is more than the 48 seats)
    Date            breakfast  lunch  dinner  midnight
                        06:00  12:00   18:00     23:30
    Sun 2027-01-10         40     40      40         0
    Mon 2027-01-11         40      0       0         0
    Tue 2027-01-12          0      0       0         0
    Wed 2027-01-13          0      0       0         0
    Thu 2027-01-14          0      0       0         0
    Fri 2027-01-15          0      0       0         0
    Sat 2027-01-16          0      0       0         0
    Sun 2027-01-17          0      0       0         0
    Mon 2027-01-18          0     44      44         0
    Tue 2027-01-19         44     44      44         0

    Combined cycle: 14 days

    Second sittings, Sun 2027-01-10 to Fri 2027-04-09
      Mon 2027-03-01                    lunch 50, dinner 50
      Tue 2027-03-02 to Sun 2027-03-07  breakfast 50, lunch 50, dinner 50
      Mon 2027-03-08                    breakfast 50

    Peak of the cycles, Sun 2027-01-10 to Mon 2027-04-05
      50 diners in 2 sittings, with no visitors or delays, on 8 dates:
      Mon 2027-03-01                    lunch, dinner
      Tue 2027-03-02 to Sun 2027-03-07  breakfast, lunch, dinner
      Mon 2027-03-08                    breakfast

    """
  expect run_plan(plan, "--from 2027-01-10 --days 10 --ahead 90") == CommandResult { stdout }
}

test "a trip with everyone away takes its turn in the shifts, and books nobody" {
  plan = opening(seats: 10) + """
    crew Deck: people 12, on 2 days, off 2 days, arrive 2027-01-04 morning, shifts day night
    away 2027-01-04 Deck: people 3
    away 2027-01-08 Deck: people 12
    delay 2027-01-08 morning: until 14:00
    """
  stdout = """
    Meal counts (* is more than the 10 seats)
    Date            breakfast  lunch  dinner  midnight
                        06:00  12:00   18:00     23:30
    Mon 2027-01-04          0      9       9         0
    Tue 2027-01-05          9      9       9         0
    Wed 2027-01-06          9      0       0         0
    Thu 2027-01-07          0      0       0         0
    Fri 2027-01-08          0      0       0         0
    Sat 2027-01-09          0      0       0         0
    Sun 2027-01-10          0      0       0         0
    Mon 2027-01-11          0      0       0         0
    Tue 2027-01-12          0    *12     *12         0
    Wed 2027-01-13        *12    *12     *12         0
    Thu 2027-01-14        *12      0       0         0

    Combined cycle: 8 days

    Second sittings, Mon 2027-01-04 to Thu 2027-01-14
      Tue 2027-01-12  lunch 12, dinner 12
      Wed 2027-01-13  breakfast 12, lunch 12, dinner 12
      Thu 2027-01-14  breakfast 12

    Peak of the cycles, Mon 2027-01-04 to Mon 2027-01-18
      12 diners in 2 sittings, with no visitors or delays, on 6 dates:
      Tue 2027-01-12  lunch, dinner
      Wed 2027-01-13  breakfast, lunch, dinner
      Thu 2027-01-14  breakfast
      Sat 2027-01-16  dinner, midnight
      Sun 2027-01-17  breakfast, dinner, midnight
      Mon 2027-01-18  breakfast

    """
  stderr = """
    headcount: warning: nobody is booked on the delayed flight of Fri 2027-01-08 09:30

    """
  expect run_plan(plan, "--from 2027-01-04 --days 11 --ahead 11")
    == CommandResult { stdout, stderr }
}

test "a crew that's held into a smaller trip counts at the larger size" {
  plan = opening(seats: 10) + """
    crew Deck: people 12, on 2 days, off 2 days, arrive 2027-01-04 morning, shifts day night
    away 2027-01-08 Deck: people 3
    delay 2027-01-06 morning: until 2027-01-09 14:00
    """
  stdout = """
    Meal counts (* is more than the 10 seats)
    Date            breakfast  lunch  dinner  midnight
                        06:00  12:00   18:00     23:30
    Thu 2027-01-07        *12    *12     *12         0
    Fri 2027-01-08        *12      0     *12       *12
    Sat 2027-01-09        *12      0       9         9
    Sun 2027-01-10          9      0       0         0

    Combined cycle: 8 days

    Second sittings, Thu 2027-01-07 to Sun 2027-01-10
      Thu 2027-01-07  breakfast 12, lunch 12, dinner 12
      Fri 2027-01-08  breakfast 12, dinner 12, midnight 12
      Sat 2027-01-09  breakfast 12

    Peak of the cycles, Thu 2027-01-07 to Mon 2027-01-18
      12 diners in 2 sittings, with no visitors or delays, on 6 dates:
      Tue 2027-01-12  lunch, dinner
      Wed 2027-01-13  breakfast, lunch, dinner
      Thu 2027-01-14  breakfast
      Sat 2027-01-16  dinner, midnight
      Sun 2027-01-17  breakfast, dinner, midnight
      Mon 2027-01-18  breakfast

    """
  expect run_plan(plan, "--from 2027-01-07 --days 4 --ahead 4") == CommandResult { stdout }
}

test "an away on the wrong date is told of the next trip" {
  plan = opening(seats: 48) + """
    crew Drilling: people 22, on 2 weeks, off 3 weeks, arrive 2027-01-05 morning
    away 2027-02-08 Drilling: people 3
    """
  expect run_plan(plan, "--from 2027-01-07") == refused(
    1,
    "line 5: crew Drilling has no trip due out on Mon 2027-02-08, and its next is on Tue 2027-02-09",
  )
}

test "an away can't have more people than a change leaves its trip" {
  plan = opening(seats: 48) + """
    crew Drilling: people 22, on 2 weeks, off 3 weeks, arrive 2027-01-05 morning
    change 2027-02-01 Drilling: people 10
    away 2027-02-09 Drilling: people 11
    """
  expect run_plan(plan, "--from 2027-01-07")
    == refused(1, "line 6: 11 people can't be away from a trip of 10")
}

test "an old change outranks the crew's line, and one that's undone within a trip alters nothing" {
  plan = opening(seats: 20) + """
    crew Deck: people 22, on 2 weeks, off 2 weeks, arrive 2027-01-05 morning
    change 2026-11-01 Deck: people 18
    change 2027-01-10 Deck: people 30
    change 2027-01-15 Deck: people 18
    """
  stdout = """
    Meal counts (* is more than the 20 seats)
    Date            breakfast  lunch  dinner  midnight
                        06:00  12:00   18:00     23:30
    Sat 2027-01-09         18     18      18         0
    Sun 2027-01-10         18     18      18         0
    Mon 2027-01-11         18     18      18         0

    Combined cycle: 28 days

    Second sittings, Sat 2027-01-09 to Tue 2027-03-09
      None

    Peak of the cycles, Sat 2027-01-09 to Tue 2027-03-16
      18 diners in 1 sitting, with no visitors or delays, on 41 dates:
      Sat 2027-01-09 to Mon 2027-01-18  breakfast, lunch, dinner
      Tue 2027-01-19                    breakfast
      Tue 2027-02-02                    lunch, dinner
      Wed 2027-02-03 to Mon 2027-02-15  breakfast, lunch, dinner
      Tue 2027-02-16                    breakfast
      Tue 2027-03-02                    lunch, dinner
      Wed 2027-03-03 to Mon 2027-03-15  breakfast, lunch, dinner
      Tue 2027-03-16                    breakfast

    """
  expect run_plan(plan, "--from 2027-01-09 --days 3 --ahead 60") == CommandResult { stdout }
}
