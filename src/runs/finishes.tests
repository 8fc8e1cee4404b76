// Whole runs in which a crew finishes.
import server/scenarios { CommandResult }
import ../main { opening, run_plan }

with scenarios

test "a crew goes home early by its finish flight, and is left out of the cycle" {
  plan = opening(seats: 48) + """
    crew Core: people 30, on 2 weeks, off 2 weeks, arrive 2027-01-11 morning
    crew Drilling: people 22, on 2 weeks, off 3 weeks, arrive 2027-01-05 morning, finish 2027-02-17 afternoon
    """
  stdout = """
    Meal counts (* is more than the 48 seats)
    Date            breakfast  lunch  dinner  midnight
                        06:00  12:00   18:00     23:30
    Mon 2027-02-15        *52    *52     *52         0
    Tue 2027-02-16        *52    *52     *52         0
    Wed 2027-02-17        *52    *52      30         0
    Thu 2027-02-18         30     30      30         0

    Combined cycle: 28 days, without the crews that finish

    Second sittings, Mon 2027-02-15 to Sat 2027-05-15
      Mon 2027-02-15 to Tue 2027-02-16  breakfast 52, lunch 52, dinner 52
      Wed 2027-02-17                    breakfast 52, lunch 52

    Peak of the cycles, Mon 2027-02-15 to Wed 2027-03-17
      52 diners in 2 sittings, with no visitors or delays, on 3 dates:
      Mon 2027-02-15 to Tue 2027-02-16  breakfast, lunch, dinner
      Wed 2027-02-17                    breakfast, lunch

    """
  expect run_plan(plan, "--from 2027-02-15 --days 4 --ahead 90") == CommandResult { stdout }
}

test "a delayed finish flight holds the crew aboard" {
  plan = opening(seats: 48) + """
    crew Drilling: people 22, on 2 weeks, off 3 weeks, arrive 2027-01-05 morning, finish 2027-01-08 afternoon
    delay 2027-01-08 afternoon: until 2027-01-09 11:00
    """
  stdout = """
    Meal counts (* is more than the 48 seats)
    Date            breakfast  lunch  dinner  midnight
                        06:00  12:00   18:00     23:30
    Thu 2027-01-07         22     22      22         0
    Fri 2027-01-08         22     22      22         0
    Sat 2027-01-09         22      0       0         0
    Sun 2027-01-10          0      0       0         0

    Combined cycle: none, since every crew finishes

    Second sittings, Thu 2027-01-07 to Tue 2027-04-06
      None

    Peak of the cycles, Thu 2027-01-07 to Sat 2027-01-09
      22 diners in 1 sitting, with no visitors or delays, on 2 dates:
      Thu 2027-01-07  breakfast, lunch, dinner
      Fri 2027-01-08  breakfast, lunch

    """
  expect run_plan(plan, "--from 2027-01-07 --days 4 --ahead 90") == CommandResult { stdout }
}

test "a shortened trip is missed by its finish flight" {
  plan = opening(seats: 48) + """
    crew Drilling: people 22, on 1 week, off 1 week, arrive 2027-01-05 morning, finish 2027-01-20 morning
    delay 2027-01-19 morning: until 2027-01-20 11:00
    """
  stdout = """
    Meal counts (* is more than the 48 seats)
    Date            breakfast  lunch  dinner  midnight
                        06:00  12:00   18:00     23:30
    Tue 2027-01-19          0      0       0         0
    Wed 2027-01-20          0      0       0         0
    Thu 2027-01-21          0      0       0         0

    Combined cycle: none, since every crew finishes

    Second sittings, Tue 2027-01-19 to Mon 2027-02-01
      None

    Peak of the cycles, Tue 2027-01-19 to Thu 2027-01-21
      22 diners in 1 sitting, with no visitors or delays, on 2 dates:
      Tue 2027-01-19  lunch, dinner
      Wed 2027-01-20  breakfast

    """
  stderr = """
    headcount: warning: crew Drilling will miss the trip of Tue 2027-01-19: the flight out lands Wed 2027-01-20 11:00, and the flight home leaves Wed 2027-01-20 09:30

    """
  expect run_plan(plan, "--from 2027-01-19 --days 3 --ahead 14") == CommandResult { stdout, stderr }
}

test "a finish after the last trip is due home is warned about, and keeps nobody on" {
  plan = opening(seats: 20) + """
    crew Deck: people 22, on 2 weeks, off 2 weeks, arrive 2027-01-05 morning, finish 2027-01-21 afternoon
    """
  stdout = """
    Meal counts (* is more than the 20 seats)
    Date            breakfast  lunch  dinner  midnight
                        06:00  12:00   18:00     23:30
    Mon 2027-01-18        *22    *22     *22         0
    Tue 2027-01-19        *22      0       0         0
    Wed 2027-01-20          0      0       0         0
    Thu 2027-01-21          0      0       0         0

    Combined cycle: none, since every crew finishes

    Second sittings, Mon 2027-01-18 to Thu 2027-01-21
      Mon 2027-01-18  breakfast 22, lunch 22, dinner 22
      Tue 2027-01-19  breakfast 22

    Peak of the cycles, Mon 2027-01-18 to Fri 2027-01-22
      22 diners in 2 sittings, with no visitors or delays, on 2 dates:
      Mon 2027-01-18  breakfast, lunch, dinner
      Tue 2027-01-19  breakfast

    """
  stderr = """
    headcount: warning: the last trip of crew Deck is due home Tue 2027-01-19 09:30, before its finish on Thu 2027-01-21 15:00

    """
  expect run_plan(plan, "--from 2027-01-18 --days 4 --ahead 4") == CommandResult { stdout, stderr }
}

test "a crew is kept on as visitors, with no warning" {
  plan = opening(seats: 20) + """
    crew Deck: people 22, on 2 weeks, off 2 weeks, arrive 2027-01-05 morning, finish 2027-01-19 morning
    visitors Deck overrun: people 22, arrive 2027-01-19 morning, leave 2027-01-21 afternoon
    """
  stdout = """
    Meal counts (* is more than the 20 seats)
    Date            breakfast  lunch  dinner  midnight
                        06:00  12:00   18:00     23:30
    Mon 2027-01-18        *22    *22     *22         0
    Tue 2027-01-19        *22    *22     *22         0
    Wed 2027-01-20        *22    *22     *22         0
    Thu 2027-01-21        *22    *22       0         0
    Fri 2027-01-22          0      0       0         0

    Combined cycle: none, since every crew finishes

    Second sittings, Mon 2027-01-18 to Fri 2027-01-22
      Mon 2027-01-18 to Wed 2027-01-20  breakfast 22, lunch 22, dinner 22
      Thu 2027-01-21                    breakfast 22, lunch 22

    Peak of the cycles, Mon 2027-01-18 to Wed 2027-01-20
      22 diners in 2 sittings, with no visitors or delays, on 2 dates:
      Mon 2027-01-18  breakfast, lunch, dinner
      Tue 2027-01-19  breakfast

    """
  expect run_plan(plan, "--from 2027-01-18 --days 5 --ahead 5") == CommandResult { stdout }
}

test "a crew that's entered again counts twice while a delay holds the old one aboard" {
  plan = opening(seats: 30) + """
    crew Deck: people 22, on 2 weeks, off 2 weeks, arrive 2027-01-05 morning, finish 2027-01-12 morning
    crew Deck new: people 22, on 2 weeks, off 3 weeks, arrive 2027-01-12 afternoon
    delay 2027-01-12 morning: until 2027-01-13 14:00
    """
  stdout = """
    Meal counts (* is more than the 30 seats)
    Date            breakfast  lunch  dinner  midnight
                        06:00  12:00   18:00     23:30
    Tue 2027-01-12         22     22     *44         0
    Wed 2027-01-13        *44    *44      22         0
    Thu 2027-01-14         22     22      22         0

    Combined cycle: 35 days, without the crews that finish

    Second sittings, Tue 2027-01-12 to Thu 2027-01-14
      Tue 2027-01-12  dinner 44
      Wed 2027-01-13  breakfast 44, lunch 44

    Peak of the cycles, Tue 2027-01-12 to Tue 2027-02-16
      22 diners in 1 sitting, with no visitors or delays, on 16 dates:
      Tue 2027-01-12                    breakfast, dinner
      Wed 2027-01-13 to Mon 2027-01-25  breakfast, lunch, dinner
      Tue 2027-01-26                    breakfast, lunch
      Tue 2027-02-16                    dinner

    """
  expect run_plan(plan, "--from 2027-01-12 --days 3 --ahead 3") == CommandResult { stdout }
}
