// Whole runs that show the order of the warnings.
import server/scenarios { CommandResult }
import ../main { opening, run_plan }

with scenarios

test "the four kinds of warning come in order" {
  plan = opening(seats: 20) + """
    crew Marine: people 4, on 2 weeks, off 2 weeks, arrive 2027-01-05 morning, finish 2027-02-02 morning
    crew Deck: people 22, on 2 weeks, off 2 weeks, arrive 2027-01-05 morning, finish 2027-01-19 afternoon
    visitors Medics: people 2, arrive 2027-01-21 morning, leave 2027-01-21 afternoon
    delay 2027-01-19 morning: until 2027-01-20 09:30
    delay 2027-01-20 afternoon: until 17:00
    grounded 2027-01-20 morning: until 2027-01-23 08:00
    """
  stdout = """
    Meal counts (* is more than the 20 seats)
    Date            breakfast  lunch  dinner  midnight
                        06:00  12:00   18:00     23:30
    Tue 2027-01-19        *26    *26     *26         0
    Wed 2027-01-20        *26      0       0         0
    Thu 2027-01-21          0      0       0         0

    Combined cycle: none, since every crew finishes

    Second sittings, Tue 2027-01-19 to Thu 2027-01-21
      Tue 2027-01-19  breakfast 26, lunch 26, dinner 26
      Wed 2027-01-20  breakfast 26

    Peak of the cycles, Tue 2027-01-19 to Wed 2027-02-03
      26 diners in 2 sittings, with no visitors or delays, on 1 date:
      Tue 2027-01-19  breakfast

    """
  stderr = """
    headcount: warning: nobody is booked on the delayed flight of Wed 2027-01-20 15:00
    headcount: warning: visitors Medics will miss the trip of Thu 2027-01-21: the flight out lands Sat 2027-01-23 08:00, and the flight home leaves Sat 2027-01-23 08:00
    headcount: warning: the delayed flight of Tue 2027-01-19 09:30 flies Wed 2027-01-20 09:30, while flights are grounded until Sat 2027-01-23 08:00
    headcount: warning: the last trip of crew Marine is due home Tue 2027-01-19 09:30, before its finish on Tue 2027-02-02 09:30
    headcount: warning: the last trip of crew Deck is due home Tue 2027-01-19 09:30, before its finish on Tue 2027-01-19 15:00

    """
  expect run_plan(plan, "--from 2027-01-19 --days 3 --ahead 3") == CommandResult { stdout, stderr }
}

test "a flight in a spell is warned about even if all who are booked on it miss their trip" {
  plan = opening(seats: 20) + """
    visitors Medics: people 2, arrive 2027-01-08 morning, leave 2027-01-08 afternoon
    delay 2027-01-08 morning: until 2027-01-09 11:00
    grounded 2027-01-09 morning: until 2027-01-10 08:00
    """
  stdout = """
    Meal counts (* is more than the 20 seats)
    Date            breakfast  lunch  dinner  midnight
                        06:00  12:00   18:00     23:30
    Fri 2027-01-08          0      0       0         0
    Sat 2027-01-09          0      0       0         0

    Combined cycle: none, since there are no crews

    Second sittings, Fri 2027-01-08 to Sat 2027-01-09
      None

    Peak of the cycles, Fri 2027-01-08
      None

    """
  stderr = """
    headcount: warning: visitors Medics will miss the trip of Fri 2027-01-08: the flight out lands Sat 2027-01-09 11:00, and the flight home leaves Fri 2027-01-08 15:00
    headcount: warning: the delayed flight of Fri 2027-01-08 09:30 flies Sat 2027-01-09 11:00, while flights are grounded until Sun 2027-01-10 08:00

    """
  expect run_plan(plan, "--from 2027-01-08 --days 2 --ahead 2") == CommandResult { stdout, stderr }
}
