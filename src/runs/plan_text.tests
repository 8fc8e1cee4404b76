// Whole runs that turn on how a plan is written.
import server/scenarios
import ../main { opening, refused, run_plan }

with scenarios

test "a change of +3 people is refused" {
  plan = opening(seats: 20) + """
    crew Deck: people 22, on 2 weeks, off 2 weeks, arrive 2027-01-05 morning
    change 2027-02-01 Deck: people +3
    """
  expect run_plan(plan, "--from 2027-01-19")
    == refused(1, "line 5: expected a number with no sign, but found '+3'")
}

test "a spell that ends at 2:00 is refused" {
  plan = opening(seats: 20) + """
    crew Deck: people 22, on 2 weeks, off 2 weeks, arrive 2027-01-05 morning
    grounded 2027-01-19 morning: until 2027-01-20 2:00
    """
  expect run_plan(plan, "--from 2027-01-19") == refused(
    1,
    "line 5: expected two digits for the hour, on the 24-hour clock, but found '2:00'",
  )
}
