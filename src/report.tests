import ./galley { Galley, Seats }
import ./helpers { day, drillers }
import ./plan_file

fn january() -> Span { Span { first: day("2027-01-01"), last: day("2027-01-31") } }
fn drillers_with(seats: Seats) -> Plan { Plan { galley: Galley { seats }, crews: [drillers()] } }

test "a full galley needs no second sitting" {
  expect second_sittings(MealCounts(drillers_with(20)), january())
    == "Second sittings, Fri 2027-01-01 to Sun 2027-01-31\n  None\n"
}

test "one diner too many needs one, and like days share a line" {
  expect second_sittings(MealCounts(drillers_with(19)), january()) == """
    Second sittings, Fri 2027-01-01 to Sun 2027-01-31
      Mon 2027-01-04                    lunch 20, dinner 20
      Tue 2027-01-05 to Sun 2027-01-17  breakfast 20, lunch 20, dinner 20
      Mon 2027-01-18                    breakfast 20, lunch 20

    """
}

expect crowded_meals(MealCounts(drillers_with(9)), day("2027-01-04"))
  == "lunch 20 (3 sittings), dinner 20 (3 sittings)"

expect combined_cycle(Plan { galley: Galley { seats: 1 } })
  == "Combined cycle: none, since there are no crews\n"

fn peak_of(lines: Str, first: Str) -> Text {
  cycle_peak(plan_file.parse("seats: 10\nflight early: 09:30\n{lines}"), day(first))
}

test "the peak is where the cycles meet, whatever visitors and delays add" {
  lines = """
    crew A: people 7, on 1 day, off 2 days, arrive 2027-01-01 early
    crew B: people 5, on 1 day, off 4 days, arrive 2027-01-02 early, shifts night
    visitors C: people 50, arrive 2027-01-01 early, leave 2027-01-03 early
    delay 2027-01-07 early: until 2027-01-09 09:30
    """
  expect peak_of(lines, "2027-01-01") == """
    Peak of the cycles, Fri 2027-01-01 to Sat 2027-01-16
      12 diners in 2 sittings, with no visitors or delays, on 2 dates:
      Thu 2027-01-07  dinner
      Fri 2027-01-08  breakfast

    """
}

test "a long list of peaks says how many more there are, and where they begin" {
  lines = """
    crew A: people 7, on 1 day, off 2 days, arrive 2027-01-01 early
    crew B: people 5, on 30 days, off 3 days, arrive 2027-01-01 early
    """
  expect peak_of(lines, "2027-01-01")
    .ends_with("  Thu 2027-01-14  breakfast\n  and 10 more, from Sat 2027-01-16\n")
}

test "a peak says so if the calendar cut its search short" {
  expect peak_of("crew A: people 7, on 1 day, off 2 days, arrive 9999-12-31 early", "9999-12-30")
    == """
      Peak of the cycles, Thu 9999-12-30 to Fri 9999-12-31
        The calendar ends before the combined cycle does.
        7 diners in 1 sitting, with no visitors or delays, on 1 date:
        Fri 9999-12-31  lunch, dinner

      """
}

expect peak_of("", "2027-01-01") == "Peak of the cycles, Fri 2027-01-01\n  None\n"
