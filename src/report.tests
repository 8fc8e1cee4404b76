import ./galley { Galley, Seats }
import ./helpers { day, drillers }

fn january() -> Span { Span { first: day("2027-01-01"), last: day("2027-01-31") } }
fn drillers_with(seats: Seats) -> Plan { Plan { galley: Galley { seats }, crews: [drillers()] } }

test "a full galley needs no second sitting" {
  expect second_sittings(drillers_with(20), january())
    == "Second sittings, Fri 2027-01-01 to Sun 2027-01-31\n  None\n"
}

test "one diner too many needs one, and like days share a line" {
  expect second_sittings(drillers_with(19), january()) == """
    Second sittings, Fri 2027-01-01 to Sun 2027-01-31
      Mon 2027-01-04                    lunch 20, dinner 20
      Tue 2027-01-05 to Sun 2027-01-17  breakfast 20, lunch 20, dinner 20
      Mon 2027-01-18                    breakfast 20, lunch 20

    """
}

expect crowded_meals(drillers_with(9), day("2027-01-04"))
  == "lunch 20 (3 sittings), dinner 20 (3 sittings)"

expect combined_cycle(Plan { galley: Galley { seats: 1 } })
  == "Combined cycle: none, since there are no crews\n"
