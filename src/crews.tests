import ./helpers { drillers, minute }

fn shift_at(at: Str) -> Shift? { drillers().shift_at(minute(at)) }

test "a crew is aboard from the minute that it lands until the minute that it leaves" {
  expect shift_at("2027-01-04 09:29") is none
  expect shift_at("2027-01-04 09:30") == :day
  expect shift_at("2027-01-18 14:59") == :day
  expect shift_at("2027-01-18 15:00") is none
}

test "successive trips take the shifts in turn" {
  expect shift_at("2027-02-08 09:29") is none
  expect shift_at("2027-02-08 09:30") == :night
  expect shift_at("2027-03-15 09:30") == :day
}

test "a crew makes no trips before its first" { expect shift_at("2026-12-01 12:00") is none }
