import ./helpers { day }

expect parse_day("1970-01-02") == 1
expect parse_day("2027-02-29") is none
expect day("9999-12-31") == last_day
expect day("9999-12-31") - day("0000-01-01") + 1 == days_in_calendar

expect parse_clock("00:00") == 0
expect parse_clock("06:30") == 390
expect parse_clock("23:59") == 1439

test "other times of day are refused" {
  expect parse_clock(each("", "6:30", "24:00", "12:60", "12:5", "1230", "12:30:15", "-1:30"))
    is none
}
