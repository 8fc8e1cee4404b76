#!/bin/sh
# Runs the built program on the largest plans and reports, and on those that could make it slow.
set -eu

# Prints every other date from 2000 to 2399, and its number. January 1, 2000 is day 1.
every_other_day() {
  awk 'BEGIN {
    split("31 28 31 30 31 30 31 31 30 31 30 31", days_in)
    for (year = 2000; year < 2400; year++) {
      days_in[2] = 28 + (year % 4 == 0 && (year % 100 != 0 || year == 2000))
      for (month = 1; month <= 12; month++) {
        for (day = 1; day <= days_in[month]; day++) {
          if (++days % 2 == 1) printf "%d-%02d-%02d %d\n", year, month, day, days
        }
      }
    }
  }'
}

# The longest report has to be right, even with the largest numbers.
cat > plan <<PLAN
seats: 9223372036854775807
flight early: 09:30
crew A: people 1000000000, on 3652425 days, off 3652425 days, arrive 0000-01-01 early
crew B: people 1000000000, on 2 weeks, off 3 weeks, arrive 0000-01-01 early, shifts day night
visitors C: people 1, arrive 0000-01-01 early, leave 0000-01-02 early
delay 0000-01-02 early: until 0000-01-20 09:30
PLAN
"$PROGRAM" plan --from 0000-01-01 --days 3652425 > out
test "$(grep -c '^[A-Z][a-z][a-z] [0-9]' out)" = 3652425
grep -q '^Wed 0000-01-05  2000000001  2000000001  2000000001  *0$' out
grep -q '2,000,000,000 diners in 1 sitting' out

# Each crew is aboard for one day in a prime number of days, so they all meet only on the first.
printf 'seats: 16\nflight early: 00:00\n' > plan
for prime in 2 3 5 7 11 13 17 19 23 29 31 37 41 43 47 53 59; do
  echo "crew $prime: people 1, on 1 day, off $((prime - 1)) days, arrive 2027-01-01 early" >> plan
done
"$PROGRAM" plan --from 2027-01-01 > out
grep -q '^Combined cycle: 1,922,760,350,154,212,639,070 days$' out
grep -q 'The calendar ends before the combined cycle does' out
grep -q '17 diners in 2 sittings, with no visitors or delays, on 1 date:' out

# A flight that's put off for good mustn't make each date slower to count than the one before.
cat > plan <<PLAN
seats: 20
flight early: 09:30
crew Held: people 24, on 1 day, off 1 day, arrive 2027-01-04 early
crew Others: people 1, on 1 day, off 1 day, arrive 2027-01-06 early
delay 2027-01-05 early: until 9999-12-31 23:59
PLAN
timeout 60 "$PROGRAM" plan --from 2027-01-04 --days 2900000 > out
test "$(grep -c '^[A-Z][a-z][a-z] [0-9].*\*2[45]  *\*2[45]  *0$' out)" = 2900000

# These crews fly out every other day, so each year they all miss the trip of June 1 or of July 2.
cat > plan <<PLAN
seats: 20
flight early: 09:30
visitors V: people 1, arrive 0000-01-01 early, leave 0000-01-02 early
delay 0000-01-01 early: until 9999-12-31 23:59
PLAN
for crew in $(seq 50); do
  echo "crew $crew: people 1, on 1 day, off 1 day, arrive 2000-01-01 early"
done >> plan
for year in $(seq 2000 9999); do
  echo "delay $year-06-01 early: until $year-06-02 09:30"
  echo "delay $year-07-02 early: until $year-07-03 09:30"
done >> plan
timeout 60 "$PROGRAM" plan --from 2027-01-04 > out 2> err
test "$(grep -c 'will miss the trip' err)" = $((1 + 50 * 8000))
head -n 1 err | grep -q 'visitors V will miss the trip of Sat 0000-01-01: .* Fri 9999-12-31 23:59, and'
tail -n 1 err | grep -q 'crew 50 will miss the trip of ... 9999-'

# The counts stay quick with many changes, and with a long run of trips that aren't made while a crew
# is held aboard.
cat > plan <<PLAN
seats: 20
flight early: 09:30
crew Held: people 1000000000, on 1 day, off 1 day, arrive 1999-12-30 early, finish 2400-01-01 early
delay 1999-12-31 early: until 9999-12-31 23:59
PLAN
every_other_day | awk '{
  printf "away %s Held: people %d\n", $1, $2
  printf "change %s Held: people %d\n", $1, $2
}' | sort -r >> plan
timeout 60 "$PROGRAM" plan --from 2000-01-01 --days 500000 > out
test "$(grep -c '^[A-Z][a-z][a-z] [0-9-]*\(  \*1000000000\)\{3\}  *0$' out)" = 500000

# The counts stay quick when a flight in every minute is grounded for most of each month, which makes
# 466,548 delays.
cat > plan <<PLAN
seats: 24
crew Held: people 24, on 1 day, off 1 day, arrive 2026-12-31 f0
PLAN
awk 'BEGIN {
  for (minute = 0; minute < 1440; minute++) {
    printf "flight f%d: %02d:%02d\n", minute, minute / 60, minute % 60
  }
  for (month = 1; month <= 12; month++) {
    printf "grounded 2027-%02d-01 f0: until 2027-%02d-27 23:59\n", month, month
  }
}' >> plan
timeout 60 "$PROGRAM" plan --from 2027-01-01 --days 31 --ahead 2900000 > out 2> err
# The crew is held for 27 days, and then makes its trips of January 28 and 30.
test "$(grep -c '^... 2027-01-..\(  *24\)\{3\}  *0$' out)" = 29
test "$(grep -c 'will miss the trip' err)" = $((12 * 13))
test "$(wc -l < err)" -eq $((12 * 13))

# The counts stay quick when 73,049 trips in a row are missed or aren't made, while a crew is held
# aboard on days.
cat > plan <<PLAN
seats: 24
flight early: 09:30
crew Held: people 24, on 1 day, off 1 day, arrive 1999-12-30 early, shifts day night, finish 2400-01-01 early
delay 1999-12-31 early: until 9999-12-31 23:59
PLAN
every_other_day | awk '{
  if ($2 % 4 == 3) printf "away %s Held: people 24\n", $1
  else printf "delay %s early: until %d-01-10 09:30\n", $1, substr($1, 1, 4) + 1
}' | sort -r >> plan
timeout 60 "$PROGRAM" plan --from 2000-01-01 --days 500000 > out 2> err
test "$(grep -c '^[A-Z][a-z][a-z] [0-9-]*\(  *24\)\{3\}  *0$' out)" = 500000
test "$(grep -c 'will miss the trip' err)" = 36525
