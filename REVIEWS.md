# Reviews

## 2027-01-07, after `grounded` lines (c961ff4)

**No bug found.** Six cases are listed below for the owner to decide.

### What was tried
- 10,000 random plans, against a separate model written from the tickets and NOTES.md. They mix every
  kind of line in any order, with short rotations, ties to the minute, overlapping spells, accented
  names and all three line endings. Every report, warning and refusal agreed.
- Odd text: names that differ only in case or accents, invisible characters, trailing comments,
  half-written values, the calendar's first and last days, UTF-16, a plan entered twice, and the report
  fed back in as a plan.
- A plan through a link, a named pipe and a slow pipe, closed and full streams, and nine settings of `TZ`.
- Speed: 40 crews with 10,000 visits, 2,000 delays and 200 spells take 2.6 s for ten years of counts.
  Two large plans with no `grounded` line print the same as before that ticket, as quickly. A third,
  with 100,000 delays, prints the same in 0.3 s, up from 0.1 s.

### For the owner to decide
None of these breaks a written rule for a plan that a real user would run, but each could hurt one.
The first four begin with `seats: 20`, `flight m: 09:30` and `flight a: 15:00`.

1. **Should a missed trip change a crew's shift?** Fog takes two trips, and the manager saves the
   first, a day trip, with a `delay` of its flight home, as README.md advises.

       crew A: people 22, on 2 days, off 2 days, arrive 2027-01-05 m, shifts day night
       grounded 2027-01-05 m: until 2027-01-12 08:00
       delay 2027-01-07 m: until 2027-01-13 09:00

   The program warns that the night trip of January 9 is missed, yet puts the crew on nights. January
   12 has lunch 0 and midnight 22, where a day crew has lunch 22, in two sittings, and midnight 0. That
   follows NOTES.md, since the missed trip's flight does land. It takes a delay that outlasts a whole
   rotation. Adding `away 2027-01-09 A: people 22` gives the day crew's counts.

2. **Should `people +3` be refused?** It looks like three more people, but is read as 3.

       crew A: people 22, on 2 weeks, off 2 weeks, arrive 2027-01-05 m
       change 2027-02-01 A: people +3

   February 3 has 3 diners, with no warning, where the manager may have meant 25. `people -3` is refused.

3. **Should a `delay` that ends during a spell get a warning?** A flight is put off by a day, and then
   fog grounds everything, but the old line is left in the plan.

       crew A: people 22, on 2 weeks, off 2 weeks, arrive 2027-01-05 m
       delay 2027-01-19 m: until 2027-01-20 14:00
       grounded 2027-01-20 m: until 2027-01-23 08:00

   The crew flies home in the fog, as the ticket asks, so its 22 people aren't fed from dinner on
   January 20, and nothing is said. A `grounded` line with the wrong year is just as silent.

4. **Should a crew with a new rotation be known as the same people?** README.md says to enter a
   `finish` and a new crew. If the `finish` flight alone is delayed, both crews are aboard.

       crew A: people 22, on 2 weeks, off 2 weeks, arrive 2027-01-05 m, finish 2027-01-12 m
       crew A2: people 22, on 2 weeks, off 3 weeks, arrive 2027-01-12 a
       delay 2027-01-12 m: until 2027-01-13 14:00

   Three meals, from dinner on January 12, count 44 for 22 people.

5. **Should a warning that can't be written change the exit code?** With `2>/dev/full`, a plan with a
   missed trip prints its report and exits with 0, so the warning is lost.

6. **Are these two slow cases acceptable?**
   - A delay of centuries, with many grounded flights and a very long report. Take example.plan, with
     ten more daily flights and 120 past spells of three days. `--ahead 2900000` takes 1.2 s. With
     `delay 2027-01-08 afternoon: until 9999-12-31 09:00`, an empty flight, the same report takes 47 s,
     and a like plan with ten crews and 200 spells was stopped at 100 s. A century ahead takes 0.6 s.
   - Crews that finished long ago still slow the search for the peak. If the combined cycle outlasts
     the calendar, 8 crews and 200 finished ones take 22 s, with the default `--days` and `--ahead`.

Also noticed: a `grounded` line that repeats another's first flight is named ahead of one that starts
sooner during a spell, though NOTES.md says that the soonest is named. Both lines need mending anyway.
