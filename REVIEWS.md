# Reviews

## 2027-01-07, after `grounded` lines (c961ff4)

**No bug found.** Six cases are listed below for the owner to decide.

### What was tried
- 10,000 random plans, against a separate model written from the tickets and NOTES.md. They mix every
  kind of line in any order, with short rotations, ties to the minute, overlapping spells, accented
  names and all three line endings. Every report, warning and refusal agreed.
- Odd text: names that differ only in case or accents, invisible characters, trailing comments,
  half-written values, the calendar's first and last days, UTF-16, a plan entered twice, and the report
  fed back in as a plan.
- A plan through a link, a named pipe and a slow pipe, closed and full streams, and nine settings of `TZ`.
- Speed: 40 crews with 10,000 visits, 2,000 delays and 200 spells take 2.6 s for ten years of counts.
  Two large plans with no `grounded` line print the same as before that ticket, as quickly. A third,
  with 100,000 delays, prints the same in 0.3 s, up from 0.1 s.

### For the owner to decide
None of these breaks a written rule for a plan that a real user would run, but each could hurt one.
The first four begin with `seats: 20`, `flight m: 09:30` and `flight a: 15:00`.

1. **Should a missed trip change a crew's shift?** Fog takes two trips, and the manager saves the
   first, a day trip, with a `delay` of its flight home, as README.md advises.

       crew A: people 22, on 2 days, off 2 days, arrive 2027-01-05 m, shifts day night
       grounded 2027-01-05 m: until 2027-01-12 08:00
       delay 2027-01-07 m: until 2027-01-13 09:00

   The program warns that the night trip of January 9 is missed, yet puts the crew on nights. January
   12 has lunch 0 and midnight 22, where a day crew has lunch 22, in two sittings, and midnight 0. That
   follows NOTES.md, since the missed trip's flight does land. It takes a delay that outlasts a whole
   rotation. Adding `away 2027-01-09 A: people 22` gives the day crew's counts.

2. **Should `people +3` be refused?** It looks like three more people, but is read as 3.

       crew A: people 22, on 2 weeks, off 2 weeks, arrive 2027-01-05 m
       change 2027-02-01 A: people +3

   February 3 has 3 diners, with no warning, where the manager may have meant 25. `people -3` is refused.

3. **Should a `delay` that ends during a spell get a warning?** A flight is put off by a day, and then
   fog grounds everything, but the old line is left in the plan.

       crew A: people 22, on 2 weeks, off 2 weeks, arrive 2027-01-05 m
       delay 2027-01-19 m: until 2027-01-20 14:00
       grounded 2027-01-20 m: until 2027-01-23 08:00

   The crew flies home in the fog, as the ticket asks, so its 22 people aren't fed from dinner on
   January 20, and nothing is said. A `grounded` line with the wrong year is just as silent.

4. **Should a crew with a new rotation be known as the same people?** README.md says to enter a
   `finish` and a new crew. If the `finish` flight alone is delayed, both crews are aboard.

       crew A: people 22, on 2 weeks, off 2 weeks, arrive 2027-01-05 m, finish 2027-01-12 m
       crew A2: people 22, on 2 weeks, off 3 weeks, arrive 2027-01-12 a
       delay 2027-01-12 m: until 2027-01-13 14:00

   Three meals, from dinner on January 12, count 44 for 22 people.

5. **Should a warning that can't be written change the exit code?** With `2>/dev/full`, a plan with a
   missed trip prints its report and exits with 0, so the warning is lost.

6. **Are these two slow cases acceptable?**
   - A delay of centuries, with many grounded flights and a very long report. Take example.plan, with
     ten more daily flights and 120 past spells of three days. `--ahead 2900000` takes 1.2 s. With
     `delay 2027-01-08 afternoon: until 9999-12-31 09:00`, an empty flight, the same report takes 47 s,
     and a like plan with ten crews and 200 spells was stopped at 100 s. A century ahead takes 0.6 s.
   - Crews that finished long ago still slow the search for the peak. If the combined cycle outlasts
     the calendar, 8 crews and 200 finished ones take 22 s, with the default `--days` and `--ahead`.

Also noticed: a `grounded` line that repeats another's first flight is named ahead of one that starts
sooner during a spell, though NOTES.md says that the soonest is named. Both lines need mending anyway.

## 2027-01-07, a second look at the same code (5c5dd74)

**No new bug found.** Six more cases are listed below for the owner to decide. The review above is
right that a repeated `grounded` line is named ahead of a sooner overlap, against NOTES.md.

### What was tried
- 2,000 random plans of 300 days, each compared with its own variants, so with no model: `grounded`
  written out as `delay` lines, the lines shuffled, other capitals and spaces, a later `--from`, the
  groups split between two plans and added up, and every date moved to years from 0002 to 9900. All agreed.
- 20,000 plans with words swapped, or replaced by extreme values. Each gave a report or a one-line
  refusal, and none panicked.
- A plan cut short at every byte. It's only accepted where what's left is a good plan, as when
  `shifts day night` becomes `shifts day`. A plan that's replaced during 500 runs was always read whole.
- Options that are repeated, misspelled, out of range or before the plan, and odd file names. Names
  with punctuation, `ß`, Persian and emoji.
- A report with 3,600 warnings, into a terminal and pipes (also non-blocking) that went unread for 70 s,
  and with the program stopped and resumed. Nothing was lost. A limit on the file's size gives exit code 3.
- Rosters of 150 one-person crews. With rotations of whole weeks, 3,000 `away` lines and ten years of
  fog, one takes 0.2 s.
- Edits and slips that a manager might make to a plan that's in use, which led to the cases below.

### For the owner to decide
None of these breaks a written rule, and none gets a warning. The first five begin with:

    seats: 20
    flight m: 09:30
    flight a: 15:00
    crew A: people 22, on 2 weeks, off 2 weeks, arrive 2027-01-05 m

1. **Should a `finish` that takes nobody home get a warning?** The job overruns by two days, so the
   manager adds `, finish 2027-01-21 a` to the crew's line. The crew still leaves on January 19, as the
   ticket asks, so seven meals count 0 for its 22 people. A `delay` of its flight home would also keep
   a relief crew on that flight ashore. What works, though README.md doesn't say so, is
   `visitors A: people 22, arrive 2027-01-19 m, leave 2027-01-21 a`.

2. **Should an old `change` outrank a newer crew line?** The manager brings the crew's `arrive` and
   `people` up to date, but leaves `change 2026-11-01 A: people 18` in the plan. Every trip then has 18,
   as NOTES.md says. The 22 on the crew's line is never used, and no second sitting is listed.

3. **Should an hour of one digit be refused?** With `grounded 2027-01-19 m: until 2027-01-20 2:00`,
   meant as 2 p.m., the crew leaves at 02:00, so January 20 has breakfast and lunch 0 in place of 22.
   `flight pm: 3:00` is read in the same way. The report shows no flight's time that would give it away.

4. **Should a `delay` of over 30 days get a warning?** With a wrong year, as in
   `delay 2027-01-19 m: until 2028-01-20 10:00`, the crew is fed through all its time off for a year,
   so January 25 has 22 in place of 0. The same slip on a `grounded` line is refused.

5. **Should a `change` that sizes no trip get a warning?** Eight more people come for five days of a
   trip, and are entered as `change 2027-01-10 A: people 30` and `change 2027-01-15 A: people 22`. No
   trip is due out between those dates, so January 11 has 22, and no meal ever has 30.

6. **Should `finish 9999-12-31`, meant as "no end yet", cost so much?** One such crew runs the search
   for the peak to the calendar's end, however short the cycle. A roster of 150 crews goes from 0.2 s to
   27 s, with the default options. It also takes 27 s with no `finish`, if its crews work 14/14, 14/21,
   15/14, 15/16, 16/21 and 20/21 days on and off. Then the first date of the peak is in 2397, so that
   section shows nothing of the coming years.
