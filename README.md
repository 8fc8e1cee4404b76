# Offshore rotation headcount

This program tells the manager of an offshore platform's galley how many people to feed. You write a
*plan*, which is a text file that lists the seats, the daily helicopters, the crews, the visitors and
any delays. The program counts who is aboard and awake for each of four daily meals. It also prints
the coming dates that need a second sitting, and the days when the crews' cycles peak together.

A *trip* is one stay on the platform, from the flight out to the flight home. Visitors make one trip.
A crew makes one after another, on a *rotation* such as two weeks on and three weeks off.

## Running it

Run these commands in the project's folder. The first builds the program as `tmp/main`, and the second
reports on [example.plan](example.plan).

    stet build
    tmp/main example.plan --from 2027-01-07 --days 3 --ahead 7

```
Meal counts (* is more than the 48 seats)
Date            breakfast  lunch  dinner  midnight
                    06:00  11:30   18:00     23:30
Thu 2027-01-07         40     40      40         0
Fri 2027-01-08         40    *49     *49         0
Sat 2027-01-09        *49    *49     *49         0

Combined cycle: 420 days

Second sittings, Thu 2027-01-07 to Wed 2027-01-13
  Fri 2027-01-08                    lunch 49, dinner 49
  Sat 2027-01-09 to Mon 2027-01-11  breakfast 49, lunch 49, dinner 49
  Tue 2027-01-12                    breakfast 49, lunch 49
  Wed 2027-01-13                    lunch 52, dinner 52

Peak of the cycles, Thu 2027-01-07 to Sun 2028-03-05
  52 diners in 2 sittings, with no visitors or delays, on 94 dates:
  Wed 2027-01-13                    lunch, dinner
  Thu 2027-01-14 to Mon 2027-01-18  breakfast, lunch, dinner
  Tue 2027-01-19                    breakfast, lunch
  Tue 2027-03-16                    dinner
  Wed 2027-03-17                    breakfast, lunch
  Tue 2027-04-20                    dinner
  Wed 2027-04-21 to Tue 2027-04-27  breakfast, dinner
  Wed 2027-04-28                    breakfast
  Tue 2027-05-25                    dinner
  Wed 2027-05-26 to Mon 2027-06-07  breakfast, lunch, dinner
  and 62 more, from Tue 2027-06-08
```

The report has four sections.
- **Meal counts** gives the number of diners at each meal.
- **Combined cycle** is how long it takes until every crew is back on the same day of its rotation and
  the same shift. The counts may repeat sooner, as when two crews of one size relieve each other.
- **Second sittings** lists the meals that exceed the seats. If two sittings won't seat everyone, it
  says how many will.
- **Peak of the cycles** is the largest meal that the crews alone ever make from the first date on, with
  every flight on time. Ten lines of its dates are printed, and then how many more dates there are.

| Option | Meaning | Default |
|-|-|-|
| `--from DATE` | The first date to report on | Today |
| `--days N` | Days of meal counts | 14 |
| `--ahead N` | Days to check for second sittings | 90, or `--days` if that's more |

Give `-` in place of the plan's file to read standard input.

Messages go to standard error and begin with `headcount`, which is this program's name for itself. A
mistake in the plan is refused, with no report. A *warning* points out something that you may not have
meant. It comes whatever dates the report covers, and changes neither the report nor the exit code.
The exit code is 0 for a report, 1 for a mistake in the plan, 2 for a wrong option or a file that can't
be read, and 3 if the report can't be written.

## Writing a plan

A plan's lines may come in any order, and one that begins with `#` is a comment. Only `seats` is
required. A number can't have a sign. A time is on the 24-hour clock, with two digits for the hour, so
`2:00` and `9:30` are refused.

```
seats: 48
meal lunch: 11:30
awake night: 16:30 to 09:00
flight morning: 09:30
flight afternoon: 15:00
crew Drilling: people 22, on 2 weeks, off 21 days, arrive 2027-01-05 morning, leave afternoon, shifts day night
visitors Auditors: people 9, arrive 2027-01-08 morning, leave 2027-01-11 morning, shift day
delay 2027-01-11 morning: until 2027-01-12 14:00
grounded 2027-02-09 morning: until 2027-02-11 08:00
```

- **meal** changes a meal's time. Otherwise `breakfast` is at 06:00, `lunch` at 12:00, `dinner` at
  18:00 and `midnight` at 23:30.
- **awake** changes a shift's waking hours. Otherwise `day` is awake from 05:00 to 22:00, and
  `night` from 17:00 to 10:00.
- **flight** names a daily helicopter, and the time when it drops people off and picks them up.
- **crew** starts with the trip that `arrive` gives, and isn't counted before then. So for a crew
  that's aboard now, give the date when it came out. `leave` is only needed if it goes home by another
  flight. Successive trips take the `shifts` in turn, and with none, the crew works days.
- **visitors** keep the day shift's hours, unless they have `shift night`.
- **delay** holds up everyone who arrives or leaves by that date's flight. For a delay within the
  day, write just the time, as in `until 14:00`. If nobody is booked on the flight there's a warning,
  since the date may be mistyped.
- **grounded** is written like a `delay`, and holds up the later flights too.

### When a crew finishes, changes size or has people away

```
crew Drilling: people 22, on 2 weeks, off 3 weeks, arrive 2027-01-05 morning, finish 2027-04-28 afternoon
change 2027-02-01 Drilling: people 26
away 2027-03-16 Drilling: people 3
```

- **finish** is the flight by which a crew goes home for good. It makes only the trips that are due
  out before that flight is. If the last is due home later, it goes home by that flight instead. It
  can't [keep a crew on](#when-a-crew-stays-on).
- **change** sets the size of each trip that's due out on or after its date, so a trip that's under
  way keeps its size. Give the new size, and not `+3`. Where several apply, the latest date wins.
- **away** leaves that many people off the one trip that's due out on its date. If that's everyone,
  the trip isn't made, but still takes its turn in the shifts.

To give a crew a new rotation, enter a `finish`, and a new crew with a name of its own.

A trip's size goes by the date that it's due out, however late it flies. While a delay has several of
a crew's trips aboard at once, the largest is counted. The combined cycle leaves out the crews that
finish. The peak counts every crew, and is searched for until one whole cycle after the last of these
lines has had its effect.

A plan is refused if a `finish` isn't after its crew's first flight out, if a `change` or an `away`
has no crew or no trip to apply to, or if more people are away than the trip has.

### When a crew stays on

A `finish` never makes a trip longer. If it's due after the crew's last trip is due home, the crew
still leaves with that trip, and there's a warning. The last trip is the last that's due out before
the `finish` flight, even if everyone is away from it, and delays play no part.

```
headcount: warning: the last trip of crew Deck is due home Tue 2027-01-19 09:30, before its finish on Thu 2027-01-21 15:00
```

To keep the crew on, finish it by that trip's flight home, and enter the extra days as visitors who
arrive by the same flight. Give them `shift night` if the crew is on nights.

```
crew Deck: people 22, on 2 weeks, off 2 weeks, arrive 2027-01-05 morning, finish 2027-01-19 morning
visitors Deck overrun: people 22, arrive 2027-01-19 morning, leave 2027-01-21 afternoon
```

### When a delay makes people miss their trip

A trip is *missed* if its flight out lands in or after the minute that its flight home leaves, with the
delays of both taken into account. Nobody is counted for that trip, and it gets one warning. It still
takes its turn in the shifts, but a crew that's held aboard from an earlier trip stays on the shift
that it was working.

```
headcount: warning: visitors Auditors will miss the trip of Fri 2027-01-08: the flight out lands Sat 2027-01-09 11:00, and the flight home leaves Sat 2027-01-09 09:30
```

If the people do come, enter when they'll go home, which has to be after they land:
- For visitors, give a later `leave` on their line, such as `leave 2027-01-10 morning`.
- For a crew, enter a `delay` of that trip's flight home, such as
  `delay 2027-01-09 morning: until 2027-01-10 09:30`, or change that flight's line if it has one.
  Like any delay, this holds up everyone else on the flight too. If `finish` shortens the trip, its
  flight home is the `finish` flight.

### When every flight is grounded

```
grounded 2027-01-11 morning: until 2027-01-14 08:00
```

This line starts a *spell*, which runs from the minute that its flight is due, up to but not including
its `until` minute. Every flight that's due during the spell flies in the `until` minute, so the report
is what a `delay` line for each would give. Missed trips get their warnings, but a flight that nobody
is booked on only gets one if it has its own `delay` line.

A flight that has its own `delay` line flies when that says, even while the rest are grounded. Since
that line may have been forgotten, there's a warning if the flight flies during a spell with anyone
booked on it. If the flight is really held too, give its line the spell's `until`.

```
headcount: warning: the delayed flight of Tue 2027-01-19 09:30 flies Wed 2027-01-20 14:00, while flights are grounded until Sat 2027-01-23 08:00
```

A plan may have several `grounded` lines. One is refused if a `delay` line with its flight and `until`
would be, if its `until` date is more than 30 days after its own date, or if it starts during another
spell or in that one's `until` minute. If the fog lasts longer, change the line's `until`.

## Limits

- A crew that's entered again for a new rotation counts twice while a delay holds the old one aboard.
- A `change` that's dated before `arrive` outranks the size on the crew's line. A change that's undone
  within one trip alters nothing, so enter a short increase as a `visitors` line.
- A `delay` has no limit of 30 days, so a wrong year holds a crew for a year.
- A warning that can't be written leaves the exit code 0.
- A far-off `finish`, such as 9999-12-31, or a mix of odd rotations, makes the search for the peak slow,
  and crews that have finished add to that. A search through thousands of years takes about a second
  for every four crews, and the peak may then be centuries off. Leave `finish` out if there's no end yet.
- A delay of centuries, together with thousands of late or grounded flights, slows a very long report.

## What's proved, and what's only tested

A rule that's *proved* holds for every plan, and `stet prove --thorough` checks the proofs. A rule
that's *only tested* has been tried on examples, by `stet test --thorough --scripts`. In short, the
counting is proved, while reading the plan's words and wording the output are only tested. Arithmetic
is checked for overflow as the program runs, and the proofs are about the runs where none occurs.

### Proved

The proofs start from the names, numbers, dates and times that were read from a plan, and follow them
to the report. Here a trip is *made* unless an `away` takes everyone off it, or it's due out at or after
its crew's `finish`. So a missed trip still counts as made.

1. **The plan.** A plan is only accepted if every line is blank, a comment or of a known kind. It has
   one group for each `crew` or `visitors` line, and no others. It's refused if a spell's `until` date
   is more than 30 days after its line's own, or if a spell starts during another or in its `until`
   minute. That no flight is given two delays is checked on every run.
2. **The flights.** A flight with a `delay` line flies when that says. Any other flies in the `until`
   minute if it's due during a spell, and otherwise on time. So during a spell nobody lands, leaves or
   changes shift, except when a flight with its own `delay` line flies.
3. **The trips.** Applying a `change` sets the size of just the trips that are due out on or after its
   date, and applying an `away` takes its people off just the trip of its date. Every trip keeps its
   flight out and its shift, and its flight home unless a `finish` is sooner. A trip's size alters no
   count before that trip is due out, and a `finish` alters none before its flight is due.
4. **Who is aboard.** On each trip that's made, a crew is aboard from when the flight out really lands
   until the flight home really leaves. It's aboard at no other time, so a finished crew is never
   counted once its flights home have all flown. Visitors are aboard when they land, or never if they
   miss their trip. A crew works the shift of the latest trip that's made, has landed and isn't missed.
   Whenever no flight is overdue, every crew is where it would have been with no delays, at the same
   size and on the same shift.
5. **The meals.** A meal's count is the people who are aboard and awake when it's served. Each crew or
   party of visitors counts once, and a crew counts as the largest of its trips that are aboard. A meal
   gets the fewest sittings that seat everyone.
6. **The cycle and the peak.** With flights on time, every crew with no `finish` repeats itself after
   the combined cycle, once it has started and its `change` and `away` lines have had their effect. No
   shorter time brings all those crews back to the same day of their rotations and the same shift. With
   flights on time, the crews alone make no meal larger than the peak on any date from `--from` on. The
   search covers one whole cycle after the crews' lines have all had their effect, unless the calendar
   ends sooner, and the peak's dates are exactly the searched dates that reach it.
7. **What's found for the warnings.** Of the trips that are made, the program finds exactly those that
   are missed. It finds exactly the flights that fly during a spell with someone booked on them. Both
   are in the order that they were due. It finds a `finish` to be late exactly when all the crew's trips
   are due home before it. A missed trip has its own group's name, and the others have the right times.
8. **The report's cells and lines.** The table has a row for each date and a column for each meal, in
   the order that they're served. Each cell is its meal's count, with a star exactly when that exceeds
   the seats. The second sittings are exactly the meals that exceed the seats on the dates that
   `--ahead` covers, with their counts, and their sittings if two won't do. The peak's lines have the
   meals that reach it on its first dates, and leave dates out only once there are ten lines. In both
   lists the dates are in order, and once each.

### Only tested

- **Reading the plan is only tested.** That covers splitting it into lines and words, reading each
  value, and applying the `seats`, `meal`, `awake` and `flight` lines. It covers giving each `finish`,
  `change` and `away` to its own crew, in the order of their dates. It also covers accepting a good plan,
  every refusal that isn't listed above, and which line a refusal names.
- **Printing the warnings is only tested.** That covers giving one warning for each finding, their
  wording, the order of the kinds, of the groups on one flight and of late finishes, and that no warning
  changes the report. The warning about a flight that nobody is booked on is only tested too, as is
  sparing the empty flights that a spell holds.
- **Printing the report is only tested.** That covers turning the options into dates, spelling dates
  and times, joining and lining up the cells, the headings and sentences, and writing it all out.
- **Speed is only tested.** Within the limits above, a count stays quick however long a delay is and
  however far off its date.

The tests compare every word that the command prints with a slow model's, for generated plans. They
also damage a plan at every position, to check that no part of it is skipped without a refusal.

## Finding your way in the code

The code is in src/, where main.stet is the command. plan_file.stet reads the text into a `Plan`, using
the readers in lines/. delays.stet says when flights really fly, and crews.stet says who is aboard.
From those, meal_counts.stet counts the meals, cycles.stet finds the cycle and the peak, and report.stet
words them. warnings.stet has all four warnings.

A module's tests are beside it. Whole runs of the command are in runs/, by subject, and the slow model
is in model/. The scripts in the project's test/ folder try the built program.
