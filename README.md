# Offshore rotation headcount

Combines crews' on-and-off cycles, visitors and flight delays into counts for a galley's four daily
meals. It also prints the length of the combined cycle, the coming dates that need a second sitting,
and the days when the cycles peak together.

    stet build
    tmp/main example.plan --from 2027-01-07 --days 3 --ahead 7

```
Meal counts (* is more than the 48 seats)
Date            breakfast  lunch  dinner  midnight
                    06:00  11:30   18:00     23:30
Thu 2027-01-07         40     40      40         0
Fri 2027-01-08         40    *49     *49         0
Sat 2027-01-09        *49    *49     *49         0

Combined cycle: 420 days

Second sittings, Thu 2027-01-07 to Wed 2027-01-13
  Fri 2027-01-08                    lunch 49, dinner 49
  Sat 2027-01-09 to Mon 2027-01-11  breakfast 49, lunch 49, dinner 49
  Tue 2027-01-12                    breakfast 49, lunch 49
  Wed 2027-01-13                    lunch 52, dinner 52

Peak of the cycles, Thu 2027-01-07 to Sun 2028-03-05
  52 diners in 2 sittings, with no visitors or delays, on 94 dates:
  Wed 2027-01-13                    lunch, dinner
  Thu 2027-01-14 to Mon 2027-01-18  breakfast, lunch, dinner
  Tue 2027-01-19                    breakfast, lunch
  ...
```

| Option | Meaning | Default |
|-|-|-|
| `--from DATE` | The first date to report on | Today |
| `--days N` | Days of meal counts | 14 |
| `--ahead N` | Days to check for second sittings | 90, or `--days` if that's more |

Give `-` as the plan to read standard input. The exit code is 1 for a mistake in the plan, 2 for a
wrong option or a file that can't be read, and 3 if the report can't be written.

The peak is searched for day by day. If the combined cycle runs to thousands of years, that takes
about a second for every four crews.

## The plan

A plan is a text file like [example.plan](example.plan). Its lines may come in any order, and one
that begins with `#` is a comment. Only `seats` is required. A number can't have a sign, so a `change`
gives the new size, and not `+3`. A time is on the 24-hour clock, with two digits for the hour, so
`2:00` and `9:30` are refused.

```
seats: 48
meal lunch: 11:30
awake night: 16:30 to 09:00
flight morning: 09:30
flight afternoon: 15:00
crew Drilling: people 22, on 2 weeks, off 21 days, arrive 2027-01-05 morning, leave afternoon, shifts day night
visitors Auditors: people 9, arrive 2027-01-08 morning, leave 2027-01-11 morning, shift day
delay 2027-01-11 morning: until 2027-01-12 14:00
grounded 2027-02-09 morning: until 2027-02-11 08:00
```

- **meal** changes a meal's time. Otherwise `breakfast` is at 06:00, `lunch` at 12:00, `dinner` at
  18:00 and `midnight` at 23:30.
- **awake** changes a shift's waking hours. Otherwise `day` is awake from 05:00 to 22:00, and
  `night` from 17:00 to 10:00.
- **flight** names a daily helicopter, and the time when it drops people off and picks them up.
- **crew** starts with the trip that `arrive` gives, so for a crew that's aboard now, give the date
  when it came out. `leave` is only needed if it goes home by another flight. Successive trips take
  the `shifts` in turn, and with none, the crew works days.
- **visitors** make one trip. They keep the day shift's hours, unless they have `shift night`.
- **delay** holds up everyone who arrives or leaves by that date's flight. For a delay within the
  day, write just the time, as in `until 14:00`.
- **grounded** is written like a `delay`, and holds up the later flights too.

## When every flight is grounded

```
grounded 2027-01-11 morning: until 2027-01-14 08:00
```

This holds that flight, and every later one that's due before the `until` minute. They all fly in that
minute, so the report is what a `delay` line for each would give. A flight that has its own `delay`
line flies when that says, even while the rest are grounded. Since that line may have been forgotten,
it gets a warning if anyone is booked on the flight, and it flies from the minute that a spell's first
flight is due, up to but not including the `until` minute. If the flight is really held too, give its
line the spell's `until`.

```
headcount: warning: the delayed flight of Tue 2027-01-19 09:30 flies Wed 2027-01-20 14:00, while flights are grounded until Sat 2027-01-23 08:00
```

A flight that nobody is booked on only gets a warning if it has its own `delay` line. People who
[miss a whole trip](#when-a-delay-makes-people-miss-their-trip) are still warned about, as when their
flights out and home are both held.

A plan may have several `grounded` lines, in any order. One is refused if a `delay` line with its
flight and `until` would be, if its `until` date is more than 30 days after its own, or if its first
flight is due during another's spell, up to and including that one's `until` minute. If the fog lasts
longer, change the line's `until`.

## When a crew finishes, changes size or has people away

```
crew Drilling: people 22, on 2 weeks, off 3 weeks, arrive 2027-01-05 morning, finish 2027-04-28 afternoon
change 2027-02-01 Drilling: people 26
away 2027-03-16 Drilling: people 3
```

- **finish** is the flight by which a crew goes home for good. It makes only the trips that are due
  out before that flight is. If the last is due home later, it goes home by that flight instead. It
  can't [keep a crew on](#when-a-crew-stays-on).
- **change** sets the size of each trip that's due out on or after its date, so a trip that's under
  way keeps its size. Where several apply, the latest date wins.
- **away** leaves that many people off the one trip that's due out on its date. If that's everyone,
  the trip isn't made, but still takes its turn in the shifts.

To give a crew a new rotation, enter a `finish`, and a new crew with a name of its own.

A trip's size goes by the date that it's due out, however late it flies. While a delay has several of
a crew's trips aboard at once, the largest is counted. The combined cycle leaves out the crews that
finish. The peak counts every crew, and is searched for until one whole cycle after the last of these
lines has had its effect.

A plan is refused if a `finish` isn't after its crew's first flight out, if a `change` or an `away`
has no crew or no trip to apply to, or if more people are away than the trip has.

## When a crew stays on

A `finish` never makes a trip longer. If it's due after the crew's last trip is due home, the crew
still leaves with that trip, and there's a warning. The last trip is the last that's due out before
the `finish` flight, even if everyone is away from it, and delays play no part.

```
headcount: warning: the last trip of crew Deck is due home Tue 2027-01-19 09:30, before its finish on Thu 2027-01-21 15:00
```

To keep the crew on, finish it by that trip's flight home, and enter the extra days as visitors who
arrive by the same flight. Give them `shift night` if the crew is on nights.

```
crew Deck: people 22, on 2 weeks, off 2 weeks, arrive 2027-01-05 morning, finish 2027-01-19 morning
visitors Deck overrun: people 22, arrive 2027-01-19 morning, leave 2027-01-21 afternoon
```

## When a delay makes people miss their trip

A trip is missed if its flight out lands in or after the minute that its flight home leaves, with the
delays of both taken into account. Nobody is counted for that trip, and it gets a line on standard
error, whatever dates the report covers. The exit code is still 0. The trip still takes its turn in the
shifts, but a crew that's held aboard from an earlier trip stays on the shift that it was working.

```
headcount: warning: visitors Auditors will miss the trip of Fri 2027-01-08: the flight out lands Sat 2027-01-09 11:00, and the flight home leaves Sat 2027-01-09 09:30
```

If the people do come, enter when they'll go home, which has to be after they land:
- For visitors, give a later `leave` on their line, such as `leave 2027-01-10 morning`.
- For a crew, enter a `delay` of that trip's flight home, such as
  `delay 2027-01-09 morning: until 2027-01-10 09:30`, or change that flight's line if it has one.
  Like any delay, this holds up everyone else on the flight too. If `finish` shortens the trip, its
  flight home is the `finish` flight.

## What's proved, and what's tested

The proofs start from the names, numbers, dates and times that were read from the plan. Reading those
correctly is only tested, and so is the wording of what's printed. Arithmetic is checked for overflow
as the program runs, and the proofs are about the runs where none occurs.

Below, a trip is *made* unless an `away` takes everyone off it or it's due out at or after its crew's
`finish`. So a trip that's missed because of a delay still counts as made.

Proved, of the counts:
- A meal's count is the people who are aboard and awake when it's served.
- Each crew or party of visitors counts once, and a crew counts as the largest of its trips that are
  aboard. People who are entered on two lines, as for a new rotation, count twice while both are aboard.
- A crew is aboard from when a trip's flight out really lands until that trip's flight home really
  leaves, and at no other time.
- A crew works the shift of the latest trip that's made, has landed and isn't missed. So however long
  it's held aboard, only such a landing changes its shift. A missed trip gives the same counts and
  shifts as one that everyone is away from.
- Whenever no flight is overdue, every crew is where it would have been with no delays, at the
  same size and on the same shift.
- A meal gets the fewest sittings that seat everyone. Of the dates that `--ahead` covers, just those
  with a meal that exceeds the seats are listed for a second sitting, in order and once each.

Proved, of `finish`, `change` and `away`:
- Applying a `change` sets the size of just the trips that are due out on or after its date, and
  applying an `away` takes its people off just the trip of its date.
- Whatever the delays, a `finish` alters no count before its flight is due, and a trip's size alters
  none before that trip is due out.
- Every trip keeps its flight out and its shift, and its flight home unless the `finish` is sooner.
- Once a finished crew's flights home have all flown, it's never counted again.
- A crew is booked on exactly the flights of the trips that it makes.
- A `finish` is found to be late exactly when all the crew's trips are due home before it, and the
  time that's given with it is when the last of them is.

Only tested are that every such line is applied to its own crew, in the order of their dates so that
the latest wins, and which lines are refused.

Proved, of `grounded`, whose *spell* runs from when its first flight is due to its `until` minute:
- A flight with no `delay` line flies in the `until` minute if it's due during a spell. Otherwise it
  flies on time.
- Before the `until` minute, only flights with their own `delay` lines fly during a spell. Except when
  one of those flies, no crew or visitors land, leave, or change in number or shift.
- The program finds exactly the flights that fly during a spell with someone booked on them, each with
  the time that it flies and that spell's `until`, in the order that they were due.
- A plan is refused if an `until` date is more than 30 days after its line's own, or if a spell starts
  during another or in its `until` minute.

Only tested are which line a refusal names, and that empty flights are spared their warnings.

Proved, of the cycles:
- With flights on time, every crew with no `finish` repeats itself after the combined cycle, once it
  has started and its `change` and `away` lines have had their effect. No shorter time brings all
  those crews back to the same day of their rotations and the same shift.
- The peak counts only the crews, with every flight on time. They make no larger meal on any date
  from `--from` on.
- The search for the peak covers one whole combined cycle after the last `arrive`, `finish`, `change`
  or `away` of a crew has had its effect, unless the calendar ends sooner.
- The peak's days are exactly the searched days that reach it, in order and once each.

Proved, of missed trips:
- Of the trips that are made, the program finds exactly those whose flight out lands in or after the
  minute that their flight home leaves. Each has its own group's name, and they're in the order that
  the flights out were due.
- On every trip that's made, people are either aboard in the minute that their flight out lands, or
  the trip is found to be missed. Visitors whose trip is found to be missed are never aboard.

Only tested are that each missed trip, flight in a spell and late `finish` that's found gets one
warning, the order of the groups on one flight, the order of the kinds of warning, and that no warning
changes anything in the report.

Proved, of the report's cells and lines:
- The table has a row for each date, and a column for each meal in the order that they're served.
  Each cell is its meal's count, with a star exactly when that exceeds the seats.
- The lines of second sittings cover exactly the dates that need one. The meals picked for each
  date are those that exceed the seats, with their counts, and their sittings if two won't do.
- The peak's lines cover its first days, and leave days out only once there are ten lines. The
  meals picked for each date are those that reach the peak.

Only tested are turning the options into dates, how dates and times are spelled, joining and lining up
the cells, the headings, the sentences that give the cycle, the peak and how many more dates it has,
and the printing itself. So is the warning about a delay that holds nobody up. The tests compare every
word that the command prints with a slow model's, for generated plans.

Proved, of a plan that's accepted:
- Every line that isn't blank or a comment is of a known kind.
- It has one group for each `crew` or `visitors` line and no others.
- The flight of each `delay` line flies at the time that was read from it, and no other is late
  unless it's grounded. That no flight is given two delays is checked on every run.

Only tested are splitting the text into lines and words, that `seats`, `meal`, `awake` and `flight`
lines take effect, that a repeated line, a sign and an hour of one digit are refused, and that a good
plan is accepted. The tests also damage a plan at every position, and put control characters there, to
check that no part of it is skipped without a refusal.

Speed is only tested. A count stays quick however long a delay is and however far off its date, but a
delay of centuries together with thousands of late or grounded flights slows a very long report.
