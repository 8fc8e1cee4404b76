# Notes

## Open questions about the spec
None.

## Rules that must always hold
1. A meal counts everyone who is aboard and awake when it's served, and nobody else.
2. Nobody is counted twice for one meal.
3. A delayed flight keeps the people who are leaving aboard, and those who are arriving ashore.
4. A delay never shifts a later rotation, or changes which shift a later trip works.
5. Everyone gets a seat, no sitting is laid on for nobody, and no date that needs a second sitting
   is left off the list.
6. After one combined cycle, every crew with no `finish` is back on the same day of its rotation and
   the same shift.
7. A line of the plan that can't be understood is refused, and never skipped.
8. Nobody loses a whole trip to a delay, even a `grounded` line's, without a warning that names them
   and the trip.
9. No trip is called missed if its flight out lands before its flight home leaves.
10. No warning changes anything in the report.
11. A `finish`, `change` or `away` alters no count before the first flight that it applies to is due,
    and never moves another trip or changes which shift it works.
12. Once a finished crew's flights home have all flown, it's never counted again.
13. The crews alone never make a meal larger than the peak, from `--from` on.
14. A trip that isn't made never lands, is never called missed, and books nobody on a flight.
15. A `grounded` line moves no flight that's due before its first flight, or in or after its `until`
    minute.
16. While flights are grounded, nobody lands or leaves, except by a flight with its own `delay` line.
17. Nobody flies while flights are grounded without a warning that names the flight.
18. A missed trip never sets a crew's shift, or changes which shift a later trip works.

## Other rules
- A crew doesn't rotate before the date that's entered for it, so a crew that joins next month isn't
  fed today.
- Each shift's waking hours say who is awake, on the days that people travel too.
- A meal gets as many sittings as seat everyone, even if that's more than two.
- People count for a meal that's served in the minute that they land or wake, and not for one in the
  minute that they leave or go to sleep.
- A crew that's on for 14 days flies home 14 days after the date that it was due to arrive.
- A meal belongs to the date on which it's served, so a midnight meal at 00:30 is its date's first.
- Times are the platform's own, with no clock changes. Only today's date comes from the time zone.
- A crew works the shift of the latest trip that has landed and isn't missed. So one that's held aboard
  keeps its shift until a later such trip lands, and never goes back to an earlier trip's.
- Delayed people wait for their own flight, even if another goes sooner. So a crew that's held aboard
  stays until the delayed flight flies, even if its next trip's flight home, or its `finish` flight,
  leaves first.
- A `finish` flight only takes home a trip that would have been due home then or later. Otherwise
  the crew isn't booked on it, and its delay doesn't hold the crew. Nor is the crew booked on a flight
  home that `finish` replaces.
- A `change` that's dated before a crew arrives applies from its first trip.
- An `away` is taken from the size that the `change` lines give its trip.
- An `away` on a wrong date is told the date of the next trip that's due out before any `finish`, or
  that there's none, or that it's after 9999-12-31. That may be a trip that another line has everyone
  away from.
- A `delay` line for a flight that nobody is booked on gets a warning, since its date may be mistyped.
  An empty flight that a `grounded` line holds gets none. A `grounded` line doesn't spare the warning
  of a missed trip.
- A `grounded` line delays its first flight, and each later one that's due before its `until` minute,
  to that minute. A flight's own `delay` line wins, sooner or later, even for the first flight.
- A `grounded` line is refused for whatever a `delay` line would be, if its `until` date is more than
  30 days after its own (whatever the times of day), or if its first flight is due during another's
  spell, up to and including the `until` minute. That's so even if that flight has a `delay` line.
- A repeated line is refused ahead of any overlap of spells, so of two `grounded` lines with the same
  first flight, the one further down the plan is named. Otherwise, if several start during other
  spells, the one that starts soonest is named.
- A trip is missed when its flight out really lands in or after the minute that its flight home
  really leaves. It's judged by those two flights alone, even if an earlier trip's delay is holding
  the crew aboard. A trip that's cut short, even to one minute, isn't missed.
- Each missed trip gets one warning.
- A warning keeps a name's capitals, but has single spaces between its words. A character that a
  terminal would act on, such as U+202E, is shown by its bytes.
- The warnings about missed trips follow those about flights that nobody is booked on, in the order
  that the flights out were due. For one flight, crews come before visitors, each in the order of the
  plan's lines.
- Next come the warnings about delayed flights that fly during a spell, in the order that they were
  due. A flight gets one even if all who are booked on it miss their trip.
- Last come the warnings about a `finish` that's due after its crew's last trip is due home, in the
  order of the plan's lines.
- Every warning comes whatever `--from`, `--days` and `--ahead` are, and the exit code is still 0. A
  plan that's refused gets only its mistake.
- Two lines can't have the same words before the colon, whatever their capitals. So a second visit
  needs a name of its own, and a delay that grows is changed on its line. A crew has at most one
  `change` and one `away` for a date.
- A line of a plan ends with LF, CR LF or a lone CR. A control character other than a tab is refused
  within a line, even a comment, and so are U+2028 and U+2029, since some editors show them as breaks.
- Two flights can't be due at the same minute.
- A crew is on and off for at least a day each, and a group has from 1 to a billion people.
- The combined cycle is that of the crews with no `finish`. The counts may repeat sooner, as they do
  when two crews of one size relieve each other.
- The peak is the largest meal that the crews alone make from `--from` on, with no visitors and
  every flight on time, however far off that is.
- The peak is looked for from `--from` through one combined cycle (one day, if there's none), or until
  9999-12-31 if that's sooner. That cycle starts on the latest of `--from`, each `arrive` date of a
  crew, the day after each `finish`, and the day after each `away` line's trip and each `change`
  line's first trip is due home. That goes for a `change` that alters nothing, too. A trip that
  `finish` shortens is due home on the `finish` date.
- Ten lines of the peak's dates are printed, and then how many more there are.
