# Notes

## Open questions about the spec
None.

## Rules that must always hold
1. A meal counts everyone who is aboard and awake when it's served, and nobody else. No crew or party of
   visitors is counted twice.
2. A delayed flight keeps the people who are leaving aboard, and those who are arriving ashore.
3. A delay never shifts a later rotation, or changes which shift a later trip works. A missed trip
   never sets a crew's shift.
4. Everyone gets a seat, no sitting is laid on for nobody, and no date that needs a second sitting
   is left off the list.
5. After one combined cycle, every crew with no `finish` is back on the same day of its rotation and
   the same shift.
6. With every flight on time, the crews alone never make a meal larger than the peak, from `--from` on.
7. A line of the plan that can't be understood is refused, and never skipped.
8. A trip that's made gets a warning that names it and its people exactly when its flight out doesn't
   land before its flight home leaves, whether a `delay` or a `grounded` line is the cause.
9. A trip that isn't made never lands, is never called missed, and books nobody on a flight.
10. A `finish`, `change` or `away` alters no count before the first flight that it applies to is due,
    and never moves another trip or changes which shift it works.
11. Once a finished crew's flights home have all flown, it's never counted again.
12. A `grounded` line moves no flight that's due outside its spell.
13. During a spell, nobody lands or leaves except by a flight with its own `delay` line, and then a
    warning names the flight.
14. No warning changes anything in the report.

## Other rules

### Meals and times
- People count for a meal that's served in the minute that they land or wake, and not for one in the
  minute that they leave or go to sleep.
- A shift's waking hours apply on the days that people travel too.
- A meal belongs to the date on which it's served, so a midnight meal at 00:30 is its date's first.
- Times are the platform's own, with no clock changes. Only today's date comes from the time zone.

### Crews
- A crew that's on for 14 days flies home 14 days after the date that it was due to arrive.
- Delayed people wait for their own flight, even if their next trip's flight home or their `finish`
  flight leaves first.
- A crew is only booked on its `finish` flight if a trip would have been due home then or later, and
  otherwise that flight's delay doesn't hold it. It isn't booked on a flight home that `finish` replaces.
- An `away` is taken from the size that the `change` lines give its trip.
- The search for the peak runs from `--from` to the end of one combined cycle (one day, if there's
  none). That cycle starts on the latest of `--from`, each crew's `arrive` date, the day after each
  `finish`, and the day after each `away` line's trip and each `change` line's first trip is due home.
  That goes for a `change` that alters nothing, too.

### Warnings
- Warnings come in this order:
  1. Delayed flights that nobody is booked on, in the order of the plan's lines.
  2. Missed trips, in the order that the flights out were due. For one flight, crews come before
     visitors, each in the order of the plan's lines.
  3. Flights that fly during a spell, in the order that they were due.
  4. Each `finish` that's due after its crew's last trip is due home, in the order of the plan's lines.
- A trip can be missed even while an earlier trip's delay is holding the crew aboard.
- A flight that flies during a spell gets its warning even if all who are booked on it miss their trip.
- A warning keeps a name's capitals, but has single spaces between its words. A character that a
  terminal would act on, such as U+202E, is shown by its bytes.

### Refusals
- A plan that's refused gets only its mistake, and no warnings.
- Two lines can't have the same words before the colon, whatever their capitals. So a second visit
  needs a name of its own, and a delay that grows is changed on its line. A crew has at most one
  `change` and one `away` for a date.
- A repeated line is refused ahead of any overlap of spells, and the one further down is named. Of the
  spells that start during others, the soonest is named, even if its first flight has a `delay` line.
- An `away` on a wrong date is told the date of the next trip that's due out before any `finish`, or
  that there's none, or that it's after 9999-12-31. That may be a trip that another line has everyone
  away from.
- A line of a plan ends with LF, CR LF or a lone CR. A control character other than a tab is refused
  within a line, even a comment, and so are U+2028 and U+2029, since some editors show them as breaks.
- Two flights can't be due at the same minute.
- A crew is on and off for at least a day each, and a group has from 1 to a billion people.
