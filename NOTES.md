# Notes

## Open questions about the spec
None.

## Rules that must always hold
1. A meal counts everyone who is aboard and awake when it's served, and nobody else.
2. Nobody is counted twice for one meal.
3. A delayed flight keeps the people who are leaving aboard, and those who are arriving ashore.
4. A delay never shifts a later rotation, or changes which shift a later trip works.
5. Everyone gets a seat, no sitting is laid on for nobody, and no date that needs a second sitting
   is left off the list.
6. After one combined cycle, every crew is back on the same day of its rotation and the same shift.
7. A line of the plan that can't be understood is refused, and never skipped.
8. Nobody loses a whole trip to a delay without a warning that names them and the trip.
9. No trip is called missed if its flight out lands before its flight home leaves.
10. The warning about a missed trip changes nothing in the report.

## Other rules
- A crew doesn't rotate before the date that's entered for it, so a crew that joins next month isn't
  fed today.
- Each shift's waking hours say who is awake, on the days that people travel too.
- A meal gets as many sittings as seat everyone, even if that's more than two.
- People count for a meal that's served in the minute that they land or wake, and not for one in the
  minute that they leave or go to sleep.
- A crew that's on for 14 days flies home 14 days after the date that it was due to arrive.
- A meal belongs to the date on which it's served, so a midnight meal at 00:30 is its date's first.
- Times are the platform's own, with no clock changes. Only today's date comes from the time zone.
- A crew that's held aboard keeps its shift until its next trip's flight lands, and never goes back
  to an earlier trip's.
- Delayed people wait for their own flight, even if another goes sooner. So a crew that's held aboard
  stays until the delayed flight flies, even if its next trip's flight home leaves first.
- A delay on a flight that nobody is booked on gets a warning, since its date may be mistyped.
- A trip is missed when its flight out really lands in or after the minute that its flight home
  really leaves. It's judged by those two flights alone, even if an earlier trip's delay is holding
  the crew aboard. A trip that's cut short, even to one minute, isn't missed.
- Each missed trip gets one warning, whatever `--from`, `--days` and `--ahead` are, and the exit code
  is still 0. A plan that's refused gets only its mistake.
- A warning keeps a name's capitals, but has single spaces between its words. A character that a
  terminal would act on, such as U+202E, is shown by its bytes.
- The warnings about missed trips follow those about flights that nobody is booked on, in the order
  that the flights out were due. For one flight, crews come before visitors, each in the order of the
  plan's lines.
- Two lines can't have the same words before the colon, whatever their capitals. So a second visit
  needs a name of its own, and a delay that grows is changed on its line.
- A line of a plan ends with LF, CR LF or a lone CR. A control character other than a tab is refused
  within a line, even a comment, and so are U+2028 and U+2029, since some editors show them as breaks.
- Two flights can't be due at the same minute.
- A crew is on and off for at least a day each, and a group has from 1 to a billion people.
- The combined cycle is that of the crews. The counts may repeat sooner, as they do when two crews
  of one size relieve each other.
- The peak is the largest meal that the crews alone make in the combined cycle, with no visitors and
  every flight on time, however far off that is.
- The peak is looked for until one combined cycle after the last crew starts, or until 9999-12-31 if
  that's sooner. Ten lines of its dates are printed, and then how many more there are.
