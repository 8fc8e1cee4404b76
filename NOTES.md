# Notes

## Open questions about the spec
- **Does a crew rotate before the date that's entered for it?** No: that date is its first trip, so
  a crew that joins next month isn't fed today. A crew that's aboard now needs the date on which it
  came out, or an earlier one.
- **Who is awake?** The spec gives no hours. Each shift has waking hours, which the plan may change,
  and they also apply on the days that people travel.
- **What if one meal needs more than two sittings?** It gets as many as seat everyone.
- **Which days are those when "the cycles peak together"?** Those with the largest meal that the
  crews alone ever make, with no visitors and every flight on time. With many unequal cycles, the
  first may be centuries away. The alternative is the largest meal within `--ahead`.
- **Do delayed people take another flight that goes sooner?** No: they wait for their own. So a crew
  that's held aboard stays until the delayed flight flies, even if its next trip's flight home leaves
  first. The alternative is to send it home on that one.
- **What if a flight out is delayed until the flight home has gone?** Those people miss that trip,
  with no warning. If they come anyway, their flight home needs a `delay` line too, or they aren't
  counted. The alternative is to warn, or to refuse the plan.

## Rules that must always hold
1. A meal counts everyone who is aboard and awake when it's served, and nobody else.
2. Nobody is counted twice for one meal.
3. A delayed flight keeps the people who are leaving aboard, and those who are arriving ashore.
4. A delay never shifts a later rotation, or changes which shift a later trip works.
5. Everyone gets a seat, no sitting is laid on for nobody, and no date that needs a second sitting
   is left off the list.
6. After one combined cycle, every crew is back on the same day of its rotation and the same shift.
7. A line of the plan that can't be understood is refused, and never skipped.

## Other rules
- People count for a meal that's served in the minute that they land or wake, and not for one in the
  minute that they leave or go to sleep.
- A crew that's on for 14 days flies home 14 days after the date that it was due to arrive.
- A meal belongs to the date on which it's served, so a midnight meal at 00:30 is its date's first.
- Times are the platform's own, with no clock changes. Only today's date comes from the time zone.
- A crew that's held aboard keeps its shift until its next trip's flight lands, and never goes back
  to an earlier trip's.
- A delay on a flight that nobody is booked on gets a warning, since its date may be mistyped.
- Two lines can't have the same words before the colon, whatever their capitals. So a second visit
  needs a name of its own, and a delay that grows is changed on its line.
- A line of a plan ends with LF, CR LF or a lone CR. A control character other than a tab is refused
  within a line, even a comment, and so are U+2028 and U+2029, since some editors show them as breaks.
- Two flights can't be due at the same minute.
- A crew is on and off for at least a day each, and a group has from 1 to a billion people.
- The combined cycle is that of the crews. The counts may repeat sooner, as they do when two crews
  of one size relieve each other.
- The peak is looked for until one combined cycle after the last crew starts, or until 9999-12-31 if
  that's sooner. Ten lines of its dates are printed, and then how many more there are.
