# Notes

## Open questions about the spec
- **Does a crew rotate before the date that's entered for it?** No: that date is its first trip, so
  a crew that joins next month isn't fed today. A crew that's aboard now needs the date on which it
  came out, or an earlier one.
- **Who is awake?** The spec gives no hours. Each shift has waking hours, which the plan may change,
  and they also apply on the days that people travel.
- **What if one meal needs more than two sittings?** It gets as many as seat everyone.
- **Which days are those when "the cycles peak together"?** Those with the largest meal that the
  crews alone ever make, with no visitors and every flight on time.

## Rules that must always hold
1. A meal counts everyone who is aboard and awake when it's served, and nobody else.
2. Nobody is counted twice for one meal.
3. A delayed flight keeps the people who are leaving aboard, and those who are arriving ashore.
4. A delay never shifts a later rotation, or changes which shift a later trip works.
5. Everyone gets a seat, no sitting is laid on for nobody, and no date that needs a second sitting
   is left off the list.
6. After one combined cycle, every crew is back on the same day of its rotation and the same shift.
7. A line of the plan that can't be understood is refused, and never skipped.
