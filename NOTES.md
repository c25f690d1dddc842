# Notes

## Open questions about the spec
None.

## Rules that must always hold
1. No fill or run leaves a pound below its minimum depth, and no run lifts one past its overflow level.
2. The water adds up, for each pound and for the flight: all that was there or flowed in is stored,
   spilled or passed downstream.
3. A lock that a boat is waiting at stands idle only while there's too little water to fill it, or it's
   blocked by a boat that can't leave. Every minute that a boat loses that way, in the chamber or at the
   lock, is reported against the pound that's short. At a blocked lock that's the pound below, even while
   the one above is also too low.
4. A lock does one thing at a time, and never starts filling or emptying while the boat that it last
   carried is still inside. One that's set the wrong way is turned, with no boat inside, before a boat
   enters.
5. Water is run through a lock only while it's neither filling nor emptying, and a boat is waiting for
   water in some pound below it.
6. No boat is overtaken by one that's going the same way.
7. Every boat is reported once, as finished or stranded, and its times add up.
8. A stranded boat that waited for water until closing is always given a pound's shortage as its reason.
   One that arrives at or after closing never is.
9. A boat is only said to be behind a slower one that's ahead of it in the same pound, going the same
   way.
10. The simulation always ends.

## Other rules
- Two names count as the same if they differ only in spare spaces, the kind of space, invisible
  characters or how an accent was typed. The blank Braille pattern, U+2800, counts as a space. Capitals
  count as a difference, and so do look-alike letters from different scripts. A boat's name is compared
  with "(no boat)" in the same way.
- A name is refused if it has nothing visible, or has control characters.
- A boat that's held in a chamber counts among that lock's boats, and its emptying keeps its usual
  minutes in the timeline. Once the lock is free, any wait for the pound above begins as a new row.
- A boat that's stranded at a blocked lock is given the same pound and amount as the one inside, unless
  it arrives at closing.
- A lock that's filling or emptying at closing counts as holding its lockful.
- Depths in the report are rounded down to a millimetre, and volumes are exact. A pound's lowest depth
  counts runs.
- "Water sent down" has a row for each pound that has a bywash or whose lock's flow is above 0, even if
  it sent nothing.
- "Runs" has a row for each unbroken spell of minutes in which a lock ran some water, by start and then
  from the top down.
