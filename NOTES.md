# Notes

## Open questions about the spec
None.

## Rules that must always hold
1. No fill leaves a pound below its minimum depth.
2. The water adds up: all that was there or flowed in is stored, spilled or passed downstream.
3. A fill waits for water only while there's too little, and the report names the pound. At a blocked
   lock that's the pound below, even while the one above is also too low.
4. A lock does one thing at a time, and one that's set the wrong way is turned, with no boat inside,
   before a boat enters.
5. No boat is overtaken by one that's going the same way.
6. Every boat is reported once, as finished or stranded, and its times add up.
7. The run always ends.
8. A lock never starts filling or emptying while the boat that it last carried is still inside.
9. Every minute that a boat loses to a shallow pound, in the chamber or waiting at that lock, is
   reported against that pound.
10. A lock that a boat is waiting at stands idle only while it's short of water, or blocked by a boat
    that can't leave it.

## Other rules
- Spilled water leaves the flight, and doesn't feed the next pound.
- A pound may start below its minimum depth, as after a drought. Nothing is drawn from it, and no boat
  enters it, until it has recovered.
- A boat that isn't through by closing is stranded, whatever the reason.
- A full lock is emptied for a boat below even when it can't then be refilled.
- Boats are listed in order of arrival, and those that arrive together keep the file's order.
- The starting depths are those at opening. A boat that comes earlier counts as queueing until then,
  and one that comes after closing is stranded.
- Queueing includes the time that a lock takes to turn. While a lock stands empty for lack of water,
  every boat at it, on either side, counts as waiting for water.
- A boat that's held in a chamber counts as one of that lock's boats, and its emptying keeps its usual
  minutes in the timeline. The time that it's held is a wait for water.
- A boat that's stranded at a blocked lock is given the same pound and amount as the one inside. Once
  a lock is free, any wait for the pound above begins as a new row.
- Work goes on until closing, and stops where it is. A lock that's filling or emptying then counts as
  holding its lockful.
- Depths in the report are rounded down to a millimetre. Volumes are exact.
- Two names count as the same if they differ only in spare spaces, the kind of space, invisible
  characters or how an accent was typed. Capitals count as a difference. A name with nothing visible is
  refused as blank. A Latin letter and a Cyrillic one that looks like it count as different.
- An unknown field in the plan is refused, so that a misspelling can't pass for a default.
- Water is never run down through a lock just to top up a pound. So a shallow pound with no inflow may
  block the flight all day.
