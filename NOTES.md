# Notes

## Open questions about the spec
- **Where does a boat wait when the pound below its lock is too shallow?** Here it waits between the
  two, and the lock goes on passing boats, whose lockfuls top the pound up. On a real canal it would
  stay in the chamber and block the lock. This only arises if a pound starts below its minimum.

## Rules that must always hold
1. No fill leaves a pound below its minimum depth.
2. The water adds up: all that was there or flowed in is stored, spilled or passed downstream.
3. A fill waits for water only while there's too little, and the report names the pound.
4. A lock does one thing at a time, and one that's set the wrong way is turned, with no boat inside,
   before a boat enters.
5. No boat is overtaken by one that's going the same way.
6. Every boat is reported once, as finished or stranded, and its times add up.
7. The run always ends.

## Other rules
- Spilled water leaves the flight, and doesn't feed the next pound.
- A pound may start below its minimum depth, as after a drought. Nothing is drawn from it, and no boat
  enters it, until it has recovered.
- A boat that isn't through by closing is stranded, whatever the reason.
- A full lock is emptied for a boat below even when it can't then be refilled.
- Boats are listed in order of arrival, and those that arrive together keep the file's order.
- The starting depths are those at opening. A boat that comes earlier counts as queueing until then,
  and one that comes after closing is stranded.
- Queueing includes the time that a lock takes to turn. While a lock stands empty for lack of water,
  every boat at it, on either side, counts as waiting for water.
- Work goes on until closing, and stops where it is. A lock that's filling or emptying then counts as
  holding its lockful.
- Depths in the report are rounded down to a millimetre. Volumes are exact.
- Two names count as the same if they differ only in spare spaces, the kind of space, invisible
  characters or how an accent was typed. Capitals count as a difference. A name with nothing visible is
  refused as blank. A Latin letter and a Cyrillic one that looks like it count as different.
- An unknown field in the plan is refused, so that a misspelling can't pass for a default.
- Water is never run down through a lock just to top up a pound.
