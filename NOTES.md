# Notes

## Open questions about the spec
None.

## Rules that must always hold
1. No fill leaves a pound below its minimum depth.
2. The water adds up, for each pound and for the flight: all that was there or flowed in is stored,
   spilled or passed downstream.
3. A fill waits for water only while there's too little, and the report names the pound. At a blocked
   lock that's the pound below, even while the one above is also too low.
4. A lock does one thing at a time, and one that's set the wrong way is turned, with no boat inside,
   before a boat enters.
5. No boat is overtaken by one that's going the same way.
6. Every boat is reported once, as finished or stranded, and its times add up.
7. The run always ends.
8. A lock never starts filling or emptying while the boat that it last carried is still inside.
9. Every minute that a boat loses to a shallow pound, in the chamber or waiting at that lock, is
   reported against that pound.
10. A lock that a boat is waiting at stands idle only while it's short of water, or blocked by a boat
    that can't leave it.
11. Running water never takes a pound below its minimum depth, and never lifts one past its overflow
    level.
12. Water is run through a lock only while it's neither filling nor emptying, and a boat is waiting for
    water in some pound below it.
13. A stranded boat that waited for water until closing is always given a pound's shortage as its
    reason. One that arrives at or after closing never is.
14. A boat is only said to be behind a slower one that's ahead of it in the same pound, going the same
    way.

## Other rules
- What overflows a pound with a bywash goes at once into the next pound, which may overflow in turn, or
  downstream from the bottom one. Only what overflows a pound with none is spilled, and leaves the flight.
- A pound may start below its minimum depth, as after a drought. Nothing is drawn from it, and no boat
  enters it, until it has recovered.
- A boat that isn't through by closing is stranded, whatever the reason.
- A full lock is emptied for a boat below even when it can't then be refilled.
- The starting depths are those at opening. A boat that comes earlier counts as queueing until then,
  and one that comes after closing is stranded.
- Queueing includes the time that a lock takes to turn. While a lock stands empty for lack of water,
  every boat at it, on either side, counts as waiting for water.
- A boat needs a pound's `cruise_minutes` plus its own `extra_cruise_minutes` to cross it, from the
  minute that it enters, and they all count as moving. Until it has crossed, it isn't at the next lock,
  so nothing is turned or run for it.
- A boat that catches up a slower one going the same way follows it, and they reach the end of the pound
  in the same minute, in their order. That holds in the top pound too, where boats going up finish. Once
  its own minutes are up, the follower counts as queueing, even if the next lock is short of water or
  blocked, and it hasn't crossed until the slower boat has.
- A boat that's held in a chamber counts as one of that lock's boats, and its emptying keeps its usual
  minutes in the timeline. The time that it's held is a wait for water.
- A boat that's stranded at a blocked lock is given the same pound and amount as the one inside, unless
  it arrives at closing. Once a lock is free, any wait for the pound above begins as a new row.
- Work goes on until closing, and stops where it is. A lock that's filling or emptying then counts as
  holding its lockful.
- Depths in the report are rounded down to a millimetre. Volumes are exact.
- Two names count as the same if they differ only in spare spaces, the kind of space, invisible
  characters or how an accent was typed. Capitals count as a difference. A name with nothing visible is
  refused as blank. A Latin letter and a Cyrillic one that looks like it count as different. The blank
  Braille pattern, U+2800, counts as a space.
- A boat's name is refused if it counts as the same as "(no boat)". A pound's or a lock's isn't.
- An unknown field in the plan is refused, so that a misspelling can't pass for a default.
- Water is run in each minute from opening until closing, after the locks have started their jobs and
  that minute's waits are counted, and before the inflows. A lock can run if its flow is above 0 and it
  isn't filling or emptying, even if it's blocked. The bottom lock never runs. Running doesn't change
  whether a lock is full, or keep it from starting a job.
  1. A pound keeps its minimum depth, and one lockful more while a boat is waiting because it's too low
     to fill its lock.
  2. A pound is asked for what the pound below wants, if the lock between them can run.
  3. A pound wants water only while a boat's wait names it, or it's asked for some. It wants enough to
     bring it up to what it keeps plus what it's asked for, but never past its overflow level.
  4. From the top down, each lock runs the least of a minute's flow, what its pound was asked for, and
     what that pound now has beyond what it keeps. The water may be passed on in the same minute.
- Steps 1 and 3 ignore a wait for a fill that the pound couldn't give even at its overflow level.
  Otherwise water is run even if it won't be enough, and boats go on waiting meanwhile.
- So a lock that boats keep busy all day runs nothing, and no run gets past it to the pounds below.
- "Drawn from the top pound" includes what was run from it, but not its bywash. "Water used" and the
  Locks table count only fills. A pound's lowest depth counts runs.
- "Water sent down" has a row for each pound that has a bywash or whose lock's flow is above 0, even if
  it sent nothing. "Runs" has one for each unbroken spell of minutes in which a lock ran some water, by
  start and then from the top down. A table with no rows is left out.
