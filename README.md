# lockflight

Simulates a day of boats passing through a flight of canal locks. It reports each boat's passage and
waits, the pound behind each wait for water, the boats left stranded, and where all the water went.

    stet build                                    # writes tmp/main
    tmp/main examples/dry-summit.json             # prints examples/dry-summit.txt
    tmp/main --timeline - < examples/dry-summit.json

`--timeline` also lists every filling and emptying, and each spell of running water down. The exit code
is 0 for a report, even with stranded boats, 1 for a mistake in the plan, 2 for a wrong command line or
a file that can't be read, and 3 if the report couldn't be written. If its reader stops early, as `head`
does, the command ends quietly with 141, like other tools.

## The plan

`flight` runs from top to bottom. Each entry is a pound and the lock at its lower end, and below the
last lock is open water. Boats travel the whole flight, `up` or `down`.

```json
{
  "opens": "08:00", "closes": "18:00",
  "flight": [
    {
      "pound": {"name": "Summit", "area_m2": 6000, "start_depth_m": 1.21, "min_depth_m": 1.2,
                "overflow_depth_m": 1.5, "inflow_l_per_s": 8},
      "lock": {"name": "Top Lock", "volume_m3": 120}
    }
  ],
  "boats": [{"name": "Heron", "arrives": "08:20", "heading": "up"}]
}
```

| Field | Values | Default |
|-|-|-|
| `opens`, `closes`, a boat's `arrives` | 00:00 to 24:00 | opens 00:00, closes 24:00 |
| `name` | different for each pound, each lock and each boat, and a boat's can't be "(no boat)" | |
| pound: `area_m2` | a whole number, 1 to 100,000,000 | |
| pound: `start_depth_m`, `min_depth_m`, `overflow_depth_m` | 0 to 100, to 3 places, with overflow the highest or equal | |
| pound: `inflow_l_per_s` | 0 to 10,000,000, to 1 place, steady all day | 0 |
| pound: `cruise_minutes` | time to cross it, 0 to 1440 | 0 |
| pound: `bywash` | `true` if its overflow feeds the next pound down | `false` |
| lock: `volume_m3` | one lockful, 0.001 to 1,000,000, to 3 places | |
| lock: `starts` | `empty` or `full` | `empty` |
| lock: `fill_minutes`, `empty_minutes` | 1 to 1440 | 5 |
| lock: `handling_minutes` | added when it carries a boat, 0 to 1440 | 4 |
| lock: `run_l_per_s` | the most that can be run down through it, as for `inflow_l_per_s` | 0 |
| boat: `extra_cruise_minutes` | added to its time to cross each pound, a whole number, 0 to 1440 | 0 |

## How the day runs

- Time goes by whole minutes from opening to closing, and water is counted in whole litres.
- Boats go, and are listed, in order of arrival. The file's order settles a tie, so a boat that's listed
  after a slow one with the same arrival and heading stays behind it.
- A lock takes one boat at a time. The first boat on the side that it's set for goes next. If there's
  none, and a boat waits on the other side, the lock is turned with no boat inside.
- A fill takes the whole lockful from the pound above as it starts, and waits until that leaves the
  pound at its minimum depth or more. An emptying releases the lockful below as it ends.
- Water above a pound's overflow level goes down its bywash. If it has none, that water is spilled.
- No boat enters a pound that's below its minimum depth. A boat that has been lowered stays in the
  chamber until the pound below is at its minimum or more, counting the lockful just released.
- Until then the lock is blocked and starts nothing, and every boat in it or at it is waiting for water
  in the pound below. It may start its next job in the minute that the boat leaves.
- A crossing takes the pound's `cruise_minutes` plus the boat's `extra_cruise_minutes`, from when the
  boat enters. One that catches up a slower boat going the same way can't pass. It follows that boat to
  the end of the pound, and the minutes that it loses count as queueing.
- While a boat waits for water, the locks above that pound run some down to it, if they have a
  `run_l_per_s` and the pounds can spare it. NOTES.md says just how much.
- A boat that isn't through by closing is stranded, and the report says where and why.

A stranded boat is given the first of these reasons that fits.

| The boat | Its reason |
|-|-|
| arrives at closing, or later | "arrives at closing", or "arrives after closing" |
| is short of water at closing | "Summit is too low to fill Top Lock" or "Summit is too shallow to enter", and by how much |
| waited for water until closing | "Summit was too low to fill Top Lock until closing" or "Summit was too shallow to enter until closing" |
| has had its own minutes in a pound, and is following a slower boat | "still crossing Summit, behind Dredger" |
| is anywhere else | "still crossing Summit", "still queueing at Top Lock" or "still in Top Lock" |

A follower is said to be behind whichever boat ahead of it in that pound, going its way, has its own
crossing minutes run out last. If they tie, it's the one furthest ahead.

A stranded boat's amount, as in "by 120.000 m³", is what the pound lacks at closing for one fill, or to
be entered. It isn't what would get every boat through: three boats at one lock may each be short by
120 m³, and need 360 m³ between them.

"Water used" adds up every fill, so water that descends three locks counts three times. "Drawn from
the top pound" is what the day cost the summit, in fills and runs. "Water sent down" gives what each
pound ran, and what left by its bywash.

## What's proved, and what's tested

These rules are proved for any plan that's accepted, from opening until closing.

**The water** (src/water.stet)
- The water that was there or flowed in equals what's stored, spilled or passed downstream. It adds up
  for each pound too. A lockful, a run and a bywash each go only to the next pound down, or downstream
  from the bottom.
- No pound falls below its minimum depth, or below its starting depth if that's lower, and none rises
  above its overflow level. Only what won't fit below that level overflows, and all of it goes down the
  pound's bywash if it has one, and is spilled if not.
- A fill is held back for water if it would leave its pound below the minimum, and only then.

**The locks and the boats** (src/day.stet, with the rules in src/day_rules.stet)
- Each fill draws one lockful as it starts, and each emptying releases one as it ends. A lock moves no
  other water, apart from its runs.
- A lock never fills or empties with a boat inside, other than the one that it's carrying. A boat counts
  as inside until it has entered the water beyond. A lock is blocked just while a lowered boat is held
  in it, and that boat leaves in the first minute that the pound below is deep enough.
- A boat counts as waiting for water whenever it's in one of these places, and never otherwise. Time
  before opening never counts, however short the water is.
  - Outside a top pound that's too shallow to enter. The wait names that pound.
  - In or at a blocked lock. The wait names the pound below.
  - At any other empty lock that the pound above is too low to fill. The wait names that pound.
- A lock that a boat is waiting at is never idle, unless it's short of water or blocked. So a fill
  begins in the first minute that it's wanted, has the water and isn't blocked.
- A lock does one thing at a time, for the time that the plan gives. It takes the earliest boat on the
  side that it's set for, and is only turned, with no boat inside, for one on the other side.
- No boat skips a lock, passes one twice, or enters or crosses a pound that's below its minimum. None is
  overtaken by one that's going the same way.
- A crossing takes the pound's minutes plus the boat's extra ones, from when it enters, and they count
  as moving. The boat then moves on, unless a slower one is still ahead of it in that pound, going the
  same way. While it follows that one, it counts as queueing. With no slow boats, none ever follows.
- No boat is lost or counted twice. A boat's minutes of moving, queueing and waiting for water add up to
  the time from its arrival until it finished, or until closing.

**Running water down** (src/running.stet, and the day's claims)
- A run never takes a pound below its minimum depth, takes nothing from one that's already below it, and
  never lifts one past its overflow level. The bottom lock never runs.
- A lock runs water only in a minute when it's neither filling nor emptying, and a boat is waiting for
  water in some pound below it. Running leaves it full or empty as it was.
- In each minute, each lock runs exactly what the four steps in NOTES.md give, before the inflows.
- A lock's spells of running cover exactly the minutes in which it ran water, and their litres add up to
  all that it ran.

**Why a boat is stranded** (src/stranding.stet). This covers which reason is chosen, and not its words.
- Every boat that hasn't finished has a reason, which is the first that fits in the table above. No other
  boat has one.
- So a stranded boat that waited for water until closing is always given a pound's shortage: the one that
  holds it up at closing, or else that wait's. One that arrives at or after closing never is.
- A boat is only said to be behind a slower one that's ahead of it in the same pound, going the same way.
  Of those, it's the one whose own minutes run out last, or the furthest ahead if they tie.

**The whole program**
- Reading the plan from its text, simulating the day, and composing the report and the timeline all end.
  None of them can panic, by an overflow, a bad index or otherwise, whatever the text is. That leaves
  out waiting for input or output, and it doesn't say how much time or memory they take.
- The two totals of the water balance are equal.

**Only tested**
- That the plan is read correctly, that a wrong one is refused, and the exit codes. Examples test these,
  and random names test which ones are refused.
- What the report and the timeline print from the proved figures. That includes their names, counts and
  sums, and the words and amount of a reason for stranding. Every line is compared with a separate plain
  model on random days, and the layout with examples and the plans in cases/.
- That adjoining minutes make one wait or one spell, each spell's own amount, and that boats which
  arrive together keep the file's order. The model tests these too.

test/run.sh runs the built program on a large day, with and without a blocked lock or a slow boat, on
one that needs water run down 100 locks, and on the largest amounts, with and without bywashes.
