# lockflight

lockflight tells a canal manager what a day's traffic will cost in water. You describe your locks and
the boats that you expect, and it simulates the day. It reports how long each boat took, where boats had
to wait for water, which ones didn't get through, and where all the water went.

A *lock* is a chamber that raises or lowers a boat, and a *flight* is a series of locks on a slope. A
*pound* is the stretch of water above a lock. Filling the lock takes a *lockful* from that pound, and
emptying it releases the lockful below. A *bywash* is a channel that carries a pound's overflow around
its lock to the next pound down. Keepers can also *run* water down through a lock, to top up the pounds
below it.

## Running a day

A day is described by a *plan*, which is a JSON file. This one is examples/dry-summit.json.

```json
{
  "opens": "08:00",
  "closes": "18:00",
  "flight": [
    {
      "pound": {"name": "Summit", "area_m2": 6000, "start_depth_m": 1.25, "min_depth_m": 1.2,
                "overflow_depth_m": 1.5, "inflow_l_per_s": 8, "cruise_minutes": 5},
      "lock": {"name": "Top Lock", "volume_m3": 120}
    },
    {
      "pound": {"name": "Mill Pound", "area_m2": 900, "start_depth_m": 1.3, "min_depth_m": 1.2,
                "overflow_depth_m": 1.4, "inflow_l_per_s": 2.5, "cruise_minutes": 8},
      "lock": {"name": "Deep Lock", "volume_m3": 150, "fill_minutes": 7, "empty_minutes": 6}
    },
    {
      "pound": {"name": "Long Pound", "area_m2": 4000, "start_depth_m": 1.38, "min_depth_m": 1.2,
                "overflow_depth_m": 1.4, "cruise_minutes": 20},
      "lock": {"name": "Bottom Lock", "volume_m3": 110, "starts": "full"}
    }
  ],
  "boats": [
    {"name": "Kingfisher", "arrives": "08:00", "heading": "down"},
    {"name": "Heron", "arrives": "08:20", "heading": "up"},
    {"name": "Otter", "arrives": "09:00", "heading": "down"},
    {"name": "Moorhen", "arrives": "10:30", "heading": "up"},
    {"name": "Teal", "arrives": "11:00", "heading": "up"},
    {"name": "Wren", "arrives": "15:00", "heading": "up"}
  ]
}
```

Build the program with Stet, and give it the plan.

```sh
stet build
tmp/main examples/dry-summit.json
```

It prints this report. Mill Pound runs short in the morning, and three boats never get past Deep Lock.

```text
Boats: 3 finished, 3 stranded
Water used: 1,210.000 m³ in 10 fills
Drawn from the top pound: 360.000 m³
Waits for water: 1,005 minutes, by 4 boats

Passages (minutes)
Boat        Heading  Arrived  Finished  Passage  Moving  Queueing  For water
Kingfisher  down     08:00    09:13          73      61        12          0
Heron       up       08:20    10:19         119      62         5         52
Otter       down     09:00    10:14          74      61        13          0
Moorhen     up       10:30    stranded        -      29         0        421
Teal        up       11:00    stranded        -      29         5        386
Wren        up       15:00    stranded        -      29         5        146

Waits for water
Boat     Pound       Cause                      From   Until  Minutes
Heron    Mill Pound  too low to fill Deep Lock  08:54  09:19       25
Heron    Summit      too low to fill Top Lock   09:38  10:05       27
Moorhen  Mill Pound  too low to fill Deep Lock  10:59  18:00      421
Teal     Mill Pound  too low to fill Deep Lock  11:34  18:00      386
Wren     Mill Pound  too low to fill Deep Lock  15:34  18:00      146

Stranded
Boat     At closing
Moorhen  Mill Pound is too low to fill Deep Lock, by 64.050 m³
Teal     Mill Pound is too low to fill Deep Lock, by 64.050 m³
Wren     Mill Pound is too low to fill Deep Lock, by 64.050 m³

Locks
Lock         Boats  Fills  Fills, no boat  Empties, no boat  Used m³
Top Lock         3      3               2                 0  360.000
Deep Lock        3      2               1                 0  300.000
Bottom Lock      6      5               1                 3  550.000

Pounds (depths in metres)
Pound       Minimum  Start  Lowest    End  Inflow m³  Spilled m³
Summit        1.200  1.250   1.200  1.238    288.000       0.000
Mill Pound    1.200  1.300   1.208  1.295     90.000      34.050
Long Pound    1.200  1.380   1.290  1.290      0.000     110.000

Water balance
                        In m³      Out m³
Stored at opening  14,300.000
Inflow                378.000
Stored at closing              13,983.950
Spilled                           144.050
Passed downstream                 550.000
Total              14,678.000  14,678.000
```

Add `--timeline` to also list every filling and emptying, and each spell of running water down. To read
the plan from standard input, give `-` in place of the file's name.

The exit code is 0 for a report, even with stranded boats, 1 for a mistake in the plan, 2 for a wrong
command line or a file that can't be read, and 3 if the report couldn't be written. If its reader stops
early, as `head` does, the command ends quietly with 141, like other tools.

## Writing a plan

`flight` lists the pounds from top to bottom, each with the lock at its lower end. Below the last lock is
open water. Each boat travels the whole flight, and its `heading` is `up` or `down`. A field with no
default is required. An unknown field is refused, so that a misspelling can't pass for a default.

| Field | Values | Default |
|-|-|-|
| `opens`, `closes`, a boat's `arrives` | 00:00 to 24:00, with `opens` before `closes` | opens 00:00, closes 24:00 |
| `name` | different for each pound, each lock and each boat, and a boat's can't be "(no boat)" | |
| pound: `area_m2` | a whole number, 1 to 100,000,000 | |
| pound: `start_depth_m`, `min_depth_m`, `overflow_depth_m` | 0 to 100, to 3 places, with overflow the highest or equal | |
| pound: `inflow_l_per_s` | 0 to 10,000,000, to 1 place, steady all day | 0 |
| pound: `cruise_minutes` | time to cross it, 0 to 1440 | 0 |
| pound: `bywash` | `true` if its overflow feeds the next pound down | `false` |
| lock: `volume_m3` | one lockful, 0.001 to 1,000,000, to 3 places | |
| lock: `starts` | `empty` or `full` | `empty` |
| lock: `fill_minutes`, `empty_minutes` | 1 to 1440 | 5 |
| lock: `handling_minutes` | added when it carries a boat, 0 to 1440 | 4 |
| lock: `run_l_per_s` | the most that can be run down through it, as for `inflow_l_per_s` | 0 |
| boat: `extra_cruise_minutes` | added to its time to cross each pound, a whole number, 0 to 1440 | 0 |

## How the day runs

Time goes by whole minutes, and water is counted in whole litres. The starting depths are those at
opening. Work goes on until closing, and stops where it is.

### Locks

- A lock takes one boat at a time. The first boat on the side that it's set for goes next. If there's
  none, and a boat waits on the other side, the lock is *turned*: it's filled or emptied with no boat
  inside. A full lock is emptied for a boat below even when it can't then be refilled.
- A fill takes the whole lockful from the pound above as it starts, and waits until that would leave the
  pound at its minimum depth or more. An emptying releases the lockful below as it ends.
- A boat that has been lowered stays in the chamber until the pound below is at its minimum or more,
  counting the lockful just released. Until then the lock is *blocked*, and starts nothing. It may start
  its next job in the minute that the boat leaves.

### Pounds

- No boat enters a pound that's below its minimum depth. A pound may start that low, as after a drought,
  and nothing is drawn from it until it has recovered.
- Water above a pound's overflow level goes down its bywash at once. It enters the next pound, which may
  overflow in turn, or goes downstream from the bottom one. If the pound has no bywash, that water is
  *spilled*, and leaves the flight.

### Boats

- Boats go, and are listed, in order of arrival. The file's order settles a tie, so a boat that's listed
  after a slow one with the same arrival and heading stays behind it.
- A crossing takes the pound's `cruise_minutes` plus the boat's `extra_cruise_minutes`, from when the
  boat enters. Until it has crossed, it isn't at the next lock, so nothing is turned or run for it.
- A boat that catches up a slower one going the same way can't pass. It follows, and they reach the end
  of the pound in the same minute, in their order. That holds in the top pound too, where boats going up
  finish.

Each minute from a boat's arrival counts in one of three ways.

- It's **moving** for its own minutes in each pound, and while a lock raises or lowers it.
- It's **waiting for water** outside a top pound that's too shallow to enter, in or at a blocked lock,
  and on either side of any other empty lock that can't be filled. The wait names the pound that's short.
  At a blocked lock, that's the pound below.
- It's **queueing** for the rest. That includes time before opening, however short the water is, and the
  time that a lock takes to turn. It also includes the minutes lost behind a slower boat, even if the
  next lock is short of water or blocked.

### Running water down

While a boat waits for water, the locks above that pound run some down to it. A lock can run if its
`run_l_per_s` is above 0 and it isn't filling or emptying, even if it's blocked. The bottom lock never
runs. So a lock that boats keep busy all day runs nothing, and no run gets past it. Running doesn't
change whether a lock is full, or keep it from starting a job.

Water is run in each minute, after the locks have started their jobs and the waits are counted, and
before the inflows. Four steps say how much.

1. A pound keeps its minimum depth, and one lockful more while a boat is waiting because it's too low to
   fill its lock.
2. A pound is asked for what the pound below wants, if the lock between them can run.
3. A pound wants water only while a boat's wait names it, or it's asked for some. It wants enough to
   bring it up to what it keeps plus what it's asked for, but never past its overflow level.
4. From the top down, each lock runs the least of a minute's flow, what its pound was asked for, and what
   that pound now has beyond what it keeps. The water may be passed on in the same minute.

Steps 1 and 3 ignore a wait for a fill that the pound couldn't give even at its overflow level. Otherwise
water is run even if it won't be enough, and boats go on waiting meanwhile.

## Reading the report

"Water used" and the Locks table count only fills, and they count every one, so water that descends three
locks counts three times. "Drawn from the top pound" is what the day cost the summit in fills and runs,
and leaves out its bywash. "Water sent down" gives what each pound ran, and what left by its bywash. A
table with no rows is left out.

A boat that isn't through by closing is *stranded*, and is given the first of these reasons that fits.

| The boat | Its reason |
|-|-|
| arrives at closing, or later | "arrives at closing", or "arrives after closing" |
| is short of water at closing | "Summit is too low to fill Top Lock" or "Summit is too shallow to enter", and by how much |
| waited for water until closing | "Summit was too low to fill Top Lock until closing" or "Summit was too shallow to enter until closing" |
| has had its own minutes in a pound, and is following a slower boat | "still crossing Summit, behind Dredger" |
| is anywhere else | "still crossing Summit", "still queueing at Top Lock" or "still in Top Lock" |

A boat that arrived earlier, and reaches a short pound just at closing, is told of that shortage. A
follower is said to be behind whichever boat ahead of it in that pound, going its way, has its own
crossing minutes run out last. If they tie, it's the one furthest ahead.

An amount, as in "by 120.000 m³", is what the pound lacks at closing for one fill, or to be entered. It
isn't what would get every boat through: three boats at one lock may each be short by 120 m³, and need
360 m³ between them. If no amount would do, the reason ends "even at its overflow level".

## What's proved, and what's tested

`stet prove` proves these for every plan that's accepted.

- The water adds up, for each pound and for the flight, and the balance's two totals are equal. No pound
  rises above its overflow level, or falls below its minimum, or below its start if that's lower.
- Fills, emptyings, overflows and runs move just the water that "How the day runs" gives.
- Each lock takes its boats in the order given there, one at a time and for the plan's minutes. It never
  fills or empties with another boat left inside. No boat waits at an idle lock unless that lock is short
  of water or blocked.
- No boat is lost, skips a lock, enters a pound that's too shallow, or is overtaken. A crossing takes the
  plan's minutes, and longer only behind a slower boat.
- Each boat's minutes add up, and its waits for water cover just the right minutes and name the right
  pound. A lock's spells of running cover just the minutes that it ran, and add up to all that it ran.
- Just the stranded boats have a reason, which is the first that fits, with the right pound or slow boat.
- Parsing a plan, simulating the day and composing the report always end, and never panic, whatever the
  text is. That says nothing of input and output, or of how much time or memory they take.

These are only tested, by `stet test --scripts`.

- Examples test that a plan is read correctly, that a wrong one is refused, and the exit codes. Random
  names test which ones are refused.
- What's printed from the proved figures is compared, line by line, with a separate plain model on random
  days. That covers names, counts and sums, a reason's words and amount, how minutes join into one wait
  or spell, each spell's own amount, and the order of boats that arrive together. The example above and
  the plans in cases/ test the layout.
- test/run.sh runs the built program on days of 100 locks and 10,000 boats, and on the largest amounts.
