# lockflight

Simulates a day of boats passing through a flight of canal locks. It reports each boat's passage and
waits, the pound behind each wait for water, the boats left stranded, and where all the water went.

    stet build                                    # writes tmp/main
    tmp/main examples/dry-summit.json             # prints examples/dry-summit.txt
    tmp/main --timeline - < examples/dry-summit.json

`--timeline` also lists every filling and emptying. The exit code is 0 for a report, even with
stranded boats, 1 for a mistake in the plan, 2 for a wrong command line or a file that can't be read,
and 3 if the report couldn't be written.

## The plan

`flight` runs from top to bottom. Each entry is a pound and the lock at its lower end, and below the
last lock is open water. Boats travel the whole flight, `up` or `down`.

```json
{
  "opens": "08:00", "closes": "18:00",
  "flight": [
    {
      "pound": {"name": "Summit", "area_m2": 6000, "start_depth_m": 1.21, "min_depth_m": 1.2,
                "overflow_depth_m": 1.5, "inflow_l_per_s": 8},
      "lock": {"name": "Top Lock", "volume_m3": 120}
    }
  ],
  "boats": [{"name": "Heron", "arrives": "08:20", "heading": "up"}]
}
```

| Field | Values | Default |
|-|-|-|
| `opens`, `closes`, a boat's `arrives` | 00:00 to 24:00 | opens 00:00, closes 24:00 |
| `name` | different for each pound, each lock and each boat | |
| pound: `area_m2` | a whole number, 1 to 100,000,000 | |
| pound: `start_depth_m`, `min_depth_m`, `overflow_depth_m` | 0 to 100, to 3 places, with overflow the highest or equal | |
| pound: `inflow_l_per_s` | 0 to 10,000,000, to 1 place, steady all day | 0 |
| pound: `cruise_minutes` | time to cross it, 0 to 1440 | 0 |
| lock: `volume_m3` | one lockful, 0.001 to 1,000,000, to 3 places | |
| lock: `starts` | `empty` or `full` | `empty` |
| lock: `fill_minutes`, `empty_minutes` | 1 to 1440 | 5 |
| lock: `handling_minutes` | added when it carries a boat, 0 to 1440 | 4 |

## How the day runs

- Time goes by whole minutes from opening to closing, and water is counted in whole litres.
- A lock takes one boat at a time. The first boat on the side that it's set for goes next. If there's
  none, and a boat waits on the other side, the lock is turned with no boat inside.
- A fill takes the whole lockful from the pound above as it starts, and waits until that leaves the
  pound at its minimum depth or more. An emptying releases the lockful below as it ends.
- Water above a pound's overflow level is spilled, and leaves the flight.
- A boat waits outside a pound that's below its minimum depth.
- A boat that isn't through by closing is stranded, and the report says where and why.

"Water used" adds up every fill, so water that descends three locks counts three times. "Drawn from
the top pound" is what the day cost the summit.

## What's proved, and what's tested

Proved, for the simulation of any plan:
- The water that was there or flowed in equals what's stored, spilled or passed downstream.
- No pound falls below its minimum depth, or below its starting depth if that's lower, and none rises
  above its overflow level.
- A fill that's tried goes ahead exactly when it leaves its pound at the minimum or more.
- The simulation ends, and its result has each of the plan's boats exactly once.

Only tested, by examples and by comparing random days with a separate plain model: that a fill is
tried as soon as it's wanted, which pound released water goes to, when water spills, turning and queue
order, the times, which pound a wait names, and the printed report. Reading the plan, and converting
its figures to litres, are tested by examples. Indexes and overflow are checked at run time.
