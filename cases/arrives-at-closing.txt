Boats: 0 finished, 4 stranded
Water used: 0.000 m³ in 0 fills
Drawn from the top pound: 0.000 m³
Waits for water: 241 minutes, by 2 boats

Passages (minutes)
Boat   Heading  Arrived  Finished  Passage  Moving  Queueing  For water
Heron  up       08:00    stranded        -       0         0        240
Otter  up       11:59    stranded        -       0         0          1
Wren   up       12:00    stranded        -       0         0          0
Swift  up       12:01    stranded        -       0         0          0

Waits for water
Boat   Pound   Cause                     From   Until  Minutes
Heron  Summit  too low to fill Top Lock  08:00  12:00      240
Otter  Summit  too low to fill Top Lock  11:59  12:00        1

Stranded
Boat   At closing
Heron  Summit is too low to fill Top Lock, by 120.000 m³
Otter  Summit is too low to fill Top Lock, by 120.000 m³
Wren   arrives at closing
Swift  arrives after closing

Locks
Lock      Boats  Fills  Fills, no boat  Empties, no boat  Used m³
Top Lock      0      0               0                 0    0.000

Pounds (depths in metres)
Pound   Minimum  Start  Lowest    End  Inflow m³  Spilled m³
Summit    1.200  1.200   1.200  1.200      0.000       0.000

Water balance
                       In m³     Out m³
Stored at opening  7,200.000
Inflow                 0.000
Stored at closing             7,200.000
Spilled                           0.000
Passed downstream                 0.000
Total              7,200.000  7,200.000
