Boats: 0 finished, 3 stranded
Water used: 0.000 m³ in 0 fills
Drawn from the top pound: 0.000 m³
Waits for water: 720 minutes, by 3 boats

Passages (minutes)
Boat   Heading  Arrived  Finished  Passage  Moving  Queueing  For water
Heron  up       08:00    stranded        -       0         0        240
Otter  up       08:00    stranded        -       0         0        240
Wren   up       08:00    stranded        -       0         0        240

Waits for water
Boat   Pound   Cause                     From   Until  Minutes
Heron  Summit  too low to fill Top Lock  08:00  12:00      240
Otter  Summit  too low to fill Top Lock  08:00  12:00      240
Wren   Summit  too low to fill Top Lock  08:00  12:00      240

Stranded
Boat   At closing
Heron  Summit was too low to fill Top Lock until closing
Otter  Summit was too low to fill Top Lock until closing
Wren   Summit was too low to fill Top Lock until closing

Locks
Lock      Boats  Fills  Fills, no boat  Empties, no boat  Used m³
Top Lock      0      0               0                 0    0.000

Pounds (depths in metres)
Pound   Minimum  Start  Lowest    End  Inflow m³  Spilled m³
Summit    1.200  1.196   1.196  1.220    144.000       0.000

Water balance
                       In m³     Out m³
Stored at opening  7,176.000
Inflow               144.000
Stored at closing             7,320.000
Spilled                           0.000
Passed downstream                 0.000
Total              7,320.000  7,320.000
