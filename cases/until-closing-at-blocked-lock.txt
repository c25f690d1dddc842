Boats: 0 finished, 2 stranded
Water used: 120.000 m³ in 1 fill
Drawn from the top pound: 120.000 m³
Waits for water: 386 minutes, by 2 boats

Passages (minutes)
Boat   Heading  Arrived  Finished  Passage  Moving  Queueing  For water
Heron  down     08:00    stranded        -      19         5        216
Otter  down     09:00    stranded        -      10         0        170

Waits for water
Boat   Pound       Cause                 From   Until  Minutes
Heron  Mill Pound  too shallow to enter  08:24  12:00      216
Otter  Mill Pound  too shallow to enter  09:10  12:00      170

Stranded
Boat   At closing
Heron  Mill Pound was too shallow to enter until closing
Otter  Mill Pound was too shallow to enter until closing

Locks
Lock         Boats  Fills  Fills, no boat  Empties, no boat  Used m³
Top Lock         1      1               1                 0  120.000
Bottom Lock      0      0               0                 0    0.000

Pounds (depths in metres)
Pound       Minimum  Start  Lowest    End  Inflow m³  Spilled m³
Summit        1.200  1.400   1.380  1.380      0.000       0.000
Mill Pound    1.200  1.068   1.068  1.200    144.000       0.000

Water balance
                        In m³      Out m³
Stored at opening  10,536.000
Inflow                144.000
Stored at closing              10,680.000
Spilled                             0.000
Passed downstream                   0.000
Total              10,680.000  10,680.000

Timeline
Start  Lock      Action  Boat       Minutes
08:10  Top Lock  fill    (no boat)        5
08:15  Top Lock  empty   Heron            9
