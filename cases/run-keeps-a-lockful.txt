Boats: 1 finished, 1 stranded
Water used: 250.000 m³ in 2 fills
Drawn from the top pound: 180.000 m³
Waits for water: 48 minutes, by 2 boats

Passages (minutes)
Boat   Heading  Arrived  Finished  Passage  Moving  Queueing  For water
Avon   down     08:00    08:47          47      27        14          6
Brent  up       08:09    stranded        -       9         0         42

Waits for water
Boat   Pound       Cause                        From   Until  Minutes
Avon   Basin       too low to fill Middle Lock  08:09  08:15        6
Brent  Mill Pound  too low to fill Bottom Lock  08:09  08:29       20
Brent  Basin       too low to fill Middle Lock  08:38  09:00       22

Stranded
Boat   At closing
Brent  Basin is too low to fill Middle Lock, by 78.000 m³

Locks
Lock         Boats  Fills  Fills, no boat  Empties, no boat  Used m³
Top Lock         1      0               0                 0    0.000
Middle Lock      1      1               1                 0  150.000
Bottom Lock      2      1               0                 0  100.000

Pounds (depths in metres)
Pound       Minimum  Start  Lowest    End  Inflow m³  Spilled m³
Summit        1.200  1.380   1.200  1.200      0.000       0.000
Basin         1.200  1.150   1.150  1.272      0.000       0.000
Mill Pound    1.200  1.200   1.200  1.258      0.000       0.000

Water sent down
Pound   Minutes run   Run m³  Bywash m³
Summit           10  180.000      0.000
Basin             1    8.000      0.000

Water balance
                       In m³     Out m³
Stored at opening  3,830.000
Inflow                 0.000
Stored at closing             3,730.000
Spilled                           0.000
Passed downstream               100.000
Total              3,830.000  3,830.000

Timeline
Start  Lock         Action  Boat       Minutes
08:00  Top Lock     empty   Avon             9
08:15  Middle Lock  fill    (no boat)        5
08:20  Middle Lock  empty   Avon             9
08:29  Bottom Lock  fill    Brent            9
08:38  Bottom Lock  empty   Avon             9

Runs
Start  Lock         Minutes   Run m³
08:09  Top Lock           6  108.000
08:14  Middle Lock        1    8.000
08:38  Top Lock           4   72.000
