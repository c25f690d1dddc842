Boats: 0 finished, 4 stranded
Water used: 300.000 m³ in 3 fills
Drawn from the top pound: 100.000 m³
Waits for water: 828 minutes, by 4 boats

Passages (minutes)
Boat   Heading  Arrived  Finished  Passage  Moving  Queueing  For water
Avon   down     08:00    stranded        -      12         5        223
Brent  down     08:00    stranded        -       3        14        223
Dart   up       08:30    stranded        -      12         0        198
Eden   up       08:30    stranded        -      12        14        184

Waits for water
Boat   Pound       Cause                      From   Until  Minutes
Avon   Mill Pound  too shallow to enter       08:17  12:00      223
Brent  Mill Pound  too shallow to enter       08:17  12:00      223
Dart   Mill Pound  too low to fill Mill Lock  08:42  12:00      198
Eden   Mill Pound  too low to fill Mill Lock  08:56  12:00      184

Stranded
Boat   At closing
Avon   Mill Pound is too shallow to enter, by 260.000 m³
Brent  Mill Pound is too shallow to enter, by 260.000 m³
Dart   Mill Pound is too low to fill Mill Lock, by 360.000 m³
Eden   Mill Pound is too low to fill Mill Lock, by 360.000 m³

Locks
Lock         Boats  Fills  Fills, no boat  Empties, no boat  Used m³
Top Lock         1      1               1                 0  100.000
Mill Lock        0      0               0                 0    0.000
Bottom Lock      2      2               0                 1  200.000

Pounds (depths in metres)
Pound       Minimum  Start  Lowest    End  Inflow m³  Spilled m³
Summit        1.200  1.400   1.397  1.397      0.000       0.000
Mill Pound    1.200  0.900   0.900  0.983      0.000       0.000
Long Pound    1.200  1.400   1.350  1.350      0.000       0.000

Water balance
                        In m³      Out m³
Stored at opening  62,680.000
Inflow                  0.000
Stored at closing              62,580.000
Spilled                             0.000
Passed downstream                 100.000
Total              62,680.000  62,680.000

Timeline
Start  Lock         Action  Boat       Minutes
08:03  Top Lock     fill    (no boat)        5
08:08  Top Lock     empty   Avon             9
08:30  Bottom Lock  fill    Dart             9
08:39  Bottom Lock  empty   (no boat)        5
08:44  Bottom Lock  fill    Eden             9
