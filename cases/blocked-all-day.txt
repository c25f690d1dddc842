Boats: 0 finished, 3 stranded
Water used: 100.000 m³ in 1 fill
Drawn from the top pound: 100.000 m³
Waits for water: 669 minutes, by 3 boats

Passages (minutes)
Boat   Heading  Arrived  Finished  Passage  Moving  Queueing  For water
Avon   down     08:00    stranded        -      12         5        223
Brent  down     08:00    stranded        -       3        14        223
Colne  down     08:00    stranded        -       3        14        223

Waits for water
Boat   Pound       Cause                 From   Until  Minutes
Avon   Mill Pound  too shallow to enter  08:17  12:00      223
Brent  Mill Pound  too shallow to enter  08:17  12:00      223
Colne  Mill Pound  too shallow to enter  08:17  12:00      223

Stranded
Boat   At closing
Avon   Mill Pound is too shallow to enter, by 260.000 m³
Brent  Mill Pound is too shallow to enter, by 260.000 m³
Colne  Mill Pound is too shallow to enter, by 260.000 m³

Locks
Lock       Boats  Fills  Fills, no boat  Empties, no boat  Used m³
Top Lock       1      1               1                 0  100.000
Mill Lock      0      0               0                 0    0.000

Pounds (depths in metres)
Pound       Minimum  Start  Lowest    End  Inflow m³  Spilled m³
Summit        1.200  1.400   1.397  1.397      0.000       0.000
Mill Pound    1.200  0.900   0.900  0.983      0.000       0.000

Water balance
                        In m³      Out m³
Stored at opening  57,080.000
Inflow                  0.000
Stored at closing              57,080.000
Spilled                             0.000
Passed downstream                   0.000
Total              57,080.000  57,080.000

Timeline
Start  Lock      Action  Boat       Minutes
08:03  Top Lock  fill    (no boat)        5
08:08  Top Lock  empty   Avon             9
