Boats: 1 finished, 1 stranded
Water used: 300.000 m³ in 3 fills
Drawn from the top pound: 200.000 m³
Waits for water: 206 minutes, by 2 boats

Passages (minutes)
Boat   Heading  Arrived  Finished  Passage  Moving  Queueing  For water
Avon   down     08:00    08:45          45      24        10         11
Brent  down     08:00    stranded        -      15        30        195

Waits for water
Boat   Pound       Cause                      From   Until  Minutes
Avon   Mill Pound  too low to fill Mill Lock  08:20  08:31       11
Brent  Mill Pound  too low to fill Mill Lock  08:45  12:00      195

Stranded
Boat   At closing
Brent  Mill Pound is too low to fill Mill Lock, by 100.000 m³

Locks
Lock       Boats  Fills  Fills, no boat  Empties, no boat  Used m³
Top Lock       2      2               2                 0  200.000
Mill Lock      1      1               1                 0  100.000

Pounds (depths in metres)
Pound       Minimum  Start  Lowest    End  Inflow m³  Spilled m³
Summit        1.200  1.400   1.395  1.395      0.000       0.000
Mill Pound    1.200  1.100   1.100  1.200      0.000       0.000

Water balance
                        In m³      Out m³
Stored at opening  57,100.000
Inflow                  0.000
Stored at closing              57,000.000
Spilled                             0.000
Passed downstream                 100.000
Total              57,100.000  57,100.000

Timeline
Start  Lock       Action  Boat       Minutes
08:03  Top Lock   fill    (no boat)        5
08:08  Top Lock   empty   Avon             9
08:17  Top Lock   fill    (no boat)        5
08:22  Top Lock   empty   Brent            9
08:31  Mill Lock  fill    (no boat)        5
08:36  Mill Lock  empty   Avon             9
