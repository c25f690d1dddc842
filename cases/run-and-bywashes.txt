Boats: 2 finished, 1 stranded
Water used: 540.000 m³ in 5 fills
Drawn from the top pound: 275.000 m³
Waits for water: 161 minutes, by 2 boats

Passages (minutes)
Boat   Heading  Arrived  Finished  Passage  Moving  Queueing  For water
Avon   down     08:00    08:37          37      27        10          0
Brent  up       08:30    09:36          66      27         7         32
Colne  up       08:30    stranded        -       0        21        129

Waits for water
Boat   Pound       Cause                        From   Until  Minutes
Brent  Mill Pound  too low to fill Bottom Lock  08:37  08:53       16
Brent  Basin       too low to fill Middle Lock  09:02  09:18       16
Colne  Mill Pound  too low to fill Bottom Lock  08:37  08:53       16
Colne  Mill Pound  too low to fill Bottom Lock  09:07  11:00      113

Stranded
Boat   At closing
Colne  Mill Pound is too low to fill Bottom Lock, by 7.900 m³

Locks
Lock         Boats  Fills  Fills, no boat  Empties, no boat  Used m³
Top Lock         2      1               0                 0  200.000
Middle Lock      2      2               1                 0  120.000
Bottom Lock      2      2               1                 1  220.000

Pounds (depths in metres)
Pound       Minimum  Start  Lowest    End  Inflow m³  Spilled m³
Summit        1.200  1.400   1.386  1.386      0.000       0.000
Basin         1.200  1.380   1.200  1.200      0.000       0.000
Mill Pound    1.200  1.350   1.200  1.370     54.000       0.000

Water sent down
Pound       Minutes run   Run m³  Bywash m³
Summit              100   75.000      0.000
Basin               101  155.000    180.000
Mill Pound            0    0.000    216.900

Water balance
                        In m³      Out m³
Stored at opening  30,390.000
Inflow                 54.000
Stored at closing              30,007.100
Spilled                             0.000
Passed downstream                 436.900
Total              30,444.000  30,444.000

Timeline
Start  Lock         Action  Boat       Minutes
08:00  Top Lock     empty   Avon             9
08:09  Middle Lock  fill    (no boat)        5
08:14  Middle Lock  empty   Avon             9
08:23  Bottom Lock  fill    (no boat)        5
08:28  Bottom Lock  empty   Avon             9
08:53  Bottom Lock  fill    Brent            9
09:02  Bottom Lock  empty   (no boat)        5
09:18  Middle Lock  fill    Brent            9
09:27  Top Lock     fill    Brent            9

Runs
Start  Lock         Minutes  Run m³
08:37  Middle Lock       16  91.300
09:02  Top Lock          16  12.000
09:17  Middle Lock        1   0.700
09:36  Top Lock          84  63.000
09:36  Middle Lock       84  63.000
