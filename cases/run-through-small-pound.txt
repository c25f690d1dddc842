Boats: 2 finished, 0 stranded
Water used: 300.000 m³ in 4 fills
Drawn from the top pound: 260.000 m³
Waits for water: 26 minutes, by 1 boat

Passages (minutes)
Boat   Heading  Arrived  Finished  Passage  Moving  Queueing  For water
Avon   up       08:00    09:13          73      47         0         26
Brent  down     08:02    09:02          60      47        13          0

Waits for water
Boat  Pound       Cause                        From   Until  Minutes
Avon  Mill Pound  too low to fill Bottom Lock  08:00  08:25       25
Avon  Basin       too low to fill Middle Lock  08:34  08:35        1

Locks
Lock         Boats  Fills  Fills, no boat  Empties, no boat  Used m³
Top Lock         2      2               1                 0  120.000
Middle Lock      2      1               0                 0   30.000
Bottom Lock      2      1               0                 0  150.000

Pounds (depths in metres)
Pound       Minimum  Start  Lowest    End  Inflow m³  Spilled m³
Summit        1.200  1.400   1.387  1.387      0.000       0.000
Basin         1.200  1.200   1.200  1.200      0.000      20.000
Mill Pound    1.200  1.200   1.200  1.230      0.000       0.000

Water sent down
Pound   Minutes run   Run m³  Bywash m³
Summit            8  140.000      0.000
Basin            14  150.000      0.000

Water balance
                        In m³      Out m³
Stored at opening  29,440.000
Inflow                  0.000
Stored at closing              29,270.000
Spilled                            20.000
Passed downstream                 150.000
Total              29,440.000  29,440.000

Timeline
Start  Lock         Action  Boat       Minutes
08:02  Top Lock     fill    (no boat)        5
08:07  Top Lock     empty   Brent            9
08:25  Bottom Lock  fill    Avon             9
08:35  Middle Lock  fill    Avon             9
08:44  Middle Lock  empty   Brent            9
08:53  Bottom Lock  empty   Brent            9
09:04  Top Lock     fill    Avon             9

Runs
Start  Lock         Minutes  Run m³
08:00  Top Lock           2  52.000
08:00  Middle Lock        5  52.000
08:16  Middle Lock        9  98.000
08:17  Top Lock           5  58.000
08:34  Top Lock           1  30.000
