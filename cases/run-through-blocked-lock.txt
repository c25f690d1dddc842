Boats: 2 finished, 0 stranded
Water used: 400.000 m³ in 4 fills
Drawn from the top pound: 560.000 m³
Waits for water: 54 minutes, by 2 boats

Passages (minutes)
Boat   Heading  Arrived  Finished  Passage  Moving  Queueing  For water
Avon   down     08:00    09:00          60      21        10         29
Brent  down     08:00    09:21          81      21        35         25

Waits for water
Boat   Pound       Cause                        From   Until  Minutes
Avon   Mill Pound  too shallow to enter         08:14  08:32       18
Avon   Mill Pound  too low to fill Bottom Lock  08:35  08:46       11
Brent  Mill Pound  too shallow to enter         08:14  08:32       18
Brent  Mill Pound  too low to fill Bottom Lock  09:00  09:07        7

Locks
Lock         Boats  Fills  Fills, no boat  Empties, no boat  Used m³
Top Lock         2      2               2                 0  200.000
Bottom Lock      2      2               2                 0  200.000

Pounds (depths in metres)
Pound       Minimum  Start  Lowest    End  Inflow m³  Spilled m³
Summit        1.200  1.400   1.372  1.372      0.000       0.000
Mill Pound    1.200  0.900   0.900  1.200      0.000       0.000

Water sent down
Pound   Minutes run   Run m³  Bywash m³
Summit           25  360.000      0.000

Water balance
                        In m³      Out m³
Stored at opening  29,080.000
Inflow                  0.000
Stored at closing              28,880.000
Spilled                             0.000
Passed downstream                 200.000
Total              29,080.000  29,080.000

Timeline
Start  Lock         Action  Boat       Minutes
08:00  Top Lock     fill    (no boat)        5
08:05  Top Lock     empty   Avon             9
08:32  Top Lock     fill    (no boat)        5
08:37  Top Lock     empty   Brent            9
08:46  Bottom Lock  fill    (no boat)        5
08:51  Bottom Lock  empty   Avon             9
09:07  Bottom Lock  fill    (no boat)        5
09:12  Bottom Lock  empty   Brent            9

Runs
Start  Lock      Minutes   Run m³
08:14  Top Lock       18  260.000
09:00  Top Lock        7  100.000
