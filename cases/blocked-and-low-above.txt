Boats: 2 finished, 0 stranded
Water used: 300.000 m³ in 3 fills
Drawn from the top pound: 100.000 m³
Waits for water: 131 minutes, by 2 boats

Passages (minutes)
Boat   Heading  Arrived  Finished  Passage  Moving  Queueing  For water
Avon   down     08:00    09:28          88      24         5         59
Brent  down     08:00    09:55         115      24        19         72

Waits for water
Boat   Pound       Cause                      From   Until  Minutes
Avon   Mill Pound  too shallow to enter       08:12  08:40       28
Avon   Mill Pound  too low to fill Mill Lock  08:43  09:14       31
Brent  Mill Pound  too shallow to enter       08:12  08:40       28
Brent  Summit      too low to fill Top Lock   08:40  09:24       44

Locks
Lock       Boats  Fills  Fills, no boat  Empties, no boat  Used m³
Top Lock       2      1               1                 0  100.000
Mill Lock      2      2               2                 0  200.000

Pounds (depths in metres)
Pound       Minimum  Start  Lowest    End  Inflow m³  Spilled m³
Summit        1.200  1.200   1.200  1.388    288.000       0.000
Mill Pound    1.200  0.980   0.980  1.400    720.000     300.000

Water balance
                       In m³     Out m³
Stored at opening  2,280.000
Inflow             1,008.000
Stored at closing             2,788.000
Spilled                         300.000
Passed downstream               200.000
Total              3,288.000  3,288.000

Timeline
Start  Lock       Action  Boat       Minutes
08:03  Top Lock   empty   Avon             9
09:14  Mill Lock  fill    (no boat)        5
09:19  Mill Lock  empty   Avon             9
09:24  Top Lock   fill    (no boat)        5
09:29  Top Lock   empty   Brent            9
09:41  Mill Lock  fill    (no boat)        5
09:46  Mill Lock  empty   Brent            9
