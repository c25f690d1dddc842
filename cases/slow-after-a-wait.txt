Boats: 1 finished, 0 stranded
Water used: 100.000 m³ in 1 fill
Drawn from the top pound: 160.000 m³
Waits for water: 27 minutes, by 1 boat

Passages (minutes)
Boat     Heading  Arrived  Finished  Passage  Moving  Queueing  For water
Dredger  down     08:00    09:22          82      50         5         27

Waits for water
Boat     Pound       Cause                        From   Until  Minutes
Dredger  Mill Pound  too shallow to enter         08:27  08:37       10
Dredger  Mill Pound  too low to fill Bottom Lock  08:51  09:08       17

Locks
Lock         Boats  Fills  Fills, no boat  Empties, no boat  Used m³
Top Lock         1      0               0                 0    0.000
Bottom Lock      1      1               1                 0  100.000

Pounds (depths in metres)
Pound       Minimum  Start  Lowest    End  Inflow m³  Spilled m³
Summit        1.200  1.400   1.392  1.392      0.000       0.000
Mill Pound    1.200  1.120   1.120  1.200      0.000       0.000

Water sent down
Pound   Minutes run   Run m³  Bywash m³
Summit           27  160.000      0.000

Water balance
                        In m³      Out m³
Stored at opening  30,340.000
Inflow                  0.000
Stored at closing              30,240.000
Spilled                             0.000
Passed downstream                 100.000
Total              30,340.000  30,340.000

Timeline
Start  Lock         Action  Boat       Minutes
08:18  Top Lock     empty   Dredger          9
09:08  Bottom Lock  fill    (no boat)        5
09:13  Bottom Lock  empty   Dredger          9

Runs
Start  Lock      Minutes   Run m³
08:27  Top Lock       10   60.000
08:51  Top Lock       17  100.000
