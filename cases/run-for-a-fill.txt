Boats: 1 finished, 0 stranded
Water used: 200.000 m³ in 2 fills
Drawn from the top pound: 150.000 m³
Waits for water: 3 minutes, by 1 boat

Passages (minutes)
Boat  Heading  Arrived  Finished  Passage  Moving  Queueing  For water
Avon  up       08:00    08:21          21      18         0          3

Waits for water
Boat  Pound       Cause                        From   Until  Minutes
Avon  Mill Pound  too low to fill Bottom Lock  08:00  08:03        3

Locks
Lock         Boats  Fills  Fills, no boat  Empties, no boat  Used m³
Top Lock         1      1               0                 0  100.000
Bottom Lock      1      1               0                 0  100.000

Pounds (depths in metres)
Pound       Minimum  Start  Lowest    End  Inflow m³  Spilled m³
Summit        1.200  1.400   1.392  1.392      0.000       0.000
Mill Pound    1.200  1.250   1.200  1.200      0.000       0.000

Water sent down
Pound   Minutes run  Run m³  Bywash m³
Summit            3  50.000      0.000

Water balance
                        In m³      Out m³
Stored at opening  29,250.000
Inflow                  0.000
Stored at closing              29,250.000
Spilled                             0.000
Passed downstream                   0.000
Total              29,250.000  29,250.000

Timeline
Start  Lock         Action  Boat  Minutes
08:03  Bottom Lock  fill    Avon        9
08:12  Top Lock     fill    Avon        9

Runs
Start  Lock      Minutes  Run m³
08:00  Top Lock        3  50.000
