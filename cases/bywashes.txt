Boats: 1 finished, 0 stranded
Water used: 300.000 m³ in 3 fills
Drawn from the top pound: 100.000 m³
Waits for water: 20 minutes, by 1 boat

Passages (minutes)
Boat  Heading  Arrived  Finished  Passage  Moving  Queueing  For water
Avon  up       08:00    08:47          47      27         0         20

Waits for water
Boat  Pound       Cause                        From   Until  Minutes
Avon  Mill Pound  too low to fill Bottom Lock  08:00  08:20       20

Locks
Lock         Boats  Fills  Fills, no boat  Empties, no boat  Used m³
Top Lock         1      1               0                 0  100.000
Middle Lock      1      1               0                 0  100.000
Bottom Lock      1      1               0                 0  100.000

Pounds (depths in metres)
Pound       Minimum  Start  Lowest    End  Inflow m³  Spilled m³
Summit        1.200  1.400   1.380  1.400    360.000       0.000
Basin         1.200  1.370   1.300  1.400      0.000       0.000
Mill Pound    1.200  1.270   1.200  1.300      0.000       0.000

Water sent down
Pound   Minutes run  Run m³  Bywash m³
Summit            0   0.000    260.000
Basin             0   0.000    130.000

Water balance
                        In m³      Out m³
Stored at opening   9,640.000
Inflow                360.000
Stored at closing              10,000.000
Spilled                             0.000
Passed downstream                   0.000
Total              10,000.000  10,000.000
