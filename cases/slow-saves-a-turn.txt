Boats: 2 finished, 0 stranded
Water used: 200.000 m³ in 2 fills
Drawn from the top pound: 100.000 m³
Waits for water: 0 minutes, by 0 boats

Passages (minutes)
Boat     Heading  Arrived  Finished  Passage  Moving  Queueing  For water
Collier  down     08:00    09:04          64      64         0          0
Avon     up       08:00    08:34          34      34         0          0

Locks
Lock         Boats  Fills  Fills, no boat  Empties, no boat  Used m³
Top Lock         2      1               0                 0  100.000
Bottom Lock      2      1               0                 0  100.000

Pounds (depths in metres)
Pound       Minimum  Start  Lowest    End  Inflow m³  Spilled m³
Summit        1.200  1.400   1.395  1.395      0.000       0.000
Mill Pound    1.200  1.350   1.300  1.350      0.000       0.000

Water balance
                        In m³      Out m³
Stored at opening  30,700.000
Inflow                  0.000
Stored at closing              30,600.000
Spilled                             0.000
Passed downstream                 100.000
Total              30,700.000  30,700.000

Timeline
Start  Lock         Action  Boat     Minutes
08:00  Bottom Lock  fill    Avon           9
08:15  Top Lock     fill    Avon           9
08:25  Top Lock     empty   Collier        9
08:55  Bottom Lock  empty   Collier        9
