Boats: 1 finished, 1 stranded
Water used: 200.000 m³ in 2 fills
Drawn from the top pound: 100.000 m³
Waits for water: 0 minutes, by 0 boats

Passages (minutes)
Boat     Heading  Arrived  Finished  Passage  Moving  Queueing  For water
Collier  up       08:00    09:00          60      60         0          0
Dredger  down     08:00    stranded        -      60         0          0

Stranded
Boat     At closing
Dredger  still crossing Summit

Locks
Lock         Boats  Fills  Fills, no boat  Empties, no boat  Used m³
Top Lock         1      1               0                 0  100.000
Bottom Lock      1      1               0                 0  100.000

Pounds (depths in metres)
Pound       Minimum  Start  Lowest    End  Inflow m³  Spilled m³
Summit        1.200  1.400   1.395  1.395      0.000       0.000
Mill Pound    1.200  1.350   1.300  1.300      0.000       0.000

Water balance
                        In m³      Out m³
Stored at opening  30,700.000
Inflow                  0.000
Stored at closing              30,700.000
Spilled                             0.000
Passed downstream                   0.000
Total              30,700.000  30,700.000

Timeline
Start  Lock         Action  Boat     Minutes
08:00  Bottom Lock  fill    Collier        9
08:28  Top Lock     fill    Collier        9
