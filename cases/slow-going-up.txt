Boats: 2 finished, 0 stranded
Water used: 400.000 m³ in 4 fills
Drawn from the top pound: 200.000 m³
Waits for water: 0 minutes, by 0 boats

Passages (minutes)
Boat     Heading  Arrived  Finished  Passage  Moving  Queueing  For water
Avon     up       08:00    08:28          28      28         0          0
Collier  up       08:05    08:55          50      36        14          0

Locks
Lock         Boats  Fills  Fills, no boat  Empties, no boat  Used m³
Top Lock         2      2               0                 1  200.000
Bottom Lock      2      2               0                 1  200.000

Pounds (depths in metres)
Pound       Minimum  Start  Lowest    End  Inflow m³  Spilled m³
Summit        1.200  1.400   1.390  1.390      0.000       0.000
Mill Pound    1.200  1.350   1.250  1.300      0.000       0.000

Water balance
                        In m³      Out m³
Stored at opening  30,700.000
Inflow                  0.000
Stored at closing              30,600.000
Spilled                             0.000
Passed downstream                 100.000
Total              30,700.000  30,700.000

Timeline
Start  Lock         Action  Boat       Minutes
08:00  Bottom Lock  fill    Avon             9
08:09  Top Lock     fill    Avon             9
08:09  Bottom Lock  empty   (no boat)        5
08:14  Bottom Lock  fill    Collier          9
08:27  Top Lock     empty   (no boat)        5
08:32  Top Lock     fill    Collier          9
