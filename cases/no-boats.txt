Boats: 0 finished, 0 stranded
Water used: 0.000 m³ in 0 fills
Drawn from the top pound: 0.000 m³
Waits for water: 0 minutes, by 0 boats

Locks
Lock       Boats  Fills  Fills, no boat  Empties, no boat  Used m³
Top Lock       0      0               0                 0    0.000
Mill Lock      0      0               0                 0    0.000

Pounds (depths in metres)
Pound       Minimum  Start  Lowest    End  Inflow m³  Spilled m³
Summit        1.200  1.490   1.490  1.500     90.000      30.000
Mill Pound    1.200  1.300   1.300  1.309      6.480       0.000

Water balance
                        In m³      Out m³
Stored at opening   9,970.000
Inflow                 96.480
Stored at closing              10,036.480
Spilled                            30.000
Passed downstream                   0.000
Total              10,066.480  10,066.480
