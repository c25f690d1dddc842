Boats: 0 finished, 1 stranded
Water used: 0.000 m³ in 0 fills
Drawn from the top pound: 0.000 m³
Waits for water: 60 minutes, by 1 boat

Passages (minutes)
Boat  Heading  Arrived  Finished  Passage  Moving  Queueing  For water
Avon  up       08:00    stranded        -       0         0         60

Waits for water
Boat  Pound       Cause                        From   Until  Minutes
Avon  Mill Pound  too low to fill Bottom Lock  08:00  09:00       60

Stranded
Boat  At closing
Avon  Mill Pound is too low to fill Bottom Lock, even at its overflow level

Locks
Lock         Boats  Fills  Fills, no boat  Empties, no boat  Used m³
Top Lock         0      0               0                 0    0.000
Middle Lock      0      0               0                 0    0.000
Bottom Lock      0      0               0                 0    0.000

Pounds (depths in metres)
Pound       Minimum  Start  Lowest    End  Inflow m³  Spilled m³
Summit        1.200  1.400   1.400  1.400      0.000       0.000
Basin         1.200  1.000   1.000  1.000      0.000       0.000
Mill Pound    1.200  1.100   1.100  1.100      0.000       0.000

Water sent down
Pound       Minutes run  Run m³  Bywash m³
Summit                0   0.000      0.000
Basin                 0   0.000      0.000
Mill Pound            0   0.000      0.000

Water balance
                        In m³      Out m³
Stored at opening  29,440.000
Inflow                  0.000
Stored at closing              29,440.000
Spilled                             0.000
Passed downstream                   0.000
Total              29,440.000  29,440.000
