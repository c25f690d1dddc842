Boats: 0 finished, 2 stranded
Water used: 0.000 m³ in 0 fills
Drawn from the top pound: 0.000 m³
Waits for water: 0 minutes, by 0 boats

Passages (minutes)
Boat     Heading  Arrived  Finished  Passage  Moving  Queueing  For water
Dredger  down     08:00    stranded        -     240         0          0
Swift    down     08:01    stranded        -      10       229          0

Stranded
Boat     At closing
Dredger  still crossing Summit
Swift    still crossing Summit, behind Dredger

Locks
Lock      Boats  Fills  Fills, no boat  Empties, no boat  Used m³
Top Lock      0      0               0                 0    0.000

Pounds (depths in metres)
Pound   Minimum  Start  Lowest    End  Inflow m³  Spilled m³
Summit    1.200  1.400   1.400  1.400      0.000       0.000

Water balance
                       In m³     Out m³
Stored at opening  8,400.000
Inflow                 0.000
Stored at closing             8,400.000
Spilled                           0.000
Passed downstream                 0.000
Total              8,400.000  8,400.000
