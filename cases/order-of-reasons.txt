Boats: 0 finished, 3 stranded
Water used: 0.000 m³ in 0 fills
Drawn from the top pound: 0.000 m³
Waits for water: 18 minutes, by 2 boats

Passages (minutes)
Boat     Heading  Arrived  Finished  Passage  Moving  Queueing  For water
Dredger  down     08:00    stranded        -       0         0         10
Swift    down     08:02    stranded        -       0         0          8
Wren     down     08:10    stranded        -       0         0          0

Waits for water
Boat     Pound   Cause                 From   Until  Minutes
Dredger  Summit  too shallow to enter  08:00  08:10       10
Swift    Summit  too shallow to enter  08:02  08:10        8

Stranded
Boat     At closing
Dredger  Summit was too shallow to enter until closing
Swift    Summit was too shallow to enter until closing
Wren     arrives at closing

Locks
Lock      Boats  Fills  Fills, no boat  Empties, no boat  Used m³
Top Lock      0      0               0                 0    0.000

Pounds (depths in metres)
Pound   Minimum  Start  Lowest    End  Inflow m³  Spilled m³
Summit    1.200  1.190   1.190  1.200     60.000       0.000

Water balance
                       In m³     Out m³
Stored at opening  7,140.000
Inflow                60.000
Stored at closing             7,200.000
Spilled                           0.000
Passed downstream                 0.000
Total              7,200.000  7,200.000
