Boats: 0 finished, 2 stranded
Water used: 0.000 m³ in 0 fills
Drawn from the top pound: 0.000 m³
Waits for water: 240 minutes, by 1 boat

Passages (minutes)
Boat   Heading  Arrived  Finished  Passage  Moving  Queueing  For water
Heron  down     08:00    stranded        -       0         0        240
Otter  down     12:00    stranded        -       0         0          0

Waits for water
Boat   Pound   Cause                 From   Until  Minutes
Heron  Summit  too shallow to enter  08:00  12:00      240

Stranded
Boat   At closing
Heron  Summit was too shallow to enter until closing
Otter  arrives at closing

Locks
Lock      Boats  Fills  Fills, no boat  Empties, no boat  Used m³
Top Lock      0      0               0                 0    0.000

Pounds (depths in metres)
Pound   Minimum  Start  Lowest    End  Inflow m³  Spilled m³
Summit    1.200  1.176   1.176  1.200    144.000       0.000

Water balance
                       In m³     Out m³
Stored at opening  7,056.000
Inflow               144.000
Stored at closing             7,200.000
Spilled                           0.000
Passed downstream                 0.000
Total              7,200.000  7,200.000
