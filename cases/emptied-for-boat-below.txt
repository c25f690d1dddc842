Boats: 0 finished, 2 stranded
Water used: 0.000 m³ in 0 fills
Drawn from the top pound: 0.000 m³
Waits for water: 110 minutes, by 2 boats

Passages (minutes)
Boat  Heading  Arrived  Finished  Passage  Moving  Queueing  For water
Dart  up       08:00    stranded        -       0         5         55
Avon  down     08:01    stranded        -       3         1         55

Waits for water
Boat  Pound   Cause                     From   Until  Minutes
Dart  Summit  too low to fill Top Lock  08:05  09:00       55
Avon  Summit  too low to fill Top Lock  08:05  09:00       55

Stranded
Boat  At closing
Dart  Summit is too low to fill Top Lock, by 50.000 m³
Avon  Summit is too low to fill Top Lock, by 50.000 m³

Locks
Lock      Boats  Fills  Fills, no boat  Empties, no boat  Used m³
Top Lock      0      0               0                 1    0.000

Pounds (depths in metres)
Pound   Minimum  Start  Lowest    End  Inflow m³  Spilled m³
Summit    1.200  1.250   1.250  1.250      0.000       0.000

Water balance
                       In m³     Out m³
Stored at opening  1,350.000
Inflow                 0.000
Stored at closing             1,250.000
Spilled                           0.000
Passed downstream               100.000
Total              1,350.000  1,350.000

Timeline
Start  Lock      Action  Boat       Minutes
08:00  Top Lock  empty   (no boat)        5
