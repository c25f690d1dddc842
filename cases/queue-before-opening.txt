Boats: 3 finished, 2 stranded
Water used: 240.000 m³ in 2 fills
Drawn from the top pound: 240.000 m³
Waits for water: 0 minutes, by 0 boats

Passages (minutes)
Boat   Heading  Arrived  Finished  Passage  Moving  Queueing  For water
Avon   down     07:30    08:18          48       9        39          0
Brent  down     07:40    stranded        -       3        47          0
Colne  up       07:50    08:09          19       9        10          0
Dart   up       07:55    08:27          32       9        23          0
Eden   up       08:10    stranded        -       0        20          0

Stranded
Boat   At closing
Brent  still in Top Lock
Eden   still queueing at Top Lock

Locks
Lock      Boats  Fills  Fills, no boat  Empties, no boat  Used m³
Top Lock      4      2               0                 0  240.000

Pounds (depths in metres)
Pound   Minimum  Start  Lowest    End  Inflow m³  Spilled m³
Summit    1.200  1.400   1.360  1.360      0.000       0.000

Water balance
                       In m³     Out m³
Stored at opening  8,400.000
Inflow                 0.000
Stored at closing             8,280.000
Spilled                           0.000
Passed downstream               120.000
Total              8,400.000  8,400.000

Timeline
Start  Lock      Action  Boat   Minutes
08:00  Top Lock  fill    Colne        9
08:09  Top Lock  empty   Avon         9
08:18  Top Lock  fill    Dart         9
08:27  Top Lock  empty   Brent        9
