Boats: 3 finished, 0 stranded
Water used: 360.000 m³ in 3 fills
Drawn from the top pound: 360.000 m³
Waits for water: 0 minutes, by 0 boats

Passages (minutes)
Boat     Heading  Arrived  Finished  Passage  Moving  Queueing  For water
Swift    up       08:00    08:14          14      14         0          0
Dredger  up       08:00    09:08          68      54        14          0
Avon     up       08:00    09:08          68      14        54          0

Locks
Lock      Boats  Fills  Fills, no boat  Empties, no boat  Used m³
Top Lock      3      3               0                 2  360.000

Pounds (depths in metres)
Pound   Minimum  Start  Lowest    End  Inflow m³  Spilled m³
Summit    1.200  1.400   1.340  1.340      0.000       0.000

Water balance
                       In m³     Out m³
Stored at opening  8,400.000
Inflow                 0.000
Stored at closing             8,160.000
Spilled                           0.000
Passed downstream               240.000
Total              8,400.000  8,400.000

Timeline
Start  Lock      Action  Boat       Minutes
08:00  Top Lock  fill    Swift            9
08:09  Top Lock  empty   (no boat)        5
08:14  Top Lock  fill    Dredger          9
08:23  Top Lock  empty   (no boat)        5
08:28  Top Lock  fill    Avon             9
