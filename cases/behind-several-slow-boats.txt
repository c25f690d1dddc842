Boats: 0 finished, 9 stranded
Water used: 240.000 m³ in 2 fills
Drawn from the top pound: 240.000 m³
Waits for water: 0 minutes, by 0 boats

Passages (minutes)
Boat     Heading  Arrived  Finished  Passage  Moving  Queueing  For water
Barge    up       08:00    stranded        -     240         0          0
Coal     down     08:00    stranded        -     240         0          0
Dredger  down     08:10    stranded        -     230         0          0
Crane    down     08:20    stranded        -     220         0          0
Tug      down     08:30    stranded        -     210         0          0
Swift    down     09:00    stranded        -      10       170          0
Heron    up       09:00    stranded        -      19       161          0
Otter    down     11:50    stranded        -      10         0          0
Wren     down     11:51    stranded        -       9         0          0

Stranded
Boat     At closing
Barge    still crossing Summit
Coal     still crossing Summit
Dredger  still crossing Summit
Crane    still crossing Summit
Tug      still crossing Summit
Swift    still crossing Summit, behind Dredger
Heron    still crossing Summit, behind Barge
Otter    still crossing Summit, behind Dredger
Wren     still crossing Summit

Locks
Lock      Boats  Fills  Fills, no boat  Empties, no boat  Used m³
Top Lock      2      2               0                 1  240.000

Pounds (depths in metres)
Pound   Minimum  Start  Lowest    End  Inflow m³  Spilled m³
Summit    1.200  1.400   1.360  1.360      0.000       0.000

Water balance
                       In m³     Out m³
Stored at opening  8,400.000
Inflow                 0.000
Stored at closing             8,280.000
Spilled                           0.000
Passed downstream               120.000
Total              8,400.000  8,400.000

Timeline
Start  Lock      Action  Boat       Minutes
08:00  Top Lock  fill    Barge            9
09:00  Top Lock  empty   (no boat)        5
09:05  Top Lock  fill    Heron            9
