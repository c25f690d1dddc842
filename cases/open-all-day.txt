Boats: 2 finished, 1 stranded
Water used: 120.000 m³ in 1 fill
Drawn from the top pound: 120.000 m³
Waits for water: 0 minutes, by 0 boats

Passages (minutes)
Boat   Heading  Arrived  Finished  Passage  Moving  Queueing  For water
Heron  up       00:00    00:09           9       9         0          0
Otter  down     23:51    24:00           9       9         0          0
Wren   up       24:00    stranded        -       0         0          0

Stranded
Boat  At closing
Wren  arrives at closing

Locks
Lock      Boats  Fills  Fills, no boat  Empties, no boat  Used m³
Top Lock      2      1               0                 0  120.000

Pounds (depths in metres)
Pound   Minimum  Start  Lowest    End  Inflow m³  Spilled m³
Summit    1.200  1.400   1.380  1.380      0.000       0.000

Water balance
                       In m³     Out m³
Stored at opening  8,400.000
Inflow                 0.000
Stored at closing             8,280.000
Spilled                           0.000
Passed downstream               120.000
Total              8,400.000  8,400.000
