Boats: 3 finished, 0 stranded
Water used: 600.000 m³ in 6 fills
Drawn from the top pound: 300.000 m³
Waits for water: 69 minutes, by 3 boats

Passages (minutes)
Boat   Heading  Arrived  Finished  Passage  Moving  Queueing  For water
Avon   down     08:00    09:08          68      24        10         34
Brent  down     08:00    09:22          82      24        35         23
Colne  down     08:25    09:36          71      24        35         12

Waits for water
Boat   Pound       Cause                      From   Until  Minutes
Avon   Mill Pound  too shallow to enter       08:17  08:40       23
Avon   Mill Pound  too low to fill Mill Lock  08:43  08:54       11
Brent  Mill Pound  too shallow to enter       08:17  08:40       23
Colne  Mill Pound  too shallow to enter       08:28  08:40       12

Locks
Lock       Boats  Fills  Fills, no boat  Empties, no boat  Used m³
Top Lock       3      3               3                 0  300.000
Mill Lock      3      3               3                 0  300.000

Pounds (depths in metres)
Pound       Minimum  Start  Lowest    End  Inflow m³  Spilled m³
Summit        1.200  1.400   1.392  1.392      0.000       0.000
Mill Pound    1.200  0.980   0.980  1.400    720.000     300.000

Water balance
                        In m³      Out m³
Stored at opening  56,980.000
Inflow                720.000
Stored at closing              57,100.000
Spilled                           300.000
Passed downstream                 300.000
Total              57,700.000  57,700.000

Timeline
Start  Lock       Action  Boat       Minutes
08:03  Top Lock   fill    (no boat)        5
08:08  Top Lock   empty   Avon             9
08:40  Top Lock   fill    (no boat)        5
08:45  Top Lock   empty   Brent            9
08:54  Top Lock   fill    (no boat)        5
08:54  Mill Lock  fill    (no boat)        5
08:59  Top Lock   empty   Colne            9
08:59  Mill Lock  empty   Avon             9
09:08  Mill Lock  fill    (no boat)        5
09:13  Mill Lock  empty   Brent            9
09:22  Mill Lock  fill    (no boat)        5
09:27  Mill Lock  empty   Colne            9
