Boats: 3 finished, 3 stranded
Water used: 1,210.000 m³ in 10 fills
Drawn from the top pound: 360.000 m³
Waits for water: 1,005 minutes, by 4 boats

Passages (minutes)
Boat        Heading  Arrived  Finished  Passage  Moving  Queueing  For water
Kingfisher  down     08:00    09:13          73      61        12          0
Heron       up       08:20    10:19         119      62         5         52
Otter       down     09:00    10:14          74      61        13          0
Moorhen     up       10:30    stranded        -      29         0        421
Teal        up       11:00    stranded        -      29         5        386
Wren        up       15:00    stranded        -      29         5        146

Waits for water
Boat     Pound       Cause                      From   Until  Minutes
Heron    Mill Pound  too low to fill Deep Lock  08:54  09:19       25
Heron    Summit      too low to fill Top Lock   09:38  10:05       27
Moorhen  Mill Pound  too low to fill Deep Lock  10:59  18:00      421
Teal     Mill Pound  too low to fill Deep Lock  11:34  18:00      386
Wren     Mill Pound  too low to fill Deep Lock  15:34  18:00      146

Stranded
Boat     At closing
Moorhen  Mill Pound is too low to fill Deep Lock, by 64.050 m³
Teal     Mill Pound is too low to fill Deep Lock, by 64.050 m³
Wren     Mill Pound is too low to fill Deep Lock, by 64.050 m³

Locks
Lock         Boats  Fills  Fills, no boat  Empties, no boat  Used m³
Top Lock         3      3               2                 0  360.000
Deep Lock        3      2               1                 0  300.000
Bottom Lock      6      5               1                 3  550.000

Pounds (depths in metres)
Pound       Minimum  Start  Lowest    End  Inflow m³  Spilled m³
Summit        1.200  1.250   1.200  1.238    288.000       0.000
Mill Pound    1.200  1.300   1.208  1.295     90.000      34.050
Long Pound    1.200  1.380   1.290  1.290      0.000     110.000

Water balance
                        In m³      Out m³
Stored at opening  14,300.000
Inflow                378.000
Stored at closing              13,983.950
Spilled                           144.050
Passed downstream                 550.000
Total              14,678.000  14,678.000
