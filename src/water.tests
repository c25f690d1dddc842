import ./samples { stage }

test "a lockful goes from the pound above to the pound below, and then downstream" {
  var water = Water.new([stage("Top"), stage("Low", depth: 1.2, volume: 60)])
  expect water.try_fill(0)
  expect water.basins.map(basin => basin.in_pound) == [1_300_000, 1_200_000]

  water.empty(0)
  expect water.basins.map(basin => basin.in_pound) == [1_300_000, 1_300_000]

  expect water.try_fill(1)
  water.empty(1)
  expect water.basins.map(basin => basin.in_pound) == [1_300_000, 1_240_000]
  expect water.basins.map(basin => basin.lowest) == [1_300_000, 1_200_000]
  expect water.basins.map(basin => basin.drawn) == [100_000, 60_000]
  expect water.downstream == 60_000
}

test "a fill may take a pound to its minimum, but not a litre below" {
  var exact = Water.new([stage("Top", depth: 1.1)])
  expect exact.try_fill(0)
  expect exact.basins[0].is_navigable()

  var short = Water.new([stage("Top", depth: 1.1, volume: 100.001)])
  expect not short.try_fill(0)
  expect short.basins[0].shortfall() == 1
}

test "what a pound can't hold is spilled" {
  var water = Water.new([stage("Top", depth: 1.499, inflow: 10, starts: :full), stage("Low", 1.45)])
  water.flow_for_a_minute()
  expect (water.basins[0].in_pound, water.basins[0].spilled) == (1_499_600, 0)

  water.flow_for_a_minute()
  expect (water.basins[0].in_pound, water.basins[0].spilled) == (1_500_000, 200)

  water.empty(0)
  expect (water.basins[1].in_pound, water.basins[1].spilled) == (1_500_000, 50_000)
}

test "a bywash feeds the next pound at once, which may overflow in turn" {
  top = stage("Top", depth: 1.5, inflow: 10, starts: :full, bywash: true)
  var water = Water.new([top, stage("Mid", 1.47, bywash: true), stage("Low", 1.45), stage("End")])
  water.empty(0)
  water.flow_for_a_minute()
  expect water.basins.map(basin => basin.in_pound) == [1_500_000, 1_500_000, 1_500_000, 1_400_000]
  expect water.basins.map(basin => basin.bywashed) == [600, 70_600, 0, 0]
  expect water.basins.map(basin => basin.spilled) == [0, 0, 20_600, 0]
  expect water.downstream == 0
}

test "the bottom pound's bywash goes downstream" {
  low = stage("Low", depth: 1.47, inflow: 10, bywash: true)
  var water = Water.new([stage("Top", starts: :full), low])
  water.empty(0)
  water.flow_for_a_minute()
  expect (water.basins[1].spilled, water.downstream) == (0, 70_600)
}

test "water that's run goes to the next pound, and leaves the locks as they were" {
  var water = Water.new([stage("Top", starts: :full), stage("Mid", 1.0), stage("Low", 0.9)])
  water.run_down([30_000, 20_000, 0])
  expect water.basins.map(basin => (basin.in_pound, basin.lowest, basin.is_lock_full))
    == [(1_370_000, 1_370_000, true), (1_010_000, 1_000_000, false), (920_000, 900_000, false)]
  expect water.basins.map(basin => (basin.run, basin.drawn)) == [(30_000, 0), (20_000, 0), (0, 0)]
}
