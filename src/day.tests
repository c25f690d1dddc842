import ./samples { boat, plan_of, stage }
import ./voyage { Delay, Need, Shortage }

// Each operation as its start, its lock, what it did and for whom.
fn Day.story(self) -> List<Text> {
  @operations.map(operation => {
    who = if operation.boat is some(index) { @voyages[index].boat.name } else { "nobody" }
    "{operation.from} lock {operation.at} {operation.action.name} {who}"
  })
}

test "a boat going down has each empty lock filled before it enters" {
  day = simulate_day(plan_of([stage("Top"), stage("Low", cruise: 3)], [boat("Ann", 5, :down)]))
  expect day.story() == [
    "5 lock 0 fill nobody",
    "11 lock 0 empty Ann",
    "24 lock 1 fill nobody",
    "30 lock 1 empty Ann",
  ]
  expect day.voyages[0].place == :finished(40)
  expect day.water.downstream == 100_000
}

test "a boat going up has a full lock emptied before it enters" {
  flight = [stage("Top", starts: :full, cruise: 2), stage("Low", cruise: 3)]
  day = simulate_day(plan_of(flight, [boat("Ann", 0, :up)]))
  expect day.story() == ["0 lock 1 fill Ann", "13 lock 0 empty nobody", "19 lock 0 fill Ann"]
  expect day.voyages[0].place == :finished(31)
}

test "the boat that the lock is set for goes first, and then the sides take turns" {
  boats = [boat("D2", 1, :down), boat("D1", 0, :down), boat("U1", 0, :up), boat("U2", 0, :up)]
  expect simulate_day(plan_of([stage("Top")], boats)).story()
    == ["0 lock 0 fill U1", "10 lock 0 empty D1", "20 lock 0 fill U2", "30 lock 0 empty D2"]
}

test "a fill starts in the first minute that there's enough water" {
  // It's 60 m³ short, and gets 6 m³ a minute.
  day = simulate_day(plan_of([stage("Top", depth: 1.04, inflow: 100)], [boat("Ann", 0, :up)]))
  expect day.story() == ["10 lock 0 fill Ann"]
  expect day.water.basins[0].lowest == 1_000_000
}

test "a boat stays out of a pound until it's deep enough" {
  flight = [stage("Top", depth: 0.97, inflow: 100, starts: :full)]
  expect simulate_day(plan_of(flight, [boat("Ann", 0, :down)])).story() == ["5 lock 0 empty Ann"]
}

test "a boat has finished if it's through by closing time" {
  boats = [boat("Ann", 0, :up)]
  expect simulate_day(plan_of([stage("Top")], boats, closes: 10)).voyages[0].place == :finished(10)
  expect simulate_day(plan_of([stage("Top")], boats, closes: 9)).voyages[0].place == :in_lock(0, 10)
}

fn delay(at: Size, need: Need, from: Int, until: Int) -> Delay {
  Delay { shortage: Shortage { at, need }, from, until }
}

test "a wait for water names the pound, for every boat at its lock" {
  flight = [stage("Top"), stage("Low", depth: 1.04, inflow: 100)]
  day = simulate_day(plan_of(flight, [boat("Ann", 0, :up), boat("Bob", 4, :up)]))
  [ann, bob] = day.voyages else panic("there are two boats")
  expect ann.delays == [delay(1, :fill, 0, 10)]
  expect (ann.moving, ann.queueing, ann.place) == (20, 0, :finished(30))

  // Bob queues while Ann passes and the lock is turned, and the pound is then still 4 m³ short.
  // The top lock, which Ann left full, has to be turned for him too.
  expect bob.delays == [delay(1, :fill, 4, 10), delay(1, :fill, 26, 27)]
  expect (bob.moving, bob.queueing, bob.place) == (20, 22, :finished(53))
}

test "a boat that never gets water waits out the day" {
  day = simulate_day(
    plan_of([stage("Top", depth: 0.9)], [boat("Ann", 0, :down), boat("Bob", 5, :up)])
  )
  expect day.voyages.map(voyage => voyage.delays)
    == [[delay(0, :entry, 0, 600)], [delay(0, :fill, 5, 600)]]
  expect day.operations.is_empty()
}

test "an early boat queues until opening, and a late one never starts" {
  boats = [boat("Early", 30, :up), boat("Late", 601, :up)]
  day = simulate_day(plan_of([stage("Top")], boats, opens: 60))
  expect day.voyages.map(voyage => voyage.queueing) == [30, 0]
  expect day.voyages.map(voyage => voyage.place) == [:finished(70), :expected]
}

test "water is run for a waiting boat until it has enough" {
  // It's 50 m³ short, and gets 18 m³ a minute.
  flight = [stage("Top", run: 300), stage("Low", depth: 1.05)]
  day = simulate_day(plan_of(flight, [boat("Ann", 0, :up)]))
  expect day.voyages[0].delays == [delay(1, :fill, 0, 3)]
  expect day.water.basins.map(basin => basin.run) == [50_000, 0]
}

test "water is run before the inflows, so it takes no account of them" {
  flight = [stage("Top", run: 9000), stage("Low", depth: 1.05, inflow: 100)]
  day = simulate_day(plan_of(flight, [boat("Ann", 0, :up)], closes: 1))
  expect (day.water.basins[0].run, day.water.basins[1].in_pound) == (50_000, 1_106_000)
}

// Each boat's minutes of moving, of queueing and of waiting for water.
fn Day.times(self) -> List<(Int, Int, Int)> {
  @voyages.map(voyage => (voyage.moving, voyage.queueing, voyage.minutes_delayed()))
}

test "a boat that catches up a slow one follows it, and the lock isn't turned until they come" {
  boats = [boat("Slow", 0, :down, extra: 20), boat("Ann", 1, :down)]
  day = simulate_day(plan_of([stage("Top", cruise: 5)], boats))
  expect day.story() == [
    "25 lock 0 fill nobody",
    "31 lock 0 empty Slow",
    "41 lock 0 fill nobody",
    "47 lock 0 empty Ann",
  ]
  expect day.times() == [(35, 6, 0), (15, 41, 0)]
}

test "boats that follow a slow one over the top pound finish with it" {
  boats = [boat("Slow", 0, :up, extra: 60), boat("Ann", 0, :up), boat("Bob", 0, :up, extra: 5)]
  day = simulate_day(plan_of([stage("Top")], boats))
  expect day.voyages.all(voyage => voyage.place == :finished(70))
  expect day.times() == [(70, 0, 0), (10, 60, 0), (15, 55, 0)]
}

test "of two boats that arrive together, the one that's listed first leads" {
  (slow, ann) = (boat("Slow", 0, :down, extra: 30), boat("Ann", 0, :down))
  flight = [stage("Top", starts: :full)]
  expect simulate_day(plan_of(flight, [slow, ann])).story()[0] == "30 lock 0 empty Slow"
  expect simulate_day(plan_of(flight, [ann, slow])).story()[0] == "0 lock 0 empty Ann"
}

test "a boat doesn't wait for water, or have any run, while it follows a slow one" {
  // Ann could have crossed by 26, but Slow takes until 50. The middle pound is 50 m³ short.
  boats = [boat("Slow", 0, :up, extra: 40), boat("Ann", 0, :up)]
  flight = [stage("Top", run: 300), stage("Mid", depth: 1.05), stage("Low")]
  day = simulate_day(plan_of(flight, boats, closes: 51))
  expect day.voyages.all(voyage => voyage.delays == [delay(1, :fill, 50, 51)])
  expect day.water.basins[0].run == 18_000
}
