import ./plan { Stage }
import ./samples { stage }
import ./water { Water }

const quiet = Activity {}
const working = Activity { is_lock_working: true }
const to_enter = Activity { is_entry_awaited: true }
const to_fill = Activity { is_fill_awaited: true }

fn run_on(flight: [Stage], activities: [Activity]) -> List<Int> {
  litres_to_run(Water.new(flight).basins, activities)
}

test "a lock runs the least of its flow, what's asked for and what its pound can spare" {
  low = stage("Low", depth: 0.95)
  expect run_on([stage("Top", run: 100), low], [quiet, to_enter]) == [6_000, 0]
  expect run_on([stage("Top", run: 9000), low], [quiet, to_enter]) == [50_000, 0]
  expect run_on([stage("Top", run: 9000), low], [quiet, to_fill]) == [150_000, 0]
  expect run_on([stage("Top", 1.02, run: 9000), low], [quiet, to_fill]) == [20_000, 0]
  expect run_on([stage("Top", 0.99, run: 9000), low], [quiet, to_fill]) == [0, 0]
}

test "nothing is run with no boat waiting, or past a lock that can't run" {
  (top, low) = (stage("Top", run: 100), stage("Low", depth: 0.95, run: 100))
  expect run_on([top, low], [quiet, quiet]) == [0, 0]
  expect run_on([top, low], [working, to_enter]) == [0, 0]
  expect run_on([top, stage("Mid", 0.9), low], [quiet, quiet, to_enter]) == [0, 0, 0]
  expect run_on([top, stage("Mid", 0.9, run: 1), low], [quiet, working, to_enter]) == [0, 0, 0]
}

test "a pound on the way is brought up to what it keeps before it passes any on" {
  flight = [stage("Top", run: 2000), stage("Mid", 0.99, run: 2000), stage("Low", 0.95)]
  expect run_on(flight, [quiet, quiet, to_enter]) == [60_000, 50_000, 0]
  expect run_on(flight, [quiet, to_fill, to_enter]) == [120_000, 10_000, 0]
}

test "a pound wants no more than it can hold, however much it's asked for" {
  flight = [stage("Top", run: 9000), stage("Mid", 1.3, run: 9000), stage("Low", 0.1)]
  expect run_on(flight, [quiet, quiet, to_enter]) == [200_000, 500_000, 0]
}

test "a wait for a fill that the pound could never give is ignored" {
  top = stage("Top", run: 100)
  expect run_on([top, stage("Low", volume: 500)], [quiet, to_fill]) == [6_000, 0]
  expect run_on([top, stage("Low", 0.9, volume: 500.001)], [quiet, to_fill]) == [0, 0]

  flight = [stage("Top", volume: 500.001, run: 100), stage("Low", 0.9)]
  expect run_on(flight, [to_fill, to_enter]) == [6_000, 0]
}

test "a minute with nothing run ends a spell" {
  var log = RunLog.new()
  for minute, litres in [0, 5, 7, 0, 1] { log.record(minute, litres) }
  expect log.spells
    == [Spell { from: 1, until: 3, litres: 12 }, Spell { from: 4, until: 5, litres: 1 }]
  expect log.minutes() == 3
}
