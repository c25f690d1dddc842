import ./day { simulate_day }
import ./plan { Stage }
import ./samples { boat, plan_of, stage }

// Why a boat that comes to go down at 00:10 is stranded.
fn fate(take top: Stage, closes: Int = 600) -> Text? {
  day = simulate_day(plan_of([top], [boat("Ann", 10, :down)], closes: closes))
  why_stranded(day.voyages[0], day.water.basins)
}

expect cubic_metres(0) == "0.000"
expect cubic_metres(1_234_567_005) == "1,234,567.005"

test "a boat that's stranded for water is told which pound, and how short it is" {
  expect fate(stage("Top", depth: 0.9)) == "Top Pound is too shallow to enter, by 100.000 m³"
  expect fate(stage("Top", volume: 500)) == "Top Pound is too low to fill Top Lock, by 100.000 m³"
  expect fate(stage("Top", inflow: 100, volume: 500.001))
    == "Top Pound is too low to fill Top Lock, even at its overflow level"
}

test "a boat that runs out of time is told where it had got to" {
  top = stage("Top", cruise: 5)
  expect fate(top, closes: 9) == "arrives after closing"
  expect fate(top, closes: 14) == "still crossing Top Pound"
  expect fate(top, closes: 20) == "still queueing at Top Lock"
  expect fate(top, closes: 30) == "still in Top Lock"
  expect fate(top, closes: 31) is none
}

test "a day with no boats has no tables about them" {
  text = report(simulate_day(plan_of([stage("Top")], [])))
  expect text.starts_with("Boats: 0 finished, 0 stranded\nWater used: 0.000 m³ in 0 fills\n")
  expect not text.contains("Boat ")
}
