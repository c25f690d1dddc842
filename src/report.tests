import ./day { simulate_day }
import ./plan { Stage }
import ./samples { boat, plan_of, stage }

expect cubic_metres(0) == "0.000"
expect cubic_metres(1_234_567_005) == "1,234,567.005"

test "a day with no boats has no tables about them" {
  text = report(simulate_day(plan_of([stage("Top")], [])))
  expect text.starts_with("Boats: 0 finished, 0 stranded\nWater used: 0.000 m³ in 0 fills\n")
  expect not text.contains("Boat ")
}

test "each wait names its own pound and cause, even if one follows another at once" {
  // The lower pound gains 6 m³ a minute. It floats Ann after 15, and can fill its lock after 32.
  flight = [stage("Top", starts: :full), stage("Low", depth: 0.81, inflow: 100)]
  expect water_waits(simulate_day(plan_of(flight, [boat("Ann", 0, :down)]))) == """

    Waits for water
    Boat  Pound      Cause                     From   Until  Minutes
    Ann   Low Pound  too shallow to enter      00:10  00:15        5
    Ann   Low Pound  too low to fill Low Lock  00:15  00:32       17

    """
}

test "the timeline names each boat, in whatever order the plan lists them" {
  boats = [boat("Cy", 2, :up), boat("Di", 3, :down), boat("Ann", 0, :up), boat("Bob", 1, :down)]
  expect timeline(simulate_day(plan_of([stage("Top")], boats))) == """

    Timeline
    Start  Lock      Action  Boat  Minutes
    00:00  Top Lock  fill    Ann        10
    00:10  Top Lock  empty   Bob        10
    00:20  Top Lock  fill    Cy         10
    00:30  Top Lock  empty   Di         10

    """
}

// The rest are about stranded boats.

// Why a lone boat that comes to go down is stranded, or none if it finishes.
fn fate(flight: [Stage], arrives: Int = 0, closes: Int = 600) -> Text? {
  day = simulate_day(plan_of(flight, [boat("Ann", arrives, :down)], closes: closes))
  describe_reason(try why_stranded(day, 0, none), day)
}

test "a boat that arrives after closing counts as stranded" {
  day = simulate_day(plan_of([stage("Top")], [boat("Ann", 0, :up), boat("Late", 601, :up)]))
  expect summary(day).starts_with("Boats: 1 finished, 1 stranded\n")
}

test "a boat that's stranded for water is told which pound, and how short it is" {
  expect fate([stage("Top", depth: 0.9)], arrives: 10)
    == "Top Pound is too shallow to enter, by 100.000 m³"
  expect fate([stage("Top", volume: 500)], arrives: 10)
    == "Top Pound is too low to fill Top Lock, by 100.000 m³"
  expect fate([stage("Top", inflow: 100, volume: 500.001)], arrives: 10)
    == "Top Pound is too low to fill Top Lock, even at its overflow level"
}

test "a boat that runs out of time is told where it had got to" {
  flight = [stage("Top", cruise: 5)]
  expect fate(flight, arrives: 10, closes: 9) == "arrives after closing"
  expect fate(flight, arrives: 10, closes: 14) == "still crossing Top Pound"
  expect fate(flight, arrives: 10, closes: 20) == "still queueing at Top Lock"
  expect fate(flight, arrives: 10, closes: 30) == "still in Top Lock"
  expect fate(flight, arrives: 10, closes: 31) is none
}

test "a boat that's stranded lower down is told that pound or lock, and not the top one" {
  top = stage("Top", starts: :full)  // Ann is through it at 00:10.
  flight = [top, stage("Low", cruise: 5)]
  expect fate(flight, closes: 14) == "still crossing Low Pound"
  expect fate(flight, closes: 20) == "still queueing at Low Lock"
  expect fate(flight, closes: 30) == "still in Low Lock"

  // The pound has risen by closing, by the top lock's 100 m³, and the shortfall is what's left.
  expect fate([top, stage("Low", depth: 0.85)], closes: 30)
    == "Low Pound is too shallow to enter, by 50.000 m³"
  expect fate([top, stage("Low", depth: 0.97)], closes: 30)
    == "Low Pound is too low to fill Low Lock, by 30.000 m³"
}

test "a wait that has ended is the reason only if it lasted until closing" {
  // The lower pound gains 6 m³ a minute. It floats Ann after 15, and can fill its lock after 32.
  flight = [stage("Top", starts: :full), stage("Low", depth: 0.81, inflow: 100)]
  expect fate(flight, closes: 31) == "Low Pound is too low to fill Low Lock, by 4.000 m³"
  expect fate(flight, closes: 32) == "Low Pound was too low to fill Low Lock until closing"
  expect fate(flight, closes: 33) == "still queueing at Low Lock"

  // Her wait to enter lasts until closing, but she's then short of water at the next lock.
  expect fate(flight, closes: 15) == "Low Pound is too low to fill Low Lock, by 100.000 m³"
}

test "a boat that's lowered just at closing blocks the lock for the one behind" {
  flight = [stage("Top", starts: :full), stage("Low", depth: 0.85)]
  day = simulate_day(plan_of(flight, [boat("Ann", 0, :down), boat("Bob", 0, :down)], closes: 10))
  expect water_waits(day) == ""
  expect stranded(day) == """

    Stranded
    Boat  At closing
    Ann   Low Pound is too shallow to enter, by 50.000 m³
    Bob   Low Pound is too shallow to enter, by 50.000 m³

    """
}

test "a boat that's behind a slow one at closing is still crossing that pound" {
  boats = [boat("Slow", 0, :up, extra: 1440), boat("Ann", 0, :up)]
  expect stranded(simulate_day(plan_of([stage("Top"), stage("Low")], boats))) == """

    Stranded
    Boat  At closing
    Slow  still crossing Low Pound
    Ann   still crossing Low Pound, behind Slow

    """
}

test "a wait until closing, or an arrival then, comes before the slow boat ahead" {
  // The pound floats them after 5 minutes, and only Slow needs any time to cross it.
  boats = [boat("Slow", 0, :down, extra: 30), boat("Ann", 0, :down), boat("Bob", 5, :down)]
  flight = [stage("Top", depth: 0.97, inflow: 100)]
  expect stranded(simulate_day(plan_of(flight, boats, closes: 5))) == """

    Stranded
    Boat  At closing
    Slow  Top Pound was too shallow to enter until closing
    Ann   Top Pound was too shallow to enter until closing
    Bob   arrives at closing

    """
}
