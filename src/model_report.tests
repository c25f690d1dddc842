// Compares every word and figure of the report and the timeline with what the model says of the
// same day. Spacing is left to the example in main.tests.

import ./day { simulate_day }
import ./model { Leg, Model, ModelBoat, litres, modelled }
import ./random_days { DayKind, random_day }
import ./report { report, timeline }

fn time(minute: Int) -> Text {
  "{minute / 600}{minute / 60 % 10}:{minute % 60 / 10}{minute % 10}"
}

fn thousandths(n: Int) -> Text {
  "{(n / 1000).with_commas()}.{n / 100 % 10}{n / 10 % 10}{n % 10}"
}

fn counted(n: Int, noun: Str) -> Text { n.with_noun(noun, "{noun}s") }

fn table_of(title: Str, headings: Str, rows: [Text]) -> List<Text> {
  if rows.is_empty() { return [] }

  var lines: List<Text> = ["", title, headings]
  lines.extend(rows)
  lines
}

fn summary(model: Model) -> List<Text> {
  finished = model.boats.count(boat => boat.finished is not none)
  stranded = model.boats.count(boat => boat.finished is none)
  used = thousandths(model.stages.sum(stage => stage.used))
  minutes = counted(model.boats.sum(boat => boat.waits.size), "minute")
  [
    "Boats: {finished} finished, {stranded} stranded",
    "Water used: {used} m³ in {counted(model.jobs.count(job => job.is_fill), "fill")}",
    "Drawn from the top pound: {thousandths(model.stages[0].used + model.run_from(0))} m³",
    "Waits for water: {minutes}, by {counted(model.boats.count(b => b.waits.size > 0), "boat")}",
  ]
}

fn passages(model: Model) -> List<Text> {
  rows = model.boats.map(boat => {
    arrived = boat.boat.arrives.minute
    start = "{boat.boat.name} {boat.boat.heading.name} {time(arrived)}"
    end = if boat.finished is some(at) { "{time(at)} {at - arrived}" } else { Text("stranded -") }
    "{start} {end} {boat.moving} {boat.queueing} {boat.waits.size}"
  })

  headings = "Boat Heading Arrived Finished Passage Moving Queueing For water"
  table_of("Passages (minutes)", headings, rows)
}

// The pound that keeps a boat from this leg, and how.
fn blame(model: Model, leg: Leg) -> Text {
  flight = model.plan.flight
  match leg {
    :pound(at) => "{flight[at].pound.name} too shallow to enter"
    :lock(at) => "{flight[at].pound.name} too low to fill {flight[at].lock.name}"
  }
}

fn water_waits(model: Model) -> List<Text> {
  var rows = List<Text>()
  for boat in model.boats {
    for (from, leg) in boat.waits {
      if boat.waits.has((from - 1, leg)) { continue }

      var until = from
      while boat.waits.has((until, leg)) { until += 1 }
      rows.push("{boat.boat.name} {blame(model, leg)} {time(from)} {time(until)} {until - from}")
    }
  }

  table_of("Waits for water", "Boat Pound Cause From Until Minutes", rows)
}

// Why a boat can't begin this leg at closing, if that's for lack of water.
fn lack_for(model: Model, leg: Leg) -> Text? {
  match leg {
    :pound(at) => {
      if model.spare(at) >= 0 { return none }

      pound = model.plan.flight[at].pound
      "{pound.name} is too shallow to enter, by {thousandths(-model.spare(at))} m³"
    }
    :lock(at) => {
      (pound, lock) = (model.plan.flight[at].pound, model.plan.flight[at].lock)
      short = lock.volume_m3.units - model.spare(at)
      if model.stages[at].is_full or short <= 0 { return none }

      room = litres(pound, pound.overflow_depth_m) - model.stages[at].water
      extent = if short > room {
        Text("even at its overflow level")
      } else {
        "by {thousandths(short)} m³"
      }

      "{pound.name} is too low to fill {lock.name}, {extent}"
    }
  }
}

fn too_late(model: Model, boat: ModelBoat) -> Text? {
  (arrives, closes) = (boat.boat.arrives.minute, model.plan.closes.minute)
  if arrives < closes { return none }

  if arrives == closes { "arrives at closing" } else { "arrives after closing" }
}

fn short_at_closing(model: Model, boat: ModelBoat) -> Text? {
  closes = model.plan.closes.minute
  if boat.free_at > closes or boat.is_crossing() { return none }

  blockage = if boat.route[0] is :lock(at) { model.blockage(at, closes) } else { none }
  lack_for(model, blockage else boat.route[0])
}

fn short_until_closing(model: Model, boat: ModelBoat) -> Text? {
  (minute, leg) = try boat.waits.last()
  if minute + 1 < model.plan.closes.minute { return none }

  flight = model.plan.flight
  match leg {
    :pound(at) => "{flight[at].pound.name} was too shallow to enter until closing"
    :lock(at) => "{flight[at].pound.name} was too low to fill {flight[at].lock.name} until closing"
  }
}

fn behind_a_slower_boat(model: Model, boat: ModelBoat) -> Text? {
  some(:pound(at)) = boat.leg else return none
  if not boat.is_crossing() or boat.free_at > model.plan.closes.minute { return none }

  in_pound = model.stages[at].crossing.map(index => model.boats[index])
  same_way = in_pound.filter(other => other.boat.heading == boat.boat.heading)
  position = same_way.find(boat) else panic("it's in the pound")
  leader = same_way[..position].sorted_by(other => -other.free_at)[0]
  "still crossing {model.plan.flight[at].pound.name}, behind {leader.boat.name}"
}

fn whereabouts(model: Model, boat: ModelBoat) -> Text {
  flight = model.plan.flight
  if boat.is_in_queue and boat.route[0] is :lock(at) {
    return "still queueing at {flight[at].lock.name}"
  }

  match boat.leg else panic("it has set out") {
    :pound(at) => "still crossing {flight[at].pound.name}"
    :lock(at) => "still in {flight[at].lock.name}"
  }
}

// There's a function for each row of README.md's table, and the first that fits gives the reason.
fn reason(model: Model, boat: ModelBoat) -> Text {
  too_late(model, boat)
    else short_at_closing(model, boat)
    else short_until_closing(model, boat)
    else behind_a_slower_boat(model, boat)
    else whereabouts(model, boat)
}

fn stranded(model: Model) -> List<Text> {
  boats = model.boats.filter(boat => boat.finished is none)
  table_of("Stranded", "Boat At closing", boats.map(b => "{b.boat.name} {reason(model, b)}"))
}

fn locks(model: Model) -> List<Text> {
  var rows = List<Text>()
  for at, stage in model.stages {
    jobs = model.jobs.filter(job => job.at == at)
    alone = jobs.filter(job => job.boat is none)
    counts = "{jobs.size - alone.size} {jobs.count(job => job.is_fill)}"
    turns = "{alone.count(job => job.is_fill)} {alone.count(job => not job.is_fill)}"
    rows.push("{model.plan.flight[at].lock.name} {counts} {turns} {thousandths(stage.used)}")
  }

  table_of("Locks", "Lock Boats Fills Fills, no boat Empties, no boat Used m³", rows)
}

fn inflow(model: Model, at: Int) -> Int {
  seconds = 60 * (model.plan.closes.minute - model.plan.opens.minute)
  model.plan.flight[at].pound.inflow_l_per_s.units * seconds / 10
}

fn pounds(model: Model) -> List<Text> {
  var rows = List<Text>()
  for at, stage in model.stages {
    pound = model.plan.flight[at].pound
    figures = [
      pound.min_depth_m.units,
      pound.start_depth_m.units,
      stage.lowest / pound.area_m2,
      stage.water / pound.area_m2,
      inflow(model, at),
      stage.spilled,
    ]
    rows.push("{pound.name} {figures.map(n => thousandths(n)).join(" ")}")
  }

  table_of("Pounds (depths in metres)", "Pound Minimum Start Lowest End Inflow m³ Spilled m³", rows)
}

fn sent_down(model: Model) -> List<Text> {
  var rows = List<Text>()
  for at, stage in model.stages {
    (pound, lock) = (model.plan.flight[at].pound, model.plan.flight[at].lock)
    run = "{model.runs.count(run => run.at == at)} {thousandths(model.run_from(at))}"
    if pound.bywash or lock.run_l_per_s > 0 {
      rows.push("{pound.name} {run} {thousandths(stage.bywashed)}")
    }
  }

  table_of("Water sent down", "Pound Minutes run Run m³ Bywash m³", rows)
}

fn balance(model: Model) -> List<Text> {
  var at_start = 0, inflows = 0, at_end = 0
  for at, stage in model.stages {
    (pound, lock) = (model.plan.flight[at].pound, model.plan.flight[at].lock)
    inflows += inflow(model, at)
    at_start += litres(pound, pound.start_depth_m)
      + Int(lock.starts == :full) * lock.volume_m3.units
    at_end += stage.water + Int(stage.is_full) * lock.volume_m3.units
  }

  spilled = model.stages.sum(stage => stage.spilled)
  expect at_start + inflows == at_end + spilled + model.downstream

  total = thousandths(at_start + inflows)
  table_of("Water balance", "In m³ Out m³", [
    "Stored at opening {thousandths(at_start)}",
    "Inflow {thousandths(inflows)}",
    "Stored at closing {thousandths(at_end)}",
    "Spilled {thousandths(spilled)}",
    "Passed downstream {thousandths(model.downstream)}",
    "Total {total} {total}",
  ])
}

fn jobs(model: Model) -> List<Text> {
  table_of("Timeline", "Start Lock Action Boat Minutes", model.jobs.map(job => {
    action = if job.is_fill { "fill" } else { "empty" }
    lock = model.plan.flight[job.at].lock.name
    "{time(job.start)} {lock} {action} {job.boat else "(no boat)"} {job.end - job.start}"
  }))
}

fn runs(model: Model) -> List<Text> {
  ran = Map.of(model.runs, run => ((run.at, run.minute), run.litres))
  var rows = List<Text>()
  for first in model.runs.filter(run => not ran.has((run.at, run.minute - 1))) {
    var minutes = 0, total = 0
    while ran.get((first.at, first.minute + minutes)) is some(amount) {
      minutes += 1
      total += amount
    }

    lock = model.plan.flight[first.at].lock.name
    rows.push("{time(first.minute)} {lock} {minutes} {thousandths(total)}")
  }

  table_of("Runs", "Start Lock Minutes Run m³", rows)
}

fn expect_lines(text: Str, expected: [Text]) {
  lines = text.lines().map(line => line.words().list().join(" "))

  // A line at a time, so that a failure shows just the one that's wrong.
  for at in 0..max(lines.size, expected.size) { expect lines.get(at) == expected.get(at) }
}

test "the report and the timeline say just what the model does" (seed: u64) {
  model = modelled(random_day(each(DayKind.all), seed))
  day = simulate_day(model.plan)
  about_boats = summary(model) + passages(model) + water_waits(model) + stranded(model)
  about_water = locks(model) + pounds(model) + sent_down(model) + balance(model)
  expect_lines(report(day), about_boats + about_water)
  expect_lines(timeline(day), jobs(model) + runs(model))
}
