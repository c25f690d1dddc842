// Compares whole days with a plain model, which is written from the README's rules and shares no
// code with the program. It gives each boat a route, and each lock two real queues.

import random
import ./clock { ClockTime }
import ./day { simulate_day }
import ./plan { Boat, Lock, Plan, Pound, Stage, Tenths, Thousandths }

pub type Leg = pound(Int) | lock(Int)

pub data ModelBoat {
  boat: Boat,
  route: List<Leg>,  // What it hasn't begun yet.
  leg: Leg? = none,  // The last one that it began.
  free_at: Int,      // When it arrives, or ends the leg that it's on.
  is_in_queue: Bool = false,
  finished: Int? = none,
  moving: Int = 0,
  queueing: Int = 0,
  waits: List<(Int, Leg)> = [],  // Each minute spent waiting for water, and the leg that lacked it.
}

pub fn ModelBoat.is_crossing(self) -> Bool {
  @leg is some(:pound(_)) and not @is_in_queue and @finished is none
}

pub data ModelStage {
  water: Int,
  lowest: Int,
  is_full: Bool,
  spilled: Int = 0,
  bywashed: Int = 0,
  used: Int = 0,
  free_at: Int = 0,
  is_emptying: Bool = false,
  above: List<Int> = [],
  below: List<Int> = [],
  crossing: List<Int> = [],  // The boats in the pound, in the order that they entered it.
}

pub data ModelJob { start: Int, end: Int, at: Int, is_fill: Bool, boat: Text? }

pub data ModelRun { minute: Int, at: Int, litres: Int }

pub data Model {
  plan: Plan,
  stages: List<ModelStage>,
  boats: List<ModelBoat>,
  jobs: List<ModelJob> = [],
  runs: List<ModelRun> = [],  // One for each minute in which a lock ran some water.
  downstream: Int = 0,
}

pub fn litres(pound: Pound, depth: Thousandths) -> Int { pound.area_m2 * depth.units }

fn Model.new(plan: Plan) -> Model {
  stages = plan.flight.map(stage => {
    water = litres(stage.pound, stage.pound.start_depth_m)
    ModelStage { water, lowest: water, is_full: stage.lock.starts == :full }
  })

  var down = List<Leg>()
  for at in 0..stages.size { down += [:pound(at), :lock(at)] }

  boats = plan.boats.sorted_by(boat => boat.arrives.minute).map(boat => ModelBoat {
    boat,
    route: if boat.heading == :down { down } else { down.reversed() },
    free_at: boat.arrives.minute,
  })

  Model { plan, stages, boats }
}

fn Model.pour(edit self, at: Int, amount: Int) {
  if at == @stages.size {
    @downstream += amount
    return
  }

  pound = @plan.flight[at].pound
  edit stage = @stages[at]
  stage.water += amount
  excess = max(stage.water - litres(pound, pound.overflow_depth_m), 0)
  stage.water -= excess
  if pound.bywash {
    stage.bywashed += excess
    @pour(at + 1, excess)
  } else {
    stage.spilled += excess
  }
}

pub fn Model.spare(self, at: Int) -> Int {
  @stages[at].water - litres(@plan.flight[at].pound, @plan.flight[at].pound.min_depth_m)
}

fn Model.move_boat(edit self, index: Int, now: Int) {
  var boat = @boats[index]
  while boat.free_at <= now and boat.finished is none and not boat.is_in_queue {
    if boat.leg is some(:pound(at)) {
      same_way =
        @stages[at].crossing.filter(other => @boats[other].boat.heading == boat.boat.heading)
      if same_way[0] != index { break }

      @stages[at].crossing.retain(other => other != index)
    }

    match boat.route.first() {
      none => boat.finished = now
      some(:pound(at)) if @spare(at) < 0 => break
      some(:pound(at)) => {
        boat.free_at = now + @plan.flight[at].pound.cruise_minutes + boat.boat.extra_cruise_minutes
        boat.leg = boat.route.remove(0)
        @stages[at].crossing.push(index)
      }
      some(:lock(at)) => {
        boat.is_in_queue = true
        edit queue = if boat.boat.heading == :down { @stages[at].above } else { @stages[at].below }
        queue.push(index)
      }
    }
  }

  @boats[index] = boat
}

// The leg that a boat is waiting for, if the lock has done with it and it's still in the chamber.
pub fn Model.blockage(self, at: Int, now: Int) -> Leg? {
  inside = try @boats.first_where(boat => boat.leg == :lock(at) and boat.finished is none)
  if inside.free_at > now { return none }

  inside.route[0]
}

// If boats want the lock and it stands idle, returns the leg that lacks the water.
fn Model.work_lock(edit self, at: Int, now: Int) -> Leg? {
  if @stages[at].free_at > now or (@stages[at].above + @stages[at].below).is_empty() { return none }
  if @blockage(at, now) is some(leg) { return leg }

  lock = @plan.flight[at].lock
  has_water = @spare(at) >= lock.volume_m3.units
  edit stage = @stages[at]

  if stage.is_full {
    stage.is_emptying = true
    stage.free_at = now + lock.empty_minutes
  } else {
    if not has_water { return :lock(at) }
    stage.water -= lock.volume_m3.units
    stage.used += lock.volume_m3.units
    stage.lowest = min(stage.lowest, stage.water)
    stage.is_full = true
    stage.free_at = now + lock.fill_minutes
  }

  var carried: Text? = none
  edit queue = if stage.is_emptying { stage.above } else { stage.below }
  if not queue.is_empty() {
    stage.free_at += lock.handling_minutes
    edit boat = @boats[queue.remove(0)]
    boat.free_at = stage.free_at
    boat.is_in_queue = false
    boat.leg = boat.route.remove(0)
    carried = boat.boat.name
  }

  is_fill = not stage.is_emptying
  @jobs.push(ModelJob { start: now, end: stage.free_at, at, is_fill, boat: carried })
  none
}

fn Model.is_awaited(self, leg: Leg, now: Int) -> Bool {
  @boats.any(boat => boat.waits.last() == (now, leg))
}

fn Model.keeps(self, at: Int, now: Int) -> Int {
  Stage { pound, lock } = @plan.flight[at]
  to_fill = litres(pound, pound.min_depth_m) + lock.volume_m3.units
  if @is_awaited(:lock(at), now) and to_fill <= litres(pound, pound.overflow_depth_m) {
    return to_fill
  }

  litres(pound, pound.min_depth_m)
}

fn Model.asked(self, at: Int, now: Int) -> Int {
  is_bottom = at == @stages.size - 1
  if is_bottom or @plan.flight[at].lock.run_l_per_s == 0 or @stages[at].free_at > now { return 0 }

  @wants(at + 1, now)
}

fn Model.wants(self, at: Int, now: Int) -> Int {
  pound = @plan.flight[at].pound
  (keeps, asked) = (@keeps(at, now), @asked(at, now))
  is_named = @is_awaited(:pound(at), now) or keeps > litres(pound, pound.min_depth_m)
  if not is_named and asked == 0 { return 0 }

  room = litres(pound, pound.overflow_depth_m) - @stages[at].water
  (keeps + asked - @stages[at].water).clamp(0, room)
}

fn Model.run_water(edit self, now: Int) {
  asked = List.filled_by(@stages.size, at => @asked(at, now))
  for at in 0..@stages.size {
    flow = @plan.flight[at].lock.run_l_per_s.units * 60 / 10
    amount = min(flow, min(asked[at], @stages[at].water - @keeps(at, now)))
    if amount <= 0 { continue }

    @stages[at].water -= amount
    @stages[at].lowest = min(@stages[at].lowest, @stages[at].water)
    @pour(at + 1, amount)
    @runs.push(ModelRun { minute: now, at, litres: amount })
  }
}

pub fn Model.run_from(self, at: Int) -> Int {
  @runs.filter(run => run.at == at).sum(run => run.litres)
}

fn Model.run(edit self) {
  (opens, closes) = (@plan.opens.minute, @plan.closes.minute)
  for edit boat in @boats { boat.queueing = max(opens - boat.free_at, 0) }

  for now in opens..=closes {
    for at in 0..@stages.size {
      if not @stages[at].is_emptying or @stages[at].free_at != now { continue }
      @stages[at].is_emptying = false
      @stages[at].is_full = false
      @pour(at + 1, @plan.flight[at].lock.volume_m3.units)
    }

    for index in 0..@boats.size { @move_boat(index, now) }
    if now == closes { return }

    var lacking = List<Leg?>()
    for at in 0..@stages.size { lacking.push(@work_lock(at, now)) }

    for edit boat in @boats {
      if boat.boat.arrives.minute > now or boat.finished is not none { continue }
      if boat.free_at > now {
        boat.moving += 1
        continue
      }

      if boat.is_crossing() {
        boat.queueing += 1
        continue
      }

      match boat.route[0] {
        :lock(at) if lacking[at] is some(leg) => boat.waits.push((now, leg))
        :lock(_) => boat.queueing += 1
        :pound(_) => boat.waits.push((now, boat.route[0]))
      }
    }

    @run_water(now)
    for at in 0..@stages.size {
      @pour(at, @plan.flight[at].pound.inflow_l_per_s.units * 60 / 10)
    }
  }
}

// Small pounds and round figures, so that shortages, spills, ties and exact fits are all common.
pub fn random_plan(seed: u64) -> Plan {
  var rng = random.new(seed), flight = List<Stage>(), boats = List<Boat>()
  for at in 0..=rng.below(4) {
    pound = Pound {
      name: "P{at}",
      area_m2: 500 * (1 + rng.below(3)),
      start_depth_m: Thousandths.units(950 + 50 * rng.below(12)),
      min_depth_m: 1,
      overflow_depth_m: 1.5,
      inflow_l_per_s: Tenths.units([0, 7, 500, 2500][rng.below(4)]),
      cruise_minutes: 4 * rng.below(3),
    }

    lock = Lock {
      name: "L{at}",
      volume_m3: Thousandths.units([25_000, 50_000, 75_001, 300_000][rng.below(4)]),
      starts: if rng.below(2) == 0 { :empty } else { :full },
      fill_minutes: 1 + rng.below(5),
      empty_minutes: 1 + rng.below(5),
      handling_minutes: rng.below(3),
    }

    flight.push(Stage { pound, lock })
  }

  for index in 0..rng.below(12) {
    heading = [plan.Heading.up, :down][rng.below(2)]
    boats.push(Boat { name: "B{index}", arrives: ClockTime { minute: 5 * rng.below(20) }, heading })
  }

  opens = ClockTime { minute: rng.below(20) }
  Plan { opens, closes: ClockTime { minute: 60 + rng.below(240) }, flight, boats }
}

// Each pound has limits of its own, and the flight closes while boats are still coming and going.
pub fn uneven_plan(seed: u64) -> Plan {
  var rng = random.new(~seed), day_plan = random_plan(seed)
  for edit stage in day_plan.flight {
    start = stage.pound.start_depth_m.units
    minimum = start + [-400, -100, -50, 0, 30][rng.below(5)]
    stage.pound = Pound {
      ..stage.pound,
      min_depth_m: Thousandths.units(minimum),
      overflow_depth_m: Thousandths.units(max(start, minimum) + [0, 100, 600][rng.below(3)]),
    }
  }

  Plan { ..day_plan, closes: ClockTime { minute: day_plan.opens.minute + 1 + rng.below(100) } }
}

// Many pounds start too shallow to enter, often by more than a lockful, so boats are held in locks.
pub fn drought_plan(seed: u64) -> Plan {
  var rng = random.new(~seed), day_plan = random_plan(seed)
  for edit stage in day_plan.flight[1..] {
    stage.pound.start_depth_m = Thousandths.units([500, 800, 900, 950, 1200][rng.below(5)])
  }

  day_plan
}

// One of the days above, on a flight where water can also be sent down.
pub fn sending_plan(seed: u64) -> Plan {
  var rng = random.new(seed ^ 1)
  var day_plan = [random_plan(seed), uneven_plan(seed), drought_plan(seed)][rng.below(3)]
  for at, edit stage in day_plan.flight {
    stage.pound.bywash = rng.below(2) == 0
    stage.lock.run_l_per_s = Tenths.units([0, 7, 1000, 2500, 90_000][rng.below(5)])

    // Lower pounds often have no other water to wait for.
    if at > 0 and rng.below(2) == 0 { stage.pound.inflow_l_per_s = 0 }
  }

  day_plan
}

// One of the days above, with some slow boats for the others to catch up.
pub fn slow_plan(seed: u64) -> Plan {
  var rng = random.new(seed ^ 2)
  var day_plan = [random_plan(seed), sending_plan(seed)][rng.below(2)]
  for edit boat in day_plan.boats {
    boat.extra_cruise_minutes = [0, 0, 0, 1, 5, 10, 30][rng.below(7)]
  }

  day_plan
}

// The same day, closed at one of these minutes if any is after opening.
fn closed_at_one_of(minutes: [Int], day_plan: Plan, seed: u64) -> Plan {
  var rng = random.new(seed ^ 3)
  choices = minutes.filter(minute => minute > day_plan.opens.minute)
  minute = rng.choice(choices) else return day_plan
  Plan { ..day_plan, closes: ClockTime { minute } }
}

// A day that closes just as a boat arrives.
pub fn late_boat_plan(seed: u64) -> Plan {
  day_plan = slow_plan(seed)
  closed_at_one_of(day_plan.boats.map(boat => Int(boat.arrives.minute)), day_plan, seed)
}

// A day that closes just as some boat's wait for water ends.
pub fn late_water_plan(seed: u64) -> Plan {
  day_plan = slow_plan(seed)
  var ends = List<Int>()
  for boat in modelled(day_plan).boats {
    for at, (minute, leg) in boat.waits {
      if boat.waits.get(at + 1) != (minute + 1, leg) { ends.push_unique(minute + 1) }
    }
  }

  closed_at_one_of(ends, day_plan, seed)
}

// A day that closes on several slow boats in a pound. Their round figures make ties common.
pub fn convoy_plan(seed: u64) -> Plan {
  var rng = random.new(seed ^ 4), day_plan = slow_plan(seed)
  for edit stage in day_plan.flight { stage.pound.cruise_minutes = 5 * rng.below(3) }
  for edit boat in day_plan.boats {
    boat.extra_cruise_minutes = [0, 0, 5, 40, 45, 60][rng.below(6)]
  }

  Plan { ..day_plan, closes: ClockTime { minute: 40 + 5 * rng.below(16) } }
}

pub fn modelled(plan: Plan) -> Model {
  var model = Model.new(plan)
  model.run()
  model
}

fn expect_as_modelled(day_plan: Plan) {
  (day, model) = (simulate_day(day_plan), modelled(day_plan))
  expect day.water.downstream == model.downstream
  expect day.water.basins.map(b => (b.in_pound, b.lowest, Int(b.spilled), b.drawn, b.is_lock_full))
    == model.stages.map(s => (s.water, s.lowest, s.spilled, s.used, s.is_full))
  expect day.water.basins.map(b => Int(b.bywashed)) == model.stages.map(s => s.bywashed)
  for at, basin in day.water.basins { expect basin.run == model.run_from(at) }

  expect day.voyages.size == model.boats.size
  for index, voyage in day.voyages {
    var waits = List<(Int, Leg)>()
    for delay in voyage.delays {
      at = delay.shortage.at
      leg: Leg = if delay.shortage.need == :fill { :lock(at) } else { :pound(at) }
      for minute in delay.from..delay.until { waits.push((minute, leg)) }
    }

    finished: Int? = if voyage.place is :finished(minute) { minute } else { none }
    boat = model.boats[index]
    expect (voyage.boat, finished, voyage.moving, voyage.queueing, waits)
      == (boat.boat, boat.finished, boat.moving, boat.queueing, boat.waits)
  }
}

test "the boats and the water end up as in the model" (seed: u64) {
  expect_as_modelled(random_plan(seed))
  expect_as_modelled(uneven_plan(seed))
  expect_as_modelled(drought_plan(seed))
}

test "so do they when water is sent down" (seed: u64) { expect_as_modelled(sending_plan(seed)) }

test "so do they when some boats are slow" (seed: u64) { expect_as_modelled(slow_plan(seed)) }

test "so do they with figures from the ends of their ranges" (day_plan: Plan) {
  expect_as_modelled(day_plan)
}

test "each lock fills and empties by turns, and never does two things at once" (seed: u64) {
  day = simulate_day(random_plan(seed))
  for at, basin in day.water.basins {
    var is_full = basin.stage.lock.starts == :full, free_at = 0
    for operation in day.operations.filter(operation => operation.at == at) {
      expect operation.from >= free_at and (operation.action == :empty) == is_full
      if operation.boat is some(index) {
        expect (day.voyages[index].boat.heading == :down) == is_full
      }

      is_full = not is_full
      free_at = operation.until
    }
  }
}

test "no boat is overtaken, and each one's times add up" (seed: u64) {
  day_plan = each(random_plan(seed), slow_plan(seed))
  voyages = simulate_day(day_plan).voyages
  for index, voyage in voyages {
    end = if voyage.place is :finished(minute) { minute } else { day_plan.closes.minute }
    expect voyage.moving + voyage.queueing + voyage.minutes_delayed()
      == max(end - voyage.boat.arrives.minute, 0)

    if voyage.place is not :finished(_) { continue }
    for earlier in voyages[..index].filter(other => other.boat.heading == voyage.boat.heading) {
      expect earlier.place is :finished(minute) and minute <= end
    }
  }
}
