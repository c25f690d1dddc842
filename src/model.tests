// A slow, plain model of the day, which is written from the README's rules and shares no code with
// the program. It gives each boat a route, and each lock two real queues. model_day.tests and
// model_report.tests compare the program with it.

import ./plan { Boat, Plan, Pound, Stage, Thousandths }

pub type Leg = pound(Int) | lock(Int)

pub data ModelBoat {
  boat: Boat,
  route: List<Leg>,  // What it hasn't begun yet.
  leg: Leg? = none,  // The last one that it began.
  free_at: Int,      // When it arrives, or ends the leg that it's on.
  is_in_queue: Bool = false,
  finished: Int? = none,
  moving: Int = 0,
  queueing: Int = 0,
  waits: List<(Int, Leg)> = [],  // Each minute spent waiting for water, and the leg that lacked it.
}

pub fn ModelBoat.is_crossing(self) -> Bool {
  @leg is some(:pound(_)) and not @is_in_queue and @finished is none
}

pub data ModelStage {
  water: Int,
  lowest: Int,
  is_full: Bool,
  spilled: Int = 0,
  bywashed: Int = 0,
  used: Int = 0,
  free_at: Int = 0,
  is_emptying: Bool = false,
  above: List<Int> = [],
  below: List<Int> = [],
  crossing: List<Int> = [],  // The boats in the pound, in the order that they entered it.
}

pub data ModelJob { start: Int, end: Int, at: Int, is_fill: Bool, boat: Text? }

pub data ModelRun { minute: Int, at: Int, litres: Int }

pub data Model {
  plan: Plan,
  stages: List<ModelStage>,
  boats: List<ModelBoat>,
  jobs: List<ModelJob> = [],
  runs: List<ModelRun> = [],  // One for each minute in which a lock ran some water.
  downstream: Int = 0,
}

pub fn litres(pound: Pound, depth: Thousandths) -> Int { pound.area_m2 * depth.units }

fn Model.new(plan: Plan) -> Model {
  stages = plan.flight.map(stage => {
    water = litres(stage.pound, stage.pound.start_depth_m)
    ModelStage { water, lowest: water, is_full: stage.lock.starts == :full }
  })

  var down = List<Leg>()
  for at in 0..stages.size { down += [:pound(at), :lock(at)] }

  boats = plan.boats.sorted_by(boat => boat.arrives.minute).map(boat => ModelBoat {
    boat,
    route: if boat.heading == :down { down } else { down.reversed() },
    free_at: boat.arrives.minute,
  })

  Model { plan, stages, boats }
}

fn Model.pour(edit self, at: Int, amount: Int) {
  if at == @stages.size {
    @downstream += amount
    return
  }

  pound = @plan.flight[at].pound
  edit stage = @stages[at]
  stage.water += amount
  excess = max(stage.water - litres(pound, pound.overflow_depth_m), 0)
  stage.water -= excess
  if pound.bywash {
    stage.bywashed += excess
    @pour(at + 1, excess)
  } else {
    stage.spilled += excess
  }
}

pub fn Model.spare(self, at: Int) -> Int {
  @stages[at].water - litres(@plan.flight[at].pound, @plan.flight[at].pound.min_depth_m)
}

fn Model.move_boat(edit self, index: Int, now: Int) {
  var boat = @boats[index]
  while boat.free_at <= now and boat.finished is none and not boat.is_in_queue {
    if boat.leg is some(:pound(at)) {
      same_way =
        @stages[at].crossing.filter(other => @boats[other].boat.heading == boat.boat.heading)
      if same_way[0] != index { break }

      @stages[at].crossing.retain(other => other != index)
    }

    match boat.route.first() {
      none => boat.finished = now
      some(:pound(at)) if @spare(at) < 0 => break
      some(:pound(at)) => {
        boat.free_at = now + @plan.flight[at].pound.cruise_minutes + boat.boat.extra_cruise_minutes
        boat.leg = boat.route.remove(0)
        @stages[at].crossing.push(index)
      }
      some(:lock(at)) => {
        boat.is_in_queue = true
        edit queue = if boat.boat.heading == :down { @stages[at].above } else { @stages[at].below }
        queue.push(index)
      }
    }
  }

  @boats[index] = boat
}

// The leg that a boat is waiting for, if the lock has done with it and it's still in the chamber.
pub fn Model.blockage(self, at: Int, now: Int) -> Leg? {
  inside = try @boats.first_where(boat => boat.leg == :lock(at) and boat.finished is none)
  if inside.free_at > now { return none }

  inside.route[0]
}

// If boats want the lock and it stands idle, returns the leg that lacks the water.
fn Model.work_lock(edit self, at: Int, now: Int) -> Leg? {
  if @stages[at].free_at > now or (@stages[at].above + @stages[at].below).is_empty() { return none }
  if @blockage(at, now) is some(leg) { return leg }

  lock = @plan.flight[at].lock
  has_water = @spare(at) >= lock.volume_m3.units
  edit stage = @stages[at]

  if stage.is_full {
    stage.is_emptying = true
    stage.free_at = now + lock.empty_minutes
  } else {
    if not has_water { return :lock(at) }
    stage.water -= lock.volume_m3.units
    stage.used += lock.volume_m3.units
    stage.lowest = min(stage.lowest, stage.water)
    stage.is_full = true
    stage.free_at = now + lock.fill_minutes
  }

  var carried: Text? = none
  edit queue = if stage.is_emptying { stage.above } else { stage.below }
  if not queue.is_empty() {
    stage.free_at += lock.handling_minutes
    edit boat = @boats[queue.remove(0)]
    boat.free_at = stage.free_at
    boat.is_in_queue = false
    boat.leg = boat.route.remove(0)
    carried = boat.boat.name
  }

  is_fill = not stage.is_emptying
  @jobs.push(ModelJob { start: now, end: stage.free_at, at, is_fill, boat: carried })
  none
}

fn Model.is_awaited(self, leg: Leg, now: Int) -> Bool {
  @boats.any(boat => boat.waits.last() == (now, leg))
}

fn Model.keeps(self, at: Int, now: Int) -> Int {
  Stage { pound, lock } = @plan.flight[at]
  to_fill = litres(pound, pound.min_depth_m) + lock.volume_m3.units
  if @is_awaited(:lock(at), now) and to_fill <= litres(pound, pound.overflow_depth_m) {
    return to_fill
  }

  litres(pound, pound.min_depth_m)
}

fn Model.asked(self, at: Int, now: Int) -> Int {
  is_bottom = at == @stages.size - 1
  if is_bottom or @plan.flight[at].lock.run_l_per_s == 0 or @stages[at].free_at > now { return 0 }

  @wants(at + 1, now)
}

fn Model.wants(self, at: Int, now: Int) -> Int {
  pound = @plan.flight[at].pound
  (keeps, asked) = (@keeps(at, now), @asked(at, now))
  is_named = @is_awaited(:pound(at), now) or keeps > litres(pound, pound.min_depth_m)
  if not is_named and asked == 0 { return 0 }

  room = litres(pound, pound.overflow_depth_m) - @stages[at].water
  (keeps + asked - @stages[at].water).clamp(0, room)
}

fn Model.run_water(edit self, now: Int) {
  asked = List.filled_by(@stages.size, at => @asked(at, now))
  for at in 0..@stages.size {
    flow = @plan.flight[at].lock.run_l_per_s.units * 60 / 10
    amount = min(flow, min(asked[at], @stages[at].water - @keeps(at, now)))
    if amount <= 0 { continue }

    @stages[at].water -= amount
    @stages[at].lowest = min(@stages[at].lowest, @stages[at].water)
    @pour(at + 1, amount)
    @runs.push(ModelRun { minute: now, at, litres: amount })
  }
}

pub fn Model.run_from(self, at: Int) -> Int {
  @runs.filter(run => run.at == at).sum(run => run.litres)
}

fn Model.run(edit self) {
  (opens, closes) = (@plan.opens.minute, @plan.closes.minute)
  for edit boat in @boats { boat.queueing = max(opens - boat.free_at, 0) }

  for now in opens..=closes {
    for at in 0..@stages.size {
      if not @stages[at].is_emptying or @stages[at].free_at != now { continue }
      @stages[at].is_emptying = false
      @stages[at].is_full = false
      @pour(at + 1, @plan.flight[at].lock.volume_m3.units)
    }

    for index in 0..@boats.size { @move_boat(index, now) }
    if now == closes { return }

    var lacking = List<Leg?>()
    for at in 0..@stages.size { lacking.push(@work_lock(at, now)) }

    for edit boat in @boats {
      if boat.boat.arrives.minute > now or boat.finished is not none { continue }
      if boat.free_at > now {
        boat.moving += 1
        continue
      }

      if boat.is_crossing() {
        boat.queueing += 1
        continue
      }

      match boat.route[0] {
        :lock(at) if lacking[at] is some(leg) => boat.waits.push((now, leg))
        :lock(_) => boat.queueing += 1
        :pound(_) => boat.waits.push((now, boat.route[0]))
      }
    }

    @run_water(now)
    for at in 0..@stages.size {
      @pour(at, @plan.flight[at].pound.inflow_l_per_s.units * 60 / 10)
    }
  }
}

pub fn modelled(plan: Plan) -> Model {
  var model = Model.new(plan)
  model.run()
  model
}
