// Where the water is. Only this module moves it, so its claims cover the whole program.
// Every amount is in litres.

import ./clock { minutes_per_day }
import ./plan { Depth, Flow, Lock, Minutes, Pound, Stage, Volume }

// The claims work out their litres from the plan's own figures, and never by the code's
// conversions, so that a slip in one of those can't change both sides.
pub spec fn litres_at(pound: Pound, depth: Depth) -> Int { pound.area_m2 * depth.units }
pub spec fn minimum(pound: Pound) -> Int { litres_at(pound, pound.min_depth_m) }
pub spec fn brim(pound: Pound) -> Int { litres_at(pound, pound.overflow_depth_m) }
pub spec fn lockful(lock: Lock) -> Int { lock.volume_m3.units }

pub spec fn first_lockful(lock: Lock) -> Int {
  if lock.starts is :full { lockful(lock) } else { 0 }
}

pub spec fn inflow(pound: Pound, minutes: Int) -> Int {
  pound.inflow_l_per_s.units * 60 / 10 * minutes
}

pub spec fn most_run(lock: Lock) -> Int { lock.run_l_per_s.units * 60 / 10 }  // In a minute.

// Those count on depths in millimetres, volumes in litres and flows in tenths of a litre a second.
claim Depth(1).units == 1000, Volume(1).units == 1000, Flow(1).units == 10

// More than a lock can draw or run in a day. It's proved of every run, and keeps the sums in range.
const most_drawn_or_run = 10_000_000_000_000

// More than a pound and its lock can start with and gain by inflow in a day.
const most_supplied = 11_000_000_000_000

// The water in one pound and in the lock at its lower end.
pub type Basin {
  pub readonly stage: Stage,
  pub readonly in_pound: Int,
  pub readonly is_lock_full: Bool,
  pub readonly lowest: Int,     // The least that the pound has held.
  pub readonly drawn: Int = 0,  // All that fills have taken from the pound.
  pub readonly run: Int = 0,    // All that has been run down through the lock.

  // What has overflowed. Bywashes can bring it from any number of pounds, so it may not fit an Int.
  pub readonly spilled: i128 = 0,
  pub readonly bywashed: i128 = 0,
}
  claim @lowest <= @in_pound <= brim(@stage.pound)
  claim @spilled >= 0
    and @bywashed >= 0
    and 0 <= @drawn <= most_drawn_or_run
    and 0 <= @run <= most_drawn_or_run
  claim if @stage.pound.bywash { @spilled == 0 } else { @bywashed == 0 }

  // A pound never falls below its minimum, or below its start if that is lower.
  claim @lowest >= min(minimum(@stage.pound), litres_at(@stage.pound, @stage.pound.start_depth_m))

// What a pound and its lock hold when the day starts.
pub fn starting_litres(stage: Stage) -> Int {
  claim result == supplied(stage, 0)

  stage.pound.start_litres() + if stage.lock.starts is :full { stage.lock.litres() } else { 0 }
}

fn Basin.new(stage: Stage) -> Basin {
  litres = stage.pound.start_litres()
  Basin { stage, in_pound: litres, is_lock_full: stage.lock.starts is :full, lowest: litres }
}

pub spec fn Basin.in_lock(self) -> Int {
  if @is_lock_full { lockful(@stage.lock) } else { 0 }
}

// All that the lock has let out below, which is whatever it had or drew and no longer holds.
pub spec fn Basin.released(self) -> Int { first_lockful(@stage.lock) + @drawn - @in_lock() }

pub spec fn Basin.overflowed(self) -> Int { @spilled + @bywashed }

pub fn Basin.stored(self) -> Int {
  claim result == @in_pound + @in_lock()

  @in_pound + if @is_lock_full { @stage.lock.litres() } else { 0 }
}

pub fn Basin.is_navigable(self) -> Bool { @in_pound >= @stage.pound.min_litres() }

// How much more the pound needs before it can fill its lock.
pub fn Basin.shortfall(self) -> Int {
  claim result == max(minimum(@stage.pound) + lockful(@stage.lock) - @in_pound, 0)

  max(@stage.pound.min_litres() + @stage.lock.litres() - @in_pound, 0)
}

pub fn Basin.can_ever_fill(self) -> Bool {
  claim result == (brim(@stage.pound) - lockful(@stage.lock) >= minimum(@stage.pound))

  @stage.pound.overflow_litres() - @stage.lock.litres() >= @stage.pound.min_litres()
}

// Returns what goes on down the bywash.
fn Basin.receive(edit self, litres: i128) -> i128 {
  require litres >= 0

  room = @stage.pound.overflow_litres() - @in_pound
  if litres <= room {
    @in_pound += Int(litres)
    return 0
  }

  excess = litres - room
  @in_pound += room
  if not @stage.pound.bywash {
    @spilled += excess
    return 0
  }

  @bywashed += excess
  excess
}

pub type Water {
  pub readonly basins: List<Basin>,   // From the top of the flight to the bottom.
  pub readonly downstream: i128 = 0,  // What has left by the bottom lock and bywash.
  pub readonly minutes: Minutes = 0,  // How long the inflows have run.
}
  // All that was there or has flowed in is stored, spilled or passed downstream.
  claim @basins.sum(basin => basin.in_pound + basin.in_lock() + basin.spilled) + @downstream
    == @basins.sum(basin => supplied(basin.stage, @minutes))

  // So it is for each pound alone, whose only other water is what the pound just above sent down.
  claim each_pound_adds_up(@basins, @minutes)
  claim @downstream == from_above(@basins, @basins.size)

  // The flight stays the same, a pound overflows only when it's brim full, and `lowest` misses
  // nothing.
  claim every method {
    @basins.size == (old @basins).size and every at, basin in @basins {
      before = (old @basins)[at]
      basin.stage == before.stage
        and basin.lowest == min(before.lowest, basin.in_pound)
        and basin.spilled >= before.spilled
        and basin.bywashed >= before.bywashed
        and (basin.overflowed() == before.overflowed() or basin.in_pound == brim(basin.stage.pound))
    }
  }

pub spec fn supplied(stage: Stage, minutes: Int) -> Int {
  litres_at(stage.pound, stage.pound.start_depth_m)
    + first_lockful(stage.lock)
    + inflow(stage.pound, minutes)
}

spec fn each_pound_adds_up(basins: [Basin], minutes: Int) -> Bool {
  every at, basin in basins {
    pound = basin.stage.pound
    basin.in_pound + basin.spilled + basin.bywashed + basin.drawn + basin.run
      == litres_at(pound, pound.start_depth_m) + inflow(pound, minutes) + from_above(basins, at)
  }
}

// If each pound adds up then so do the top few together, and they send down no more than they got.
proof fn top_pounds_add_up(basins: [Basin], minutes: Minutes, count: Int) {
  require each_pound_adds_up(basins, minutes), 0 <= count <= basins.size
  claim basins[..count].sum(basin => basin.in_pound + basin.in_lock() + basin.spilled)
      + from_above(basins, count)
    == basins[..count].sum(basin => supplied(basin.stage, minutes))
  claim every at in 0..=count { from_above(basins, at) <= at * most_supplied }

  if count > 0 { top_pounds_add_up(basins, minutes, count - 1) }
}

spec fn from_above(basins: [Basin], at: Int) -> Int {
  above = basins.get(at - 1) else return 0
  above.released() + above.run + above.bywashed
}

// What came down the bywash above this pound, between one time and another.
pub spec fn washed_into(before: [Basin], after: [Basin], at: Int) -> Int {
  if before.get(at - 1) is some(was) and after.get(at - 1) is some(above) {
    above.bywashed - was.bywashed
  } else {
    0
  }
}

// The pound keeps all of this water that fits below its overflow level, and the rest overflows.
pub spec fn has_received(before: Basin, after: Basin, litres: Int) -> Bool {
  after.stage == before.stage
    and after.lowest == before.lowest
    and after.in_pound == min(before.in_pound + litres, brim(before.stage.pound))
    and after.overflowed()
      == before.overflowed() + max(before.in_pound + litres - brim(before.stage.pound), 0)
    and after.is_lock_full == before.is_lock_full
    and after.drawn == before.drawn
    and after.run == before.run
}

pub fn Water.new(flight: [Stage]) -> Water {
  claim every basin in result.basins { basin.lowest == basin.in_pound and basin.overflowed() == 0 }

  Water { basins: flight.map(stage => Basin.new(stage)) }
}

pub fn Water.spilled(self) -> i128 {
  claim result == @basins.sum(basin => basin.spilled)
  claim 0 <= result and result + @downstream <= @basins.size * most_supplied

  var total: i128 = 0
  for at, basin in @basins {
    invariant total == @basins[..at].sum(above => above.spilled)
    invariant 0 <= total and total + from_above(@basins, at) <= at * most_supplied

    proof top_pounds_add_up(@basins, @minutes, at + 1)
    total += basin.spilled
  }

  total
}

pub fn Water.flow_for_a_minute(edit self) {
  proved require @minutes < minutes_per_day
  claim @minutes == old @minutes + 1
  claim every at, basin in @basins {
    litres = inflow(basin.stage.pound, 1) + washed_into(old @basins, @basins, at)
    has_received((old @basins)[at], basin, litres)
  }

  proof top_pounds_add_up(@basins, @minutes, @basins.size)
  var passed: i128 = 0
  for at, edit basin in @basins {
    invariant passed == washed_into(old @basins, @basins, at) and 0 <= passed <= at * most_supplied
    invariant every above in 0..at {
      litres = inflow(@basins[above].stage.pound, 1) + washed_into(old @basins, @basins, above)
      has_received((old @basins)[above], @basins[above], litres)
    }

    passed = basin.receive(passed + basin.stage.pound.inflow_per_minute())
  }

  @downstream += passed
  @minutes += 1
  proof top_pounds_add_up(@basins, @minutes, @basins.size)
}

// Fills an empty lock from the pound above. Returns false if the pound can't spare the water.
pub fn Water.try_fill(edit self, at: Size) -> Bool {
  require at < @basins.size and not @basins[at].is_lock_full
  proved require @basins[at].drawn + lockful(@basins[at].stage.lock) <= most_drawn_or_run

  // The fill goes ahead exactly when it leaves the pound deep enough.
  spec before = (old @basins)[at]
  spec left = before.in_pound - lockful(before.stage.lock)
  claim result == (left >= minimum(before.stage.pound))
  claim if result { @basins[at].is_lock_full and @basins[at].in_pound == left }
  claim if result {
    @basins[at].drawn == before.drawn + lockful(before.stage.lock)
  }

  claim every other, basin in @basins { other == at or basin == (old @basins)[other] }
  claim result or self == old self

  edit basin = @basins[at]
  if basin.shortfall() > 0 { return false }

  basin.draw()
  true
}

fn Basin.draw(edit self) {
  require @shortfall() == 0
  proved require @drawn + lockful(@stage.lock) <= most_drawn_or_run

  @in_pound -= @stage.lock.litres()
  @drawn += @stage.lock.litres()
  @lowest = min(@lowest, @in_pound)
  @is_lock_full = true
}

// Empties a full lock into the pound below, or downstream from the bottom lock.
pub fn Water.empty(edit self, at: Size) {
  require at < @basins.size and @basins[at].is_lock_full

  // The lockful goes to the next pound down, and gets no farther except by a bywash.
  claim every other, basin in @basins {
    before = (old @basins)[other]
    if other == at {
      not basin.is_lock_full
        and basin.in_pound == before.in_pound
        and basin.drawn == before.drawn
        and basin.run == before.run
    } else if other == at + 1 {
      has_received(before, basin, lockful(@basins[at].stage.lock))
    } else if washed_into(old @basins, @basins, other) > 0 {
      has_received(before, basin, washed_into(old @basins, @basins, other))
    } else {
      basin == before
    }
  }

  proof top_pounds_add_up(@basins, @minutes, @basins.size)
  @basins[at].is_lock_full = false
  spec emptied = @basins
  spec litres = lockful(@basins[at].stage.lock)
  var passed = i128(@basins[at].stage.lock.litres()), below = at + 1
  while passed > 0 and below < @basins.size {
    invariant at < below <= @basins.size and @basins.size == emptied.size
    invariant passed
      == (if below == at + 1 { litres } else { washed_into(emptied, @basins, below) })
    invariant 0 <= passed <= litres
    invariant every other, basin in @basins {
      arrived = if other == at + 1 { litres } else { washed_into(emptied, @basins, other) }
      if at < other < below {
        arrived > 0 and has_received(emptied[other], basin, arrived)
      } else {
        basin == emptied[other]
      }
    }

    passed = @basins[below].receive(passed)
    below += 1
  }

  @downstream += passed
  proof top_pounds_add_up(@basins, @minutes, @basins.size)
}

pub spec fn run_into(litres: [Int], at: Int) -> Int { litres.get(at - 1) else 0 }

// Running these litres through the locks, from the top down, lifts no pound past its overflow level
// and takes none below its minimum. Nothing is run through the bottom lock.
pub spec fn is_safe_to_run(basins: [Basin], litres: [Int]) -> Bool {
  litres.size == basins.size and run_into(litres, basins.size) == 0 and every at, basin in basins {
    highest = basin.in_pound + run_into(litres, at)
    litres[at] >= 0
      and highest <= brim(basin.stage.pound)
      and (litres[at] == 0 or highest - litres[at] >= minimum(basin.stage.pound))
  }
}

pub fn Water.run_down(edit self, litres: [Int]) {
  proved require is_safe_to_run(@basins, litres)
  proved require every at, basin in @basins { basin.run + litres[at] <= most_drawn_or_run }

  // What's run goes to the next pound down, and leaves each lock full or empty as it was.
  claim every at, basin in @basins {
    before = (old @basins)[at]
    basin.in_pound == before.in_pound + run_into(litres, at) - litres[at]
      and basin.run == before.run + litres[at]
      and basin.overflowed() == before.overflowed()
      and basin.is_lock_full == before.is_lock_full
      and basin.drawn == before.drawn
  }

  var arrived = 0
  for at, edit basin in @basins {
    basin.pass_on(arrived, litres[at])
    arrived = litres[at]
  }

  proof top_pounds_add_up(@basins, @minutes, @basins.size)
}

fn Basin.pass_on(edit self, arrived: Int, run: Int) {
  proved require arrived >= 0 and @in_pound + arrived <= brim(@stage.pound)
  proved require run == 0 or (run > 0 and @in_pound + arrived - run >= minimum(@stage.pound))
  proved require @run + run <= most_drawn_or_run

  @in_pound += arrived - run
  @run += run
  @lowest = min(@lowest, @in_pound)
}
