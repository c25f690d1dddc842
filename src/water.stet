// Where the water is. Only this module moves it, so its claims cover the whole program.
// Every amount is in litres.

import ./plan { Depth, Flow, Lock, Pound, Stage, Volume }

// The claims work out their litres from the plan's own figures, and never by the code's
// conversions, so that a slip in one of those can't change both sides.
pub spec fn litres_at(pound: Pound, depth: Depth) -> Int { pound.area_m2 * depth.units }
pub spec fn minimum(pound: Pound) -> Int { litres_at(pound, pound.min_depth_m) }
pub spec fn brim(pound: Pound) -> Int { litres_at(pound, pound.overflow_depth_m) }
pub spec fn lockful(lock: Lock) -> Int { lock.volume_m3.units }

pub spec fn inflow(pound: Pound, minutes: Int) -> Int {
  pound.inflow_l_per_s.units * 60 / 10 * minutes
}

// Those count on depths in millimetres, volumes in litres and flows in tenths of a litre a second.
claim Depth(1).units == 1000, Volume(1).units == 1000, Flow(1).units == 10

// The water in one pound and in the lock at its lower end.
pub type Basin {
  pub readonly stage: Stage,
  pub readonly in_pound: Int,
  pub readonly is_lock_full: Bool,
  pub readonly lowest: Int,  // The least that the pound has held.
  pub readonly spilled: Int = 0,
}
  claim @lowest <= @in_pound <= brim(@stage.pound)
  claim @spilled >= 0

  // A pound never falls below its minimum, or below its start if that is lower.
  claim @lowest >= min(minimum(@stage.pound), litres_at(@stage.pound, @stage.pound.start_depth_m))

// What a pound and its lock hold when the day starts.
pub fn starting_litres(stage: Stage) -> Int {
  claim result == supplied(stage, 0)

  stage.pound.start_litres() + if stage.lock.starts is :full { stage.lock.litres() } else { 0 }
}

fn Basin.new(stage: Stage) -> Basin {
  litres = stage.pound.start_litres()
  Basin { stage, in_pound: litres, is_lock_full: stage.lock.starts is :full, lowest: litres }
}

pub spec fn Basin.in_lock(self) -> Int {
  if @is_lock_full { lockful(@stage.lock) } else { 0 }
}

pub fn Basin.stored(self) -> Int {
  claim result == @in_pound + @in_lock()

  @in_pound + if @is_lock_full { @stage.lock.litres() } else { 0 }
}

pub fn Basin.is_navigable(self) -> Bool { @in_pound >= @stage.pound.min_litres() }

// How much more the pound needs before it can fill its lock.
pub fn Basin.shortfall(self) -> Int {
  max(@stage.pound.min_litres() + @stage.lock.litres() - @in_pound, 0)
}

pub fn Basin.can_ever_fill(self) -> Bool {
  @stage.pound.overflow_litres() - @stage.lock.litres() >= @stage.pound.min_litres()
}

fn Basin.receive(edit self, litres: Int) {
  require litres >= 0

  kept = min(litres, @stage.pound.overflow_litres() - @in_pound)
  @in_pound += kept
  @spilled += litres - kept
}

pub type Water {
  pub readonly basins: List<Basin>,  // From the top of the flight to the bottom.
  pub readonly downstream: Int = 0,  // What the bottom lock has released.
  pub readonly minutes: Int = 0,     // How long the inflows have run.
}
  // All that was there or has flowed in is stored, spilled or passed downstream.
  claim @basins.sum(basin => basin.in_pound + basin.in_lock() + basin.spilled) + @downstream
    == @basins.sum(basin => supplied(basin.stage, @minutes))

pub spec fn supplied(stage: Stage, minutes: Int) -> Int {
  in_lock = if stage.lock.starts is :full { lockful(stage.lock) } else { 0 }
  litres_at(stage.pound, stage.pound.start_depth_m) + in_lock + inflow(stage.pound, minutes)
}

pub fn Water.new(flight: [Stage]) -> Water {
  Water { basins: flight.map(stage => Basin.new(stage)) }
}

pub fn Water.flow_for_a_minute(edit self) {
  for edit basin in @basins { basin.receive(basin.stage.pound.litres_per_minute()) }
  @minutes += 1
}

// Fills an empty lock from the pound above. Returns false if the pound can't spare the water.
pub fn Water.try_fill(edit self, at: Size) -> Bool {
  require at < @basins.size and not @basins[at].is_lock_full

  // The fill goes ahead exactly when it leaves the pound deep enough.
  spec before = (old @basins)[at]
  spec left = before.in_pound - lockful(before.stage.lock)
  claim result == (left >= minimum(before.stage.pound))
  claim if result { @basins[at].is_lock_full and @basins[at].in_pound == left }
  claim result or self == old self

  edit basin = @basins[at]
  if basin.shortfall() > 0 { return false }

  basin.draw()
  true
}

fn Basin.draw(edit self) {
  require @shortfall() == 0

  @in_pound -= @stage.lock.litres()
  @lowest = min(@lowest, @in_pound)
  @is_lock_full = true
}

// Empties a full lock into the pound below, or downstream from the bottom lock.
pub fn Water.empty(edit self, at: Size) {
  require at < @basins.size and @basins[at].is_lock_full

  litres = @basins[at].stage.lock.litres()
  @basins[at].is_lock_full = false
  if at + 1 < @basins.size { @basins[at + 1].receive(litres) } else { @downstream += litres }
}
