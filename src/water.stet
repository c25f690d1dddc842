// Where the water is. Only this module moves it, so its claims cover the whole program.
// Every amount is in litres.

import ./plan { Stage }

// The water in one pound and in the lock at its lower end.
pub type Basin {
  pub readonly stage: Stage,
  pub readonly in_pound: Int,
  pub readonly is_lock_full: Bool,
  pub readonly lowest: Int,  // The least that the pound has held.
  pub readonly spilled: Int = 0,
}
  claim @lowest <= @in_pound <= @stage.pound.overflow_litres()
  claim @spilled >= 0

  // A pound never falls below its minimum, or below its start if that is lower.
  claim @lowest >= min(@stage.pound.min_litres(), @stage.pound.start_litres())

// What a pound and its lock hold when the day starts.
pub fn starting_litres(stage: Stage) -> Int {
  stage.pound.start_litres() + if stage.lock.starts is :full { stage.lock.litres() } else { 0 }
}

fn Basin.new(stage: Stage) -> Basin {
  litres = stage.pound.start_litres()
  Basin { stage, in_pound: litres, is_lock_full: stage.lock.starts is :full, lowest: litres }
}

pub fn Basin.stored(self) -> Int {
  @in_pound + if @is_lock_full { @stage.lock.litres() } else { 0 }
}

pub fn Basin.is_navigable(self) -> Bool { @in_pound >= @stage.pound.min_litres() }

// How much more the pound needs before it can fill its lock.
pub fn Basin.shortfall(self) -> Int {
  max(@stage.pound.min_litres() + @stage.lock.litres() - @in_pound, 0)
}

pub fn Basin.can_ever_fill(self) -> Bool {
  @stage.pound.overflow_litres() - @stage.lock.litres() >= @stage.pound.min_litres()
}

fn Basin.receive(edit self, litres: Int) {
  require litres >= 0

  kept = min(litres, @stage.pound.overflow_litres() - @in_pound)
  @in_pound += kept
  @spilled += litres - kept
}

pub type Water {
  pub readonly basins: List<Basin>,  // From the top of the flight to the bottom.
  pub readonly downstream: Int = 0,  // What the bottom lock has released.
  pub readonly minutes: Int = 0,     // How long the inflows have run.
}
  // All that was there or has flowed in is stored, spilled or passed downstream.
  claim @basins.sum(basin => basin.stored() + basin.spilled) + @downstream
    == @basins.sum(basin => supplied(basin.stage, @minutes))

pub spec fn supplied(stage: Stage, minutes: Int) -> Int {
  starting_litres(stage) + stage.pound.litres_per_minute() * minutes
}

pub fn Water.new(flight: [Stage]) -> Water {
  Water { basins: flight.map(stage => Basin.new(stage)) }
}

pub fn Water.flow_for_a_minute(edit self) {
  for edit basin in @basins { basin.receive(basin.stage.pound.litres_per_minute()) }
  @minutes += 1
}

// Fills an empty lock from the pound above. Returns false if the pound can't spare the water.
pub fn Water.try_fill(edit self, at: Size) -> Bool {
  require at < @basins.size and not @basins[at].is_lock_full

  // The fill goes ahead exactly when it leaves the pound deep enough.
  spec before = (old @basins)[at]
  spec left = before.in_pound - before.stage.lock.volume_m3.units
  claim result == (left >= before.stage.pound.area_m2 * before.stage.pound.min_depth_m.units)
  claim if result { @basins[at].is_lock_full and @basins[at].in_pound == left }
  claim result or self == old self

  edit basin = @basins[at]
  if basin.shortfall() > 0 { return false }

  basin.draw()
  true
}

fn Basin.draw(edit self) {
  require @shortfall() == 0

  @in_pound -= @stage.lock.litres()
  @lowest = min(@lowest, @in_pound)
  @is_lock_full = true
}

// Empties a full lock into the pound below, or downstream from the bottom lock.
pub fn Water.empty(edit self, at: Size) {
  require at < @basins.size and @basins[at].is_lock_full

  litres = @basins[at].stage.lock.litres()
  @basins[at].is_lock_full = false
  if at + 1 < @basins.size { @basins[at + 1].receive(litres) } else { @downstream += litres }
}
