// How much water the keepers run down through each lock, and when. Every amount is in litres.

import ./clock { Minute }
import ./water { Basin }

// What's going on at a pound and its lock, once the locks have started their jobs.
pub data Activity {
  is_lock_working: Bool = false,   // It's filling or emptying.
  is_entry_awaited: Bool = false,  // A boat is waiting because the pound is too shallow to enter.
  is_fill_awaited: Bool = false,   // A boat is waiting because it's too low to fill the lock.
}

// A wait for a fill is ignored if no amount of water would end it.
fn is_saving_up(basin: Basin, activity: Activity) -> Bool {
  activity.is_fill_awaited and basin.can_ever_fill()
}

fn keeps(basin: Basin, activity: Activity) -> Int {
  lockful = if is_saving_up(basin, activity) { basin.stage.lock.litres() } else { 0 }
  basin.stage.pound.min_litres() + lockful
}

fn wants(basin: Basin, activity: Activity, asked: Int) -> Int {
  if asked == 0 and not activity.is_entry_awaited and not is_saving_up(basin, activity) { return 0 }

  level = min(keeps(basin, activity) + asked, basin.stage.pound.overflow_litres())
  max(level - basin.in_pound, 0)
}

// What each pound is asked for by the one below it.
fn asks(basins: [Basin], activities: [Activity]) -> List<Int> {
  var asked = List.filled(basins.size, 0), wanted_below = 0
  for at, basin in reverse basins {
    can_run = basin.stage.lock.litres_per_minute() > 0 and not activities[at].is_lock_working
    if can_run { asked[at] = wanted_below }
    wanted_below = wants(basin, activities[at], asked[at])
  }

  asked
}

pub fn litres_to_run(basins: [Basin], activities: [Activity]) -> List<Int> {
  proved require activities.size == basins.size

  asked = asks(basins, activities)
  var litres = List<Int>(), passed = 0
  for at, basin in basins {
    spare = max(basin.in_pound + passed - keeps(basin, activities[at]), 0)
    passed = min(min(basin.stage.lock.litres_per_minute(), asked[at]), spare)
    litres.push(passed)
  }

  litres
}

// An unbroken spell of minutes in which a lock ran some water.
pub data Spell { from: Minute, until: Minute, litres: Int }

// When one lock has run water.
pub type RunLog { pub readonly spells: List<Spell> = [] }

pub fn RunLog.new() -> RunLog { RunLog {} }

// Accounts for the minute that begins now.
pub fn RunLog.record(edit self, now: Int, litres: Int) {
  if litres == 0 { return }

  if @spells.last() is some(last) and last.until == now {
    @spells[@spells.size - 1] = Spell { ..last, until: now + 1, litres: last.litres + litres }
  } else {
    @spells.push(Spell { from: now, until: now + 1, litres })
  }
}

pub fn RunLog.minutes(self) -> Int { @spells.sum(spell => spell.until - spell.from) }
