// How much water the keepers run down through each lock, and when. Every amount is in litres.

import ./clock { Minute, minutes_per_day }
import ./plan { max_flow_per_minute }
import ./water { Basin, Water, brim, is_safe_to_run, lockful, minimum, most_run, run_into }

// What's going on at a pound and its lock, once the locks have started their jobs.
pub data Activity {
  is_lock_working: Bool = false,   // It's filling or emptying.
  is_entry_awaited: Bool = false,  // A boat is waiting because the pound is too shallow to enter.
  is_fill_awaited: Bool = false,   // A boat is waiting because it's too low to fill the lock.
}

// The four steps of the rule, as README.md gives them. They share nothing with the code below.
spec fn has_fill_to_give(basin: Basin, activity: Activity) -> Bool {
  activity.is_fill_awaited
    and minimum(basin.stage.pound) + lockful(basin.stage.lock) <= brim(basin.stage.pound)
}

spec fn kept(basin: Basin, activity: Activity) -> Int {
  minimum(basin.stage.pound)
    + if has_fill_to_give(basin, activity) { lockful(basin.stage.lock) } else { 0 }
}

spec fn asked_of(basins: [Basin], activities: [Activity], at: Int) -> Int {
  decreases basins.size - at

  if at < 0 or at + 1 >= basins.size or activities.size != basins.size { return 0 }
  if most_run(basins[at].stage.lock) == 0 or activities[at].is_lock_working { return 0 }

  wanted(basins[at + 1], activities[at + 1], asked_of(basins, activities, at + 1))
}

spec fn wanted(basin: Basin, activity: Activity, asked: Int) -> Int {
  if activity.is_entry_awaited or has_fill_to_give(basin, activity) or asked > 0 {
    max(min(kept(basin, activity) + asked, brim(basin.stage.pound)) - basin.in_pound, 0)
  } else {
    0
  }
}

pub spec fn due_to_run(basins: [Basin], activities: [Activity], at: Int) -> Int {
  claim result >= 0
  claim if basins.get(at) is some(basin) { result <= most_run(basin.stage.lock) }

  if at < 0 or at >= basins.size or activities.size != basins.size { return 0 }

  held = basins[at].in_pound + if at == 0 { 0 } else { due_to_run(basins, activities, at - 1) }
  beyond = held - kept(basins[at], activities[at])
  max(min(min(most_run(basins[at].stage.lock), asked_of(basins, activities, at)), beyond), 0)
}

// The lock is neither filling nor emptying, and a boat is waiting for some pound below it.
pub spec fn is_called_for(activities: [Activity], at: Int) -> Bool {
  activities.get(at) is some(activity)
    and not activity.is_lock_working
    and any below in at + 1..activities.size {
      activities[below].is_entry_awaited or activities[below].is_fill_awaited
    }
}

// A wait for a fill is ignored if no amount of water would end it.
fn is_saving_up(basin: Basin, activity: Activity) -> Bool {
  activity.is_fill_awaited and basin.can_ever_fill()
}

fn keeps(basin: Basin, activity: Activity) -> Int {
  saved = if is_saving_up(basin, activity) { basin.stage.lock.litres() } else { 0 }
  basin.stage.pound.min_litres() + saved
}

fn wants(basin: Basin, activity: Activity, asked: Int) -> Int {
  if asked == 0 and not activity.is_entry_awaited and not is_saving_up(basin, activity) { return 0 }

  level = min(keeps(basin, activity) + asked, basin.stage.pound.overflow_litres())
  max(level - basin.in_pound, 0)
}

// What each pound is asked for by the one below it.
fn asks(basins: [Basin], activities: [Activity]) -> List<Int> {
  proved require activities.size == basins.size
  claim result.size == basins.size
  claim every at, asked in result { asked == asked_of(basins, activities, at) }
  claim every at, asked in result { asked == 0 or is_called_for(activities, at) }

  var asked = List.filled(basins.size, 0), wanted_below = 0
  for at, basin in reverse basins {
    // The pounds from `at` down are done, and `wanted_below` is what the highest of them wants.
    invariant every other, litres in asked {
      litres == if other < at { 0 } else { asked_of(basins, activities, other) }
    }

    invariant wanted_below
      == if at == basins.size {
        0
      } else {
        wanted(basins[at], activities[at], asked_of(basins, activities, at))
      }

    can_run = basin.stage.lock.max_run_per_minute() > 0 and not activities[at].is_lock_working
    if can_run { asked[at] = wanted_below }
    wanted_below = wants(basin, activities[at], asked[at])
  }

  asked
}

fn litres_to_run(basins: [Basin], activities: [Activity]) -> List<Int> {
  proved require activities.size == basins.size
  claim is_safe_to_run(basins, result)
  claim every at, litres in result { litres == 0 or is_called_for(activities, at) }
  claim every at, litres in result { litres == due_to_run(basins, activities, at) }

  asked = asks(basins, activities)
  var litres = List<Int>(), passed = 0
  for at, basin in basins {
    invariant litres.size == at and passed == run_into(litres, at)
    invariant every above, run in litres { run == due_to_run(basins, activities, above) }

    spare = max(basin.in_pound + passed - keeps(basin, activities[at]), 0)
    passed = min(min(basin.stage.lock.max_run_per_minute(), asked[at]), spare)
    litres.push(passed)
  }

  litres
}

// An unbroken spell of minutes in which a lock ran some water.
pub data Spell { from: Minute, until: Minute, litres: Int }

// When one lock has run water.
pub type RunLog { pub readonly spells: List<Spell> = [] }
  claim every spell in @spells {
    0 < spell.litres <= max_flow_per_minute * (spell.until - spell.from)
  }

pub spec fn RunLog.litres(self) -> Int { @spells.sum(spell => spell.litres) }

pub spec fn RunLog.covers(self, minute: Int) -> Bool {
  any spell in @spells { spell.from <= minute < spell.until }
}

pub spec fn RunLog.has_recorded(self, before: RunLog, now: Int, litres: Int) -> Bool {
  @litres() == before.litres() + litres and every minute: Int {
    @covers(minute) == (before.covers(minute) or (minute == now and litres > 0))
  }
}

pub fn RunLog.new() -> RunLog { RunLog {} }

// Accounts for the minute that begins now.
pub fn RunLog.record(edit self, now: Int, litres: Int) {
  proved require 0 <= now < minutes_per_day and 0 <= litres <= max_flow_per_minute
  claim @has_recorded(old self, now, litres)

  if litres == 0 { return }

  if @spells.last() is some(last) and last.until == now {
    @spells[@spells.size - 1] = Spell { ..last, until: now + 1, litres: last.litres + litres }
  } else {
    @spells.push(Spell { from: now, until: now + 1, litres })
  }
}

pub fn RunLog.minutes(self) -> Int { @spells.sum(spell => spell.until - spell.from) }

// Runs the water for the minute that begins now, and enters it in each lock's log.
pub fn run_water(edit water: Water, edit logs: List<RunLog>, activities: [Activity], now: Int) {
  proved require activities.size == water.basins.size and logs.size == water.basins.size
  proved require 0 <= now < minutes_per_day
  proved require every basin in water.basins { basin.run <= max_flow_per_minute * now }
  claim logs.size == (old logs).size and water.basins.size == (old water).basins.size
  claim water.minutes == (old water).minutes
  claim every at, basin in water.basins {
    before = (old water).basins[at]
    litres = due_to_run((old water).basins, activities, at)
    basin.run == before.run + litres
      and basin.in_pound >= min(before.in_pound, minimum(basin.stage.pound))
      and (basin.stage, basin.is_lock_full, basin.drawn)
        == (before.stage, before.is_lock_full, before.drawn)
      and (litres == 0 or is_called_for(activities, at))
      and logs[at].has_recorded((old logs)[at], now, litres)
  }

  litres = litres_to_run(water.basins, activities)
  for at, edit log in logs { log.record(now, litres[at]) }
  water.run_down(litres)
}
