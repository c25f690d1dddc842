// One boat's way through the flight. Pounds and locks go by the position of their stage, so a boat
// going down takes pound 0, lock 0, pound 1 and so on, and a boat going up takes them in reverse.

import ./clock { Minute, minutes_per_day }
import ./plan { Boat, Heading }
import ./traffic { Traffic }
import ./water { Basin, lockful, minimum }

pub type Place =
  | expected
  | outside_pound(at: Size)
  | cruising(at: Size, until: Int)
  | following(at: Size)  // It has had its time to cross the pound, but is behind a slower boat.
  | outside_lock(at: Size)
  | in_lock(at: Size, until: Int)
  | held_in_lock(at: Size)  // It has been lowered, and waits in the chamber for the pound below.
  | finished(minute: Int)

pub spec fn is_within(place: Place, stages: Int) -> Bool {
  match place {
    :outside_pound(at) | :cruising(at, _) | :following(at) => at < stages
    :outside_lock(at) | :in_lock(at, _) => at < stages
    :held_in_lock(at) => at + 1 < stages
    :expected | :finished(_) => true
  }
}

// There's a mark for each lock, and the bottom one, which has open water below, isn't blocked.
pub spec fn blocks_within(blocked: [Bool], stages: Int) -> Bool {
  blocked.size == stages and blocked.get(stages - 1) != true
}

// A pound has too little water to fill its lock, or to float a boat at all.
pub type Need = fill | entry
pub data Shortage { at: Size, need: Need }
pub data Delay { shortage: Shortage, from: Minute, until: Minute }

// The pound is below its minimum, or its lock is empty and a fill would take it there.
pub spec fn is_short(shortage: Shortage, basins: [Basin]) -> Bool {
  basin = basins.get(shortage.at) else return false
  match shortage.need {
    :entry => basin.in_pound < minimum(basin.stage.pound)
    :fill => not basin.is_lock_full
      and basin.in_pound - lockful(basin.stage.lock) < minimum(basin.stage.pound)
  }
}

// A boat is held up by the pound that it would enter next, or by the one that fills its next lock.
// But if that lock is blocked, it's held up by the pound below, like the boat in the chamber.
pub spec fn holds_up(shortage: Shortage, place: Place, basins: [Basin], blocked: [Bool]) -> Bool {
  is_short(shortage, basins) and match place {
    :outside_pound(at) => shortage.need is :entry and shortage.at == at
    :held_in_lock(at) => shortage.need is :entry and shortage.at == at + 1
    :outside_lock(at) if blocked.get(at) == true =>
      shortage.need is :entry and shortage.at == at + 1
    :outside_lock(at) => shortage.need is :fill and shortage.at == at
    :expected | :cruising(_, _) | :following(_) | :in_lock(_, _) | :finished(_) => false
  }
}

// Each minute from a boat's arrival is spent moving, queueing or in a delay for water.
pub type Voyage {
  pub readonly boat: Boat,
  pub readonly place: Place = :expected,
  pub readonly moving: Int = 0,
  pub readonly queueing: Int,
  pub readonly delays: List<Delay> = [],
}
  claim every delay in @delays { delay.from < delay.until }
  claim @moving >= 0 and @queueing >= 0
  claim if @place is :held_in_lock(_) { @boat.heading is :down }

pub spec fn is_blamed(delays: [Delay], shortage: Shortage, minute: Int) -> Bool {
  any delay in delays {
    delay.shortage == shortage and delay.from <= minute < delay.until
  }
}

pub spec fn Voyage.blames_within(self, stages: Int) -> Bool {
  every delay in @delays { delay.shortage.at < stages }
}

// A boat that comes early queues until the flight opens.
pub fn Voyage.new(boat: Boat, opens: Minute) -> Voyage {
  Voyage { boat, queueing: max(opens - boat.arrives.minute, 0) }
}

pub fn Voyage.minutes_delayed(self) -> Int { @delays.sum(delay => delay.until - delay.from) }

// The boat's times cover each minute from its arrival until it finished, or else until now.
pub spec fn Voyage.adds_up(self, now: Int) -> Bool {
  end = if @place is :finished(minute) { minute } else { now }
  arrived = @boat.arrives.minute
  (@place is :expected or arrived <= end <= now)
    and @moving + @queueing + @delays.sum(delay => delay.until - delay.from)
      == max(end - arrived, 0)
}

// How many places come before this one on the way through a flight. Each stage has four.
pub spec fn progress(place: Place, heading: Heading, stages: Int) -> Int {
  is_down = heading is :down
  match place {
    :expected => 0
    :outside_pound(at) => if is_down { 4 * at + 1 } else { 4 * (stages - at) - 1 }
    :cruising(at, _) | :following(at) => if is_down { 4 * at + 2 } else { 4 * (stages - at) }
    :outside_lock(at) => if is_down { 4 * at + 3 } else { 4 * (stages - at) - 3 }
    :in_lock(at, _) => if is_down { 4 * at + 4 } else { 4 * (stages - at) - 2 }
    :held_in_lock(at) => 4 * at + 5  // As far on as outside the pound below.
    :finished(_) => 4 * stages + 1
  }
}

pub spec fn due(place: Place) -> Int {
  match place {
    :cruising(_, minute) | :in_lock(_, minute) | :finished(minute) => minute
    :expected | :outside_pound(_) | :following(_) | :outside_lock(_) | :held_in_lock(_) => 0
  }
}

pub spec fn Voyage.has_entered_lock(self, lock: Size, stages: Int) -> Bool {
  progress(@place, @boat.heading, stages) > progress(:outside_lock(lock), @boat.heading, stages)
}

spec fn Voyage.has_entered_pound(self, pound: Size, stages: Int) -> Bool {
  progress(@place, @boat.heading, stages) > progress(:outside_pound(pound), @boat.heading, stages)
}

// The boat has got into this lock, and not yet into the water beyond it. There's nowhere between.
pub spec fn Voyage.is_in_chamber(self, lock: Size, stages: Int) -> Bool {
  has_left = match @boat.heading {
    :down => @has_entered_pound(lock + 1, stages) or @place is :finished(_)
    :up => @has_entered_pound(lock, stages)
  }

  @has_entered_lock(lock, stages) and not has_left
}

// It arrived no later than the other. If they go the same way, it's farther on, or it's in the same
// place and is done there no later. Only a slower boat in a pound may need longer than the other,
// which then has to follow it.
pub spec fn Voyage.leads(self, other: Voyage, stages: Int) -> Bool {
  lead = progress(@place, @boat.heading, stages) - progress(other.place, @boat.heading, stages)
  is_slower =
    @place is :cruising(_, _) and @boat.extra_cruise_minutes > other.boat.extra_cruise_minutes
  @boat.arrives.minute <= other.boat.arrives.minute
    and (@boat.heading != other.boat.heading
      or lead > 0
      or (lead == 0 and (due(@place) <= due(other.place) or is_slower)))
}

// A boat that's crossing a pound has no longer to go than one that would enter it now.
pub spec fn Voyage.is_on_time(self, now: Int, basins: [Basin]) -> Bool {
  :cruising(at, until) = @place else return true
  basins.get(at) is some(basin)
    and until <= now + basin.stage.pound.cruise_minutes + @boat.extra_cruise_minutes
}

// No boat is left between a lock and a pound. Only the top pound has room to wait outside it, and
// only a boat going down is ever held, since a fill leaves the pound above deep enough to enter.
pub spec fn Voyage.has_somewhere_to_be(self, basins: [Basin]) -> Bool {
  is_down = @boat.heading is :down
  match @place {
    :outside_pound(at) => is_down and at == 0
    :in_lock(at, _) => is_down or not is_short(Shortage { at, need: :entry }, basins)
    :cruising(_, _) | :following(_) | :outside_lock(_) | :held_in_lock(_) => true
    :expected | :finished(_) => true
  }
}

pub fn Voyage.enter_lock(edit self, at: Size, until: Int) {
  require @place == :outside_lock(at)

  @place = :in_lock(at, until)
}

// The boat has taken every step that's due by now, unless it needs a lock, a deeper pound or a
// clear way ahead.
pub spec fn Voyage.is_up_to_date(self, now: Int, basins: [Basin]) -> Bool {
  match @place {
    :expected => now < @boat.arrives.minute
    :outside_pound(at) => is_short(Shortage { at, need: :entry }, basins)
    :held_in_lock(at) =>
      at + 1 < basins.size and basins[at + 1].in_pound < minimum(basins[at + 1].stage.pound)
    :cruising(_, until) | :in_lock(_, until) => now < until
    :following(_) | :outside_lock(_) | :finished(_) => true
  }
}

// In any one minute most boats have no step to take, so it's quicker to ask this first.
fn Voyage.may_move(self, now: Int) -> Bool {
  match @place {
    :expected => @boat.arrives.minute <= now
    :cruising(_, until) | :in_lock(_, until) => until <= now
    :outside_pound(_) | :following(_) | :held_in_lock(_) => true
    :outside_lock(_) | :finished(_) => false
  }
}

// Takes the boat as far as it can have got by now. That may be several steps, since a pound can
// take no time to cross. It can't pass the traffic that's ahead of it.
pub fn Voyage.advance(edit self, now: Int, basins: [Basin], ahead: Traffic) {
  proved require basins.size > 0 and is_within(@place, basins.size) and 0 <= now <= minutes_per_day
  proved require ahead.blocked.size == basins.size
  claim @is_up_to_date(now, basins)

  // It only enters a pound that's deep enough, and then takes the plan's time to cross it.
  claim every at, basin in basins {
    cruise = basin.stage.pound.cruise_minutes + @boat.extra_cruise_minutes
    if @has_entered_pound(at, basins.size) and not (old self).has_entered_pound(at, basins.size) {
      basin.in_pound >= minimum(basin.stage.pound)
        and (cruise == 0
          or @place is :cruising(pound, until) and pound == at and until == now + cruise)
    }
  }

  // It follows only while there's a boat ahead, and then goes to the very next place on its way.
  spec before = progress(old @place, (old @boat).heading, basins.size)
  claim if @place is :following(at) { ahead.goes(at, @boat.heading) }
  claim if (old @place) is :following(at) {
    progress(@place, @boat.heading, basins.size) == before + Int(not ahead.goes(at, @boat.heading))
      and (@place == old @place) == ahead.goes(at, @boat.heading)
  }

  // Otherwise it stays put until a step is due, and then it gets farther on, or begins to follow.
  claim if (old self).is_up_to_date(now, basins) and (old @place) is not :following(_) {
    @place == old @place
  }

  claim if not (old self).is_up_to_date(now, basins) {
    progress(@place, @boat.heading, basins.size) > before
      or ((old @place) is :cruising(at, _) and @place == :following(at))
  }

  if not @may_move(now) { return }

  place = @place_by(now, basins)
  @place = match place {
    :cruising(_, until) if now < until => place
    :cruising(at, _) | :following(at) if ahead.goes(at, @boat.heading) => :following(at)
    :cruising(at, _) | :following(at) => beyond_pound(at, @boat.heading, now)
    else => place
  }
}

// Where the boat is after every step that's due by now, short of leaving a pound. That's the only
// one that another boat can hold up.
pub fn Voyage.place_by(self, now: Int, basins: [Basin]) -> Place {
  proved require basins.size > 0 and is_within(@place, basins.size) and 0 <= now <= minutes_per_day

  is_going_down = @boat.heading is :down
  bottom = basins.size - 1
  var place = @place

  if place is :expected and @boat.arrives.minute <= now {
    place = if is_going_down { :outside_pound(0) } else { :outside_lock(bottom) }
  }

  if place is :in_lock(at, until) and until <= now {
    place = if not is_going_down {
      :outside_pound(at)
    } else if at < bottom {
      :held_in_lock(at)
    } else {
      :finished(now)
    }
  }

  if place is :held_in_lock(at) and basins[at + 1].is_navigable() { place = :outside_pound(at + 1) }

  if place is :outside_pound(at) and basins[at].is_navigable() {
    place = :cruising(at, now + basins[at].stage.pound.cruise_minutes + @boat.extra_cruise_minutes)
  }

  place
}

pub fn beyond_pound(at: Size, heading: Heading, now: Int) -> Place {
  // It's the very next place on the way.
  claim every stages: Int {
    progress(result, heading, stages) == progress(:following(at), heading, stages) + 1
  }

  match heading {
    :down => :outside_lock(at)
    :up if at > 0 => :outside_lock(at - 1)
    :up => :finished(now)
  }
}

fn entry_shortage(at: Size, basins: [Basin]) -> Shortage? {
  if basins[at].is_navigable() { none } else { Shortage { at, need: :entry } }
}

// The lack of water that holds the boat up, if any. Nobody passes an empty lock until it has been
// filled, so its pound holds up all who wait there, on either side. While a lock is blocked, the
// pound below it does so instead.
pub fn Voyage.shortage(self, basins: [Basin], blocked: [Bool]) -> Shortage? {
  proved require is_within(@place, basins.size) and blocks_within(blocked, basins.size)
  claim every shortage: Shortage {
    (result == shortage) == holds_up(shortage, @place, basins, blocked)
  }

  match @place {
    :outside_pound(at) => entry_shortage(at, basins)
    :held_in_lock(at) => entry_shortage(at + 1, basins)
    :outside_lock(at) if blocked[at] => entry_shortage(at + 1, basins)
    :outside_lock(at) if not basins[at].is_lock_full and basins[at].shortfall() > 0 => {
      Shortage { at, need: :fill }
    }
    else => none
  }
}

// Accounts for the minute that begins now.
pub fn Voyage.spend_minute(edit self, now: Int, basins: [Basin], blocked: [Bool]) {
  proved require 0 <= now < minutes_per_day and @adds_up(now)
  proved require is_within(@place, basins.size) and blocks_within(blocked, basins.size)
  claim if (old self).blames_within(basins.size) { @blames_within(basins.size) }
  claim every shortage: Shortage {
    every minute: Int {
      is_blamed(@delays, shortage, minute)
        == (is_blamed(old @delays, shortage, minute)
          or (minute == now and holds_up(shortage, @place, basins, blocked)))
    }
  }

  claim if (old self).is_up_to_date(now, basins) { @adds_up(now + 1) }
  claim @moving == old @moving + Int(@place is :cruising(_, _) | :in_lock(_, _))

  if @shortage(basins, blocked) is some(shortage) { return @add_delay(shortage, now) }

  match @place {
    :cruising(_, _) | :in_lock(_, _) => @moving += 1
    :outside_pound(_) | :following(_) | :outside_lock(_) | :held_in_lock(_) => @queueing += 1
    :expected | :finished(_) => {}
  }
}

fn Voyage.add_delay(edit self, shortage: Shortage, now: Int) {
  if @delays.last() is some(last) and last.shortage == shortage and last.until == now {
    @delays[@delays.size - 1].until = now + 1
  } else {
    @delays.push(Delay { shortage, from: now, until: now + 1 })
  }
}
