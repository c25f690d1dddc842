// Why a boat that isn't through by closing is stranded. The report puts the reason into words.

import ./day { Day, is_cruising, waits_end_by_now }
import ./plan { Heading }
import ./voyage { Shortage, Voyage, due, holds_up, is_blamed }

pub type Reason =
  | arrives_at_closing
  | arrives_after_closing
  | short_at_closing(Shortage)
  | short_until_closing(Shortage)   // The water came, but only as the flight closed.
  | behind(at: Size, leader: Size)  // The leader is a position in the day's voyages.
  | crossing(at: Size)
  | queueing(at: Size)
  | in_lock(at: Size)

// What each reason tells the reader about a boat, on a day that has closed.
pub spec fn is_true_of(reason: Reason, day: Day, index: Int) -> Bool {
  voyage = day.voyages.get(index) else return false
  match reason {
    :arrives_at_closing => voyage.boat.arrives.minute == day.time()
    :arrives_after_closing => voyage.boat.arrives.minute > day.time()
    :short_at_closing(shortage) => holds_up(shortage, voyage.place, day.water.basins, day.blocked)
    :short_until_closing(shortage) => is_blamed(voyage.delays, shortage, day.time() - 1)
    :behind(at, leader) => voyage.place == :following(at)
      and is_last_out(day.voyages, index, at, voyage.boat.heading, leader)
      and day.voyages[leader].boat.extra_cruise_minutes > voyage.boat.extra_cruise_minutes
    :crossing(at) => voyage.place is :cruising(pound, until) and pound == at and until > day.time()
    :queueing(at) => voyage.place == :outside_lock(at)
    :in_lock(at) => voyage.place is :in_lock(lock, _) and lock == at
  }
}

// Take those of the first `count` boats that are cruising this way in the pound. The leader is the
// one whose own minutes run out last, or the furthest ahead if they tie.
spec fn is_last_out(voyages: [Voyage], count: Int, at: Int, heading: Heading, leader: Int) -> Bool {
  0 <= leader < count <= voyages.size
    and is_cruising(voyages[leader], at, heading)
    and every other in 0..count {
      margin = due(voyages[leader].place) - due(voyages[other].place)
      if is_cruising(voyages[other], at, heading) {
        margin > 0 or (margin == 0 and leader <= other)
      }
    }
}

// This is the boat's leader, if it's following one.
spec fn has_leader(voyages: [Voyage], index: Int, leader: Size?) -> Bool {
  voyage = voyages.get(index) else return false
  :following(at) = voyage.place else return true
  leader is some(ahead) and is_last_out(voyages, index, at, voyage.boat.heading, ahead)
}

data Leader { index: Size, until: Int }

// The slow boat that each boat is following, if any. The boats are in order of arrival, so the
// ones that are ahead of each come before it.
pub fn find_leaders(day: Day) -> List<Size?> {
  claim result.size == day.voyages.size
  claim every index, leader in result { has_leader(day.voyages, index, leader) }

  voyages = day.voyages
  var leaders = List<Size?>.filled(voyages.size, none), last_out = Map<(Size, Heading), Leader>()
  for index, voyage in voyages {
    invariant every (at, heading), leader in last_out {
      is_last_out(voyages, index, at, heading, leader.index)
        and leader.until == due(voyages[leader.index].place)
    }

    invariant every earlier in 0..index {
      if voyages[earlier].place is :cruising(at, _) {
        last_out.has((at, voyages[earlier].boat.heading))
      }
    }

    match voyage.place {
      :cruising(at, until) => {
        edit leader = last_out.get_or_insert((at, voyage.boat.heading), Leader { index, until })
        if until > leader.until { leader = Leader { index, until } }
      }
      :following(at) => leaders[index] = last_out.get((at, voyage.boat.heading))?.index
      else => {}
    }
  }

  leaders
}

// The first reason that fits, in the order of README.md's table, or none for a boat that finished.
pub fn why_stranded(day: Day, index: Size, leader: Size?) -> Reason? {
  proved require day.is_caught_up() and has_leader(day.voyages, index, leader)
  claim (result is none) == (day.voyages[index].place is :finished(_))
  claim if result is some(reason) { is_true_of(reason, day, index) }

  // A boat that came too late is told so, and nothing else is blamed for it.
  claim if result is some(reason) and day.voyages[index].boat.arrives.minute >= day.time() {
    reason is :arrives_at_closing | :arrives_after_closing
  }

  // Any other is told of the shortage that holds it up at closing, or else of the one that held it
  // up in the last minute.
  claim if result is some(reason) and day.voyages[index].boat.arrives.minute < day.time() {
    every shortage: Shortage {
      if holds_up(shortage, day.voyages[index].place, day.water.basins, day.blocked) {
        reason == :short_at_closing(shortage)
      }
    }
  }

  claim every shortage: Shortage {
    if result is some(reason) and is_blamed(day.voyages[index].delays, shortage, day.time() - 1) {
      reason is :short_at_closing(_) or reason == :short_until_closing(shortage)
    }
  }

  voyage = day.voyages[index]
  if voyage.place is :finished(_) { return none }

  if voyage.boat.arrives.minute == day.now() { return :arrives_at_closing }
  if voyage.boat.arrives.minute > day.now() { return :arrives_after_closing }

  if voyage.shortage(day.water.basins, day.blocked) is some(shortage) {
    return :short_at_closing(shortage)
  }

  proof waits_end_by_now(day, index)
  if voyage.delays.last_where(delay => delay.until == day.now()) is some(delay) {
    return :short_until_closing(delay.shortage)
  }

  match voyage.place {
    :following(at) => :behind(at, leader else panic("a boat that's following has a leader"))
    :cruising(at, _) => :crossing(at)
    :outside_lock(at) => :queueing(at)
    :in_lock(at, _) => :in_lock(at)
    :outside_pound(_) | :held_in_lock(_) => panic("a boat is only kept here by a shortage")
    :expected | :finished(_) => panic("the boat has arrived, and hasn't finished")
  }
}
