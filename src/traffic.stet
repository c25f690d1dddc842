// What some boats put in the way of the others: the pounds that they're cruising in, and the locks
// that they're held in. It's gathered as the boats move, since a second pass over them is slower.

import ./plan { Heading }
import ./voyage { Place, is_within }

// Which ways boats are cruising in a pound.
data Ways { down: Bool = false, up: Bool = false }

pub type Traffic {
  ways: List<Ways>,                  // For each pound.
  pub readonly blocked: List<Bool>,  // For each lock, whether a boat is held in it.
}
  claim @ways.size == @blocked.size

pub fn Traffic.new(stages: Size) -> Traffic {
  Traffic { ways: List.filled(stages, Ways {}), blocked: List.filled(stages, false) }
}

// Whether a boat is cruising this way in the pound.
pub fn Traffic.goes(self, at: Size, heading: Heading) -> Bool {
  proved require at < @blocked.size

  if heading is :down { @ways[at].down } else { @ways[at].up }
}

pub fn Traffic.add(edit self, place: Place, heading: Heading) {
  proved require is_within(place, @blocked.size)

  match place {
    :cruising(at, _) if heading is :down => @ways[at].down = true
    :cruising(at, _) => @ways[at].up = true
    :held_in_lock(at) => @blocked[at] = true
    else => {}
  }
}
