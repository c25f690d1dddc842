// One boat's way through the flight. Pounds and locks go by the position of their stage, so a boat
// going down takes pound 0, lock 0, pound 1 and so on, and a boat going up takes them in reverse.

import ./plan { Boat }
import ./water { Basin }

pub type Place =
  | expected
  | outside_pound(at: Size)
  | cruising(at: Size, until: Int)
  | outside_lock(at: Size)
  | in_lock(at: Size, until: Int)
  | finished(minute: Int)

pub type Voyage { pub readonly boat: Boat, pub readonly place: Place = :expected }

pub fn Voyage.new(boat: Boat) -> Voyage { Voyage { boat } }

pub fn Voyage.enter_lock(edit self, at: Size, until: Int) {
  require @place == :outside_lock(at)

  @place = :in_lock(at, until)
}

// Takes the boat as far as it can have got by now. That may be several steps, since a pound can
// take no time to cross.
pub fn Voyage.advance(edit self, now: Int, basins: [Basin]) {
  is_going_down = @boat.heading is :down
  bottom = basins.size - 1

  if @place is :expected and @boat.arrives.minute <= now {
    @place = if is_going_down { :outside_pound(0) } else { :outside_lock(bottom) }
  }

  if @place is :in_lock(at, until) and until <= now {
    @place = if not is_going_down {
      :outside_pound(at)
    } else if at < bottom {
      :outside_pound(at + 1)
    } else {
      :finished(now)
    }
  }

  if @place is :outside_pound(at) and basins[at].is_navigable() {
    @place = :cruising(at, now + basins[at].stage.pound.cruise_minutes)
  }

  if @place is :cruising(at, until) and until <= now {
    @place = if is_going_down {
      :outside_lock(at)
    } else if at > 0 {
      :outside_lock(at - 1)
    } else {
      :finished(now)
    }
  }
}
