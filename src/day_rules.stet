// What the day's claims mean. None of this is built into the program.

part of day

// Where the water and the boats were during one minute.
spec data Snapshot { basins: [Basin], voyages: [Voyage], blocked: [Bool] }

spec fn Day.snapshot(self) -> Snapshot {
  Snapshot { basins: @water.basins, voyages: @voyages, blocked: @blocked }
}

// The minute that the day has reached. The claims use this and never the code's `now`, so that a
// slip in that can't change both sides.
pub spec fn Day.time(self) -> Int { @opens + @water.minutes }

spec fn Day.boats(self) -> [Boat] { @voyages.map(voyage => voyage.boat) }

// The day's lists agree with each other. The rules below rest on this.
spec fn Day.is_well_formed(self) -> Bool {
  @under_way.size == @water.basins.size
    and @blocked.size == @water.basins.size
    and @runs.size == @water.basins.size
    and @past.size == @water.minutes
    and (every snapshot in @past {
      snapshot.voyages.size == @voyages.size and snapshot.blocked.size == @blocked.size
    })
    and (every operation in @operations { operation.at < @water.basins.size })
    and (every voyage in @voyages { is_within(voyage.place, @water.basins.size) })
    and every at in 0..@under_way.size { @has_sound_work(at) }
}

// What keeps the day's sums from overflowing, and the report's indexes inside their lists. A lock
// draws at most one of the largest lockfuls for each minute that it works.
spec fn Day.is_in_range(self) -> Bool {
  @water.basins.size > 0
    and @time() <= minutes_per_day
    and (every operation in @operations { 0 <= operation.from <= @time() })
    and (every at, basin in @water.basins {
      free_at = if @under_way.get(at) is some(some(work)) { work.until } else { @time() }
      basin.drawn <= max_lockful * free_at and basin.run <= max_flow_per_minute * @water.minutes
    })
    and every voyage in @voyages { voyage.blames_within(@water.basins.size) }
}

// A lock that's at work holds its lockful, and its work is in the list and isn't overdue.
spec fn Day.has_sound_work(self, at: Size) -> Bool {
  some(some(operation)) = @under_way.get(at) else return true
  operation.at == at
    and (@water.basins.get(at) is some(basin) and basin.is_lock_full)
    and @operations.has(operation)
    and operation.from <= @time() <= operation.until
}

pub spec fn times_begun(operations: [Operation], at: Int, action: Action) -> Int {
  operations.count(operation => operation.at == at and operation.action == action)
}

// Each fill that's listed drew one lockful, and each emptying that has ended let one out. No other
// water went into or out of a lock.
spec fn Day.operations_match_the_water(self) -> Bool {
  every at, basin in @water.basins {
    is_emptying = @under_way.get(at) is some(some(operation)) and operation.action is :empty
    emptyings = times_begun(@operations, at, :empty) - Int(is_emptying)
    basin.drawn == lockful(basin.stage.lock) * times_begun(@operations, at, :fill)
      and basin.released() == lockful(basin.stage.lock) * emptyings
  }
}

// A boat's waits for water cover just the minutes in which the pound that they name held it up.
spec fn Day.waits_are_true(self) -> Bool {
  every index, voyage in @voyages {
    every shortage: Shortage {
      every minute: Int {
        is_blamed(voyage.delays, shortage, @opens + minute)
          == was_held_up(@past, minute, index, shortage)
      }
    }
  }
}

spec fn was_held_up(past: [Snapshot], minute: Int, index: Int, shortage: Shortage) -> Bool {
  snapshot = past.get(minute) else return false
  snapshot.voyages.get(index) is some(voyage)
    and holds_up(shortage, voyage.place, snapshot.basins, snapshot.blocked)
}

// No boat ever stood still for a minute unless it lacked water, or its lock was at work or blocked.
// So a fill begins in the first minute that it's wanted, has the water and isn't blocked.
spec fn Day.nobody_waited_in_vain(self) -> Bool {
  every minute, snapshot in @past {
    every voyage in snapshot.voyages {
      voyage.is_up_to_date(@opens + minute, snapshot.basins)
        and is_wait_justified(
          voyage.place,
          @opens + minute,
          snapshot.basins,
          snapshot.blocked,
          @operations,
        )
    }
  }
}

// If the boat is outside a lock, the lock is blocked, lacks the water to fill or is at work.
spec fn is_wait_justified(
  place: Place,
  minute: Int,
  basins: [Basin],
  blocked: [Bool],
  operations: [Operation],
) -> Bool {
  :outside_lock(at) = place else return true
  blocked.get(at) == true
    or is_short(Shortage { at, need: :fill }, basins)
    or any operation in operations {
      operation.at == at and operation.from <= minute < operation.until
    }
}

// Each of a lock's operations ends before its next begins.
spec fn Day.locks_do_one_thing_at_a_time(self) -> Bool {
  every later, operation in @operations {
    (operation.until <= @time()
        or @under_way.get(operation.at) is some(some(work)) and work == operation)
      and every earlier in 0..later {
        @operations[earlier].at != operation.at or @operations[earlier].until <= operation.from
      }
  }
}

// It takes the time that the plan gives, and only carries a boat the way that the boat is going.
spec fn Day.is_proper(self, operation: Operation) -> Bool {
  basin = @water.basins.get(operation.at) else return false
  lock = basin.stage.lock
  minutes = match operation.action {
    :fill => lock.fill_minutes
    :empty => lock.empty_minutes
  }

  index = operation.boat else return operation.until == operation.from + minutes
  operation.until == operation.from + minutes + lock.handling_minutes
    and @voyages.get(index) is some(voyage)
    and (voyage.boat.heading is :up) == (operation.action is :fill)
}

// A lock was only ever worked with no boat inside when one was waiting on the side that it wasn't
// set for, and none on the other. The boats had all moved for that minute by then.
spec fn Day.no_lock_is_turned_in_vain(self) -> Bool {
  every operation in @operations {
    if operation.boat is none {
      match @past.get(operation.from - @opens) {
        some(snapshot) => needs_turning(operation, snapshot.voyages)
        none => operation.from == @time() and @is_caught_up() and needs_turning(operation, @voyages)
      }
    }
  }
}

spec fn needs_turning(operation: Operation, voyages: [Voyage]) -> Bool {
  set_for: Heading = if operation.action is :empty { :down } else { :up }
  (any voyage in voyages { voyage.place == :outside_lock(operation.at) })
    and every voyage in voyages { not is_waiting(voyage, operation.at, set_for) }
}

// A boat is being raised or lowered just while an operation names it.
spec fn Day.boats_are_in_their_locks(self) -> Bool {
  every index, voyage in @voyages {
    every at, work in @under_way {
      is_inside = voyage.place is :in_lock(lock, until) and lock == at and @time() < until
      is_named = work is some(operation) and operation.boat == index and @time() < operation.until
      is_inside == is_named
        and if is_inside and work is some(operation) {
          voyage.place == :in_lock(at, operation.until)
        }
    }
  }
}

// While a lock fills or empties, the only boat in its chamber is the one that it's carrying, if
// any.
spec fn Day.no_lock_works_with_a_boat_left_inside(self) -> Bool {
  every index, voyage in @voyages {
    every at in 0..@under_way.size {
      if @under_way[at] is some(operation) and voyage.is_in_chamber(at, @water.basins.size) {
        operation.boat == index
      }
    }
  }
}

// A lock is blocked just while a boat is held in it.
spec fn marks_held_boats(blocked: [Bool], voyages: [Voyage]) -> Bool {
  every at, is_blocked in blocked {
    is_blocked == any voyage in voyages { voyage.place == :held_in_lock(at) }
  }
}

// The day's operations may become these, with one more at this lock. It's only worked for a boat
// that's waiting there, and only turned if it's set for none of them.
spec fn Day.should_begin(self, at: Size, operations: [Operation]) -> Bool {
  operation = operations.last() else return false
  basin = @water.basins.get(at) else return false
  set_for: Heading = if basin.is_lock_full { :down } else { :up }
  operations == @operations + [operation]
    and (operation.at, operation.from) == (at, @time())
    and (operation.action is :empty) == basin.is_lock_full
    and is_first(operation.boat, @voyages, at, set_for)
    and any voyage in @voyages { voyage.place == :outside_lock(at) }
}

// The boats are in order of arrival, and none is ahead of an earlier one that's going the same way.
spec fn Day.nobody_is_overtaken(self) -> Bool {
  every later, voyage in @voyages {
    voyage.is_on_time(@time(), @water.basins)
      and every earlier in 0..later { @voyages[earlier].leads(voyage, @water.basins.size) }
  }
}

// A boat stays in a pound beyond its own time only while a slower one, which came before it and is
// going the same way, is still cruising there.
spec fn only_slower_boats_are_followed(voyages: [Voyage]) -> Bool {
  every later, voyage in voyages {
    if voyage.place is :following(at) {
      any earlier in 0..later {
        is_cruising(voyages[earlier], at, voyage.boat.heading)
          and voyages[earlier].boat.extra_cruise_minutes > voyage.boat.extra_cruise_minutes
      }
    }
  }
}

pub spec fn is_cruising(voyage: Voyage, at: Int, heading: Heading) -> Bool {
  voyage.place is :cruising(pound, _) and pound == at and voyage.boat.heading == heading
}

// Each boat has been carried once by every lock that it has got into or beyond, and by no other.
spec fn Day.no_lock_is_skipped(self) -> Bool {
  every index, voyage in @voyages {
    every at in 0..@water.basins.size {
      @operations.count(operation => operation.at == at and operation.boat == index)
        == Int(voyage.has_entered_lock(at, @water.basins.size))
    }
  }
}

// A boat that's crossing a pound has at least the minimum depth under it.
spec fn Day.nobody_is_aground(self) -> Bool {
  every voyage in @voyages {
    if voyage.place is :cruising(at, _) | :following(at) {
      not is_short(Shortage { at, need: :entry }, @water.basins)
    }
  }
}

// No boat ever spent a minute between a lock and a pound.
spec fn Day.nobody_was_left_between(self) -> Bool {
  every snapshot in @past {
    every voyage in snapshot.voyages { voyage.has_somewhere_to_be(snapshot.basins) }
  }
}

// In each minute that a lock ran water, it was neither filling nor emptying, and a boat was waiting
// for water in some pound below it.
spec fn Day.no_water_is_run_in_vain(self) -> Bool {
  every at, log in @runs {
    every minute: Int {
      if log.covers(minute) {
        @past.get(minute - @opens) is some(snapshot)
          and is_awaited_below(at, snapshot)
          and every operation in @operations {
            not (operation.at == at and operation.from <= minute < operation.until)
          }
      }
    }
  }
}

spec fn is_awaited_below(at: Int, snapshot: Snapshot) -> Bool {
  Snapshot { basins, voyages, blocked } = snapshot
  any below in at + 1..basins.size {
    is_awaited(below, :entry, voyages, basins, blocked)
      or is_awaited(below, :fill, voyages, basins, blocked)
  }
}

spec fn is_awaited(
  at: Int,
  need: Need,
  voyages: [Voyage],
  basins: [Basin],
  blocked: [Bool],
) -> Bool {
  pound = Size.of(at) else return false
  any voyage in voyages {
    holds_up(Shortage { at: pound, need }, voyage.place, basins, blocked)
  }
}

spec fn activity_at(
  at: Int,
  under_way: [Operation?],
  voyages: [Voyage],
  basins: [Basin],
  blocked: [Bool],
) -> Activity {
  Activity {
    is_lock_working: under_way.get(at) is some(some(_)),
    is_entry_awaited: is_awaited(at, :entry, voyages, basins, blocked),
    is_fill_awaited: is_awaited(at, :fill, voyages, basins, blocked),
  }
}

spec fn Day.activities(self) -> [Activity] {
  range_list(0, @under_way.size).map(at => {
    activity_at(at, @under_way, @voyages, @water.basins, @blocked)
  })
}

// Take any minute in which a boat sat in a chamber and wasn't being raised or lowered. That minute
// is reported against the pound below and no other, for that boat and for each one at the lock.
pub proof fn blames_the_shallow_pound(day: Day, minute: Size, at: Size, inside: Size, index: Size) {
  require minute < day.past.size, at < day.water.basins.size
  require inside < day.voyages.size, index < day.voyages.size

  spec voyages = day.past[minute].voyages

  require voyages[inside].is_in_chamber(at, day.water.basins.size)
  require voyages[inside].place is not :in_lock(_, _)
  require index == inside or voyages[index].place == :outside_lock(at)

  claim every shortage: Shortage {
    is_blamed(day.voyages[index].delays, shortage, day.opens + minute)
      == (shortage.at == at + 1 and shortage.need is :entry)
  }
}

// None of a boat's waits goes on beyond now, and one that ends now names the only shortage that
// held it up in the last minute.
pub proof fn waits_end_by_now(day: Day, index: Size) {
  require index < day.voyages.size

  spec delays = day.voyages[index].delays
  claim every shortage: Shortage { not is_blamed(delays, shortage, day.time()) }
  claim every delay in delays {
    every shortage: Shortage {
      if delay.until == day.time() and is_blamed(delays, shortage, day.time() - 1) {
        shortage == delay.shortage
      }
    }
  }

  spec last = day.past.size - 1
  prove every shortage: Shortage {
    is_blamed(delays, shortage, day.opens + last) == was_held_up(day.past, last, index, shortage)
  }
}

// Once every lock has been served, no boat waits in vain in this minute, and no water is called for
// unless a boat is waiting below.
proof fn minute_is_justified(day: Day) {
  require day.is_caught_up(), every at in 0..day.under_way.size { day.is_served(at) }

  claim every voyage in day.voyages {
    is_wait_justified(voyage.place, day.time(), day.water.basins, day.blocked, day.operations)
  }

  claim every at in 0..day.under_way.size {
    if is_called_for(day.activities(), at) { is_awaited_below(at, day.snapshot()) }
  }
}

// The rest are what each part of a minute leaves for the next.

// All that's due to end by now has ended.
pub spec fn Day.is_caught_up(self) -> Bool {
  @under_way.all(work => not (work is some(operation) and operation.until <= @time()))
    and every voyage in @voyages { voyage.is_up_to_date(@time(), @water.basins) }
}

// The lock is at work or blocked, or it lacks the water, or no boat wants it.
spec fn Day.is_served(self, at: Size) -> Bool {
  @under_way.get(at) is some(some(_))
    or @blocked.get(at) == true
    or is_short(Shortage { at, need: :fill }, @water.basins)
    or every voyage in @voyages { voyage.place != :outside_lock(at) }
}

spec fn Day.has_waiting(self, at: Size, waiting: Waiting) -> Bool {
  is_first(waiting.above, @voyages, at, :down) and is_first(waiting.below, @voyages, at, :up)
}

// This is the earliest of the boats that wait at the lock to go this way, or none if there are
// none.
spec fn is_first(first: Size?, voyages: [Voyage], at: Size, heading: Heading) -> Bool {
  ahead = first else return every voyage in voyages { not is_waiting(voyage, at, heading) }
  ahead < voyages.size
    and is_waiting(voyages[ahead], at, heading)
    and every index in 0..ahead { not is_waiting(voyages[index], at, heading) }
}

spec fn is_waiting(voyage: Voyage, at: Size, heading: Heading) -> Bool {
  voyage.place == :outside_lock(at) and voyage.boat.heading == heading
}

// One of the first `count` boats is cruising this way in the pound.
spec fn has_traffic_ahead(voyages: [Voyage], count: Int, at: Int, heading: Heading) -> Bool {
  any index, voyage in voyages { index < count and is_cruising(voyage, at, heading) }
}

// This is the traffic of the first `count` boats.
spec fn is_traffic_of(traffic: Traffic, voyages: [Voyage], count: Int) -> Bool {
  every at, is_blocked in traffic.blocked {
    traffic.goes(at, :down) == has_traffic_ahead(voyages, count, at, :down)
      and traffic.goes(at, :up) == has_traffic_ahead(voyages, count, at, :up)
      and is_blocked
        == any index, voyage in voyages { index < count and voyage.place == :held_in_lock(at) }
  }
}

// The boat has gone as far as it can by now, without passing an earlier one in a pound.
spec fn has_moved(
  before: [Voyage],
  after: [Voyage],
  index: Int,
  now: Int,
  basins: [Basin],
) -> Bool {
  (some(voyage), some(moved)) = (before.get(index), after.get(index)) else return false
  heading = voyage.boat.heading
  place = voyage.place_by(now, basins)
  moved.boat == voyage.boat
    and moved.place == match place {
      :cruising(_, until) if now < until => place
      :cruising(at, _) | :following(at) if has_traffic_ahead(after, index, at, heading) =>
        :following(at)
      :cruising(at, _) | :following(at) => beyond_pound(at, heading, now)
      else => place
    }
}

// Moving two boats on to the same minute leaves them in the same order.
proof fn keeps_the_lead(
  before: [Voyage],
  after: [Voyage],
  earlier: Int,
  later: Int,
  now: Int,
  basins: [Basin],
) {
  require 0 <= earlier < later < before.size, after.size == before.size

  spec first = before[earlier]
  spec second = before[later]

  require basins.size > 0, 0 <= now <= minutes_per_day
  require first.leads(second, basins.size)
  require first.has_somewhere_to_be(basins), second.has_somewhere_to_be(basins)
  require first.is_on_time(now, basins), first.adds_up(now)
  require is_within(first.place, basins.size), is_within(second.place, basins.size)
  require has_moved(before, after, earlier, now, basins)
  require has_moved(before, after, later, now, basins)

  claim after[earlier].leads(after[later], basins.size)
}
