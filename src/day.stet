// Runs the day a minute at a time. In each minute, work that's due ends, boats move on, idle locks
// start their next job, waits are counted, water is run down, and then the inflows run.

part day_rules

import ./clock { Minute, minutes_per_day }
import ./plan { Boat, Heading, Lock, Plan, max_flow_per_minute, max_lockful }
import ./running { Activity, RunLog, due_to_run, is_called_for, run_water }
import ./traffic { Traffic }
import ./voyage {
  Need, Place, Shortage, Voyage, beyond_pound, blocks_within, holds_up, is_blamed, is_short,
  is_within,
}
import ./water { Basin, Water, lockful, most_run }

pub type Action = fill | empty

// One filling or emptying of a lock.
pub data Operation {
  at: Size,
  action: Action,
  boat: Size?,  // A position in the day's voyages, or none if the lock is only being turned.
  from: Int,
  until: Int,
}

pub type Day {
  opens: Minute,
  has_flows: Bool,  // Whether any lock can run water. If not, the day needn't look for any to run.
  pub readonly water: Water,
  pub readonly voyages: List<Voyage>,                // In order of arrival.
  pub readonly operations: List<Operation> = [],     // In the order that they began.
  pub readonly blocked: List<Bool>,                  // For each lock, whether a boat is held in it.
  pub readonly runs: List<RunLog>,                   // For each lock.
  under_way: List<Operation?>,                       // For each lock.
  past: ProofOnly<List<Snapshot>> = proof_only([]),  // For each minute since opening.
}
  claim @is_well_formed()
  claim @is_in_range()
  claim @operations_match_the_water()
  claim @waits_are_true()
  claim @nobody_waited_in_vain()
  claim @locks_do_one_thing_at_a_time()
  claim every operation in @operations { @is_proper(operation) }
  claim @no_lock_is_turned_in_vain()
  claim @boats_are_in_their_locks()
  claim @no_lock_works_with_a_boat_left_inside()
  claim marks_held_boats(@blocked, @voyages)
  claim every snapshot in @past { marks_held_boats(snapshot.blocked, snapshot.voyages) }
  claim every voyage in @voyages { voyage.adds_up(@time()) }
  claim @nobody_is_overtaken()
  claim only_slower_boats_are_followed(@voyages)
  claim every snapshot in @past { only_slower_boats_are_followed(snapshot.voyages) }
  claim @no_lock_is_skipped()
  claim @nobody_is_aground()
  claim every voyage in @voyages { voyage.has_somewhere_to_be(@water.basins) }
  claim @nobody_was_left_between()
  claim @has_flows == any basin in @water.basins { most_run(basin.stage.lock) > 0 }
  claim every at, basin in @water.basins {
    @runs.get(at) is some(log) and basin.run == log.litres()
  }
  claim @no_water_is_run_in_vain()

// Claims say `time` for this.
pub fn Day.now(self) -> Int { @opens + @water.minutes }

// The first boat that's waiting on each side of a lock.
data Waiting { above: Size? = none, below: Size? = none }

data Job { action: Action, boat: Size? }

// A boat that the lock is set for goes first, which saves a lockful. Its passage sets the lock for
// the other side, so when both sides have boats they take turns.
fn next_job(is_full: Bool, waiting: Waiting) -> Job? {
  (ready, opposite) = if is_full {
    (waiting.above, waiting.below)
  } else {
    (waiting.below, waiting.above)
  }

  if ready is none and opposite is none { return none }

  Job { action: if is_full { :empty } else { :fill }, boat: ready }
}

fn Job.minutes(self, lock: Lock) -> Int {
  handling = if @boat is none { 0 } else { lock.handling_minutes }
  handling + if @action is :fill { lock.fill_minutes } else { lock.empty_minutes }
}

// Boats that go the same way keep their order, so the first to have arrived is first in any queue.
fn Day.find_waiting(self) -> List<Waiting> {
  claim result.size == @under_way.size
  claim every at, waiting in result { @has_waiting(at, waiting) }

  var waiting = List.filled(@under_way.size, Waiting {})
  for index, voyage in reverse @voyages {
    :outside_lock(at) = voyage.place else continue
    match voyage.boat.heading {
      :down => waiting[at].above = index
      :up => waiting[at].below = index
    }
  }

  waiting
}

// A fill takes its water as it starts, and an emptying releases it as it ends, so a pound is never
// credited with water that may not be there.
fn Day.start_operation(edit self, at: Size, waiting: Waiting) {
  proved require @is_caught_up() and @has_waiting(at, waiting)
  claim @is_caught_up() and @is_served(at)
  claim @operations == old @operations or (old self).should_begin(at, @operations)
  claim @boats() == (old self).boats() and @water.minutes == old @water.minutes

  if @under_way[at] is not none or @blocked[at] { return }

  now = @now()
  job = next_job(@water.basins[at].is_lock_full, waiting) else return
  if job.action is :fill and not @water.try_fill(at) { return }

  until = now + job.minutes(@water.basins[at].stage.lock)
  if job.boat is some(index) { @voyages[index].enter_lock(at, until) }

  // Only that boat has entered a lock. This step makes the proof of no_lock_is_skipped much
  // quicker.
  spec stages = @under_way.size
  prove every index, voyage in @voyages {
    every lock in 0..stages {
      Int(voyage.has_entered_lock(lock, stages))
        == Int((old @voyages)[index].has_entered_lock(lock, stages))
          + Int(lock == at and job.boat == index)
    }
  }

  operation = Operation { at, action: job.action, boat: job.boat, from: now, until }
  @under_way[at] = operation
  @operations.push(operation)
}

fn Day.start_operations(edit self) {
  proved require @is_caught_up()
  claim @is_caught_up() and every at in 0..@under_way.size { @is_served(at) }
  claim @boats() == (old self).boats() and @water.minutes == old @water.minutes

  queues = @find_waiting()
  for at, waiting in queues {
    invariant every above in 0..at { @is_served(above) }
    invariant every below in at..queues.size { @has_waiting(below, queues[below]) }

    @start_operation(at, waiting)
  }
}

fn Day.end_operation(edit self, at: Size) {
  proved require at < @under_way.size
  claim @under_way.size == (old @under_way).size

  if @under_way[at] is some(operation) and operation.until <= @now() {
    if operation.action is :empty { @water.empty(at) }
    @under_way[at] = none
  }
}

// The boats move in order of arrival, so the traffic that each one finds going its way is ahead of
// it.
fn Day.move_boats(edit self) {
  claim every voyage in @voyages { voyage.is_up_to_date(@time(), @water.basins) }
  claim @boats() == (old self).boats()

  now = @now()
  spec before = @voyages
  var traffic = Traffic.new(@blocked.size)
  for done, edit voyage in @voyages {
    invariant traffic.blocked.size == @blocked.size and is_traffic_of(traffic, @voyages, done)
    invariant every index in 0..done { has_moved(before, @voyages, index, now, @water.basins) }

    voyage.advance(now, @water.basins, traffic)
    traffic.add(voyage.place, voyage.boat.heading)
  }

  @blocked = traffic.blocked

  // Every boat has moved by the same minute and the same water, and none has left a pound that an
  // earlier one is cruising in. That's why they keep their order.
  prove every later, voyage in @voyages {
    every earlier in 0..later { @voyages[earlier].leads(voyage, @water.basins.size) }
  } by {
    keeps_the_lead(before, @voyages, earlier, later, now, @water.basins)
  }
}

fn Day.catch_up(edit self) {
  claim @is_caught_up()
  claim @boats() == (old self).boats() and @water.minutes == old @water.minutes

  for at in 0..@under_way.size { @end_operation(at) }
  @move_boats()
}

// What's going on at each pound and its lock, which decides how much water is run.
fn Day.find_activities(self) -> List<Activity> {
  claim result == @activities()

  var activities = @under_way.map(work => Activity { is_lock_working: work is not none })
  for done, voyage in @voyages {
    invariant activities.size == @water.basins.size and every at, activity in activities {
      activity == activity_at(at, @under_way, @voyages[..done], @water.basins, @blocked)
    }

    shortage = voyage.shortage(@water.basins, @blocked) else continue
    match shortage.need {
      :entry => activities[shortage.at].is_entry_awaited = true
      :fill => activities[shortage.at].is_fill_awaited = true
    }
  }

  activities
}

// The day's claims hold between minutes, so each step here is given just the fields that it needs.
fn Day.spend_minute(edit self) {
  proved require @is_caught_up() and every at in 0..@under_way.size { @is_served(at) }
  proved require @time() < minutes_per_day
  claim @boats() == (old self).boats() and @water.minutes == old @water.minutes + 1

  // Each lock runs just what the rule gives, for this minute's water, waits and work.
  claim every at, basin in @water.basins {
    before = (old @water).basins
    basin.run == before[at].run + due_to_run(before, (old self).activities(), at)
  }

  proof minute_is_justified(self)
  now = @now()
  activities: List<Activity>? = if @has_flows { @find_activities() } else { none }
  @past = proof_only(@past + [@snapshot()])

  for edit voyage in @voyages { voyage.spend_minute(now, @water.basins, @blocked) }
  if activities is some(found) { run_water(edit @water, edit @runs, found, now) }
  @water.flow_for_a_minute()
}

// Returns the day as it stands at closing time.
pub fn simulate_day(plan: Plan) -> Day {
  claim terminates

  // The water's own claims are about this flight, for the whole of this day.
  claim result.water.basins.map(basin => basin.stage) == plan.flight
  claim result.water.minutes == plan.closes.minute - plan.opens.minute

  // The day's own claims are about these hours, and nothing that's due by closing is left undone.
  claim result.opens == plan.opens.minute and result.is_caught_up()

  // No boat is lost or counted twice.
  claim is_permutation(result.boats(), plan.boats)

  arrivals = plan.boats.sorted_by(boat => boat.arrives.minute)
  var day = Day {
    opens: plan.opens.minute,
    has_flows: plan.flight.any(stage => stage.lock.max_run_per_minute() > 0),
    water: Water.new(plan.flight),
    voyages: arrivals.map(boat => Voyage.new(boat, plan.opens.minute)),
    blocked: List.filled(plan.flight.size, false),
    runs: List.filled(plan.flight.size, RunLog.new()),
    under_way: List.filled(plan.flight.size, none),
  }

  for _ in plan.opens.minute..plan.closes.minute {
    invariant day.boats() == arrivals

    day.catch_up()
    day.start_operations()
    day.spend_minute()
  }

  day.catch_up()
  day
}
