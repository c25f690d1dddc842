// Random plans for the tests. Each kind of day makes something common that's otherwise rare.

import random
import ./clock { ClockTime }
import ./model { modelled }
import ./plan { Boat, Heading, Lock, Plan, Pound, Stage, Tenths, Thousandths }

// The tests try all of these, so a kind that's added here is tested everywhere.
pub type DayKind = plain | uneven | drought | sending | slow | late_boat | late_water | convoy

pub fn random_day(kind: DayKind, seed: u64) -> Plan {
  var rng = random.new(seed)
  draw(edit rng, kind)
}

// Every kind but the plain one is a day of a simpler kind, with one change.
fn draw(edit rng: random.Rng, kind: DayKind) -> Plan {
  var day = match kind {
    :plain => plain_day(edit rng)
    :uneven | :drought => draw(edit rng, :plain)
    :sending => draw_any(edit rng, [:plain, :uneven, :drought])
    :slow => draw_any(edit rng, [:plain, :sending])
    :late_boat | :late_water | :convoy => draw(edit rng, :slow)
  }

  match kind {
    :plain => {}
    :uneven => make_uneven(edit rng, edit day)
    :drought => dry_lower_pounds(edit rng, edit day)
    :sending => add_runs_and_bywashes(edit rng, edit day)
    :slow => slow_some_boats(edit rng, edit day)
    :late_boat => close_as_a_boat_arrives(edit rng, edit day)
    :late_water => close_as_a_wait_ends(edit rng, edit day)
    :convoy => close_on_a_convoy(edit rng, edit day)
  }

  day
}

fn draw_any(edit rng: random.Rng, kinds: [DayKind]) -> Plan {
  kind = pick(edit rng, kinds)
  draw(edit rng, kind)
}

fn pick<T: Copy>(edit rng: random.Rng, choices: [T]) -> T { choices[rng.below(choices.size)] }

// Small pounds and round figures, so that shortages, spills, ties and exact fits are all common.
fn plain_day(edit rng: random.Rng) -> Plan {
  var flight = List<Stage>(), boats = List<Boat>()
  for at in 0..=rng.below(4) {
    pound = Pound {
      name: "P{at}",
      area_m2: 500 * (1 + rng.below(3)),
      start_depth_m: Thousandths.units(950 + 50 * rng.below(12)),
      min_depth_m: 1,
      overflow_depth_m: 1.5,
      inflow_l_per_s: Tenths.units(pick(edit rng, [0, 7, 500, 2500])),
      cruise_minutes: 4 * rng.below(3),
    }

    lock = Lock {
      name: "L{at}",
      volume_m3: Thousandths.units(pick(edit rng, [25_000, 50_000, 75_001, 300_000])),
      starts: if rng.below(2) == 0 { :empty } else { :full },
      fill_minutes: 1 + rng.below(5),
      empty_minutes: 1 + rng.below(5),
      handling_minutes: rng.below(3),
    }

    flight.push(Stage { pound, lock })
  }

  for index in 0..rng.below(12) {
    heading = pick(edit rng, Heading.all)
    boats.push(Boat { name: "B{index}", arrives: ClockTime { minute: 5 * rng.below(20) }, heading })
  }

  opens = ClockTime { minute: rng.below(20) }
  Plan { opens, closes: ClockTime { minute: 60 + rng.below(240) }, flight, boats }
}

// Each pound has limits of its own, and the flight closes while boats are still coming and going.
fn make_uneven(edit rng: random.Rng, edit day: Plan) {
  for edit stage in day.flight {
    start = stage.pound.start_depth_m.units
    minimum = start + pick(edit rng, [-400, -100, -50, 0, 30])
    stage.pound = Pound {
      ..stage.pound,
      min_depth_m: Thousandths.units(minimum),
      overflow_depth_m: Thousandths.units(max(start, minimum) + pick(edit rng, [0, 100, 600])),
    }
  }

  day.closes = ClockTime { minute: day.opens.minute + 1 + rng.below(100) }
}

// Many pounds start too shallow to enter, often by more than a lockful, so boats are held in locks.
fn dry_lower_pounds(edit rng: random.Rng, edit day: Plan) {
  for edit stage in day.flight[1..] {
    stage.pound.start_depth_m = Thousandths.units(pick(edit rng, [500, 800, 900, 950, 1200]))
  }
}

fn add_runs_and_bywashes(edit rng: random.Rng, edit day: Plan) {
  for at, edit stage in day.flight {
    stage.pound.bywash = rng.below(2) == 0
    stage.lock.run_l_per_s = Tenths.units(pick(edit rng, [0, 7, 1000, 2500, 90_000]))

    // Lower pounds often have no other water to wait for.
    if at > 0 and rng.below(2) == 0 { stage.pound.inflow_l_per_s = 0 }
  }
}

fn slow_some_boats(edit rng: random.Rng, edit day: Plan) {
  for edit boat in day.boats {
    boat.extra_cruise_minutes = pick(edit rng, [0, 0, 0, 1, 5, 10, 30])
  }
}

// Leaves the day as it is if none of these minutes is after opening.
fn close_at_one_of(edit rng: random.Rng, edit day: Plan, minutes: [Int]) {
  choices = minutes.filter(minute => minute > day.opens.minute)
  if rng.choice(choices) is some(minute) { day.closes = ClockTime { minute } }
}

fn close_as_a_boat_arrives(edit rng: random.Rng, edit day: Plan) {
  arrivals = day.boats.map(boat => Int(boat.arrives.minute))
  close_at_one_of(edit rng, edit day, arrivals)
}

fn close_as_a_wait_ends(edit rng: random.Rng, edit day: Plan) {
  var ends = List<Int>()
  for boat in modelled(day).boats {
    for at, (minute, leg) in boat.waits {
      if boat.waits.get(at + 1) != (minute + 1, leg) { ends.push_unique(minute + 1) }
    }
  }

  close_at_one_of(edit rng, edit day, ends)
}

// The day closes on several slow boats in a pound. Their round figures make ties common.
fn close_on_a_convoy(edit rng: random.Rng, edit day: Plan) {
  for edit stage in day.flight { stage.pound.cruise_minutes = 5 * rng.below(3) }
  for edit boat in day.boats {
    boat.extra_cruise_minutes = pick(edit rng, [0, 0, 5, 40, 45, 60])
  }

  day.closes = ClockTime { minute: 40 + 5 * rng.below(16) }
}
