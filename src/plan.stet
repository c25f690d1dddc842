// The input: a flight of locks, its opening hours and the day's boats.
//
// Water is counted in whole litres, so that nothing is lost to rounding. A millimetre of depth on a
// square metre is one litre. The upper bounds are far beyond any canal, and keep the sums in range.

import json { Json }
import unicode
import ./clock { ClockTime, minutes_per_day }

// Unicode counts the blank Braille pattern as a symbol, but a reader sees a space.
fn shows_as_space(c: Char) -> Bool { c.is_space() or c == '\u{2800}' }

pub type Name = Text
  where it.chars.any(c => not shows_as_space(c) and not unicode.is_default_ignorable(c)),
    "can't be blank",
    not it.chars.any(c => c.is_unsafe_to_print()), "can't have control characters"

// What the timeline shows in place of a boat's name when a lock is only turned.
pub const no_boat = "(no boat)"

pub type BoatName = Name
  where appearance(it) != no_boat, "can't be \"(no boat)\", which marks a turn of a lock"

const max_volume_m3 = 1_000_000
const max_flow_l_per_s = 10_000_000

// Those limits in litres, for the claims that keep the day's sums in range.
pub const max_lockful = max_volume_m3 * 1000
pub const max_flow_per_minute = max_flow_l_per_s * 60

pub type Thousandths = Decimal(3)
pub type Tenths = Decimal(1)
pub type Area = Int where 1 <= it <= 100_000_000
pub type Depth = Thousandths where 0 <= it <= 100
pub type Volume = Thousandths where 0.001 <= it <= max_volume_m3
pub type Flow = Tenths where 0 <= it <= max_flow_l_per_s
pub type Minutes = Int where 0 <= it <= minutes_per_day
pub type WorkMinutes = Int where 1 <= it <= minutes_per_day

pub data Pound {
  name: Name,
  area_m2: Area,
  start_depth_m: Depth,
  min_depth_m: Depth,
  overflow_depth_m: Depth,
  inflow_l_per_s: Flow = 0,
  cruise_minutes: Minutes = 0,
  bywash: Bool = false,  // Whether what overflows goes on to the next pound down.
}
  where min_depth_m <= overflow_depth_m, "min_depth_m can't be above overflow_depth_m",
    start_depth_m <= overflow_depth_m, "start_depth_m can't be above overflow_depth_m"

pub type Level = empty | full

pub data Lock {
  name: Name,
  volume_m3: Volume,
  starts: Level = :empty,
  fill_minutes: WorkMinutes = 5,
  empty_minutes: WorkMinutes = 5,
  handling_minutes: Minutes = 4,  // Added when there's a boat to bring in and out.
  run_l_per_s: Flow = 0,          // The most that can be run down through it.
}

// A pound, and the lock at its lower end, which fills from it.
pub data Stage { pound: Pound, lock: Lock }

// From the top of the flight to the bottom.
pub type Flight = List<Stage> where it.size > 0, "needs at least one pound and lock"

pub type Heading = up | down

pub data Boat {
  name: BoatName,
  arrives: ClockTime,
  heading: Heading,
  extra_cruise_minutes: Minutes = 0,  // Added to the time to cross each pound.
}

pub data Plan {
  opens: ClockTime = ClockTime { minute: 0 },
  closes: ClockTime = ClockTime { minute: minutes_per_day },
  flight: Flight,
  boats: List<Boat>,
} where opens.minute < closes.minute, "opens has to be before closes"

pub Plan is Json

pub fn Pound.start_litres(self) -> Int { @area_m2 * @start_depth_m.units }
pub fn Pound.min_litres(self) -> Int { @area_m2 * @min_depth_m.units }
pub fn Pound.overflow_litres(self) -> Int { @area_m2 * @overflow_depth_m.units }
pub fn Lock.litres(self) -> Int { @volume_m3.units }

// These are litres too. A tenth of a litre a second is six litres a minute.
pub fn Pound.inflow_per_minute(self) -> Int { @inflow_l_per_s.units * 6 }
pub fn Lock.max_run_per_minute(self) -> Int { @run_l_per_s.units * 6 }

pub data RepeatedName { kind: Text, name: Text }

// What a reader sees of a name, however its spaces and accents were typed.
fn appearance(name: Str) -> Text {
  var visible = ""
  for c in name.chars {
    if unicode.is_default_ignorable(c) { continue }

    visible.push_char(if shows_as_space(c) { ' ' } else { c })
  }

  unicode.nfc(unicode.words(visible).join(" "))
}

// The report tells things apart by their names alone.
fn check_distinct(kind: Str, names: [Name]) {
  var seen = Set<Text>()
  for name in names {
    if not seen.add(appearance(name)) { fail RepeatedName { kind, name } }
  }
}

pub fn parse(source: [u8]) -> Plan {
  plan = json.decode_strict<Plan>(source)
  check_distinct("pounds", plan.flight.map(stage => stage.pound.name))
  check_distinct("locks", plan.flight.map(stage => stage.lock.name))
  check_distinct("boats", plan.boats.map(boat => boat.name))
  plan
}
