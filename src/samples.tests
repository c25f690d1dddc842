// Small flights for the tests.

import ./clock { ClockTime }
import ./plan { Boat, Depth, Flow, Heading, Level, Lock, Plan, Pound, Stage, Volume }

// A pound of 1,000 m², so that a millimetre is 1 m³, whose depth may go from 1 m to 1.5 m.
// Its lock takes 10 minutes to pass a boat, 6 to fill without one and 6 to empty without one.
pub fn stage(
  name: Str,
  depth: Depth = 1.4,
  inflow: Flow = 0,
  volume: Volume = 100,
  starts: Level = :empty,
  cruise: Int = 0,
  bywash: Bool = false,
  run: Flow = 0,
) -> Stage {
  Stage {
    pound: Pound {
      name: "{name} Pound",
      area_m2: 1000,
      start_depth_m: depth,
      min_depth_m: 1,
      overflow_depth_m: 1.5,
      inflow_l_per_s: inflow,
      cruise_minutes: cruise,
      bywash,
    },
    lock: Lock {
      name: "{name} Lock",
      volume_m3: volume,
      starts,
      fill_minutes: 6,
      empty_minutes: 6,
      run_l_per_s: run,
    },
  }
}

pub fn boat(name: Str, minute: Int, heading: Heading, extra: Int = 0) -> Boat {
  Boat { name, arrives: ClockTime { minute }, heading, extra_cruise_minutes: extra }
}

pub fn plan_of(flight: [Stage], boats: [Boat], opens: Int = 0, closes: Int = 600) -> Plan {
  Plan {
    opens: ClockTime { minute: opens },
    closes: ClockTime { minute: closes },
    flight: copy flight,
    boats: copy boats,
  }
}
