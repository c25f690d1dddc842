// Compares the boats and the water with the model's on whole days, and tries the day's rules on
// them.

import ./day { simulate_day }
import ./model { Leg, modelled }
import ./plan { Plan }
import ./random_days { DayKind, random_day }

fn expect_as_modelled(day_plan: Plan) {
  (day, model) = (simulate_day(day_plan), modelled(day_plan))
  expect day.water.downstream == model.downstream
  expect day.water.basins.map(b => (b.in_pound, b.lowest, Int(b.spilled), b.drawn, b.is_lock_full))
    == model.stages.map(s => (s.water, s.lowest, s.spilled, s.used, s.is_full))
  expect day.water.basins.map(b => Int(b.bywashed)) == model.stages.map(s => s.bywashed)
  for at, basin in day.water.basins { expect basin.run == model.run_from(at) }

  expect day.voyages.size == model.boats.size
  for index, voyage in day.voyages {
    var waits = List<(Int, Leg)>()
    for delay in voyage.delays {
      at = delay.shortage.at
      leg: Leg = if delay.shortage.need == :fill { :lock(at) } else { :pound(at) }
      for minute in delay.from..delay.until { waits.push((minute, leg)) }
    }

    finished: Int? = if voyage.place is :finished(minute) { minute } else { none }
    boat = model.boats[index]
    expect (voyage.boat, finished, voyage.moving, voyage.queueing, waits)
      == (boat.boat, boat.finished, boat.moving, boat.queueing, boat.waits)
  }
}

test "the boats and the water end up as in the model" (seed: u64) {
  expect_as_modelled(random_day(each(DayKind.all), seed))
}

test "so do they with figures from the ends of their ranges" (day_plan: Plan) {
  expect_as_modelled(day_plan)
}

test "each lock fills and empties by turns, and never does two things at once" (seed: u64) {
  day = simulate_day(random_day(each(DayKind.all), seed))
  for at, basin in day.water.basins {
    var is_full = basin.stage.lock.starts == :full, free_at = 0
    for operation in day.operations.filter(operation => operation.at == at) {
      expect operation.from >= free_at and (operation.action == :empty) == is_full
      if operation.boat is some(index) {
        expect (day.voyages[index].boat.heading == :down) == is_full
      }

      is_full = not is_full
      free_at = operation.until
    }
  }
}

test "no boat is overtaken, and each one's times add up" (seed: u64) {
  day_plan = random_day(each(DayKind.all), seed)
  voyages = simulate_day(day_plan).voyages
  for index, voyage in voyages {
    end = if voyage.place is :finished(minute) { minute } else { day_plan.closes.minute }
    expect voyage.moving + voyage.queueing + voyage.minutes_delayed()
      == max(end - voyage.boat.arrives.minute, 0)

    if voyage.place is not :finished(_) { continue }
    for earlier in voyages[..index].filter(other => other.boat.heading == voyage.boat.heading) {
      expect earlier.place is :finished(minute) and minute <= end
    }
  }
}
