// The day's report, as plain text.

import unicode { Align }
import ./clock
import ./day { Day, times_begun }
import ./plan { Thousandths, no_boat }
import ./running { Spell }
import ./stranding { Reason, find_leaders, is_true_of, why_stranded }
import ./voyage { Shortage, is_short }
import ./water { Basin, starting_litres, supplied }

// Totals are i128s, since a flight may have any number of pounds.
fn cubic_metres(litres: i128) -> Text {
  whole = "{litres / 1000}".with_commas()
  "{whole}.{Int(litres % 1000).zero_pad(3)}"
}

// Rounds down, so that a pound never looks deeper than it is.
fn depth(basin: Basin, litres: Int) -> Text {
  Thousandths.units(litres / basin.stage.pound.area_m2).text()
}

// A table's headings. Its columns of words or times of day come first, and are aligned left. Its
// columns of figures are aligned right.
data Columns { words: List<Text>, figures: List<Text> = [] }

// A table with no rows is left out.
fn section(title: Str, columns: Columns, take rows: List<List<Text>>) -> Text {
  if rows.is_empty() { return "" }

  alignments = columns.words.map(_ => Align.left) + columns.figures.map(_ => Align.right)
  rows.insert(0, columns.words + columns.figures)
  "\n{title}\n{unicode.format_table(rows, alignments)}"
}

type LockUse { boats: Int = 0, fills: Int = 0, fills_alone: Int = 0, empties_alone: Int = 0 }

fn lock_uses(day: Day) -> List<LockUse> {
  claim result.size == day.water.basins.size
  claim every at, lock in result { lock.fills == times_begun(day.operations, at, :fill) }

  var uses = List.filled(day.water.basins.size, LockUse {})
  for done, operation in day.operations {
    invariant every lock in uses {
      max(max(lock.boats, lock.fills), max(lock.fills_alone, lock.empties_alone)) <= done
    }

    edit lock = uses[operation.at]
    if operation.action is :fill { lock.fills += 1 }

    match (operation.boat, operation.action) {
      (some(_), _) => lock.boats += 1
      (none, :fill) => lock.fills_alone += 1
      (none, :empty) => lock.empties_alone += 1
    }
  }

  uses
}

fn summary(day: Day) -> Text {
  finished = day.voyages.count(voyage => voyage.place is :finished(_))
  fills = day.operations.count(operation => operation.action is :fill)
  used = day.water.basins.sum(basin => i128(basin.drawn))
  from_top = day.water.basins[0].drawn + day.water.basins[0].run
  delayed = day.voyages.count(voyage => not voyage.delays.is_empty())

  // No boat waits for more than a day, so the sum can't overflow.
  prove every voyage in day.voyages { 0 <= voyage.minutes_delayed() <= clock.minutes_per_day }
  minutes = day.voyages.sum(voyage => voyage.minutes_delayed())
  """
    Boats: {finished} finished, {day.voyages.size - finished} stranded
    Water used: {cubic_metres(used)} m³ in {fills.with_noun("fill", "fills")}
    Drawn from the top pound: {cubic_metres(from_top)} m³
    Waits for water: {minutes.with_noun("minute", "minutes")}, by {delayed.with_noun("boat", "boats")}

    """
}

fn passages(day: Day) -> Text {
  var rows = List<List<Text>>()
  for voyage in day.voyages {
    arrived = voyage.boat.arrives.minute
    (finished, passage) = match voyage.place {
      :finished(minute) => (clock.format(minute), "{minute - arrived}")
      else => (Text("stranded"), Text("-"))
    }

    rows.push([
      voyage.boat.name,
      voyage.boat.heading.name,
      clock.format(arrived),
      finished,
      passage,
      "{voyage.moving}",
      "{voyage.queueing}",
      "{voyage.minutes_delayed()}",
    ])
  }

  columns = Columns {
    words: ["Boat", "Heading", "Arrived", "Finished"],
    figures: ["Passage", "Moving", "Queueing", "For water"],
  }

  section("Passages (minutes)", columns, rows)
}

fn cause(shortage: Shortage, basins: [Basin]) -> Text {
  match shortage.need {
    :fill => "too low to fill {basins[shortage.at].stage.lock.name}"
    :entry => "too shallow to enter"
  }
}

fn water_waits(day: Day) -> Text {
  var rows = List<List<Text>>()
  for voyage in day.voyages {
    for delay in voyage.delays {
      rows.push([
        voyage.boat.name,
        day.water.basins[delay.shortage.at].stage.pound.name,
        cause(delay.shortage, day.water.basins),
        clock.format(delay.from),
        clock.format(delay.until),
        "{delay.until - delay.from}",
      ])
    }
  }

  columns = Columns { words: ["Boat", "Pound", "Cause", "From", "Until"], figures: ["Minutes"] }
  section("Waits for water", columns, rows)
}

fn describe_shortage(shortage: Shortage, basins: [Basin]) -> Text {
  proved require is_short(shortage, basins)

  basin = basins[shortage.at]
  pound = basin.stage.pound
  extent = match shortage.need {
    :entry => "by {cubic_metres(pound.min_litres() - basin.in_pound)} m³"
    :fill if basin.can_ever_fill() => "by {cubic_metres(basin.shortfall())} m³"
    :fill => "even at its overflow level"
  }

  "{pound.name} is {cause(shortage, basins)}, {extent}"
}

fn describe_reason(reason: Reason, day: Day) -> Text {
  proved require any index in 0..day.voyages.size { is_true_of(reason, day, index) }

  basins = day.water.basins
  match reason {
    :arrives_at_closing => "arrives at closing"
    :arrives_after_closing => "arrives after closing"
    :short_at_closing(shortage) => describe_shortage(shortage, basins)
    :short_until_closing(shortage) => {
      "{basins[shortage.at].stage.pound.name} was {cause(shortage, basins)} until closing"
    }
    :behind(at, leader) => {
      "still crossing {basins[at].stage.pound.name}, behind {day.voyages[leader].boat.name}"
    }
    :crossing(at) => "still crossing {basins[at].stage.pound.name}"
    :queueing(at) => "still queueing at {basins[at].stage.lock.name}"
    :in_lock(at) => "still in {basins[at].stage.lock.name}"
  }
}

fn stranded(day: Day) -> Text {
  proved require day.is_caught_up()

  var rows = List<List<Text>>()
  for index, leader in find_leaders(day) {
    if why_stranded(day, index, leader) is some(reason) {
      rows.push([day.voyages[index].boat.name, describe_reason(reason, day)])
    }
  }

  columns = Columns { words: ["Boat", "At closing"] }
  section("Stranded", columns, rows)
}

fn locks(day: Day) -> Text {
  var rows = List<List<Text>>()
  for at, counts in lock_uses(day) {
    basin = day.water.basins[at]
    rows.push([
      basin.stage.lock.name,
      "{counts.boats}",
      "{counts.fills}",
      "{counts.fills_alone}",
      "{counts.empties_alone}",
      cubic_metres(basin.drawn),
    ])
  }

  columns = Columns {
    words: ["Lock"],
    figures: ["Boats", "Fills", "Fills, no boat", "Empties, no boat", "Used m³"],
  }

  section("Locks", columns, rows)
}

fn pounds(day: Day) -> Text {
  var rows = List<List<Text>>()
  for basin in day.water.basins {
    pound = basin.stage.pound
    rows.push([
      pound.name,
      pound.min_depth_m.text(),
      pound.start_depth_m.text(),
      depth(basin, basin.lowest),
      depth(basin, basin.in_pound),
      cubic_metres(pound.inflow_per_minute() * day.water.minutes),
      cubic_metres(basin.spilled),
    ])
  }

  columns = Columns {
    words: ["Pound"],
    figures: ["Minimum", "Start", "Lowest", "End", "Inflow m³", "Spilled m³"],
  }

  section("Pounds (depths in metres)", columns, rows)
}

fn sent_down(day: Day) -> Text {
  var rows = List<List<Text>>()
  for at, basin in day.water.basins {
    if not basin.stage.pound.bywash and basin.stage.lock.run_l_per_s == 0 { continue }

    rows.push([
      basin.stage.pound.name,
      "{day.runs[at].minutes()}",
      cubic_metres(basin.run),
      cubic_metres(basin.bywashed),
    ])
  }

  columns = Columns { words: ["Pound"], figures: ["Minutes run", "Run m³", "Bywash m³"] }
  section("Water sent down", columns, rows)
}

// The balance's last row. It's a function of its own so that its caller has to prove that the two
// totals which are printed are equal.
fn totals(came_in: i128, went_out: i128) -> List<Text> {
  proved require came_in == went_out

  ["Total", cubic_metres(came_in), cubic_metres(went_out)]
}

fn balance(day: Day) -> Text {
  basins = day.water.basins
  at_start = basins.sum(basin => i128(starting_litres(basin.stage)))
  inflow = basins.sum(basin => i128(basin.stage.pound.inflow_per_minute() * day.water.minutes))
  at_end = basins.sum(basin => i128(basin.stored()))
  spilled = day.water.spilled()

  // These restate the sums as Water's claim has them, which shows that the totals are equal.
  prove at_end + spilled == basins.sum(basin => basin.in_pound + basin.in_lock() + basin.spilled)
  prove at_start + inflow == basins.sum(basin => supplied(basin.stage, day.water.minutes))

  columns = Columns { words: [""], figures: ["In m³", "Out m³"] }
  section("Water balance", columns, [
    ["Stored at opening", cubic_metres(at_start)],
    ["Inflow", cubic_metres(inflow)],
    ["Stored at closing", "", cubic_metres(at_end)],
    ["Spilled", "", cubic_metres(spilled)],
    ["Passed downstream", "", cubic_metres(day.water.downstream)],
    totals(at_start + inflow, at_end + spilled + day.water.downstream),
  ])
}

pub fn report(day: Day) -> Text {
  proved require day.is_caught_up()

  summary(day)
    + passages(day)
    + water_waits(day)
    + stranded(day)
    + locks(day)
    + pounds(day)
    + sent_down(day)
    + balance(day)
}

fn operations(day: Day) -> Text {
  var rows = List<List<Text>>()
  for operation in day.operations {
    lock = day.water.basins[operation.at].stage.lock
    rows.push([
      clock.format(operation.from),
      lock.name,
      operation.action.name,
      if operation.boat is some(index) { day.voyages[index].boat.name } else { no_boat },
      "{operation.until - operation.from}",
    ])
  }

  columns = Columns { words: ["Start", "Lock", "Action", "Boat"], figures: ["Minutes"] }
  section("Timeline", columns, rows)
}

fn runs(day: Day) -> Text {
  var spells = List<(Str, Spell)>()
  for at, log in day.runs {
    for spell in log.spells { spells.push((day.water.basins[at].stage.lock.name, spell)) }
  }

  // The sort is stable, so spells that start together stay in order from the top down.
  spells.sort_by(((_, spell)) => spell.from)
  var rows = List<List<Text>>()
  for (lock, spell) in spells {
    rows.push([
      clock.format(spell.from),
      lock,
      "{spell.until - spell.from}",
      cubic_metres(spell.litres),
    ])
  }

  columns = Columns { words: ["Start", "Lock"], figures: ["Minutes", "Run m³"] }
  section("Runs", columns, rows)
}

pub fn timeline(day: Day) -> Text { operations(day) + runs(day) }
