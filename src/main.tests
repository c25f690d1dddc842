// These tests run the real main on a simulated machine.
import server/scenarios { CommandResult, run_command }

const example: Str = embed "../examples/dry-summit.json"
const example_report: Str = embed "../examples/dry-summit.txt"
const readme: Str = embed "../README.md"

// The owner's cases. Each is a plan, NAME.json, with its report, NAME.txt, unless it's refused.
const cases = embed "../cases/"

fn with_tool(scene: fn()) {
  files: [(Str, [u8])] = [("day.json", example)]
  scenarios.run(main, autostart: false, files: files, scene)
}

fn case_file(name: Str) -> Text {
  (_, bytes) = cases.first_where(file => file.0 == name) else panic("there's no {name}")
  bytes.utf8() else panic("{name} isn't text")
}

fn expect_case(name: Str, command: Str = "--timeline -") {
  with_tool(() => {
    expect run_command(command, input: case_file("{name}.json"))
      == CommandResult { stdout: case_file("{name}.txt") }
  })
}

// The plan is refused with exit code 1 and this message, and no report is printed.
fn expect_refused(input: Str, message: Str) {
  with_tool(() => {
    for command in ["-", "--timeline -"] {
      expect run_command(command, input: input)
        == CommandResult { exit_code: 1, stderr: "lockflight: {message}\n" }
    }
  })
}

test "the example, from a file or from standard input" with scenarios {
  with_tool(() => {
    expect run_command("day.json") == CommandResult { stdout: example_report }
    expect run_command("-", input: example) == CommandResult { stdout: example_report }
  })
}

test "README.md shows that example and its report" {
  expect readme.contains("```json\n{example}```")
    and readme.contains("```text\n{example_report}```")
}

test "--timeline adds the locks' operations" with scenarios {
  first_operations = """
    Timeline
    Start  Lock         Action  Boat        Minutes
    08:05  Top Lock     fill    (no boat)         5
    08:10  Top Lock     empty   Kingfisher        9
    08:20  Bottom Lock  empty   (no boat)         5
    08:25  Bottom Lock  fill    Heron             9
    """

  with_tool(() => {
    output = run_command("day.json --timeline").stdout
    expect output.starts_with("{example_report}\n{first_operations}")
  })
}

test "a mistake in the plan exits with 1" with scenarios {
  expect_refused(example.replace("900", "0"), `"flight[1].pound.area_m2": must be 1 to 100000000`)
  expect_refused(example.replace("Wren", "Teal"), "two boats are named Teal")
  with_tool(() => { expect run_command("-", input: "").exit_code == 1 })
}

test "a lock's flow below 0 is a mistake in the plan" with scenarios {
  input = case_file("run-for-a-fill.json").replace(`"run_l_per_s": 300`, `"run_l_per_s": -5`)
  expect_refused(input, `"flight[0].lock.run_l_per_s": must be 0 to 10000000`)
}

test "extra minutes that are out of range or not whole are a mistake in the plan" with scenarios {
  (value, reason) = each(("-1", "0 to 1440"), ("1441", "0 to 1440"), ("2.5", "a whole number"))
  field = `"extra_cruise_minutes": `
  input = case_file("slow-going-down.json").replace(field + "7", field + value)
  expect_refused(input, `"boats[0].extra_cruise_minutes": must be ` + reason)
}

// A plan whose second boat has this name.
fn with_boat(name: Str) -> Text { case_file("behind-a-slow-boat.json").replace("Swift", name) }

test "a name that's only the blank Braille pattern is a mistake in the plan" with scenarios {
  expect_refused(with_boat(`\u2800`), `"boats[1].name": can't be blank`)
}

test "a boat that's named like a turn of the lock is a mistake in the plan" with scenarios {
  input = with_boat(each("(no boat)", " (no  boat) ", `(no\u2800boat)`, `(no bo\u200bat)`))
  expect_refused(input, `"boats[1].name": can't be "(no boat)", which marks a turn of a lock`)
}

test "a missing file or a wrong command line exits with 2" with scenarios {
  with_tool(() => {
    expect run_command("missing.json") == CommandResult {
      exit_code: 2,
      stderr: "lockflight: \"missing.json\": no such file or folder\n",
    }

    expect run_command("").exit_code == 2
    expect run_command("day.json --nope").exit_code == 2
  })
}

test "a full lock is emptied for a boat below, even if it can't be refilled" with scenarios {
  expect_case("emptied-for-boat-below")
}

test "a boat that can't leave its lock blocks it, and strands those behind" with scenarios {
  expect_case("blocked-all-day")
}

test "a blocked lock starts its next job in the minute that the boat leaves" with scenarios {
  expect_case("blocked-until-inflow")
}

test "a boat leaves at once if its lockful brings the pound just to its minimum" with scenarios {
  expect_case("lockful-just-enough")
  expect_case("lockful-a-litre-short")
}

test "a blocked lock's waits name the pound below, even if the one above is low" with scenarios {
  expect_case("blocked-and-low-above")
}

test "other locks work as usual while one is blocked" with scenarios {
  expect_case("blocked-with-others-working")
}

test "bywashes feed a pound two locks down" with scenarios { expect_case("bywashes", "-") }

test "water is run down until a lock can be filled" with scenarios { expect_case("run-for-a-fill") }

test "a blocked lock runs water to free its own boat" with scenarios {
  expect_case("run-through-blocked-lock")
}

test "a small pound passes water on, and isn't lifted past its overflow" with scenarios {
  expect_case("run-through-small-pound")
}

test "a pound keeps a lockful for a boat that's waiting for it" with scenarios {
  expect_case("run-keeps-a-lockful")
}

test "nothing is run for a fill that the pound could never give" with scenarios {
  expect_case("run-for-no-hopeless-fill")
}

test "runs and bywashes work together" with scenarios { expect_case("run-and-bywashes") }

test "a slow boat takes longer over each pound, and the usual time in a lock" with scenarios {
  expect_case("slow-going-down")
}

test "a slow boat needs its minutes even where others cross in no time" with scenarios {
  expect_case("slow-going-up")
}

test "a lock isn't turned for a slow boat that's still crossing" with scenarios {
  expect_case("slow-saves-a-turn")
}

test "a slow boat crosses from when it enters, and has no water run meanwhile" with scenarios {
  expect_case("slow-after-a-wait")
}

test "a slow boat that's partway across at closing is still crossing" with scenarios {
  expect_case("slow-at-closing")
}

test "no pound is blamed for a boat that arrives at closing" with scenarios {
  expect_case("arrives-at-closing")
}

test "a boat that waited for water until closing is told that wait's pound" with scenarios {
  expect_case(
    each("until-closing-for-a-fill", "until-closing-to-enter", "until-closing-at-blocked-lock")
  )
}

test "a boat that's following at closing is told which slow boat it's behind" with scenarios {
  expect_case(each("behind-a-slow-boat", "behind-several-slow-boats"))
}

test "a plan with no hours is open from 00:00 to 24:00" with scenarios {
  input = case_file("open-all-day.json")
  files: [(Str, [u8])] = [("plans/day.json", input)]
  scenarios.run(main, autostart: false, files: files, () => {
    expect run_command("plans/day.json") == CommandResult { stdout: case_file("open-all-day.txt") }
  })
}

test "boats that come before opening queue, and then the sides take turns" with scenarios {
  expect_case("queue-before-opening")
}

test "a day with no boats has its inflows and spills, and no timeline" with scenarios {
  expect_case("no-boats")
}

test "of boats that arrive with a slow one, only those listed after it follow it" with scenarios {
  expect_case("slow-in-a-tie")
}

test "a follower that waited until closing, or arrived then, is told that" with scenarios {
  expect_case("order-of-reasons")
}

test "an unknown field is a mistake in the plan" with scenarios {
  expect_refused(
    case_file("misspelled-field.json"),
    `"flight[0].pound": line 5: by_wash isn't allowed here. Did you mean bywash?`,
  )
}

test "two locks whose names differ only in spaces are a mistake in the plan" with scenarios {
  expect_refused(case_file("locks-named-alike.json"), `two locks are named "Top  Lock "`)
}
