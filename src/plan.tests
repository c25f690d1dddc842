import random

const stage = """
  \{"pound": \{"name": "Summit", "area_m2": 2000, "start_depth_m": 1.25, "min_depth_m": 1.1,
    "overflow_depth_m": 1.5, "inflow_l_per_s": 2.5}, "lock": \{"name": "Top", "volume_m3": 120.5}}
  """

const boat = `{"name": "Ann", "arrives": "09:15", "heading": "up"}`

fn source(stages: Str = stage, boats: Str = boat) -> Text {
  "\{\"flight\": [{stages}], \"boats\": [{boats}]}"
}

// Why the input is refused after one part of it is replaced.
fn refusal(part: Str, replacement: Str) -> Text {
  _ = parse(source().replace(part, replacement)) catch json.Error(e) {
    return "{e.path}: {e.reason}"
  }

  "accepted"
}

test "amounts become exact litres" {
  Stage { pound, lock } = parse(source()).flight[0]
  expect pound.start_litres() == 2_500_000
  expect pound.min_litres() == 2_200_000
  expect pound.overflow_litres() == 3_000_000
  expect pound.inflow_per_minute() == 150
  expect lock.litres() == 120_500
}

test "what's left out has a default" {
  plan = parse(source())
  Stage { pound, lock } = plan.flight[0]
  expect (plan.opens.minute, plan.closes.minute, pound.cruise_minutes) == (0, 1440, 0)
  expect lock.starts == :empty and not pound.bywash and lock.run_l_per_s == 0
  expect (lock.fill_minutes, lock.empty_minutes, lock.handling_minutes) == (5, 5, 4)
  expect plan.boats[0].extra_cruise_minutes == 0
}

test "a mistake is refused, with where it is" {
  pound = "flight[0].pound"
  expect refusal("2000", "0") == "{pound}.area_m2: must be 1 to 100000000"
  expect refusal("2000", "10.5") == "{pound}.area_m2: must be a whole number"
  expect refusal("1.25", "1.6") == "{pound}: start_depth_m can't be above overflow_depth_m"
  expect refusal("1.1", "1.6") == "{pound}: min_depth_m can't be above overflow_depth_m"
  expect refusal("1.25", "1.2501").ends_with("must have at most 3 digits after the point")
  expect refusal("2.5", "-1") == "{pound}.inflow_l_per_s: must be 0 to 10000000"
  expect refusal("inflow_l_per_s", "inflow").ends_with("Did you mean inflow_l_per_s?")
  expect refusal("120.5", "0") == "flight[0].lock.volume_m3: must be 0.001 to 1000000"
  expect refusal(stage, "") == "flight: needs at least one pound and lock"
  expect refusal("Ann", " ") == "boats[0].name: can't be blank"
  expect refusal("Ann", `A\nn`) == "boats[0].name: can't have control characters"
  expect refusal("09:15", "9am") == "boats[0].arrives: must be a time from 00:00 to 24:00"
  expect refusal(`"up"`, `"left"`) == "boats[0].heading: must be up or down"
  expect refusal(`"boats"`, `"closes": "00:00", "boats"`) == ": opens has to be before closes"
}

test "a bywash is true or false" {
  expect refusal("2.5", `2.5, "bywash": ` + each("true", "false")) == "accepted"
  expect refusal("2.5", `2.5, "bywash": ` + each("1", `"true"`))
    == "flight[0].pound.bywash: must be true or false"
  expect refusal("2.5", `2.5, "bywash": null`) == "flight[0].pound.bywash: is null"
}

test "a lock's flow takes the same values as an inflow" {
  value = each("0", "12.5", "10000000", "-5", "0.05", "10000000.1", `"5"`, "true", "null")
  expect refusal("120.5", `120.5, "run_l_per_s": ` + value)
    == refusal("2.5", value).replace("pound.inflow_l_per_s", "lock.run_l_per_s")
}

test "a boat's extra minutes are a whole number from 0 to 1440" {
  (field, path) = (`"up", "extra_cruise_minutes": `, "boats[0].extra_cruise_minutes")
  expect refusal(`"up"`, field + each("0", "1440")) == "accepted"
  expect refusal(`"up"`, field + each("-1", "1441")) == "{path}: must be 0 to 1440"
  expect refusal(`"up"`, field + each("2.5", `"5"`, "true")) == "{path}: must be a whole number"
  expect refusal(`"up"`, field + "null") == "{path}: is null"
}

test "names can't repeat" {
  expect parse(source(boats: "{boat}, {boat}")) fails RepeatedName { kind: "boats", name: "Ann" }
  expect parse(source("{stage}, {stage}")) fails RepeatedName { kind: "pounds", name: "Summit" }

  lower = stage.replace("Summit", "Middle")
  expect parse(source("{stage}, {lower}")) fails RepeatedName { kind: "locks", name: "Top" }
}

type Named = pounds | locks | boats

// A plan in which two things of this kind have these names.
fn with_names(kind: Named, first: Str, second: Str) -> Text {
  lower = stage.replace("Summit", "Middle").replace("Top", "Low")
  match kind {
    :pounds => source("{stage.replace("Summit", first)}, {lower.replace("Middle", second)}")
    :locks => source("{stage.replace("Top", first)}, {lower.replace("Low", second)}")
    :boats => source(boats: "{boat.replace("Ann", first)}, {boat.replace("Ann", second)}")
  }
}

test "nor can names that the report would show alike" {
  (upper, lower) = each(
    ("Mill", "Mill "),
    ("Mill Pound", "Mill\u{a0}Pound"),
    ("Mill Pound", "Mill\u{2800}Pound"),
    ("Caf\u{e9}", "Cafe\u{301}"),
    ("Mill", "Mi\u{200b}ll"),
  )
  expect parse(with_names(:pounds, upper, lower)) fails RepeatedName { kind: "pounds", .. }
}

test "a name that shows as nothing is blank" {
  expect refusal("Summit", each("\u{ad}", "\u{3164}")) == "flight[0].pound.name: can't be blank"
}

// Each is what a reader sees, and the ways to type it.
const glyphs: List<(Text, List<Text>)> = [
  ("e", ["e"]),
  ("E", ["E"]),
  ("é", ["\u{e9}", "e\u{301}", "e\u{34f}\u{301}"]),
  (" ", [" ", "\u{a0}", "\u{2009}", "\u{2800}", "\u{3000}"]),
  ("", ["\u{ad}", "\u{200b}", "\u{2060}", "\u{fe0f}", "\u{feff}"]),
]

// One of the ways to type a glyph. One that isn't listed is typed as it's seen.
fn spell(edit rng: random.Rng, glyph: Str) -> Text {
  (_, spellings) = glyphs.first_where(entry => entry.0 == glyph) else return glyph
  spellings[rng.below(spellings.size)]
}

// One way to type what a reader sees, with invisible characters here and there.
fn random_spelling(edit rng: random.Rng, seen: Str) -> Text {
  var typed = ""
  for c in seen.chars {
    if rng.below(2) == 0 { typed += spell(edit rng, "") }
    typed += spell(edit rng, "{c}")
  }

  typed
}

// A short name as it's typed, and the words that a reader sees in it.
fn random_name(edit rng: random.Rng) -> (Text, List<Text>) {
  var typed = "", seen = ""
  for _ in 0..=rng.below(4) {
    (glyph, _) = glyphs[rng.below(glyphs.size)]
    typed += spell(edit rng, glyph)
    seen += glyph
  }

  (typed, seen.words().map(word => Text(word)))
}

test "two names are accepted just when a reader can see them and tell them apart" (seed: u64) {
  var rng = random.new(seed)
  for kind in Named.all {
    (first, first_words) = random_name(edit rng)
    (second, second_words) = random_name(edit rng)
    text = with_names(kind, first, second)
    if first_words.is_empty() or second_words.is_empty() {
      expect parse(text) fails json.Error { .. }
    } else if first_words == second_words {
      expect parse(text) fails RepeatedName { .. }
    } else {
      expect parse(text) succeeds
    }
  }
}

test "a name is refused just when it's a boat's, and looks like a turn of a lock" (seed: u64) {
  var rng = random.new(seed)
  words = each(["(no", "boat)"], ["(No", "boat)"], ["no", "boat"], ["(no", "boat)s"])
  seen =
    " ".repeat(rng.below(2)) + words.join(" ".repeat(1 + rng.below(2))) + " ".repeat(rng.below(2))
  for kind in Named.all {
    text = with_names(kind, "First", random_spelling(edit rng, seen))
    if kind == :boats and words == ["(no", "boat)"] {
      expect parse(text) fails json.Error { .. }
    } else {
      expect parse(text) succeeds
    }
  }
}
