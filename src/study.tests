import ./samples { edited, small_study, with_limit }

// Returns where and why a study is refused.
fn complaint(source: Str) -> Text {
  _ = Study.parse(source) catch e { return "{e.path}: {e.reason}" }
  "accepted"
}

// Returns the complaint about the small study after one edit.
fn complaint_after(before: Str, after: Str) -> Text {
  complaint(edited(small_study, before, after))
}

// Two builds, two faults and two plans of the small study.
const pairs_of_names: List<(Text, Text)> = [
  (`"old"`, `"new"`),
  (`"brakes"`, `"radio"`),
  (`"open"`, `"new first"`),
]

// Returns the small study, once that pair has these names.
fn renamed(pair: (Text, Text), first: Str, second: Str) -> Text {
  edited(edited(small_study, pair.0, json.quote(first)), pair.1, json.quote(second))
}

// How two complaints about a name end.
const unprintable = ": a name can't be blank or have control characters"
const repeated_name = ": is already used"

test "reads a study" {
  study = Study.parse(small_study)
  expect study.fleet.builds == [Build { name: "old", cars: 2 }, Build { name: "new", cars: 3 }]
  expect study.reporting.false_chance == Fraction.of(1, 10)
  expect study.faults.map(fault => fault.reporting.fault_chance.exact_text()) == ["1", "1/2"]
  expect study.plans[0].waves.map(wave => (wave.day, wave.cars, wave.builds.size))
    == [(0, 1, 2), (2, 4, 2)]
  expect study.plans[1].waves[0].builds.keys() == ["new"]
}

test "refuses a bad fleet" {
  expect complaint_after(`"old": 2`, `"old": -1`) == "fleet.old: must be a whole number, 0 or more"
  expect complaint_after(`"old": 2`, `"old": 9223372036854775807`)
    == "fleet: has too many cars to count"
  expect complaint_after(`"old": 2, "new": 3`, each("", `"old": 0`)) == "fleet: has no cars"
  expect complaint_after(`"old": 2`, `"new": 2`) != "accepted"
}

test "refuses bad odds and delays" {
  expect complaint_after("0.1", each("1.5", "-0.1", "1e-3", `"101%"`, `"1/0"`, "null", "[]"))
    == `reporting.false_chance: must be a chance from 0 to 1, written like 0.025, "2.5%" or "1/40"`
  expect complaint_after(`"false_chance": 0.1,`, "") == "reporting.false_chance: is needed"
  expect complaint_after("100%", "99%") == "reporting.delays: the shares total less than 100%"
  expect complaint_after(`"100%"}`, `1}, {"days": 2, "share": 0.5}`)
    == "reporting.delays: the shares total more than 100%"
}

test "reads a limit on needless halts like any other chance" {
  study = Study.parse(with_limit(small_study, each("0.025", `"0.025"`, `"2.5%"`, `"1/40"`)))
  expect study.needless_halt_limit == Fraction.of(1, 40)
}

test "a limit that's null counts as left out, and one of 0 doesn't" {
  expect Study.parse(small_study).needless_halt_limit is none
  expect Study.parse(with_limit(small_study, "null")).needless_halt_limit is none
  expect Study.parse(with_limit(small_study, "0")).needless_halt_limit == Fraction.of(0)
}

test "refuses a bad limit" {
  limit = each(`"150%"`, "1.5", "-0.1", "1e-3", `"1/0"`, `""`, `"null"`, "false", "[]", `{}`)
  expect complaint(with_limit(small_study, limit))
    == `needless_halt_limit: must be a chance from 0 to 1, written like 0.025, "2.5%" or "1/40"`
}

test "refuses bad names" {
  expect complaint_after(`["old"]`, `["olde"]`) == "faults[0].builds[0]: isn't a build in the fleet"
  expect complaint_after("radio", "brakes") == "faults[1].name: is already used"
  expect complaint_after("new first", "open") == "plans[1].name: is already used"
  expect complaint_after("radio", each("", " ", `a\nb`, `\u001b[2J`))
    == "faults[1].name: a name can't be blank or have control characters"
  expect complaint_after(`"builds": ["new"]}`, `"build": ["new"]}`)
    .starts_with("plans[1].waves[0].build: ")
}

test "refuses bad waves" {
  expect complaint_after(`"rest"`, "5")
    == "plans[0].waves[1].cars: the wave's builds have 4 left to update"
  expect complaint_after(`"rest"`, each("0", "1.5", `"all"`))
    == `plans[0].waves[1].cars: must be a whole number from 1 up, or "rest"`
  expect complaint_after(`"day": 0, "cars": 1`, `"day": 3, "cars": 1`)
    == "plans[0].waves[1].day: is before the previous wave's, 3"
  expect complaint_after(`"rest"`, `1, "builds": ["old"]`)
    == "plans[0].waves[1].builds: must have all of wave 1's builds, or none of them"
  expect complaint_after(`{"day": 0, "cars": 1}, {"day": 2, "cars": "rest"}`, "")
    == "plans[0].waves: needs at least one wave"
}

test "a misspelled field is refused wherever it is" {
  (field, path) = each(
    (`"fleet":`, "typo"),
    (`"false_chance":`, "reporting.typo"),
    (`"share":`, "reporting.delays[0].typo"),
    (`"name": "radio"`, "faults[1].typo"),
    (`"name": "open"`, "plans[0].typo"),
  )

  expect complaint_after(field, `"typo": 1, ` + field).starts_with("{path}: ")
}

test "a build's name can't forge a line of the report" {
  expect complaint_after(`"new": 3`, `"new": 3, "a\nb": 1`).ends_with(unprintable)
}

test "a build with no cars is kept" {
  study = Study.parse(edited(small_study, `"new": 3`, `"new": 3, "retired": 0`))
  expect study.fleet.builds.last() == Build { name: "retired", cars: 0 }
}

test "refuses an empty list of builds, faults or plans" {
  expect complaint_after(`["old"]`, "[]").starts_with("faults[0].builds: ")
  expect complaint_after(`["new"]}`, "[]}").starts_with("plans[1].waves[0].builds: ")

  list = each("faults", "plans")
  (_, some(rest)) = small_study.cut_text("\"{list}\": [") else panic("the sample has that list")
  expect complaint_after(rest.cut_text("\n  ]").0, "").starts_with("{list}: ")
}

test "a fault that lists a build twice is refused" {
  expect complaint_after(`["old"]`, `["old", "old"]`) == "faults[0].builds[1]: is already used"
}

// Spellings of one name, which look the same in the report.
const spellings: List<Text> = ["coupé", "coupé ", " coupé", "coupé\u{a0}", "coupe\u{301}"]

test "no list of names takes the same one twice, however it's spelled" {
  (pair, first) = (each(pairs_of_names), each(spellings))
  expect Study.parse(renamed(pair, first, each(spellings))) fails json.Error { .. }

  // Names that a reader can tell apart are still taken.
  expect complaint(renamed(pair, first, each("coupe", "Coupé", "coupé 2"))) == "accepted"
}

// Unicode's Default_Ignorable_Code_Point and Space_Separator, written out from the standard.
const invisible_ranges: List<(u32, u32)> = [
  (0xad, 0xad),
  (0x34f, 0x34f),
  (0x61c, 0x61c),
  (0x115f, 0x1160),
  (0x17b4, 0x17b5),
  (0x180b, 0x180f),
  (0x200b, 0x200f),
  (0x202a, 0x202e),
  (0x2060, 0x206f),
  (0x3164, 0x3164),
  (0xfe00, 0xfe0f),
  (0xfeff, 0xfeff),
  (0xffa0, 0xffa0),
  (0xfff0, 0xfff8),
  (0x1bca0, 0x1bca3),
  (0x1d173, 0x1d17a),
  (0xe0000, 0xe0fff),
]

const space_ranges: List<(u32, u32)> = [
  (0x20, 0x20),
  (0xa0, 0xa0),
  (0x1680, 0x1680),
  (0x2000, 0x200a),
  (0x202f, 0x202f),
  (0x205f, 0x205f),
  (0x3000, 0x3000),
]

fn letters_in(ranges: [(u32, u32)]) -> List<Char> {
  var letters = List<Char>()
  for (first, last) in ranges {
    for code in first..=last { letters.push(Char.of(code) else panic("it's a code point")) }
  }

  letters
}

test "no invisible character makes a name different, or keeps it from being blank" {
  pair = each(pairs_of_names)
  for hidden in letters_in(invisible_ranges) {
    if hidden.is_unsafe_to_print() {
      expect complaint(renamed(pair, "a", "b{hidden}")).ends_with(unprintable)
      continue
    }

    // It's outside and inside the spaces at the ends, and between a letter and its accent.
    disguised = "{hidden} {hidden}cou{hidden}pe{hidden}\u{301}{hidden} {hidden}"
    expect complaint(renamed(pair, "coupé", disguised)).ends_with(repeated_name)
    expect complaint(renamed(pair, "coupé", "{hidden} {hidden}")).ends_with(unprintable)
    expect complaint(renamed(pair, "coupe", disguised)) == "accepted"
  }
}

test "no kind of space makes a name different, or keeps it from being blank" {
  (pair, spaces) = (each(pairs_of_names), letters_in(space_ranges))
  for space in spaces {
    for other in spaces {
      expect complaint(renamed(pair, "slow{space}start", "slow{other}start{other}"))
        .ends_with(repeated_name)
    }

    expect complaint(renamed(pair, "a", "{space}\u{ad}")).ends_with(unprintable)
    expect complaint(renamed(pair, "slowstart", "slow{space}start")) == "accepted"
  }
}

test "letters that merely look alike make different names" {
  expect complaint(renamed(each(pairs_of_names), "old", each("\u{43e}ld", "\u{ff4f}ld", "Old")))
    == "accepted"
}

test "a list of builds has to spell a build just as the fleet does" {
  expect complaint_after(`["old"]`, each(`["old\u200b"]`, `["old "]`))
    == "faults[0].builds[0]: isn't a build in the fleet"
  expect complaint_after(`"new": 3`, `"new\u200b": 3`)
    == "faults[1].builds[0]: isn't a build in the fleet"
}

test "no list of builds takes the same one twice" {
  list = each(`["old"]`, `["new"],`, `["new"]}`)
  repeated = each(`["old", "new", `, `["new", "old", `)
  expect complaint_after(list, list.replace("[", repeated)).ends_with(".builds[2]: is already used")
}
