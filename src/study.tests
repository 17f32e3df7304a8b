import ./samples { small_study, with_limit }

test "reads a study" {
  study = Study.parse(small_study)
  expect study.fleet.builds == [Build { name: "old", cars: 2 }, Build { name: "new", cars: 3 }]
  expect study.reporting.false_chance == Fraction.of(1, 10)
  expect study.faults.map(fault => fault.reporting.fault_chance.exact_text()) == ["1", "1/2"]
  expect study.plans[0].waves.map(wave => (wave.day, wave.cars, wave.builds.size))
    == [(0, 1, 2), (2, 4, 2)]
  expect study.plans[1].waves[0].builds.keys() == ["new"]
}

// Returns the complaint about the small study after one edit.
fn complaint(before: Str, after: Str) -> Text {
  expect small_study.contains(before)
  _ = Study.parse(small_study.replace(before, after)) catch e { return "{e.path}: {e.reason}" }
  "accepted"
}

test "refuses a bad fleet" {
  expect complaint(`"old": 2`, `"old": -1`) == "fleet.old: must be a whole number, 0 or more"
  expect complaint(`"old": 2`, `"old": 9223372036854775807`) == "fleet: has too many cars to count"
  expect complaint(`"old": 2, "new": 3`, each("", `"old": 0`)) == "fleet: has no cars"
  expect complaint(`"old": 2`, `"new": 2`) != "accepted"
}

test "refuses bad odds and delays" {
  expect complaint("0.1", each("1.5", "-0.1", "1e-3", `"101%"`, `"1/0"`, "null", "[]"))
    == `reporting.false_chance: must be a chance from 0 to 1, written like 0.025, "2.5%" or "1/40"`
  expect complaint(`"false_chance": 0.1,`, "") == "reporting.false_chance: is needed"
  expect complaint("100%", "99%") == "reporting.delays: the shares total less than 100%"
  expect complaint(`"100%"}`, `1}, {"days": 2, "share": 0.5}`)
    == "reporting.delays: the shares total more than 100%"
}

test "reads a limit on needless halts like any other chance" {
  study = Study.parse(with_limit(small_study, each("0.025", `"0.025"`, `"2.5%"`, `"1/40"`)))
  expect study.needless_halt_limit == Fraction.of(1, 40)
}

test "a limit that's null counts as left out, and one of 0 doesn't" {
  expect Study.parse(small_study).needless_halt_limit is none
  expect Study.parse(with_limit(small_study, "null")).needless_halt_limit is none
  expect Study.parse(with_limit(small_study, "0")).needless_halt_limit == Fraction.of(0)
}

test "refuses a bad limit" {
  limit = each(`"150%"`, "1.5", "-0.1", "1e-3", `"1/0"`, `""`, `"null"`, "false", "[]", `{}`)
  expect complaint(small_study, with_limit(small_study, limit))
    == `needless_halt_limit: must be a chance from 0 to 1, written like 0.025, "2.5%" or "1/40"`
}

test "refuses bad names" {
  expect complaint(`["old"]`, `["olde"]`) == "faults[0].builds[0]: isn't a build in the fleet"
  expect complaint("radio", "brakes") == "faults[1].name: is already used"
  expect complaint("new first", "open") == "plans[1].name: is already used"
  expect complaint("radio", each("", " ", `a\nb`, `\u001b[2J`))
    == "faults[1].name: a name can't be blank or have control characters"
  expect complaint(`"builds": ["new"]}`, `"build": ["new"]}`)
    .starts_with("plans[1].waves[0].build: ")
}

test "refuses bad waves" {
  expect complaint(`"rest"`, "5")
    == "plans[0].waves[1].cars: the wave's builds have 4 left to update"
  expect complaint(`"rest"`, each("0", "1.5", `"all"`))
    == `plans[0].waves[1].cars: must be a whole number from 1 up, or "rest"`
  expect complaint(`"day": 0, "cars": 1`, `"day": 3, "cars": 1`)
    == "plans[0].waves[1].day: is before the previous wave's, 3"
  expect complaint(`"rest"`, `1, "builds": ["old"]`)
    == "plans[0].waves[1].builds: must have all of wave 1's builds, or none of them"
  expect complaint(`{"day": 0, "cars": 1}, {"day": 2, "cars": "rest"}`, "")
    == "plans[0].waves: needs at least one wave"
}

test "a misspelled field is refused wherever it is" {
  (field, path) = each(
    (`"fleet":`, "typo"),
    (`"false_chance":`, "reporting.typo"),
    (`"share":`, "reporting.delays[0].typo"),
    (`"name": "radio"`, "faults[1].typo"),
    (`"name": "open"`, "plans[0].typo"),
  )

  expect complaint(field, `"typo": 1, ` + field).starts_with("{path}: ")
}

test "a build's name can't forge a line of the report" {
  expect complaint(`"new": 3`, `"new": 3, "a\nb": 1`)
    .ends_with(": a name can't be blank or have control characters")
}

test "a build with no cars is kept" {
  study = Study.parse(small_study.replace(`"new": 3`, `"new": 3, "retired": 0`))
  expect study.fleet.builds.last() == Build { name: "retired", cars: 0 }
}

test "refuses an empty list of builds, faults or plans" {
  expect complaint(`["old"]`, "[]").starts_with("faults[0].builds: ")
  expect complaint(`["new"]}`, "[]}").starts_with("plans[1].waves[0].builds: ")

  list = each("faults", "plans")
  (_, some(rest)) = small_study.cut_text("\"{list}\": [") else panic("the sample has that list")
  expect complaint(rest.cut_text("\n  ]").0, "").starts_with("{list}: ")
}

test "a fault that lists a build twice is refused" {
  expect complaint(`["old"]`, `["old", "old"]`) == "faults[0].builds[1]: is already used"
}

// Spellings of one name, which look the same in the report.
const spellings: List<Text> = ["coupé", "coupé ", " coupé", "coupé\u{a0}", "coupe\u{301}"]

test "no list of names takes the same one twice, however it's spelled" {
  (first, second) = (each(spellings), each(spellings))
  (one, other) = each((`"old"`, `"new"`), (`"brakes"`, `"radio"`), (`"open"`, `"new first"`))
  named = small_study.replace(one, json.quote(first))
  expect Study.parse(named.replace(other, json.quote(second))) fails json.Error { .. }

  // Names that a reader can tell apart are still taken.
  _ = Study.parse(named.replace(other, json.quote(each("coupe", "Coupé", "coupé 2"))))
}

test "no list of builds takes the same one twice" {
  list = each(`["old"]`, `["new"],`, `["new"]}`)
  repeated = each(`["old", "new", `, `["new", "old", `)
  expect complaint(list, list.replace("[", repeated)).ends_with(".builds[2]: is already used")
}
