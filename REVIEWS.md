# Reviews

## 2027-01-09, at 235dc0a
**No bug found.**

### What was tried
- About 55,000 random studies, with `--exact` and `--large`, most with a limit and many with it
  exactly at a plan's chance. They had up to 9 waves, separate trials, shared days, empty builds and
  chances of 0 and 1. The two methods agree, every verdict follows from its figures, and a limit
  changes nothing above it. About 6,000 small ones also match a new exact model.
- `--large` at full size: 30 studies of 100,000 or a million cars match a 50-digit model to the
  printed digits, and about 3,600 with mixed audiences match a simulation. The slowest study with
  waves of 1%, 5% and 25% took 1.1 s for 100,000 cars, and 5.3 s for a million.
- The 24 given cases, some 45 ways to write a limit, counts and days at the largest integer, 5,000
  builds, odd names, and JSON that's cut short, doubled, nested or in another encoding.
- Bad command lines, a full or closed output, a report piped back in, and the 10 s notice on one
  core and with all cores busy.

### Gaps for the owner to decide
README.md or NOTES.md names each of these, so none is counted as a bug.

1. **A plan that's ruled out can take away the recommendation.** This is NOTES.md's open question.

       {"fleet": {"a": 100}, "needless_halt_limit": "1%",
        "reporting": {"fault_chance": "50%", "false_chance": "1%", "delays": [{"days": 1, "share": 1}]},
        "faults": [{"name": "f", "builds": ["a"]}],
        "plans": [
          {"name": "careful", "halt_at_reports": 2, "waves": [{"day": 0, "cars": 10}, {"day": 3, "cars": 89}]},
          {"name": "jumpy", "halt_at_reports": 1, "waves": [{"day": 0, "cars": 10}, {"day": 3, "cars": "rest"}]}]}

   This prints `No plan is recommended.` "jumpy" is ruled out (9.562%), and "careful" (0.427%) is
   passed over for updating 1 car fewer than it. Strike out "jumpy" by hand, as teams did before the
   limit, and "careful" is recommended.

2. **On a very large fleet, `--large` now and then gives no answer in any useful time.**

       {"fleet": {"a": 30000000},
        "reporting": {"fault_chance": "303/30000000", "false_chance": 0, "delays": [
          {"days": 1, "share": 0.5}, {"days": 4, "share": 0.3}, {"days": 10, "share": 0.2}]},
        "faults": [{"name": "f", "builds": ["a"]}],
        "plans": [{"name": "p", "halt_at_reports": 100, "waves": [{"day": 0, "cars": 300000},
          {"day": 3, "cars": 1500000}, {"day": 7, "cars": 7500000}, {"day": 14, "cars": "rest"}]}]}

   This was stopped after 3 minutes. With 304 in place of 303, it takes under 0.1 s. All that the
   user is told is "still working", with no sign that it has turned to exact fractions for millions
   of cars. In the studies tried, the bounds were close enough to rule this out up to 20 million.

3. **With `--large`, a very small limit lets through nearly three times as much.** In the first
   study, keep only "jumpy", and set the limit to `"0.0005%"` and `false_chance` to `"0.00014%"`.
   Its needless halt is 0.0014%. It's ruled out without `--large`, and recommended with it, since
   both print as 0.001%. The ticket asks for that. Without `--large`, the report shows 0.001% ruled
   out by a limit of 0.001%, which is right but looks like a mistake.

## 2027-01-09, at 3338cd1
**No bug found.** This review looked where the one above didn't, and its three gaps still stand.

### What was tried
- A search for the slowest study with waves of 1%, 5% and 25%, over some 1,300 that were shaped to
  defeat the shortcuts of `--large`. On four cores, the worst took 3.4 s for 100,000 cars, and 10 to
  18 s for a million. Both are within the limits, but see gap 1.
- About 900 studies of up to 3 million cars with `--large`, against 3,300 rewritings that should
  give the same figures: builds reordered or split, a wave split in two, days shifted, and twice the
  reports with half of them too late. No figure changed.
- 176 studies with `--exact`, with waves of up to 1,500 cars before the last and fleets up to the
  largest integer. Their fractions, of up to 14,000 characters, match a new exact model, and
  `--large` prints the same figures.
- Wide studies: 5,000 plans, 200 faults, 365 delays, a wave a day for a year, and a wave for each of
  200 builds.
- A study reached through links, a named pipe that stalls, a terminal and odd file names. Slow and
  non-blocking pipes, a full or closed standard error, and an interrupt during the work.
- Names in Persian, Sinhala, Thai, Japanese and emoji, and fields of the wrong type. A byte order
  mark and CRLF are accepted. Whole numbers written as `10.0` or `1e1` are refused, not rounded.

### Gaps for the owner to decide
None of these gives a wrong figure for the study as it's written.

1. **On one core, the limit of 10 s for 100,000 cars can just be missed.** NOTES.md doesn't say how
   many cores the limit assumes, and README.md's times are for four.

       {"fleet": {"b1": 27951, "b0": 26049, "a1": 1268, "a0": 33639, "c1": 5025, "c0": 6068},
        "reporting": {"fault_chance": 0.146073, "false_chance": 0.146073, "delays": [
          {"days": 1, "share": 0.266}, {"days": 5, "share": 0.053}, {"days": 9, "share": 0.533},
          {"days": 12, "share": 0.14}, {"days": 30, "share": 0.008}]},
        "faults": [{"name": "f0", "builds": ["a1", "b1", "c1"]},
          {"name": "f1", "builds": ["a1", "b1", "c1"], "fault_chance": 0.143152},
          {"name": "f2", "builds": ["a1", "b1", "c1"], "fault_chance": 0.14023}],
        "plans": [
          {"name": "p1000", "halt_at_reports": 1000, "waves": [
            {"day": 0, "cars": 1000, "builds": ["a1", "a0"]}, {"day": 3, "cars": 5000, "builds": ["b1", "b0"]},
            {"day": 7, "cars": 25000}, {"day": 14, "cars": "rest"}]},
          {"name": "p950", "halt_at_reports": 950, "waves": [
            {"day": 0, "cars": 1000, "builds": ["a1", "a0"]}, {"day": 3, "cars": 5000, "builds": ["b1", "b0"]},
            {"day": 7, "cars": 25000}, {"day": 14, "cars": "rest"}]}]}

   With `--large`, this took 9.3 to 10.6 s on one core. Its odds are contrived.

2. **A rollout by region can take over ten times as long when one delay changes.** README.md says
   that such trials take long, but not that the delays decide it.

       {"fleet": {"a": 250000, "b": 250000, "c": 250000, "d": 250000},
        "reporting": {"fault_chance": "1.5%", "false_chance": "0.01%", "delays": [
          {"days": 1, "share": 0.5}, {"days": 4, "share": 0.3}, {"days": 12, "share": 0.2}]},
        "faults": [{"name": "f", "builds": ["a", "c"]}],
        "plans": [{"name": "p", "halt_at_reports": 1000, "waves": [
          {"day": 0, "cars": 5000, "builds": ["a", "b"]}, {"day": 0, "cars": 5000, "builds": ["c", "d"]},
          {"day": 3, "cars": 25000, "builds": ["a", "b"]}, {"day": 3, "cars": 25000, "builds": ["c", "d"]},
          {"day": 7, "cars": 250000}, {"day": 14, "cars": "rest"}]}]}

   With `--large`, this took 17.5 s, and 1.1 s with a last delay of 10 days in place of 12. With two
   plans and three faults, it took 67 s, and 87 s for three regions. That's 1%, 5% and 25% of a
   million cars, though in more waves than the limit of a minute covers.

3. **Names that differ only by an invisible character aren't repeats.** NOTES.md counts only spaces
   at the ends, and accents. So `"fleet": {"old": 900, "old\u200b": 100}`, with a zero-width space
   as pasted text can have, is two builds, and a fault on `"old"` affects 900 cars. Two plans can
   likewise print with the same name.
