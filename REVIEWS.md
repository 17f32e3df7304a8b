# Reviews

## 2027-01-09, at 235dc0a
**No bug found.**

### What was tried
- About 55,000 random studies, with `--exact` and `--large`, most with a limit and many with it
  exactly at a plan's chance. They had up to 9 waves, separate trials, shared days, empty builds and
  chances of 0 and 1. The two methods agree, every verdict follows from its figures, and a limit
  changes nothing above it. About 6,000 small ones also match a new exact model.
- `--large` at full size: 30 studies of 100,000 or a million cars match a 50-digit model to the
  printed digits, and about 3,600 with mixed audiences match a simulation. The slowest study with
  waves of 1%, 5% and 25% took 1.1 s for 100,000 cars, and 5.3 s for a million.
- The 24 given cases, some 45 ways to write a limit, counts and days at the largest integer, 5,000
  builds, odd names, and JSON that's cut short, doubled, nested or in another encoding.
- Bad command lines, a full or closed output, a report piped back in, and the 10 s notice on one
  core and with all cores busy.

### Gaps for the owner to decide
README.md or NOTES.md names each of these, so none is counted as a bug.

1. **A plan that's ruled out can take away the recommendation.** This is NOTES.md's open question.

       {"fleet": {"a": 100}, "needless_halt_limit": "1%",
        "reporting": {"fault_chance": "50%", "false_chance": "1%", "delays": [{"days": 1, "share": 1}]},
        "faults": [{"name": "f", "builds": ["a"]}],
        "plans": [
          {"name": "careful", "halt_at_reports": 2, "waves": [{"day": 0, "cars": 10}, {"day": 3, "cars": 89}]},
          {"name": "jumpy", "halt_at_reports": 1, "waves": [{"day": 0, "cars": 10}, {"day": 3, "cars": "rest"}]}]}

   This prints `No plan is recommended.` "jumpy" is ruled out (9.562%), and "careful" (0.427%) is
   passed over for updating 1 car fewer than it. Strike out "jumpy" by hand, as teams did before the
   limit, and "careful" is recommended.

2. **On a very large fleet, `--large` now and then gives no answer in any useful time.**

       {"fleet": {"a": 30000000},
        "reporting": {"fault_chance": "303/30000000", "false_chance": 0, "delays": [
          {"days": 1, "share": 0.5}, {"days": 4, "share": 0.3}, {"days": 10, "share": 0.2}]},
        "faults": [{"name": "f", "builds": ["a"]}],
        "plans": [{"name": "p", "halt_at_reports": 100, "waves": [{"day": 0, "cars": 300000},
          {"day": 3, "cars": 1500000}, {"day": 7, "cars": 7500000}, {"day": 14, "cars": "rest"}]}]}

   This was stopped after 3 minutes. With 304 in place of 303, it takes under 0.1 s. All that the
   user is told is "still working", with no sign that it has turned to exact fractions for millions
   of cars. In the studies tried, the bounds were close enough to rule this out up to 20 million.

3. **With `--large`, a very small limit lets through nearly three times as much.** In the first
   study, keep only "jumpy", and set the limit to `"0.0005%"` and `false_chance` to `"0.00014%"`.
   Its needless halt is 0.0014%. It's ruled out without `--large`, and recommended with it, since
   both print as 0.001%. The ticket asks for that. Without `--large`, the report shows 0.001% ruled
   out by a limit of 0.001%, which is right but looks like a mistake.
