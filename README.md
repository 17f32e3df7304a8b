# cars-reached

Works out how many cars a faulty update would reach before a staged rollout halts, when the fault
affects only some builds and reports arrive late. It draws waves without replacement, in exact
fractions, or with `--large` from guaranteed bounds. It never samples.

    stet build -o tmp/cars-reached
    tmp/cars-reached examples/spring-release.json
    tmp/cars-reached --exact - < examples/spring-release.json
    tmp/cars-reached --large test/large_cases/newest-first.json

For each plan, it prints the builds that the early waves can't reach, and the chance of a needless
halt. For each suspected fault, it prints the chances of halting before each wave and of finishing,
and the average number of affected cars that get the update. It ends with a comparison:

    Worst cases
      plan          worst fault  cars reached  needless halt
      newest first  charging           305.28         0.048%
      everyone      charging           133.53         0.048%

    Mildest worst case: plan "everyone"

Only the plans that update the most cars compete, counting those that each updates if it never
halts, whichever builds they come from. That's usually the whole fleet, but a lone plan always
competes. Any other plan is passed over, even if it's one car short, and is never recommended or
named in a tie. The verdict has a line for each, in the study's order, that says how many fewer cars
it updates than the most:

    Mildest worst case: plan "everyone"
      Plan "one car" is passed over: it updates 99,999 cars fewer.

A study may set a `needless_halt_limit`. A plan whose chance of a needless halt is above it is ruled
out, and one that's exactly at it isn't. A plan that's ruled out keeps its section and its row, but
however mild it is, it's never recommended or named in a tie. The verdict then starts with the
limit, which is rounded even with `--exact`, and ends with a line for each such plan, in the study's
order:

    Limit on a needless halt: 1.000%
    Mildest worst case: plan "halt at 12"
      Plan "halt at 8" is ruled out: it is too likely to halt needlessly.

If all the plans that update the most cars are ruled out, the second line is
`No plan is recommended.`, and the exit code is still 0. A plan that updates fewer is still passed
over, even if it's within the limit.

`--exact` adds each figure's fraction, which can have thousands of digits. The exit code is 1 for a
mistake in the study, 2 for a bad command line or an unreadable file, and 3 if output was lost.

## Large rollouts

`--large` answers rollouts that are staged by shares of the fleet, where exact fractions would take
too long. It can't be used with `--exact`. The report is the same, with one more line at the top:

    Figures come from bounds, and are compared as printed.

- **Figures** are printed as the exact ones would be. But if an exact figure is within a hundredth
  of a last digit of halfway between two printed values, either may be shown. `0%`, `100%` and an
  average of `0` appear just where they do without the option.
- **Faults and plans are compared as printed,** where `0` is below `<0.01`, which is below `0.01`,
  and likewise for chances at both ends. A plan's worst fault is the first whose average prints
  highest. Competitors whose worst cases print the same tie, and the one whose needless halt prints
  lowest wins, and then the first listed.
- **A needless halt and its limit are compared as both are printed.** So 1.0004% is within 1%, and
  `<0.001%` is above 0%.

It keeps a lower bound on the chance of each outcome, as a whole number that's only ever rounded
down, and drops the outcomes that round to nothing. An upper bound is what's left by the lower bound
on the opposite outcome. For a million cars, the two were under 0.000001 cars apart. Whether a halt
can happen at all is decided by counting cars. Where the reports expected before a wave are far from
the threshold, Chernoff's bound takes the place of the draws. Where the cars that would report are
far fewer than the affected ones, the draws follow just those. If a scenario's bounds can't settle a
figure, that scenario is worked out in exact fractions.

## The study

```json
{
  "fleet": {"new": 9000, "old": 1000},
  "needless_halt_limit": "1%",
  "reporting": {
    "fault_chance": "20%",
    "false_chance": "1/5000",
    "delays": [{"days": 1, "share": 0.7}, {"days": 5, "share": 0.3}]
  },
  "faults": [{"name": "charging", "builds": ["old"], "fault_chance": "10%"}],
  "plans": [
    {"name": "new first", "halt_at_reports": 3, "waves": [
      {"day": 0, "cars": 50, "builds": ["new"]},
      {"day": 3, "cars": 500},
      {"day": 7, "cars": "rest"}
    ]}
  ]
}
```

- **fleet** counts the cars of each build.
- **needless_halt_limit** is optional, and is the highest chance of a needless halt that a
  recommended plan may have. It's written like any other chance, and null counts as left out.
- **reporting.** An updated car reports at most once: with `fault_chance` if it has the fault, and
  otherwise with `false_chance`. `delays` says how many whole days after the update reports arrive.
  Its shares have to total exactly one.
- **faults** are considered one at a time. Each affects every car of its builds, and may have a
  `fault_chance` of its own.
- **plans.** A wave updates all its cars on its `day`, drawing them at random from the cars of its
  `builds` that are still waiting. With no `builds`, it draws from the whole fleet, and `"rest"`
  takes all that are waiting. A wave's builds have to include all or none of each earlier wave's.
- **The halt rule.** A wave doesn't start, and nor does any after it, if `halt_at_reports` or more
  reports have arrived before its day. A report that arrives on the day itself is too late.
- **Names** can't be blank, or repeated among the builds, the faults or the plans. A name is judged
  as if its invisible characters (Unicode's default ignorable code points) were left out, and each
  kind of space were a plain one. Spaces at its ends, and how an accent was typed, don't count
  either. Names that differ in case, or in letters that merely look alike, such as a Latin and a
  Cyrillic o, are still different. A name is printed as it was written, and a `builds` list has to
  spell a build just as the fleet does.

## How long it takes

### Without `--large`

Exact fractions grow with every car that's drawn. The fleet's size and the last wave's hardly
matter, but the earlier waves' do. The time also grows with the number of waves, plans and faults,
with `halt_at_reports` and with the digits of the chances. These are for a million cars, waves from
the whole fleet, one fault and a halt at 5 reports:

| Waves before the last | Time |
|-|-:|
| 50, 500, 5,000 | 3 s |
| 20,000 | 13 s |
| 100, 1,000, 10,000 | 20 s |
| 100, 200, 400, 800, 1,600 | 37 s |

Doubling every wave takes four to eight times as long. Trials in separate builds that a later wave
brings together can cost far more: two of 500 cars, then 2,000 and then the rest, take a minute.

The command warns on standard error, as it starts, if a plan has over 20,000 cars before its last
wave, or over 2,000 before its last two. Any study that's still running after 10 s says so there.
Both messages suggest `--large`.

### With `--large`

These are for two plans and three faults, with a halt at about 1,000 reports. Each fault affects
half the fleet, and the reports only just reach the threshold before one of the waves, which is the
slowest kind of study. Each time is by the clock on four shared cores, and then in total over the
cores.

| Waves before the rest | 100,000 cars | A million cars |
|-|-:|-:|
| 1%, 5%, 25% | 0.6 s (2 s) | 1 s (3 s) |
| The same, with the first two from the newer builds | 0.6 s (2 s) | 1.3 s (4 s) |
| The same, with the first two in separate builds | 0.7 s (2 s) | 3 s (10 s) |
| 1%, 2%, 4%, 8%, 16%, 32% | 0.9 s (3 s) | 2 s (7 s) |
| 5% a day for 19 days | 6 s (18 s) | 4 s (10 s) |
| Three separate trials of 1%, then 5%, 25% | 0.8 s (3 s) | 5 s (14 s) |
| Two separate trials of 0.5% and 2.5% each, then 25% | 10 s (21 s) | 39 s (140 s) |
| 1%, 5%, 25%, with a halt at 10,000 reports | 3 s (9 s) | 14 s (47 s) |

A million cars took up to 650 MB. The first row took up to 6 s on 10 or 100 million cars. Lower
thresholds and rarer faults are far quicker: each study in test/large_cases takes 0.3 s or less.
What still takes long:
- Many large waves, or thresholds far above 1,000.
- Rollouts by region whose halt is in doubt. That's separate trials that each have several large
  waves, and both affected and unaffected cars, if a wave before the last brings them together.
  **The delays bear on the time,** since a region's waves are slow to join if different shares of
  their reports are in time. With a `fault_chance` of 0.75%, test/large_cases/by-region.json takes
  9 s, but 0.6 s if its last delay is 10 days in place of 12. With a threshold of about 1,000, they
  take under 0.1 s whatever the delays, if the reports expected before each wave are under half the
  threshold or over one and a half times it.
- **Fleets of over 500 million cars, now and then.** There the bounds on an average can be more than
  0.0001 apart. If they then round differently, it takes exact fractions, and so as long as it would
  without the option. A small change in a chance can then turn seconds into no useful answer at all.
  That size is for waves of 1%, 5%, 25% and the rest from the whole fleet, and a halt at 100
  reports, whichever builds the fault affects. Of some 11,000 random studies of 50 to 500 million
  cars, none had bounds that far apart, or took over 0.3 s for one plan and one fault. At a billion
  cars, 6 of 1,900 had such bounds. It can happen sooner in other rollouts:
  - beyond 100 million cars, with a halt at 1,000 reports
  - beyond 50 million, if the first two waves draw only from some builds. At 100 million, 5 of 3,000
    random studies had such bounds, and in each under 0.3% of reports took less than 11 days.

There's no warning about large waves. After 10 s, the command just says that it's still working.

## What's proved, and what's tested

The proofs cover some rules that the figures obey, and how a plan is picked from them. **The figures
themselves, and what the report says, are only tested.** That includes the verdict: that it uses the
study's limit, and that it names the plan that's picked, just its ties, and just the plans that are
passed over or ruled out.

These are proved for every input on which the command doesn't panic or run out of memory. What's
said of draws and chances is about exact fractions, and the next section covers `--large`.
- No plan needs to update a car twice. A plan takes a wave only if enough of its builds' cars are
  still waiting, however the earlier draws fell, and it keeps the wave just as it was given.
- A report can stop only a wave that starts after it arrives. Part of this is proved: each earlier
  wave's draw is given the right number of cars, and odds that count just the reports that are in
  time (or none, if there are too few cars to cause a halt). That the draw is then made at those
  odds, and from the right builds, is only tested.
- The first wave is certain to start. Each later halt is exactly the fall in the chance of starting
  from one wave to the next, and finishing is the last wave's chance. Together they total one.
  The chance of a needless halt is exactly that of not finishing when there's no fault.
- No wave's chance of starting is above one, and no more affected cars are reached on average than
  the plan updates. These are only upper bounds, which a figure that's too low would also meet.
- The shortcut that speeds up a large draw gives exactly what drawing car by car would.
- Adding, multiplying, comparing and reducing fractions is exact.
- A chance is rounded to something that reads as 0% or 100% only if it's exactly that, and an
  average to something that reads as 0 only if it's 0.
- The builds that are found to be out of the early waves' reach are exactly those that no wave on
  the first day can draw from. Each comes with the first wave that can, if there is one.
- Every plan is assessed against every fault, and a limit changes none of its figures.
- A plan is ruled out exactly if there's a limit, and its chance of a needless halt is above it.
  Such a plan is never picked. Some plan is picked unless all those that update the most cars are
  ruled out.
- No plan updates more cars than the one that's picked. Given the figures, none that updates as many
  has a milder worst case, unless it's ruled out.
- Two plans tie exactly if they update as many cars, neither is ruled out and their worst cases are
  equal. A tie goes to the plan that's least likely to halt needlessly, and then to the first.
- Adding a plan that updates fewer cars than another, anywhere in the list, changes neither which
  plan is picked, if any, nor those that tie with it.

Checked on every run, so that the command panics before it prints a report that breaks them:
- No wave is likelier to start than the one before it, so no halt has a negative chance.
- No more affected cars are reached on average than the fault affects.
- No draw takes more cars than are left, and no division leaves a remainder.

Only tested:
- The chances and the numbers of cars themselves, which come from putting the draws together.
  They're compared, as exact fractions, with two models that play out every history of a small
  fleet, and with textbook formulas on larger waves. Other tests check that reports which are too
  late change nothing, and that slower reports or a higher threshold never spare a car.
- Reading the study, a rounded figure's digits, and writing the report, including that a limit
  changes nothing above the verdict. test/whole_report.py compares every word of 600 reports with a
  model's. Half of them have a limit.
- That names which print alike are refused. It's tried with every invisible character and kind of
  space.

### How far the bounds are proved

**That the exact figures lie within the bounds is tested, and not proved.** These are proved:
- If they do lie within them, no chance or average is rounded to more than 0.51 of a last digit from
  the exact one. Where the bounds are too far apart for that, the exact figures are used.
- Before rounding, the chances of halting and finishing total exactly one.
- A wave's chance of starting is set to zero just if it was found that it can't start, and falls
  just where a halt was found to be possible. Finding those is only tested, and so is when an
  average is 0.
- Faults and plans are compared in the order of their rounded figures, with 0 below `<0.01` and
  likewise for chances. What's proved above about the plan that's picked, its ties and the plans
  that are ruled out holds for the rounded figures and the rounded limit.
- Each earlier wave's draw is given the right number of cars, and odds that count just the reports
  that are in time. Where the draws follow just the cars that would report, the chances and delays
  are first restated for those cars, and that step is only tested.
- Two steps in the bounds' arithmetic only round down: turning a chance into a whole number, and
  mixing the chances of counts, which is how reports are added up.

Checked on every run: no halt has a negative chance, and no more affected cars are reached on
average than the fault affects, or than the plan updates.

Only tested:
- The chances of how many affected cars a draw takes, of how many cars report, and how the draws are
  put together. On small studies, the bounds are compared with exact fractions, whichever cars the
  draws follow, and so is what's found to be possible.
- That Chernoff's bound holds for these draws. src/doubt.stet gives the reason, and on small studies
  it's compared with exact fractions.
- The printed figures, against exact fractions on waves of up to 400 cars, and against every word of
  the model's 600 reports. At full size, they're compared with the owner's reports, and one chance
  at each fleet size with a model in floating point. On up to 100 million cars, 12 averages are
  compared with a model that has 40 digits.
- That on up to 100 million cars, with waves of 1%, 5% and 25% and a halt at 100 reports, the bounds
  are close enough to settle any average.
- The limits of 10 s and a minute, by the scripts test/large_*.

The gate needs python3, for the Python scripts in test/.
