# cars-reached

A carmaker sends an update to its cars in waves, and halts the rollout when enough cars report a
fault. But a fault may affect only some builds, and reports arrive late. This command works out how
many affected cars would get the update before the halt, and how likely a good update is to be
halted by mistake. It then says which of your candidate plans has the mildest worst case. It works
in exact fractions, or for large rollouts from bounds, and it never samples.

## A first study

A study is a JSON file that describes the fleet, how cars report, the suspected faults and the
plans. This one is examples/charging-fault.json. It asks whether a first wave of 500 cars should go
to the new build alone or to everyone, when a fault is suspected in the old build.

```json
{
  "fleet": {"new": 9000, "old": 1000},
  "reporting": {
    "fault_chance": "20%",
    "false_chance": "1/5000",
    "delays": [{"days": 1, "share": 0.7}, {"days": 5, "share": 0.3}]
  },
  "faults": [{"name": "charging", "builds": ["old"]}],
  "plans": [
    {"name": "new first", "halt_at_reports": 3, "waves": [
      {"day": 0, "cars": 500, "builds": ["new"]}, {"day": 7, "cars": "rest"}
    ]},
    {"name": "everyone", "halt_at_reports": 3, "waves": [
      {"day": 0, "cars": 500}, {"day": 7, "cars": "rest"}
    ]}
  ]
}
```

Build the program and run it, from the top of this project:

```sh
stet build -o tmp/cars-reached
tmp/cars-reached examples/charging-fault.json
```

It prints this report:

```text
Fleet: 10,000 cars in 2 builds

Plan "new first", which halts at 3 reports
  wave  day   cars  drawn from
     1    0    500  new
     2    7  9,500  the whole fleet

  The early waves (day 0) can't reach:
    old (1,000 cars): not until wave 2, on day 7

  With no fault
    halts before wave 2   0.015%
    finishes             99.985%
    needless halt         0.015%

  With fault "charging", which affects 1,000 cars
    halts before wave 2                 0.015%
    finishes                           99.985%
    affected cars reached, on average   999.85

Plan "everyone", which halts at 3 reports
  wave  day   cars  drawn from
     1    0    500  the whole fleet
     2    7  9,500  the whole fleet

  The early waves (day 0) can reach every build.

  With no fault
    halts before wave 2   0.015%
    finishes             99.985%
    needless halt         0.015%

  With fault "charging", which affects 1,000 cars
    halts before wave 2                99.767%
    finishes                            0.233%
    affected cars reached, on average    52.23

Worst cases
  plan       worst fault  cars reached  needless halt
  new first  charging           999.85         0.015%
  everyone   charging            52.23         0.015%

Mildest worst case: plan "everyone"
```

The first wave of "new first" has no old cars, so that plan can't see the fault coming, and nearly
always updates all 1,000 affected cars. The other plan usually halts after about 50 of them.

- The **early waves** are those on a plan's first day. The report names each build that they have no
  chance of drawing a car from.
- A **needless halt** is a halt when the update has no fault, which false reports can cause.
- A plan's **worst case** is the fault that reaches the most affected cars on average.

## Running it

    cars-reached [--exact | --large] STUDY

STUDY is a file, or `-` for standard input. `--exact` adds each figure's fraction, which can have
thousands of digits. `--large` is for waves of many thousands of cars, and has its own section
below. The exit code is 0 for a report, 1 for a mistake in the study, 2 for a bad command line or an
unreadable file, and 3 if output was lost.

## Writing a study

A chance is written as `0.025`, `"2.5%"` or `"1/40"`. examples/spring-release.json is a fuller
study.

- **fleet** counts the cars of each build.
- **reporting** says how cars report. An updated car reports at most once: with `fault_chance` if it
  has the fault, and otherwise with `false_chance`. `delays` says how many whole days after the
  update reports arrive. Its shares have to total exactly one.
- **faults** are considered one at a time. Each affects every car of its builds, and may have a
  `fault_chance` of its own.
- **plans** each have a list of waves. A wave updates all its cars on its `day`, drawing them at
  random from the cars of its `builds` that are still waiting. With no `builds`, it draws from the
  whole fleet, and `"rest"` takes all that are waiting. A wave's builds have to include all or none
  of each earlier wave's.
- **halt_at_reports** is a plan's threshold. A wave doesn't start, and nor does any after it, if at
  least that many reports have arrived before its day. A report that arrives on the day itself is
  too late.
- **needless_halt_limit** is an optional field beside `fleet`. It's the highest chance of a needless
  halt that a recommended plan may have, and null counts as left out.
- **Names** can't be blank, or repeated among the builds, the faults or the plans. A name is judged
  as if its invisible characters (Unicode's default ignorable code points) were left out, and each
  kind of space were a plain one. Spaces at its ends, and how an accent was typed, don't count
  either. Names that differ in case, or in letters that merely look alike, such as a Latin and a
  Cyrillic o, are still different. A name is printed as it was written, and a `builds` list has to
  spell a build just as the fleet does.

## How a plan is chosen

The report's last lines are its verdict. It recommends the plan with the mildest worst case, of
those that compete. If their worst cases tie, the one that's least likely to halt needlessly wins,
and then the first listed, and the verdict names the tie. Two kinds of plan don't compete, and are
never recommended or named in a tie:

- A plan is **passed over** if another updates more cars, even one more. This counts the cars that
  each updates if it never halts, whichever builds they come from.
- A plan is **ruled out** if its chance of a needless halt is above the study's limit. One that's
  exactly at the limit isn't.

Such plans keep their figures in the report. The verdict ends with a line for each that's passed
over, and then for each that's ruled out, in the study's order. If there's a limit, the verdict
starts with it, rounded even with `--exact`:

    Limit on a needless halt: 1.000%
    Mildest worst case: plan "halt at 12"
      Plan "one car" is passed over: it updates 99,999 cars fewer.
      Plan "halt at 8" is ruled out: it is too likely to halt needlessly.

If all the plans that update the most cars are ruled out, the second line is
`No plan is recommended.`, and the exit code is still 0. A plan that updates fewer is still passed
over, even if it's within the limit.

## Large rollouts

`--large` answers rollouts that are staged by shares of the fleet, where exact fractions would take
too long. It works out a lower and an upper bound on each figure. If those are too far apart to be
sure of the printed digits, it falls back on exact fractions. It can't be used with `--exact`.
The report is the same, with one more line at the top:

    Figures come from bounds, and are compared as printed.

- **Figures** are printed as the exact ones would be. But if an exact figure is within a hundredth
  of a last digit of halfway between two printed values, either may be shown. `0%`, `100%` and an
  average of `0` appear just where they do without the option.
- **Faults and plans are compared as printed,** where `0` is below `<0.01`, which is below `0.01`,
  and likewise for chances at both ends. A plan's worst fault is the first whose average prints
  highest. Competitors whose worst cases print the same tie, and the one whose needless halt prints
  lowest wins, and then the first listed.
- **A needless halt and its limit are compared as both are printed.** So 1.0004% is within 1%, and
  `<0.001%` is above 0%.

## How long it takes

### Without `--large`

Exact fractions grow with every car that's drawn. The fleet's size and the last wave's hardly
matter, but the earlier waves' do. The time also grows with the number of waves, plans and faults,
with `halt_at_reports` and with the digits of the chances. These are for a million cars, waves from
the whole fleet, one fault and a halt at 5 reports:

| Waves before the last | Time |
|-|-:|
| 50, 500, 5,000 | 3 s |
| 20,000 | 13 s |
| 100, 1,000, 10,000 | 20 s |
| 100, 200, 400, 800, 1,600 | 37 s |

Doubling every wave takes four to eight times as long. Trials in separate builds that a later wave
brings together can cost far more: two of 500 cars, then 2,000 and then the rest, take a minute.

The command warns on standard error, as it starts, if a plan has over 20,000 cars before its last
wave, or over 2,000 before its last two. Any study that's still running after 10 s says so there.
Both messages suggest `--large`.

### With `--large`

The program promises these limits, on four cores:

- Waves of 1%, 5%, 25% and the rest, with two plans, three faults and a threshold of up to 1,000,
  take at most 10 s for 100,000 cars and a minute for a million. That holds even if the first two
  waves draw only from some builds.
- With those waves from the whole fleet, a threshold of 100 and up to 100 million cars, a small
  change in a chance never turns seconds into minutes, whichever builds a fault affects.
- Take a million cars, waves of 5,000 and 25,000 in each of two regions, then 250,000 and the rest,
  and a threshold of about 1,000. Whatever the delays, one plan and one fault take at most 10 s, and
  two plans and three faults a minute, if the reports expected before each wave are under half the
  threshold or over one and a half times it.

These times were measured for two plans and three faults, with a halt at about 1,000 reports. Each
fault affects half the fleet, and the reports only just reach the threshold before one of the waves,
which is the slowest kind of study. Each time is by the clock on four shared cores, and then in
total over the cores.

| Waves before the rest | 100,000 cars | A million cars |
|-|-:|-:|
| 1%, 5%, 25% | 0.6 s (2 s) | 1 s (3 s) |
| The same, with the first two from the newer builds | 0.6 s (2 s) | 1.3 s (4 s) |
| The same, with the first two in separate builds | 0.7 s (2 s) | 3 s (10 s) |
| 1%, 2%, 4%, 8%, 16%, 32% | 0.9 s (3 s) | 2 s (7 s) |
| 5% a day for 19 days | 6 s (18 s) | 4 s (10 s) |
| Three separate trials of 1%, then 5%, 25% | 0.8 s (3 s) | 5 s (14 s) |
| Two separate trials of 0.5% and 2.5% each, then 25% | 10 s (21 s) | 39 s (140 s) |
| 1%, 5%, 25%, with a halt at 10,000 reports | 3 s (9 s) | 14 s (47 s) |

A million cars took up to 650 MB. The first row took up to 6 s on 10 or 100 million cars. Lower
thresholds and rarer faults are far quicker: each study in test/large_cases takes 0.3 s or less.
Three kinds of study can still take long:
- Any study is slower with many large waves, or with a threshold far above 1,000.
- A rollout by region is slow if its halt is in doubt. That means separate trials that each have
  several large waves, and both affected and unaffected cars, if a wave before the last brings them
  together. The delays bear on the time. With a `fault_chance` of 0.75%,
  test/large_cases/by-region.json takes 9 s, but 0.6 s if its last delay is 10 days in place of 12.
- **On a very large fleet, there's now and then no answer in any useful time,** because the bounds
  can't settle an average, and it takes exact fractions. A small change in a chance can bring that
  on. With waves of 1%, 5%, 25% and the rest, random studies showed that it can happen beyond these
  sizes, whichever builds the fault affects:

  | The first two waves draw from | Halt at | Fleet |
  |-|-:|-:|
  | The whole fleet | 100 reports | 500 million |
  | The whole fleet | 1,000 reports | 100 million |
  | Only some builds | 100 reports | 50 million |

  It's rare even then. In the first row, 6 of 1,900 studies of a billion cars were at risk. In the
  last, 5 of 3,000 studies of 100 million were, and in each under 0.3% of reports took less than 11
  days.

There's no warning about large waves. After 10 s, the command just says that it's still working.

## What's proved, and what's tested

The proofs cover some rules that the figures obey, and how a plan is picked from them. **The figures
themselves, and what the report says, are only tested.** One part of the text is proved: the verdict
has a line for every plan that the study's limit rules out. It's only tested that it has no such
line for another plan, that it names the plan that's picked, its ties and the plans that are passed
over, and that the report ends with it.

These are proved for every input on which the command doesn't panic or run out of memory. What's
said of draws and chances is about exact fractions, and the next section covers `--large`.
- No plan needs to update a car twice. A plan takes a wave only if enough of its builds' cars are
  still waiting, however the earlier draws fell, and it keeps the wave just as it was given.
- A report can stop only a wave that starts after it arrives. Part of this is proved: each earlier
  wave's draw is given the right number of cars, and odds that count just the reports that are in
  time (or none, if there are too few cars to cause a halt). That the draw is then made at those
  odds, and from the right builds, is only tested.
- The first wave is certain to start. Each later halt is exactly the fall in the chance of starting
  from one wave to the next, and finishing is the last wave's chance. Together they total one.
  The chance of a needless halt is exactly that of not finishing when there's no fault.
- No wave's chance of starting is above one, and no more affected cars are reached on average than
  the plan updates. These are only upper bounds, which a figure that's too low would also meet.
- The shortcut that speeds up a large draw gives exactly what drawing car by car would.
- Adding, multiplying, comparing and reducing fractions is exact.
- A chance is rounded to something that reads as 0% or 100% only if it's exactly that, and an
  average to something that reads as 0 only if it's 0.
- The builds that are found to be out of the early waves' reach are exactly those that no wave on
  the first day can draw from. Each comes with the first wave that can, if there is one.
- Every plan is assessed against every fault, and a limit changes none of its figures.
- A plan is ruled out exactly if there's a limit, and its chance of a needless halt is above it.
  Such a plan is never picked. Some plan is picked unless all those that update the most cars are
  ruled out.
- No plan updates more cars than the one that's picked. Given the figures, none that updates as many
  has a milder worst case, unless it's ruled out.
- Each plan's shortfall is counted from the most cars that any plan updates. Two plans tie exactly
  if neither falls short or is ruled out, and their worst cases are equal. A tie goes to the plan
  that's least likely to halt needlessly, and then to the first.
- Adding a plan that updates fewer cars than another, anywhere in the list, changes neither which
  plan is picked, if any, nor those that tie with it.

These rules are checked on every run, so the command panics before it prints a report that breaks
one:
- No wave is likelier to start than the one before it, so no halt has a negative chance.
- No more affected cars are reached on average than the fault affects.
- No draw takes more cars than are left, and no division leaves a remainder.

These are only tested:
- The chances and the numbers of cars themselves come from putting the draws together. They're
  compared, as exact fractions, with two models that play out every history of a small fleet, and
  with textbook formulas on larger waves. Other tests check that reports which are too late change
  nothing, and that slower reports or a higher threshold never spare a car.
- Tests cover reading the study, a rounded figure's digits, and writing the report, including that a
  limit changes nothing above the verdict. test/whole_report.py compares every word of 600 reports
  with a model's. Half of them have a limit.
- The refusal of names that print alike is tried with every invisible character and kind of space.

### What's proved of `--large`

**That the exact figures lie within the bounds is tested, and not proved.** These are proved:
- If they do lie within them, no chance or average is rounded to more than 0.51 of a last digit from
  the exact one. Where the bounds are too far apart for that, the exact figures are used.
- Before rounding, the chances of halting and finishing total exactly one.
- A wave's chance of starting is set to zero just if it was found that it can't start, and falls
  just where a halt was found to be possible. Finding those is only tested, and so is when an
  average is 0.
- Faults and plans are compared in the order of their rounded figures, with 0 below `<0.01` and
  likewise for chances. What's proved above about the plan that's picked, its ties and the plans
  that are ruled out holds for the rounded figures and the rounded limit.
- Each earlier wave's draw is given the right number of cars, and odds that count just the reports
  that are in time. On very large fleets, the draws may follow just the cars that would report. The
  chances and delays are then restated for those cars, and that step is only tested.
- Two steps in the bounds' arithmetic only round down: turning a chance into a whole number, and
  mixing the chances of counts, which is how reports are added up.

Every run checks that no halt has a negative chance, and that no more affected cars are reached on
average than the fault affects, or than the plan updates.

These are only tested:
- On small studies, the bounds are compared with exact fractions, whichever cars the draws follow,
  and so is what's found to be possible. That covers how many affected cars a draw takes, how many
  cars report, and how the draws are put together.
- Where the expected reports are far from the threshold, Chernoff's bound takes the place of the
  draws. src/doubt.stet says why it holds, and on small studies it's compared with exact fractions.
- The printed figures are compared with exact fractions on waves of up to 400 cars, and with every
  word of the model's 600 reports. At full size, they're compared with the owner's reports, and one
  chance at each fleet size with a model in floating point. On up to 100 million cars, 12 averages
  are compared with a model that has 40 digits.
- On random fleets of up to 100 million cars, with waves of 1%, 5% and 25% and a halt at 100
  reports, a test checks that the bounds are close enough to settle any average.
- The scripts test/large_* check the limits of 10 s and a minute.

### Running the proofs and tests

    stet prove --thorough
    stet test --thorough --scripts

The scripts in test/ need python3. Give `--thorough` whenever you give `--scripts`, since they
otherwise run a development build, which can be too slow for test/large_time_limits.py.
