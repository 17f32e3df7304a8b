# Notes

## Open questions about the spec
- Does the promise for 100 million cars cover first waves that draw only from some builds? Today
  it's taken to be about waves from the whole fleet. It held for the others too in random studies,
  except where hardly any reports arrive early. README.md has the sizes.

## Rules that must always hold
1. No car is updated twice.
2. A report influences only waves that start after it arrives.
3. Before rounding, no halt has a negative chance, and the chances of halting at each wave and of
   finishing total exactly one.
4. Without `--large`, every figure is exact until it's printed. With it, no printed figure is
   further from the exact one than 0.51 of its last digit. Either way, no risk is shown as none or
   as certain.
5. Every build that the early waves can't reach is named.
6. No plan updates more cars than the recommended one, and none that updates as many has a milder
   worst case, unless it's ruled out. With `--large`, that's the worst case as printed.
7. No wave is likelier to start than the one before it, and the first always starts.
8. No more affected cars are reached than the fault affects, or than the plan updates.
9. Every plan that's passed over is named in the verdict, and adding such a plan to a study never
   changes the recommendation or its ties.
10. A plan whose chance of a needless halt is above the study's limit is ruled out. It's never
    recommended or named in a tie, and the verdict names every such plan. With `--large`, chance and
    limit are compared as both are printed.
11. A limit changes nothing above the verdict, and a study without one has no line about it.
12. No two builds, faults or plans have names that differ only by invisible characters or kinds of
    space.

## Other rules that a user would notice
- `--large` never samples or guesses, and a study always gives the same report. It answers every
  study that's answered without it, and takes longer where it can't quickly be sure of a figure.
- With `--large`, `0%`, `100%` and an average of `0` appear just where they do without it.
- Every time limit is for four cores.
- With `--large`, waves of 1%, 5%, 25% and the rest, two plans, three faults and a threshold of up
  to 1,000 take at most 10 s for 100,000 cars and a minute for a million, even if the first two
  waves draw only from some builds.
- With `--large`, those waves from the whole fleet, a threshold of 100 and up to 100 million cars, a
  small change in a chance never turns seconds into minutes, whichever builds a fault affects.
- With `--large`, take a million cars, waves of 5,000 and 25,000 in each of two regions, then
  250,000 and the rest, and a threshold of about 1,000. Whatever the delays, one plan and one fault
  take at most 10 s, and two plans and three faults a minute, if the reports expected before each
  wave are under half the threshold or over one and a half times it.
- Without `--large`, the warning about large waves and the notice after 10 s end with
  "; try --large". With it, there's no warning, and the notice is just "still working".
- A wave reaches only the builds that it draws from, and takes in all or none of each earlier wave's
  builds. Any other wave is refused.
- The early waves are those on the plan's first day. Any chance of being drawn counts as reach. Each
  build that they miss is named with the first wave that can reach it.
- A needless halt is a halt when the update has no fault.
- No plan is recommended just when all those that update the most cars are ruled out, even if a
  shorter plan is within the limit. The others are still named as passed over, with how many cars
  they fall short of the most.
- A plan that's both passed over and ruled out gets both lines.
- A plan's worst case is the fault that reaches the most affected cars on average.
- Cars that a fault doesn't affect still send false reports, and those count toward a halt.
- True and false reports have the same delays.
- Waves have to be in order of their days, and may share a day. They don't have to grow.
- A wave that asks for more cars than are waiting is refused, and so is a "rest" with none waiting.
- A plan may leave cars out, and the report says how many it never updates. If it's passed over, it
  keeps its section and its row under "Worst cases", and the exit code is still 0.
- A build with no cars is allowed, and is named as one that no wave can reach.
- If competitors' worst cases tie, the plan that's least likely to halt needlessly wins, and then
  the first listed. The tie is named. If faults tie for a plan's worst, the first listed is named.
- Chances are rounded to 0.001% and cars to 0.01, so the rounded chances may not add up to 100%.
  Plans and faults are compared on the exact figures, or with `--large` on the printed ones.
- An average is rounded to the nearest hundredth even when that equals all the affected cars, so
  1.999 of 2 is shown as 2.00.
- A chance in JSON is read from its digits, so 0.1 is exactly a tenth. Exponents (1e-3) are refused,
  and so is a number of over 5,000 digits.
- A complaint about the JSON's syntax gives its line once, and no complaint gives it twice.
- A wave's `builds`, a fault's `fault_chance` or a `needless_halt_limit` that's null counts as left
  out.
- Unknown fields, repeated names, and names that are blank or have control characters are refused.
  That includes a build that's listed twice. Marks that change the direction of text count as
  control characters, though they're invisible too.
