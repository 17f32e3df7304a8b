# Notes

## Open questions about the spec
- **How large do the waves have to be able to get?** The spec gives no sizes. Here, a few thousand
  cars before the last two waves take minutes. So an ordinary rollout to 1%, 10% and 50% of 100,000
  cars, and then the rest, is out of reach: it had no answer after five minutes. A wave costs time
  even if its reports can't arrive in time to matter. The alternatives are a faster exact method,
  which would replace much of the proved code, or close bounds in place of exact fractions.
- **May a plan that leaves cars out be the mildest?** Here it may, and the report says how many it
  never updates. So a plan that updates one car and stops beats nearly any that finishes. The
  alternative is to refuse such a plan, or to show it but never recommend it.
- **Why can't a wave reach a build?** The spec doesn't say. Here a wave may list the builds that it
  draws from. Audiences only widen: a wave takes in all or none of each earlier wave's builds.
  Otherwise, whether it has enough cars left would depend on the luck of the earlier draws.
  So a wave for one build can't follow a wave from the whole fleet. Allowing that would need a rule
  for a wave that finds too few cars.
- **Which waves are "early"?** Here, those that start on the plan's first day. Each build that they
  miss is named with the first wave that can reach it, so a wider reading can be read off too.
  Any chance counts as reach, so one car drawn from the whole fleet "can reach every build". The
  alternative is to name a build whose cars are too few or too unlikely to be drawn to cause a halt.
- **What's a "needless halt"?** Here, a halt when the update has no fault, caused by false reports.
- **What's a plan's "worst case"?** Here, the suspected fault that reaches the most affected cars on
  average. The unluckiest single outcome is nearly always "nobody reports", whatever the plan.
- **May an average be rounded up to all the affected cars?** Here it may, since it isn't a chance,
  so 1.999 of 2 is shown as 2.00. The alternative is ">1.99".

## Rules that must always hold
1. No car is updated twice.
2. A report influences only waves that start after it arrives.
3. The chances of halting at each wave and of finishing total exactly one.
4. Every figure is exact until it's printed, and rounding never shows a risk as none or as certain.
5. Every build that the early waves can't reach is named.
6. No candidate plan has a milder worst case than the one that's recommended.
7. No wave is likelier to start than the one before it, and the first always starts.
8. No more affected cars are reached than the fault affects, or than the plan updates.

## Other rules that a user would notice
- Cars that a fault doesn't affect still send false reports, and those count toward a halt.
- True and false reports have the same delays.
- Waves have to be in order of their days, and may share a day. They don't have to grow.
- A wave that asks for more cars than are waiting is refused, and so is a "rest" with none waiting.
- A plan may leave cars out. It's still compared, and the report says how many it never updates.
- A build with no cars is allowed, and is named as one that no wave can reach.
- If worst cases tie, the plan that's least likely to halt needlessly wins, and then the first
  listed. The tie is named. If faults tie for a plan's worst, the first listed is named.
- Chances are rounded to 0.001% and cars to 0.01, so the rounded chances may not add up to 100%.
  Plans are compared on the exact figures.
- A chance in JSON is read from its digits, so 0.1 is exactly a tenth. Exponents (1e-3) are refused,
  and so is a number of over 5,000 digits.
- A wave's `builds` or a fault's `fault_chance` that's null counts as left out.
- Unknown fields, repeated names, and names that are blank or have control characters are refused.
  That includes a build that's listed twice. Names that differ only by spaces at their ends, or in
  how an accent was typed, are repeats. Names that differ in case aren't.
