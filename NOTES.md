# Notes

## Rules that must always hold
1. No car is updated twice.
2. A report influences only waves that start after it arrives.
3. Before rounding, no halt has a negative chance, and the chances of halting at each wave and of
   finishing total exactly one.
4. Without `--large`, every figure is exact until it's printed. With it, no printed figure is
   further from the exact one than 0.51 of its last digit. Either way, no risk is shown as none or
   as certain.
5. Every build that the early waves can't reach is named.
6. No plan updates more cars than the recommended one, and none that updates as many has a milder
   worst case, unless it's ruled out. With `--large`, that's the worst case as printed.
7. No wave is likelier to start than the one before it, and the first always starts.
8. No more affected cars are reached than the fault affects, or than the plan updates.
9. Every plan that's passed over is named in the verdict, and adding such a plan to a study never
   changes the recommendation or its ties.
10. A plan whose chance of a needless halt is above the study's limit is ruled out. It's never
    recommended or named in a tie, and the verdict names every such plan. With `--large`, chance and
    limit are compared as both are printed.
11. A limit changes nothing above the verdict, and a study without one has no line about it.
12. No two builds, faults or plans have names that differ only by invisible characters or kinds of
    space.

## Other rules that a user would notice
README.md and SPEC.md give the rest.
- A study always gives the same report. `--large` answers every study that's answered without it.
- If faults tie for a plan's worst case, the first listed is named.
- False reports count toward a halt, and have the same delays as true ones.
- Waves have to be in order of their days, and may share a day. They don't have to grow.
- A wave that asks for more cars than are waiting is refused, and so is a "rest" with none waiting.
- A plan may leave cars out, and the report says how many it never updates.
- A plan that's both passed over and ruled out gets both lines in the verdict.
- A build with no cars is allowed, and is named as one that no wave can reach.
- Chances are rounded to the nearest 0.001%, so they may not add up to 100%. Averages are rounded to
  the nearest 0.01, even when that equals all the affected cars, so 1.999 of 2 is shown as 2.00.
  Without `--large`, plans and faults are compared before that rounding.
- A chance in JSON is read from its digits, so 0.1 is exactly a tenth. Exponents (1e-3) are refused,
  and so is a number of over 5,000 digits.
- A complaint about the JSON's syntax gives its line once, and no complaint gives it twice.
- A wave's `builds` or a fault's `fault_chance` that's null counts as left out.
- Unknown or repeated fields are refused, and so are a build that's listed twice and a name that has
  control characters. Marks that change the direction of text count as control characters, though
  they're invisible too.
