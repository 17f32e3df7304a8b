#!/usr/bin/env python3
# Compares the built program's exact fractions with the textbook formulas, in Python's own
# arithmetic, on waves that are too large for the model that plays out every history.
import re
from fractions import Fraction
from math import comb

from program import report_on

FLEET = {"a": 900, "b": 80, "c": 4000}
AFFECTED = {"b", "c"}
FAULT_CHANCE, FALSE_CHANCE = Fraction(1, 10), Fraction(1, 200)
DELAYS = {0: Fraction(1, 4), 2: Fraction(1, 4), 5: Fraction(1, 2)}
HALT_AT = 4

# Each audience includes the one before, so the state is the number of affected cars drawn so far.
WAVES = [(0, 12, "ab"), (2, 25, "ab"), (4, 70, "abc"), (7, 4873, "abc")]


def binomial(cars, chance):
    return [comb(cars, n) * chance**n * (1 - chance) ** (cars - n) if n <= cars else 0
            for n in range(HALT_AT)]


def together(left, right):
    return [sum(left[i] * right[n - i] for i in range(n + 1)) for n in range(HALT_AT)]


def cars_in(builds):
    return sum(FLEET[name] for name in builds)


def prospect(number, affected):
    """Returns the chance that a wave starts, and the affected cars that it's expected to reach."""
    start, size, audience = WAVES[number]
    states, drawn = {0: binomial(0, Fraction(0))}, 0
    for day, cars, builds in WAVES[:number]:
        arrived = sum(share for delay, share in DELAYS.items() if day + delay < start)
        heard = [together(binomial(hit, FAULT_CHANCE * arrived),
                          binomial(cars - hit, FALSE_CHANCE * arrived)) for hit in range(cars + 1)]
        left, after = cars_in(builds) - drawn, {}
        for before, reports in states.items():
            bad = cars_in(affected & set(builds)) - before
            for hit in range(min(cars, bad) + 1):
                chance = Fraction(comb(bad, hit) * comb(left - bad, cars - hit), comb(left, cars))
                total = after.setdefault(before + hit, [0] * HALT_AT)
                for n, weight in enumerate(together(reports, heard[hit])):
                    total[n] += chance * weight
        states, drawn = after, drawn + cars

    bad, left = cars_in(affected & set(audience)), cars_in(audience) - drawn
    starts = sum(sum(reports) for reports in states.values())
    reached = sum(sum(reports) * Fraction(size * (bad - hit), left) for hit, reports in states.items())
    return starts, reached


def figures(affected):
    starts, reached = zip(*(prospect(number, affected) for number in range(len(WAVES))))
    halts = [earlier - later for earlier, later in zip(starts, starts[1:])]
    return halts + [starts[-1], sum(reached) if affected else sum(halts)]


study = {
    "fleet": FLEET,
    "reporting": {
        "fault_chance": str(FAULT_CHANCE),
        "false_chance": str(FALSE_CHANCE),
        "delays": [{"days": days, "share": str(share)} for days, share in DELAYS.items()],
    },
    "faults": [{"name": "fault", "builds": sorted(AFFECTED)}],
    "plans": [{
        "name": "plan",
        "halt_at_reports": HALT_AT,
        "waves": [{"day": day, "cars": cars, "builds": list(builds)} for day, cars, builds in WAVES],
    }],
}
output = report_on(study, "--exact")
printed = re.findall(r"exactly (\S+)", output)
assert printed == [str(figure) for figure in figures(set()) + figures(AFFECTED)], output
assert sum(map(Fraction, printed[:4])) == sum(map(Fraction, printed[5:9])) == 1
