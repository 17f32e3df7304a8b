#!/usr/bin/env python3
# Runs --large on fleets of up to 100 million cars, with waves of 1%, 5%, 25% and the rest, a halt at
# 100 reports, and a fault in only some builds. Each has 10 s.
#
# The figures are checked against a model with 40 digits. It first picks out each updated car as a
# candidate, with the higher of the two chances of being heard from, and then asks how many of the
# candidates are of the kind that has that chance. They all report, and so do some of the others.
import random, re
from decimal import Decimal, getcontext
from math import comb

from program import report_on

STUDIES = 12
HALT_AT = 100
WAVES = [(0, 1), (3, 5), (7, 25), (14, 69)]
getcontext().prec = 40


def binomial(cars, chance, most):
    chances = [(1 - chance) ** cars]
    for count in range(most):
        chances.append(chances[-1] * max(cars - count, 0) / (count + 1) * chance / (1 - chance))
    return chances


def prospect(fleet, affected, fault_chance, false_chance, in_time):
    """Returns a wave's chance of starting, and of that and its first car being affected. `in_time`
    has each earlier wave's cars, and the share of their reports that's in time."""
    higher, lower = max(fault_chance, false_chance), min(fault_chance, false_chance)
    likelier = affected if fault_chance >= false_chance else fleet - affected
    most = 2 * int(sum(cars * share for cars, share in in_time) * higher) + 150
    candidates = [Decimal(1)] + [Decimal(0)] * most
    for cars, share in in_time:
        more = binomial(cars, higher * share, most)
        candidates = [sum(candidates[n] * more[total - n] for n in range(total + 1))
                      for total in range(most + 1)]

    # few_enough[n][k] is the chance that at most k of n other candidates report.
    few_enough, part = [[Decimal(1)] * HALT_AT], lower / higher
    for _ in range(most):
        last = few_enough[-1]
        few_enough.append([(1 - part) * a + part * b for a, b in zip(last, [0] + last)])

    starts = picks_likelier = 0
    for count, weight in enumerate(candidates):
        ways = Decimal(comb(fleet - likelier, count)) / Decimal(comb(fleet, count))
        for hit in range(min(count + 1, HALT_AT)):
            chance = weight * ways * few_enough[count - hit][HALT_AT - 1 - hit]
            starts += chance
            picks_likelier += chance * (likelier - hit) / (fleet - count)
            ways = ways * (likelier - hit) * (count - hit) / (hit + 1) / (fleet - likelier - count + hit + 1)
    return starts, picks_likelier if fault_chance >= false_chance else starts - picks_likelier


rng, in_doubt = random.Random(1), 0
for number in range(STUDIES):
    fleet = 100_000_000 if number % 2 == 0 else 100 * rng.randint(100_000, 1_000_000)
    affected = rng.randint(fleet // 5, fleet * 4 // 5)
    delays = [(rng.randint(0, 6), Decimal("0.7")), (rng.randint(0, 15), Decimal("0.3"))]
    chances = [rng.randint(400, 700), rng.choice([0, rng.randint(1, 400)])]
    fault_chance, false_chance = chances if number % 3 else reversed(chances)
    study = {
        "fleet": {"a": affected, "b": fleet - affected},
        "reporting": {"fault_chance": f"{fault_chance}/{fleet}", "false_chance": f"{false_chance}/{fleet}",
                      "delays": [{"days": days, "share": str(share)} for days, share in delays]},
        "faults": [{"name": "f", "builds": ["a"]}],
        "plans": [{"name": "p", "halt_at_reports": HALT_AT,
                   "waves": [{"day": day, "cars": fleet * percent // 100} for day, percent in WAVES]}],
    }
    output = report_on(study, "--large", most_seconds=10)

    average = 0
    for at, (day, percent) in enumerate(WAVES):
        in_time = [(fleet * size // 100, sum(share for delay, share in delays if start + delay < day))
                   for start, size in WAVES[:at]]
        starts, reaches = prospect(fleet, affected, Decimal(fault_chance) / fleet,
                                   Decimal(false_chance) / fleet, in_time)
        average += reaches * (fleet * percent // 100)

    shown = Decimal(re.search(r"on average +(\S+)", output)[1].replace(",", ""))
    assert abs(shown - average) <= Decimal("0.0051"), (average, study, output)
    if 0.00001 < starts < 0.99999:
        in_doubt += 1
        shown = Decimal(re.findall(r"finishes +(\S+)%", output)[1])
        assert abs(shown - 100 * starts) <= Decimal("0.00051"), (starts, study, output)

assert in_doubt > STUDIES / 2, in_doubt
