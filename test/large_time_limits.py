#!/usr/bin/env python3
# Runs --large on waves of 1%, 5%, 25% and the rest, against the times that it has to meet.
#
# Run it with --thorough, as the gate does, or on what `stet build` writes:
#
#     stet test --thorough --scripts --only large_time_limits
#     PROGRAM=tmp/main test/large_time_limits.py
#
# Without --thorough, scripts get a development build, which is over three times slower and can fail
# here. The limits are promised by the clock on four cores, but the clock would also count the
# scripts that run alongside. So they're held against the total of all the cores' time, which asks
# more than the promise does.
#
# A study is slowest when half the fleet is affected and the reports only just reach the threshold,
# so the chances here are chosen for that. Exact fractions are out of reach at this size, so the last
# halt is checked against a model in floats, which counts in another way.
import os, re
from itertools import accumulate
from math import exp, lgamma, log

from program import report_on

HALT_AT = 1000
DELAYS = {1: 0.5, 4: 0.3, 10: 0.2}
SHARES = {"a": 20, "b": 15, "c": 20, "d": 15, "e": 15, "f": 15}
FIRST_BUILDS = {
    "the whole fleet": ["abcdef", "abcdef"],
    "the newer builds": ["abcd", "abcd"],
    "ever more builds": ["ab", "abcd"],
    "separate builds": ["ab", "cd"],
}


def study(fleet, first_builds):
    days, shares = [0, 3, 7], [1, 5, 25]
    waves = [{"day": day, "cars": fleet * share // 100, "builds": list(builds)}
             for day, share, builds in zip(days, shares, first_builds + ["abcdef"])]
    return {
        "fleet": {build: fleet * share // 100 for build, share in SHARES.items()},
        "reporting": {
            "fault_chance": f"5000/{fleet}",
            "false_chance": f"2500/{fleet}",
            "delays": [{"days": days, "share": share} for days, share in DELAYS.items()],
        },
        "faults": [{"name": builds, "builds": list(builds)} for builds in ["ace", "bdf", "ade"]],
        "plans": [{"name": f"halt at {halt_at}", "halt_at_reports": halt_at,
                   "waves": waves + [{"day": 14, "cars": "rest"}]} for halt_at in [HALT_AT, 950]],
    }


def log_choices(cars, count):
    return lgamma(cars + 1) - lgamma(count + 1) - lgamma(cars - count + 1)


def binomial(cars, chance, most):
    return [exp(log_choices(cars, n) + n * log(chance) + (cars - n) * log(1 - chance))
            if n <= cars else 0 for n in range(most + 1)]


def chance_of_finishing(fleet, affected):
    """Each car is a candidate with the fault's chance of being heard from. The candidates are a fair
    sample of the fleet. The affected ones report, and so do half of the others."""
    most, chance = 2 * HALT_AT, 5000 / fleet
    early, late = binomial(fleet * 6 // 100, chance, most), binomial(fleet // 4, chance * 0.8, most)
    few_enough = [list(accumulate(binomial(others, 0.5, HALT_AT))) for others in range(most + 1)]
    total = 0
    for candidates in range(most + 1):
        weight = sum(early[n] * late[candidates - n] for n in range(candidates + 1))
        for hit in range(min(candidates + 1, HALT_AT) if weight > 1e-15 else 0):
            ways = log_choices(affected, hit) + log_choices(fleet - affected, candidates - hit)
            total += (weight * exp(ways - log_choices(fleet, candidates))
                      * few_enough[candidates - hit][HALT_AT - 1 - hit])
    return total


def processor_seconds():
    return os.times().children_user + os.times().children_system


for fleet, most_seconds in [(100_000, 10), (1_000_000, 60)]:
    for name, first_builds in FIRST_BUILDS.items():
        start = processor_seconds()
        output = report_on(study(fleet, first_builds), "--large")
        seconds = processor_seconds() - start
        print(f"{fleet:,} cars, first from {name}: {seconds:.1f} s of processor time")
        assert seconds < most_seconds, f"over {most_seconds} s. If this ran without --thorough, add it."
        if name == "the whole fleet":
            expected = chance_of_finishing(fleet, affected=fleet * 55 // 100)  # the first fault
            assert 0.01 < expected < 0.99
            assert re.findall(r"finishes +(\S+)%", output)[1] == f"{100 * expected:.3f}", output
