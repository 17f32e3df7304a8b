#!/usr/bin/env python3
# Runs --large on rollouts by region whose halts are in no doubt, against the times that they have to
# meet. The delays, chances, thresholds and affected builds are drawn at random.
#
# With no doubt, the average number of reports says where the rollout stops, and so gives each figure.
import random, re
from fractions import Fraction

from program import report_on

STUDIES = 40
FLEET = 1_000_000
WAVES = [(0, 5_000, "ab"), (0, 5_000, "cd"), (3, 25_000, "ab"), (3, 25_000, "cd"),
         (7, 250_000, "abcd"), (14, 690_000, "abcd")]


def affected_in(waves, builds):
    """The regions are as large, and have as many cars drawn, so the builds stay in proportion."""
    return [cars * Fraction(len(set(audience) & set(builds)), len(audience))
            for _, cars, audience in waves]


def expected_reports(at, builds, fault_chance, false_chance, delays):
    return sum((affected * fault_chance + (cars - affected) * false_chance) * share
               for (day, cars, _), affected in zip(WAVES, affected_in(WAVES[:at], builds))
               for delay, share in delays if day + delay < WAVES[at][0])


def random_case(plans, faults):
    """Returns a study and the averages that it should print, or None if a halt is in doubt."""
    thresholds = [rng.randint(900, 1100) for _ in range(plans)]
    shares = [rng.randint(1, 9) for _ in range(rng.randint(1, 4))]
    delays = [(rng.randint(0, 15), Fraction(share, sum(shares))) for share in shares]
    false_chance = Fraction(rng.choice([0, 1, 10, 100]), 10_000)
    suspects = [(rng.choice(["ac", "ac", "bd", "a", "abc"]), Fraction(rng.randint(1, 80), 1_000))
                for _ in range(faults)]
    averages = []
    for halt_at in thresholds:
        for builds, chance in [("", 0)] + suspects:
            reports = [expected_reports(at, builds, chance, false_chance, delays) / halt_at
                       for at in range(len(WAVES))]
            if any(0.5 <= each <= 1.5 for each in reports):
                return None
            started = [wave for wave, each in zip(WAVES, reports) if each < 1]
            if builds:
                averages.append(f"{float(sum(affected_in(started, builds))):,.2f}")
    return averages, {
        "fleet": {build: FLEET // 4 for build in "abcd"},
        "reporting": {"fault_chance": 0, "false_chance": str(false_chance),
                      "delays": [{"days": days, "share": str(share)} for days, share in delays]},
        "faults": [{"name": f"fault {at}", "builds": list(builds), "fault_chance": str(chance)}
                   for at, (builds, chance) in enumerate(suspects)],
        "plans": [{"name": f"plan {at}", "halt_at_reports": halt_at, "waves": [
            {"day": day, "cars": cars, "builds": list(builds)} for day, cars, builds in WAVES
        ]} for at, halt_at in enumerate(thresholds)],
    }


rng = random.Random(1)
for plans, faults, most_seconds in [(1, 1, 10), (2, 3, 60)]:
    for _ in range(STUDIES):
        while not (case := random_case(plans, faults)):
            pass
        averages, study = case
        output = report_on(study, "--large", most_seconds)
        assert re.findall(r"on average +(\S+)", output) == averages, (study, output)
