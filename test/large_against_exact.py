#!/usr/bin/env python3
# Compares each figure of --large with its exact fraction, on seeded studies whose waves are large
# enough that the bounds leave outcomes out, and whose thresholds are close enough to matter.
import random, re, sys
from fractions import Fraction

from program import report_on

STUDIES = 40
AUDIENCES = [["abcde"] * 3, ["ab", "ab", "abcde"], ["ab", "abc", "abcde"], ["ab", "cd", "abcde"],
             ["ab", "cd", "ab"]]
sys.set_int_max_str_digits(0)


def random_study():
    waves, day = [], 0
    for builds, most in zip(rng.choice(AUDIENCES), [60, 120, 400]):
        waves.append({"day": day, "cars": rng.randint(most // 2, most), "builds": list(builds)})
        day += rng.randint(0, 4)
    return {
        "fleet": {build: rng.choice([290, 700, 20_000]) for build in "abcde"},
        "reporting": {
            "fault_chance": rng.choice(["1", "1/3", "10%", "2%"]),
            "false_chance": rng.choice(["0", "0.1%", "5%"]),
            "delays": [{"days": 0, "share": 0.25}, {"days": 3, "share": 0.75}],
        },
        "faults": [{"name": builds, "builds": list(builds)} for builds in ["ac", "bde"]],
        "plans": [{"name": "plan", "halt_at_reports": rng.randint(1, 20),
                   "waves": waves + [{"day": day, "cars": "rest"}]}],
    }


def figures(study, option):
    output = report_on(study, option)
    return re.findall(r"^    (?:halts|finishes|needless|affected).*?  +(\S+)(?:  exactly (\S+))?$",
                      output, re.MULTILINE)


rng, with_digits = random.Random(1), 0
for _ in range(STUDIES):
    study = random_study()
    large, exact = figures(study, "--large"), figures(study, "--exact")
    assert len(large) == len(exact) == 15
    for (found, _), (expected, fraction) in zip(large, exact):
        in_last_digits = Fraction(fraction) * (100_000 if expected.endswith("%") else 100)
        if abs(in_last_digits % 1 - Fraction(1, 2)) > Fraction(1, 100):
            assert found == expected, (found, expected, study)
        else:
            shown = 0 if found[0] == "<" else 100_000 if found[0] == ">" else int(re.sub(r"\D", "", found))
            assert abs(shown - in_last_digits) <= Fraction(51, 100), (found, expected, study)
        with_digits += "." in found and found[0] not in "<>"

print(f"{with_digits} figures had digits to compare")
assert with_digits > 5 * STUDIES
