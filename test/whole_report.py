#!/usr/bin/env python3
# Compares every word that the built program prints with a plain model's report, on seeded studies,
# with --exact and with --large, and with and without a limit on needless halts. The model is written
# from SPEC.md, README.md and NOTES.md, and plays each rollout forward a car at a time.
import json, random
from collections import Counter, defaultdict, namedtuple
from fractions import Fraction

from program import report_on

STUDIES = 300
CHANCES = ["0", "1", "1/3", "0.25", "90%", "0.000001", "99.9999%"]

# The studies have to reach these, or the comparison would say nothing about them.
BOUNDS = {"<0.001%", ">99.999%", "<0.01"}
RARE_CASES = BOUNDS | {
    "several late builds",
    "a tie with an earlier plan",
    "a tie with a later plan",
    "a competitor is less mild",
    "a milder plan is passed over",
    "an equally mild plan is passed over",
    "no plan is passed over",
}
RARE_CASES_WITH_LIMIT = RARE_CASES | {
    "a plan is at the limit",
    "a milder plan is ruled out",
    "an equally mild plan is ruled out",
    "a plan is passed over and ruled out",
    "all are ruled out",
    "only a short plan is within",
}


def chance(text):
    return Fraction(text[:-1]) / 100 if text.endswith("%") else Fraction(text)


def play(study, plan, fault):
    """Returns the chance of a halt before each wave, that of finishing, and the cars reached."""
    fleet, reporting, waves = study["fleet"], study["reporting"], plan["waves"]
    builds, affected = list(fleet), fault.get("builds", [])
    fault_chance = chance(fault.get("fault_chance", reporting["fault_chance"]))

    # A history is the cars of each build that are waiting, and the reports known on each wave's day.
    histories = {(tuple(fleet.values()), (0,) * len(waves)): Fraction(1)}
    halts, reached = [], Fraction(0)
    for number, wave in enumerate(waves):
        running = {each: odds for each, odds in histories.items()
                   if each[1][number] < plan["halt_at_reports"]}
        halts.append(sum(histories.values()) - sum(running.values()))
        audience = [at for at, build in enumerate(builds) if build in wave["builds"]]
        for _ in range(wave["cars"]):
            after = defaultdict(Fraction)
            for (waiting, known), odds in running.items():
                for at in (each for each in audience if waiting[each] > 0):
                    drawn = odds * Fraction(waiting[at], sum(waiting[each] for each in audience))
                    left = tuple(cars - (each == at) for each, cars in enumerate(waiting))
                    is_affected = builds[at] in affected
                    reports = fault_chance if is_affected else chance(reporting["false_chance"])
                    reached += drawn * is_affected
                    after[left, known] += drawn * (1 - reports)
                    for delay in reporting["delays"]:
                        heard = tuple(
                            min(count + (wave["day"] + delay["days"] < later["day"]),
                                plan["halt_at_reports"])
                            for count, later in zip(known, waves))
                        after[left, heard] += drawn * reports * chance(delay["share"])
            running = {each: odds for each, odds in after.items() if odds}
        histories = running

    assert halts[0] == 0 and sum(halts) + sum(histories.values()) == 1
    return halts, sum(histories.values()), reached


def played(study, plan, fault, cache={}):
    """Playing is slow, and a study's reports need the same figures, whatever the option or limit."""
    key = json.dumps([study["fleet"], study["reporting"], plan, fault])
    if key not in cache:
        cache[key] = play(study, plan, fault)
    return cache[key]


def rounded(value, places):
    whole, part = divmod(int(value * 10**places + Fraction(1, 2)), 10**places)
    return f"{whole}.{part:0{places}}"


def percent(value):
    if value in (0, 1):
        return f"{value * 100}%"
    digits = rounded(value * 100, 3)
    return {"0.000": "<0.001", "100.000": ">99.999"}.get(digits, digits) + "%"


def average(value):
    return "0" if value == 0 else {"0.00": "<0.01"}.get(rounded(value, 2), rounded(value, 2))


def counted(count, noun):
    return f"{count} {noun}" + "s" * (count != 1)


# A figure's rounded form, all that its line says of it, and the value that it's compared on.
Figure = namedtuple("Figure", "rounded text compared")


def exact_figure(value, write):
    return Figure(write(value), f"{write(value)} exactly {value}", value)


def as_printed(word):
    return Fraction(word.strip("<>%")), {"<": -1, ">": 1}.get(word[0], 0)


def large_figures(printed):
    """Near halfway, either rounding is allowed, so there this follows the program's choice."""
    labels = ("halts before", "finishes", "needless halt", "affected cars")
    words = (line.split()[-1] for line in printed if line.startswith(labels))

    def figure(value, write):
        allowance, most = (Fraction(1, 10**7), 1) if write is percent else (Fraction(1, 10**4), 99)
        allowed = [write(near) for near in (value - allowance, value + allowance)
                   if 0 < value < most and 0 < near < most]
        chosen = next(words)
        word = chosen if chosen in allowed else write(value)
        return Figure(word, word, as_printed(word))

    return figure


def ending_lines(halts, finishes, figure):
    for number, halt in list(enumerate(halts, 1))[1:]:
        yield f"halts before wave {number} {figure(halt, percent).text}"
    yield f"finishes {figure(finishes, percent).text}"


def late_lines(fleet, waves):
    late = []
    for build, cars in fleet.items():
        reach = [(number, wave["day"]) for number, wave in enumerate(waves, 1)
                 if cars > 0 and build in wave["builds"]]
        if not reach:
            late.append(f"{build} ({counted(cars, 'car')}): no wave can")
        elif reach[0][1] != waves[0]["day"]:
            late.append(f"{build} ({counted(cars, 'car')}): not until wave %d, on day %d" % reach[0])
    return late


def coverage_lines(fleet, waves):
    late = late_lines(fleet, waves)
    early = f"The early waves (day {waves[0]['day']})"
    return [f"{early} can't reach:"] + late if late else [f"{early} can reach every build."]


def updated(plan):
    return sum(wave["cars"] for wave in plan["waves"])


def left_out_lines(fleet, plan):
    cars = sum(fleet.values()) - updated(plan)
    return [f"This plan never updates {counted(cars, 'car')}."] if cars else []


# What a plan is compared on, in that order. `at` is its place in the study.
Standing = namedtuple("Standing", "worst needless at")

# `limit` is as it's compared, and `best` is a standing. Either may be None. The rest are lists of
# standings, in the study's order.
Verdict = namedtuple("Verdict", "limit best ties standings fullest ruled_out competitors")


def section(study, plan, figure):
    """Returns a plan's lines, its worst fault, that fault's average, and its needless halt."""
    fleet = study["fleet"]
    lines = [f'Plan "{plan["name"]}", which halts at {counted(plan["halt_at_reports"], "report")}',
             "wave day cars drawn from"]
    for number, wave in enumerate(plan["waves"], 1):
        is_all = len(wave["builds"]) == len(fleet)
        audience = "the whole fleet" if is_all else ", ".join(wave["builds"])
        lines.append(f"{number} {wave['day']} {wave['cars']} {audience}")
    lines += coverage_lines(fleet, plan["waves"]) + left_out_lines(fleet, plan)

    halts, finishes, _ = played(study, plan, {})
    lines += ["With no fault", *ending_lines(halts, finishes, figure)]
    needless = figure(1 - finishes, percent)
    lines.append(f"needless halt {needless.text}")
    by_fault = {}
    for fault in study["faults"]:
        halts, finishes, reached = played(study, plan, fault)
        cars = counted(sum(fleet[build] for build in fault["builds"]), "car")
        lines.append(f'With fault "{fault["name"]}", which affects {cars}')
        lines += ending_lines(halts, finishes, figure)
        by_fault[fault["name"]] = figure(reached, average)
        lines.append(f"affected cars reached, on average {by_fault[fault['name']].text}")
    name, worst = max(by_fault.items(), key=lambda entry: entry[1].compared)
    return lines, name, worst, needless


def model_report(study, figure):
    """Returns the report's lines, and its verdict."""
    fleet, standings, rows = study["fleet"], [], []
    lines = [f"Fleet: {counted(sum(fleet.values()), 'car')} in {counted(len(fleet), 'build')}"]
    if figure is not exact_figure:
        lines.append("Figures come from bounds, and are compared as printed.")
    for at, plan in enumerate(study["plans"]):
        plan_lines, fault_name, worst, needless = section(study, plan, figure)
        lines += plan_lines
        standings.append(Standing(worst.compared, needless.compared, at))
        rows.append(f"{plan['name']} {fault_name} {worst.rounded} {needless.rounded}")

    verdict = judge(study, standings, figure)
    lines += ["Worst cases", "plan worst fault cars reached needless halt", *rows]
    return lines + list(verdict_lines(study, verdict)), verdict


def judge(study, standings, figure):
    plans, limit, ruled_out = study["plans"], None, []
    if "needless_halt_limit" in study:
        exact = chance(study["needless_halt_limit"])
        limit = exact if figure is exact_figure else as_printed(percent(exact))
        ruled_out = [each for each in standings if each.needless > limit]

    most = max(map(updated, plans))
    fullest = [each for each in standings if updated(plans[each.at]) == most]
    competitors = [each for each in fullest if each not in ruled_out]
    best = min(competitors, default=None)
    ties = [each for each in competitors if each != best and each.worst == best.worst]
    return Verdict(limit, best, ties, standings, fullest, ruled_out, competitors)


def verdict_lines(study, verdict):
    plans = study["plans"]
    if "needless_halt_limit" in study:
        yield f"Limit on a needless halt: {percent(chance(study['needless_halt_limit']))}"
    if verdict.best:
        yield f'Mildest worst case: plan "{plans[verdict.best.at]["name"]}"'
        for each in verdict.ties:
            yield f'It ties with "{plans[each.at]["name"]}", and is no likelier to halt needlessly.'
        yield from left_out_lines(study["fleet"], plans[verdict.best.at])
    else:
        yield "No plan is recommended."

    for plan in plans:
        if fewer := max(map(updated, plans)) - updated(plan):
            yield f'Plan "{plan["name"]}" is passed over: it updates {counted(fewer, "car")} fewer.'
    for each in verdict.ruled_out:
        yield f'Plan "{plans[each.at]["name"]}" is ruled out: it is too likely to halt needlessly.'


def rare_cases_in(study, verdict, output):
    limit, best, ties, standings, fullest, ruled_out, competitors = verdict
    yield from BOUNDS.intersection(output.split())
    if any(len(late_lines(study["fleet"], plan["waves"])) > 1 for plan in study["plans"]):
        yield "several late builds"
    if any(each.needless == limit for each in standings):
        yield "a plan is at the limit"
    if any(each not in fullest for each in ruled_out):
        yield "a plan is passed over and ruled out"
    if fullest == standings:
        yield "no plan is passed over"
    if not best:
        yield "all are ruled out" if ruled_out == standings else "only a short plan is within"
        return

    if max(competitors).worst > best.worst:
        yield "a competitor is less mild"
    for each in ties:
        yield "a tie with an earlier plan" if each.at < best.at else "a tie with a later plan"
    for each in standings:
        if each not in competitors and each.worst <= best.worst:
            kind = "a milder" if each.worst < best.worst else "an equally mild"
            yield f"{kind} plan is {'ruled out' if each in fullest else 'passed over'}"


def some_of(builds):
    return rng.sample(builds, rng.randint(1, len(builds)))


def random_plan(name, fleet):
    waves, day = [], rng.randint(0, 2)
    while not waves:
        for _ in range(6):
            builds = some_of(list(fleet))
            overlapping = [wave for wave in waves if set(wave["builds"]) & set(builds)]
            left = sum(fleet[build] for build in builds) - sum(wave["cars"] for wave in overlapping)
            if left > 0 and all(set(wave["builds"]) <= set(builds) for wave in overlapping):
                waves.append({"day": day, "cars": rng.randint(1, min(left, 4)), "builds": builds})
                day += rng.randint(0, 3)
    return {"name": name, "halt_at_reports": rng.randint(1, 3), "waves": waves}


def random_plans(fleet):
    """Plans seldom update equally many cars by luck, so up to two more are drawn until they do."""
    plans = [random_plan(name, fleet) for name in ["p", "q", "r"]]
    most = max(map(updated, plans))
    for name in ["s", "t"][:rng.randint(0, 2)]:
        rival = random_plan(name, fleet)
        while updated(rival) != most:
            rival = random_plan(name, fleet)
        plans.insert(rng.randint(0, len(plans)), rival)
    return plans


def random_study():
    fleet = {build: rng.randint(build == "a", 5) for build in "abcd"[:rng.randint(1, 4)]}
    shares = rng.choice([["1"], ["30%", "0.7"], ["1/6", "0", "5/6"]])
    faults = [{"name": name, "builds": some_of(list(fleet))} for name in ["f", "g", "h"]]
    faults[1]["fault_chance"] = rng.choice(CHANCES)
    return {
        "fleet": fleet,
        "reporting": {
            "fault_chance": rng.choice(CHANCES),
            "false_chance": rng.choice(CHANCES),
            "delays": [{"days": rng.randint(0, 4), "share": share} for share in shares],
        },
        "faults": faults,
        "plans": random_plans(fleet),
    }


def needless_halt(study, plan):
    return 1 - played(study, plan, {})[1]


def with_random_limit(study):
    """The limit is usually at one plan's chance of a needless halt, or a hair to either side. No
    limit rules out a plan that can't halt, so those are sometimes dropped."""
    risky = [plan for plan in study["plans"] if needless_halt(study, plan) > 0]
    plans = risky if risky and rng.random() < 0.2 else study["plans"]
    near = needless_halt(study, rng.choice(plans)) + Fraction(rng.randint(-1, 1), 10**12)
    limit = str(near) if 0 <= near <= 1 else rng.choice(CHANCES)
    return {**study, "plans": plans, "needless_halt_limit": limit}


def check(study, option):
    """Returns the report's last lines, which give the verdict, and the rare cases that it reaches."""
    output = report_on(study, option)
    printed = [" ".join(line.split()) for line in output.splitlines() if line.strip()]
    figure = exact_figure if option == "--exact" else large_figures(printed)
    expected, verdict = model_report(study, figure)
    assert printed == expected, "\n".join([json.dumps(study), output] + expected)
    return output.split("\n\n")[-1], list(rare_cases_in(study, verdict, output))


rng = random.Random(1)
unlimited = [random_study() for _ in range(STUDIES)]
limited = [with_random_limit(study) for study in unlimited]
for studies, required in [(unlimited, RARE_CASES), (limited, RARE_CASES_WITH_LIMIT)]:
    verdicts = {}
    for option in ["--exact", "--large"]:
        verdicts[option], cases = zip(*(check(study, option) for study in studies))
        reached = Counter(case for each in cases for case in each)
        print(option, dict(reached))
        assert set(reached) == required, f"missed or not listed: {set(reached) ^ required}"

    assert verdicts["--exact"] != verdicts["--large"], "no verdict turned on comparing as printed"
