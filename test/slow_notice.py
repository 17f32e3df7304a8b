#!/usr/bin/env python3
# Whatever makes a study slow, the program has to say so, or its user can't tell it from a hang.
import select, time

from program import start_on_one_core

NOTICE = b"cars-reached: still working. Exact figures for this study may take very long; try --large\n"
PATIENCE = 40  # The notice is due after 10 s, and the rest is for a busy machine.


def study(waves, halt_at=5, fault_chance="2%", faults=1):
    return {
        "fleet": {build: 250_000 for build in "abcd"},
        "reporting": {
            "fault_chance": fault_chance,
            "false_chance": "0.01%",
            "delays": [{"days": 1, "share": 0.5}, {"days": 4, "share": 0.3},
                       {"days": 10, "share": 0.2}],
        },
        "faults": [{"name": f"fault {at}", "builds": ["a", "c"]} for at in range(faults)],
        "plans": [{"name": "plan", "halt_at_reports": halt_at,
                   "waves": waves + [{"day": 99, "cars": "rest"}]}],
    }


def daily(*sizes):
    return [{"day": day, "cars": cars} for day, cars in enumerate(sizes)]


# Each takes minutes, for a different reason, with waves that are too small for the early warning.
# If one becomes quick, make it larger.
STUDIES = {
    "two trials that merge": study([
        {"day": 0, "cars": 1000, "builds": ["a", "b"]},
        {"day": 0, "cars": 1000, "builds": ["c", "d"]},
        {"day": 4, "cars": 2000},
    ]),
    "many waves": study(daily(*[50] * 40)),
    "a high threshold": study(daily(50, 500, 5000), halt_at=500),
    "a chance with many digits": study(daily(50, 500, 5000), fault_chance="0.0" + "142857" * 20),
    "many faults": study(daily(50, 500, 5000), faults=300),
}

runs, silent = {}, []
try:
    for name, slow in STUDIES.items():
        runs[name] = start_on_one_core(slow, f"{name}.json")

    deadline = time.monotonic() + PATIENCE
    for name, run in runs.items():
        has_spoken, _, _ = select.select([run.stderr], [], [], max(deadline - time.monotonic(), 0))
        if not has_spoken or run.stderr.readline() != NOTICE:
            silent.append(name)
finally:
    for run in runs.values():
        run.kill()
        run.wait()

assert not silent, f"no notice for {silent}"
