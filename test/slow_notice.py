#!/usr/bin/env python3
# A study that takes minutes has to say so, or its user can't tell it from a hang.
import json, os, select, subprocess, time

NOTICE = b"cars-reached: still working. Exact figures for this study may take very long\n"
PATIENCE = 40  # The notice is due after 10 s, and the rest is for a busy machine.


def study(waves):
    return {
        "fleet": {build: 250_000 for build in "abcd"},
        "reporting": {
            "fault_chance": "2%",
            "false_chance": "0.01%",
            "delays": [{"days": 1, "share": 0.5}, {"days": 4, "share": 0.3},
                       {"days": 10, "share": 0.2}],
        },
        "faults": [{"name": "fault", "builds": ["a", "c"]}],
        "plans": [{"name": "plan", "halt_at_reports": 5,
                   "waves": waves + [{"day": 99, "cars": "rest"}]}],
    }


# Each takes many minutes. If one becomes quick, make it larger.
STUDIES = {
    "two trials that merge": study([
        {"day": 0, "cars": 1000, "builds": ["a", "b"]},
        {"day": 0, "cars": 1000, "builds": ["c", "d"]},
        {"day": 4, "cars": 2000},
    ]),
}

runs, silent = {}, []
try:
    for name, slow in STUDIES.items():
        with open(f"{name}.json", "w") as file:
            json.dump(slow, file)
        runs[name] = subprocess.Popen([os.environ["PROGRAM"], file.name], stderr=subprocess.PIPE,
                                      env={**os.environ, "STET_CORES": "1"})

    deadline = time.monotonic() + PATIENCE
    for name, run in runs.items():
        has_spoken, _, _ = select.select([run.stderr], [], [], max(deadline - time.monotonic(), 0))
        if not has_spoken or run.stderr.readline() != NOTICE:
            silent.append(name)
finally:
    for run in runs.values():
        run.kill()
        run.wait()

assert not silent, f"no notice for {silent}"
