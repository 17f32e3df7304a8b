# Runs the built program for the Python scripts. With no #! line, this file isn't run as a test.
import json, os, subprocess

PATH = os.environ["PROGRAM"]


def report_on(study, option, most_seconds=None):
    """Returns what the program prints. It has to succeed, within `most_seconds` by the clock."""
    source = json.dumps(study)
    try:
        run = subprocess.run([PATH, option, "-"], input=source, capture_output=True, text=True,
                             timeout=most_seconds)
    except subprocess.TimeoutExpired:
        raise SystemExit(f"no answer in {most_seconds} s for {source}")
    assert run.returncode == 0, f"exit code {run.returncode} for {source}\n{run.stderr}"
    return run.stdout


def start_on_one_core(study, path):
    """Saves the study at `path`, and returns the process that's working on it."""
    with open(path, "w") as file:
        json.dump(study, file)
    return subprocess.Popen([PATH, path], stderr=subprocess.PIPE, env={**os.environ, "STET_CORES": "1"})
