#!/bin/sh
# Exact fractions give the right average for a million cars, with thousands in the staged waves.
set -eu

cat > study.json <<'END'
{
  "fleet": {"a": 700000, "b": 280000, "c": 20000},
  "reporting": {
    "fault_chance": "2%",
    "false_chance": "0.01%",
    "delays": [{"days": 1, "share": 0.5}, {"days": 4, "share": 0.3}, {"days": 10, "share": 0.2}]
  },
  "faults": [{"name": "rare", "builds": ["c"]}],
  "plans": [{"name": "tenfold", "halt_at_reports": 5, "waves": [
    {"day": 0, "cars": 50}, {"day": 4, "cars": 500}, {"day": 8, "cars": 5000},
    {"day": 12, "cars": "rest"}
  ]}]
}
END

start=$(date +%s)
"$PROGRAM" study.json > out
echo "waves of 50, 500 and 5,000 took $(( $(date +%s) - start )) s"
grep -q 'affected cars reached, on average  19,659.14$' out
