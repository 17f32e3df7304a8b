{
  "fleet": {"new": 3, "old": 2, "retired": 0},
  "reporting": {"fault_chance": "1/2", "false_chance": 0.1, "delays": [{"days": 2, "share": 1}]},
  "faults": [{"name": "charging", "builds": ["old", "retired"]}],
  "plans": [{"name": "two trials", "halt_at_reports": 1, "waves": [
    {"day": 0, "cars": 1, "builds": ["new"]}, {"day": 0, "cars": 1, "builds": ["old"]},
    {"day": 2, "cars": 1}, {"day": 3, "cars": "rest"}
  ]}]
}
