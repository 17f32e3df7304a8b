{
  "fleet": {"a": 2, "b": 2},
  "reporting": {"fault_chance": "0.2%", "false_chance": 0, "delays": [{"days": 0, "share": 1}]},
  "faults": [{"name": "wipers", "builds": ["b"]}, {"name": "radio", "builds": ["a"]}],
  "plans": [{"name": "one first", "halt_at_reports": 1, "waves": [
    {"day": 0, "cars": 1}, {"day": 1, "cars": "rest"}
  ]}]
}
