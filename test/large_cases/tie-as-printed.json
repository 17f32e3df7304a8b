{
  "fleet": {"a": 20, "b": 20},
  "reporting": {"fault_chance": "99%", "false_chance": "1%", "delays": [{"days": 1, "share": 1}]},
  "faults": [
    {"name": "first", "builds": ["a"]},
    {"name": "second", "builds": ["b"], "fault_chance": "98%"}
  ],
  "plans": [
    {"name": "jumpy", "halt_at_reports": 1, "waves": [{"day": 0, "cars": 20}, {"day": 2, "cars": "rest"}]},
    {"name": "calm", "halt_at_reports": 3, "waves": [{"day": 0, "cars": 20}, {"day": 2, "cars": "rest"}]},
    {"name": "trial", "halt_at_reports": 1, "waves": [{"day": 0, "cars": 4}]}
  ]
}
