{
  "fleet": {"a": 6, "b": 3, "c": 0},
  "reporting": {"fault_chance": 1, "false_chance": 0, "delays": [{"days": 2, "share": 1}]},
  "faults": [
    {"name": "certain", "builds": ["a"]},
    {"name": "faint", "builds": ["b"], "fault_chance": "1/1000000000000"},
    {"name": "empty", "builds": ["c"]}
  ],
  "plans": [
    {"name": "late", "halt_at_reports": 2, "waves": [{"day": 0, "cars": 5}, {"day": 2, "cars": 1}, {"day": 3, "cars": 1}, {"day": 6, "cars": "rest"}]}
  ]
}
