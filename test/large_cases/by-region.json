{
  "fleet": {"a": 250000, "b": 250000, "c": 250000, "d": 250000},
  "reporting": {"fault_chance": "1.5%", "false_chance": "0.01%", "delays": [
    {"days": 1, "share": 0.5}, {"days": 4, "share": 0.3}, {"days": 12, "share": 0.2}
  ]},
  "faults": [{"name": "f", "builds": ["a", "c"]}],
  "plans": [{"name": "p", "halt_at_reports": 1000, "waves": [
    {"day": 0, "cars": 5000, "builds": ["a", "b"]},
    {"day": 0, "cars": 5000, "builds": ["c", "d"]},
    {"day": 3, "cars": 25000, "builds": ["a", "b"]},
    {"day": 3, "cars": 25000, "builds": ["c", "d"]},
    {"day": 7, "cars": 250000},
    {"day": 14, "cars": "rest"}
  ]}]
}
