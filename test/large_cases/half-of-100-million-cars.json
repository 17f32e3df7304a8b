{
  "fleet": {"a": 50000000, "b": 50000000},
  "reporting": {"fault_chance": "794/100000000", "false_chance": 0, "delays": [
    {"days": 1, "share": 0.5}, {"days": 4, "share": 0.3}, {"days": 10, "share": 0.2}
  ]},
  "faults": [{"name": "f", "builds": ["a"]}],
  "plans": [{"name": "p", "halt_at_reports": 100, "waves": [
    {"day": 0, "cars": 1000000},
    {"day": 3, "cars": 5000000},
    {"day": 7, "cars": 25000000},
    {"day": 14, "cars": "rest"}
  ]}]
}
