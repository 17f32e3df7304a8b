{
  "fleet": {"a": 30000000},
  "reporting": {"fault_chance": "303/30000000", "false_chance": 0, "delays": [
    {"days": 1, "share": 0.5}, {"days": 4, "share": 0.3}, {"days": 10, "share": 0.2}
  ]},
  "faults": [{"name": "f", "builds": ["a"]}],
  "plans": [{"name": "p", "halt_at_reports": 100, "waves": [
    {"day": 0, "cars": 300000},
    {"day": 3, "cars": 1500000},
    {"day": 7, "cars": 7500000},
    {"day": 14, "cars": "rest"}
  ]}]
}
