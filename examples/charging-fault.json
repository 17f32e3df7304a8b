{
  "fleet": {"new": 9000, "old": 1000},
  "reporting": {
    "fault_chance": "20%",
    "false_chance": "1/5000",
    "delays": [{"days": 1, "share": 0.7}, {"days": 5, "share": 0.3}]
  },
  "faults": [{"name": "charging", "builds": ["old"]}],
  "plans": [
    {"name": "new first", "halt_at_reports": 3, "waves": [
      {"day": 0, "cars": 500, "builds": ["new"]}, {"day": 7, "cars": "rest"}
    ]},
    {"name": "everyone", "halt_at_reports": 3, "waves": [
      {"day": 0, "cars": 500}, {"day": 7, "cars": "rest"}
    ]}
  ]
}
