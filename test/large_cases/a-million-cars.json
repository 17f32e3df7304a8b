{
  "fleet": {"a": 700000, "b": 280000, "c": 20000},
  "reporting": {"fault_chance": "20%", "false_chance": "0.03%", "delays": [{"days": 1, "share": "50%"}, {"days": 4, "share": "30%"}, {"days": 10, "share": "20%"}]},
  "faults": [
    {"name": "rare", "builds": ["c"], "fault_chance": "1%"}
  ],
  "plans": [
    {"name": "quarter", "halt_at_reports": 100, "waves": [{"day": 0, "cars": 10000}, {"day": 3, "cars": 50000}, {"day": 7, "cars": 250000}, {"day": 14, "cars": "rest"}]}
  ]
}
