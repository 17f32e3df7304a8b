{
  "fleet": {"sedan-2026": 52000, "suv-2026": 31000, "sedan-2023": 14000, "van-2022": 3000},
  "needless_halt_limit": 0,
  "reporting": {"fault_chance": "20%", "false_chance": "0.02%", "delays": [{"days": 1, "share": "50%"}, {"days": 4, "share": "30%"}, {"days": 10, "share": "20%"}]},
  "faults": [
    {"name": "door lock", "builds": ["sedan-2026", "sedan-2023"]},
    {"name": "charging", "builds": ["sedan-2023", "van-2022"], "fault_chance": "10%"}
  ],
  "plans": [
    {"name": "halt at 20", "halt_at_reports": 20, "waves": [{"day": 0, "cars": 1000}, {"day": 3, "cars": 5000}, {"day": 7, "cars": 25000}, {"day": 14, "cars": "rest"}]},
    {"name": "halt at 12", "halt_at_reports": 12, "waves": [{"day": 0, "cars": 1000}, {"day": 3, "cars": 5000}, {"day": 7, "cars": 25000}, {"day": 14, "cars": "rest"}]}
  ]
}
