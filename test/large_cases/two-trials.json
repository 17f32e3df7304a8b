{
  "fleet": {"sedan-2026": 52000, "suv-2026": 31000, "sedan-2023": 14000, "van-2022": 3000},
  "reporting": {"fault_chance": "20%", "false_chance": "0.02%", "delays": [{"days": 1, "share": "50%"}, {"days": 4, "share": "30%"}, {"days": 10, "share": "20%"}]},
  "faults": [
    {"name": "wipers", "builds": ["suv-2026", "van-2022"], "fault_chance": "2%"}
  ],
  "plans": [
    {"name": "two trials", "halt_at_reports": 12, "waves": [{"day": 0, "cars": 500, "builds": ["sedan-2026", "suv-2026"]}, {"day": 0, "cars": 500, "builds": ["sedan-2023", "van-2022"]}, {"day": 5, "cars": 2000}, {"day": 12, "cars": "rest"}]}
  ]
}
