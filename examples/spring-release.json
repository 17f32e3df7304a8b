{
  "fleet": {
    "sedan-2026": 52000,
    "suv-2026": 31000,
    "sedan-2023": 14000,
    "van-2022": 3000
  },
  "reporting": {
    "fault_chance": "20%",
    "false_chance": "0.02%",
    "delays": [
      {"days": 1, "share": "50%"},
      {"days": 4, "share": "30%"},
      {"days": 10, "share": "20%"}
    ]
  },
  "faults": [
    {"name": "door lock", "builds": ["sedan-2026", "sedan-2023"]},
    {"name": "charging", "builds": ["sedan-2023", "van-2022"], "fault_chance": "10%"}
  ],
  "plans": [
    {
      "name": "newest first",
      "halt_at_reports": 3,
      "waves": [
        {"day": 0, "cars": 50, "builds": ["sedan-2026", "suv-2026"]},
        {"day": 3, "cars": 250, "builds": ["sedan-2026", "suv-2026"]},
        {"day": 7, "cars": 1000},
        {"day": 10, "cars": "rest"}
      ]
    },
    {
      "name": "everyone",
      "halt_at_reports": 3,
      "waves": [
        {"day": 0, "cars": 50},
        {"day": 3, "cars": 250},
        {"day": 7, "cars": 1000},
        {"day": 10, "cars": "rest"}
      ]
    }
  ]
}
