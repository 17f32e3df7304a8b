{
  "fleet": {"sedan": 400000, "suv": 200000, "van": 250000, "truck": 150000},
  "reporting": {"fault_chance": "0.02%", "false_chance": "0.002%", "delays": [
    {"days": 1, "share": "50%"}, {"days": 4, "share": "30%"}, {"days": 10, "share": "20%"}
  ]},
  "faults": [{"name": "door lock", "builds": ["sedan", "van"]}],
  "plans": [{"name": "cars first", "halt_at_reports": 12, "waves": [
    {"day": 0, "cars": 10000, "builds": ["sedan", "suv"]},
    {"day": 3, "cars": 50000, "builds": ["sedan", "suv"]},
    {"day": 7, "cars": 250000},
    {"day": 14, "cars": "rest"}
  ]}]
}
