{
  "mine": {
    "cage_capacity": 20, "emergency_seats": 2, "underground_limit": 60,
    "descents": ["09:00", "09:30", "10:00"], "ascents": ["10:40", "10:50", "11:10"],
    "ride_minutes": 4, "closing": "12:00", "visitors_per_guide": 30
  },
  "guides": [
    {"name": "Ana", "from": "08:30", "until": "12:00"},
    {"name": "Ben", "from": "08:30", "until": "12:00"}
  ],
  "requests": [
    {"id": "Oak School", "kind": "school", "adults": 4, "children": 20,
     "earliest": "09:00", "latest": "09:30", "stay_minutes": 60},
    {"id": "coach", "kind": "tour", "adults": 15,
     "earliest": "09:15", "latest": "09:45", "stay_minutes": 60}
  ]
}
