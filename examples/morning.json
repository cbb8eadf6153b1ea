{
  "mine": {
    "cage_capacity": 20,
    "emergency_seats": 2,
    "emergency_holds": [{"from": "10:30", "until": "10:35", "seats": 20}],
    "underground_limit": 70,
    "lower_limits": [{"from": "12:00", "until": "13:00", "limit": 35}],
    "descents": ["09:00", "09:15", "09:30", "09:45", "10:00", "10:30", "11:00", "11:30"],
    "ascents": ["10:05", "10:35", "10:50", "11:05", "11:20", "11:50", "12:20", "12:50"],
    "ride_minutes": 4,
    "closing": "13:00",
    "visitors_per_guide": 30,
    "max_wait_minutes": 45
  },
  "guides": [
    {"name": "Ana", "from": "08:30", "until": "13:00"},
    {"name": "Ben", "from": "08:30", "until": "11:30"},
    {"name": "Cleo", "from": "09:00", "until": "13:00"}
  ],
  "contracts": [{"name": "Salt Tours", "percent": 60}, {"name": "City Trips", "percent": 25}],
  "requests": [
    {"id": "pump crew", "kind": "crew", "adults": 4, "priority": 2,
     "earliest": "09:00", "latest": "09:00", "stay_minutes": 180},
    {"id": "Oak School", "kind": "school", "adults": 4, "children": 24, "priority": 1,
     "earliest": "09:00", "latest": "09:30", "stay_minutes": 60, "back_by": "11:30"},
    {"id": "city tour", "kind": "tour", "adults": 15, "contract": "City Trips",
     "earliest": "09:45", "latest": "09:45", "stay_minutes": 60},
    {"id": "salt tour", "kind": "tour", "adults": 14, "children": 2, "contract": "Salt Tours",
     "earliest": "09:45", "latest": "09:45", "stay_minutes": 60},
    {"id": "concert", "kind": "event", "adults": 12,
     "earliest": "11:00", "latest": "11:30", "stay_minutes": 60}
  ]
}
