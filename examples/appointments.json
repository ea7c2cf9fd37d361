{
  "capacity": 50,
  "start_load": 0,
  "leave_at": "9:00",
  "stops": [
    {"name": "Ann", "pickup": 10, "opens": "10:00", "stay": 5},
    {"name": "Bo", "pickup": 20, "stay": 10}
  ],
  "times": [
    [0, 5, 12],
    [12, 0, 5],
    [5, 12, 0]
  ]
}
