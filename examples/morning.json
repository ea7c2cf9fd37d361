{
  "capacity": 50,
  "start_load": 10,
  "stops": [
    {"name": "Ann", "pickup": 40},
    {"name": "Bo", "delivery": 40, "after": ["Ann"]},
    {"name": "Cy", "delivery": 10},
    {"name": "Di", "pickup": 15}
  ],
  "times": [
    [ 0,  9, 14,  4,  6],
    [ 9,  0,  7,  6, 11],
    [13,  7,  0, 12,  9],
    [ 4,  6, 12,  0,  8],
    [ 5, 11,  9,  8,  0]
  ]
}
