[
  {
    "id": 1,
    "checkpoints": [
      {"x": 0, "y": 0},
      {"x": 1000, "y": 0},
      {"x": 2000, "y": 500},
      {"x": 3000, "y": 0},
      {"x": 4000, "y": 0}
    ],
    "legs": [
      {"from": 0, "to": 1, "par_ms": 10000},
      {"from": 1, "to": 2, "par_ms": 15000, "via": [{"x": 1000, "y": 500}]},
      {"from": 2, "to": 3, "par_ms": 15000, "via": [{"x": 3000, "y": 500}]},
      {"from": 1, "to": 3, "par_ms": 20000},
      {"from": 3, "to": 4, "par_ms": 10000}
    ]
  }
]
