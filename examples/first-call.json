{
  "duration_s": 600,
  "air_c": 28,
  "case": {"limit_c": 43, "capacity_j_per_k": 30, "to_air_w_per_k": 0.15},
  "chip": {
    "limit_c": 75,
    "cores": [
      {"name": "cpu0", "capacity_j_per_k": 0.2, "to_case_w_per_k": 0.06},
      {"name": "cpu1", "capacity_j_per_k": 0.2, "to_case_w_per_k": 0.06}
    ]
  },
  "tasks": [
    {"name": "call", "class": "foreground", "power_w": 1.5},
    {"name": "backup", "class": "background", "power_w": 1.5, "work_s": 400}
  ]
}
