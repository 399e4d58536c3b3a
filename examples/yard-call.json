{
  "duration_s": 1800,
  "air_c": 22,
  "air_changes": [{"at_s": 600, "air_c": 35}, {"at_s": 1500, "air_c": 22}],
  "case": {"limit_c": 43, "capacity_j_per_k": 70, "to_air_w_per_k": 0.18},
  "chip": {
    "limit_c": 75,
    "cores": [
      {"name": "cpu0", "capacity_j_per_k": 0.2, "to_case_w_per_k": 0.04},
      {"name": "cpu1", "capacity_j_per_k": 0.2, "to_case_w_per_k": 0.04},
      {"name": "cpu2", "capacity_j_per_k": 0.2, "to_case_w_per_k": 0.04},
      {"name": "cpu3", "capacity_j_per_k": 0.2, "to_case_w_per_k": 0.04}
    ],
    "links": [
      {"between": ["cpu0", "cpu1"], "w_per_k": 0.01},
      {"between": ["cpu1", "cpu2"], "w_per_k": 0.01},
      {"between": ["cpu2", "cpu3"], "w_per_k": 0.01}
    ]
  },
  "tasks": [
    {"name": "video", "class": "foreground", "power_w": 2.6, "load_percent": 80},
    {"name": "audio", "class": "foreground", "power_w": 0.6, "load_percent": 20}
  ]
}
