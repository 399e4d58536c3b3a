{
  "duration_s": 1800,
  "air_c": 28,
  "case": {"limit_c": 43, "capacity_j_per_k": 70, "to_air_w_per_k": 0.18},
  "chip": {
    "limit_c": 75,
    "cores": [
      {"name": "cpu0", "capacity_j_per_k": 0.2, "to_case_w_per_k": 0.04},
      {"name": "cpu1", "capacity_j_per_k": 0.2, "to_case_w_per_k": 0.04},
      {"name": "cpu2", "capacity_j_per_k": 0.2, "to_case_w_per_k": 0.04},
      {"name": "cpu3", "capacity_j_per_k": 0.2, "to_case_w_per_k": 0.04}
    ],
    "links": [
      {"between": ["cpu0", "cpu1"], "w_per_k": 0.01},
      {"between": ["cpu1", "cpu2"], "w_per_k": 0.01},
      {"between": ["cpu2", "cpu3"], "w_per_k": 0.01}
    ]
  },
  "tasks": [
    {"name": "video", "class": "foreground", "power_w": 2.6, "load_percent": 80, "until_s": 1440},
    {"name": "audio", "class": "foreground", "power_w": 0.6, "load_percent": 20, "until_s": 1440},
    {"name": "screen share", "class": "foreground", "power_w": 1.6, "load_percent": 50, "start_s": 900, "until_s": 1080},
    {"name": "update", "class": "background", "power_w": 1.8, "start_s": 180, "work_s": 300},
    {"name": "backup", "class": "background", "power_w": 1.1, "start_s": 180, "work_s": 600}
  ]
}
