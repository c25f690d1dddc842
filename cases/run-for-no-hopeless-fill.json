{
  "opens": "08:00", "closes": "09:00",
  "flight": [
    {
      "pound": {"name": "Summit", "area_m2": 20000, "start_depth_m": 1.4, "min_depth_m": 1.2,
                "overflow_depth_m": 1.4},
      "lock": {"name": "Top Lock", "volume_m3": 100, "run_l_per_s": 300}
    },
    {
      "pound": {"name": "Basin", "area_m2": 1000, "start_depth_m": 1.0, "min_depth_m": 1.2,
                "overflow_depth_m": 1.4},
      "lock": {"name": "Middle Lock", "volume_m3": 100, "run_l_per_s": 300}
    },
    {
      "pound": {"name": "Mill Pound", "area_m2": 400, "start_depth_m": 1.1, "min_depth_m": 1.2,
                "overflow_depth_m": 1.4},
      "lock": {"name": "Bottom Lock", "volume_m3": 100, "run_l_per_s": 300}
    }
  ],
  "boats": [
    {"name": "Avon", "arrives": "08:00", "heading": "up"}
  ]
}
