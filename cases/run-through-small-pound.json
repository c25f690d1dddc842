{
  "opens": "08:00", "closes": "10:00",
  "flight": [
    {
      "pound": {"name": "Summit", "area_m2": 20000, "start_depth_m": 1.4, "min_depth_m": 1.2,
                "overflow_depth_m": 1.4},
      "lock": {"name": "Top Lock", "volume_m3": 60, "run_l_per_s": 500}
    },
    {
      "pound": {"name": "Basin", "area_m2": 200, "start_depth_m": 1.2, "min_depth_m": 1.2,
                "overflow_depth_m": 1.4, "cruise_minutes": 20},
      "lock": {"name": "Middle Lock", "volume_m3": 30, "run_l_per_s": 200}
    },
    {
      "pound": {"name": "Mill Pound", "area_m2": 1000, "start_depth_m": 1.2, "min_depth_m": 1.2,
                "overflow_depth_m": 1.4},
      "lock": {"name": "Bottom Lock", "volume_m3": 150}
    }
  ],
  "boats": [
    {"name": "Avon", "arrives": "08:00", "heading": "up"},
    {"name": "Brent", "arrives": "08:02", "heading": "down"}
  ]
}
