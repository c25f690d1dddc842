{
  "opens": "08:00", "closes": "11:00",
  "flight": [
    {
      "pound": {"name": "Summit", "area_m2": 20000, "start_depth_m": 1.4, "min_depth_m": 1.2,
                "overflow_depth_m": 1.4},
      "lock": {"name": "Top Lock", "volume_m3": 200, "run_l_per_s": 12.5, "starts": "full"}
    },
    {
      "pound": {"name": "Basin", "area_m2": 1000, "start_depth_m": 1.38, "min_depth_m": 1.2,
                "overflow_depth_m": 1.4, "bywash": true},
      "lock": {"name": "Middle Lock", "volume_m3": 60, "run_l_per_s": 100}
    },
    {
      "pound": {"name": "Mill Pound", "area_m2": 600, "start_depth_m": 1.35, "min_depth_m": 1.2,
                "overflow_depth_m": 1.4, "inflow_l_per_s": 5, "bywash": true},
      "lock": {"name": "Bottom Lock", "volume_m3": 110, "run_l_per_s": 100}
    }
  ],
  "boats": [
    {"name": "Avon", "arrives": "08:00", "heading": "down"},
    {"name": "Brent", "arrives": "08:30", "heading": "up"},
    {"name": "Colne", "arrives": "08:30", "heading": "up"}
  ]
}
