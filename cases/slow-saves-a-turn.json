{
  "opens": "08:00", "closes": "12:00",
  "flight": [
    {
      "pound": {"name": "Summit", "area_m2": 20000, "start_depth_m": 1.4, "min_depth_m": 1.2,
                "overflow_depth_m": 1.4, "cruise_minutes": 10},
      "lock": {"name": "Top Lock", "volume_m3": 100}
    },
    {
      "pound": {"name": "Mill Pound", "area_m2": 2000, "start_depth_m": 1.35, "min_depth_m": 1.2,
                "overflow_depth_m": 1.4, "cruise_minutes": 6},
      "lock": {"name": "Bottom Lock", "volume_m3": 100}
    }
  ],
  "boats": [
    {"name": "Collier", "arrives": "08:00", "heading": "down", "extra_cruise_minutes": 15},
    {"name": "Avon", "arrives": "08:00", "heading": "up"}
  ]
}
