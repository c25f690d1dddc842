{
  "opens": "08:00", "closes": "12:00",
  "flight": [
    {
      "pound": {"name": "Summit", "area_m2": 6000, "start_depth_m": 1.4, "min_depth_m": 1.2,
                "overflow_depth_m": 1.5, "cruise_minutes": 5},
      "lock": {"name": "Top Lock", "volume_m3": 120}
    }
  ],
  "boats": [
    {"name": "Swift", "arrives": "08:00", "heading": "up"},
    {"name": "Dredger", "arrives": "08:00", "heading": "up", "extra_cruise_minutes": 40},
    {"name": "Avon", "arrives": "08:00", "heading": "up"}
  ]
}
