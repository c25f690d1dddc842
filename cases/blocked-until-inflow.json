{
  "opens": "08:00", "closes": "12:00",
  "flight": [
    {
      "pound": {"name": "Summit", "area_m2": 40000, "start_depth_m": 1.4, "min_depth_m": 1.2,
                "overflow_depth_m": 1.4, "cruise_minutes": 3},
      "lock": {"name": "Top Lock", "volume_m3": 100}
    },
    {
      "pound": {"name": "Mill Pound", "area_m2": 1000, "start_depth_m": 0.98, "min_depth_m": 1.2,
                "overflow_depth_m": 1.4, "cruise_minutes": 3, "inflow_l_per_s": 50},
      "lock": {"name": "Mill Lock", "volume_m3": 100}
    }
  ],
  "boats": [
    {"name": "Avon", "arrives": "08:00", "heading": "down"},
    {"name": "Brent", "arrives": "08:00", "heading": "down"},
    {"name": "Colne", "arrives": "08:25", "heading": "down"}
  ]
}
