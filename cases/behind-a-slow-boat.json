{
  "opens": "08:00", "closes": "12:00",
  "flight": [
    {
      "pound": {"name": "Summit", "area_m2": 6000, "start_depth_m": 1.4, "min_depth_m": 1.2,
                "overflow_depth_m": 1.5, "inflow_l_per_s": 0, "cruise_minutes": 10},
      "lock": {"name": "Top Lock", "volume_m3": 120}
    }
  ],
  "boats": [
    {"name": "Dredger", "arrives": "08:00", "heading": "down", "extra_cruise_minutes": 240},
    {"name": "Swift", "arrives": "08:01", "heading": "down"}
  ]
}
