{
  "opens": "08:00", "closes": "08:10",
  "flight": [
    {
      "pound": {"name": "Summit", "area_m2": 6000, "start_depth_m": 1.19, "min_depth_m": 1.2,
                "overflow_depth_m": 1.5, "inflow_l_per_s": 100},
      "lock": {"name": "Top Lock", "volume_m3": 120}
    }
  ],
  "boats": [
    {"name": "Dredger", "arrives": "08:00", "heading": "down", "extra_cruise_minutes": 30},
    {"name": "Swift", "arrives": "08:02", "heading": "down"},
    {"name": "Wren", "arrives": "08:10", "heading": "down"}
  ]
}
