{
  "opens": "08:00", "closes": "12:00",
  "flight": [
    {
      "pound": {"name": "Summit", "area_m2": 6000, "start_depth_m": 1.176, "min_depth_m": 1.2,
                "overflow_depth_m": 1.5, "inflow_l_per_s": 10, "cruise_minutes": 10},
      "lock": {"name": "Top Lock", "volume_m3": 120}
    }
  ],
  "boats": [
    {"name": "Heron", "arrives": "08:00", "heading": "down"},
    {"name": "Otter", "arrives": "12:00", "heading": "down"}
  ]
}
