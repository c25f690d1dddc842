{
  "opens": "08:00", "closes": "12:00",
  "flight": [
    {
      "pound": {"name": "Summit", "area_m2": 6000, "start_depth_m": 1.4, "min_depth_m": 1.2,
                "overflow_depth_m": 1.5, "inflow_l_per_s": 0, "cruise_minutes": 10},
      "lock": {"name": "Top Lock", "volume_m3": 120}
    }
  ],
  "boats": [
    {"name": "Barge", "arrives": "08:00", "heading": "up", "extra_cruise_minutes": 600},
    {"name": "Coal", "arrives": "08:00", "heading": "down", "extra_cruise_minutes": 240},
    {"name": "Dredger", "arrives": "08:10", "heading": "down", "extra_cruise_minutes": 300},
    {"name": "Crane", "arrives": "08:20", "heading": "down", "extra_cruise_minutes": 290},
    {"name": "Tug", "arrives": "08:30", "heading": "down", "extra_cruise_minutes": 220},
    {"name": "Swift", "arrives": "09:00", "heading": "down"},
    {"name": "Otter", "arrives": "11:50", "heading": "down"},
    {"name": "Wren", "arrives": "11:51", "heading": "down"},
    {"name": "Heron", "arrives": "09:00", "heading": "up"}
  ]
}
