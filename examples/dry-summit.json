{
  "opens": "08:00",
  "closes": "18:00",
  "flight": [
    {
      "pound": {"name": "Summit", "area_m2": 6000, "start_depth_m": 1.25, "min_depth_m": 1.2,
                "overflow_depth_m": 1.5, "inflow_l_per_s": 8, "cruise_minutes": 5},
      "lock": {"name": "Top Lock", "volume_m3": 120}
    },
    {
      "pound": {"name": "Mill Pound", "area_m2": 900, "start_depth_m": 1.3, "min_depth_m": 1.2,
                "overflow_depth_m": 1.4, "inflow_l_per_s": 2.5, "cruise_minutes": 8},
      "lock": {"name": "Deep Lock", "volume_m3": 150, "fill_minutes": 7, "empty_minutes": 6}
    },
    {
      "pound": {"name": "Long Pound", "area_m2": 4000, "start_depth_m": 1.38, "min_depth_m": 1.2,
                "overflow_depth_m": 1.4, "cruise_minutes": 20},
      "lock": {"name": "Bottom Lock", "volume_m3": 110, "starts": "full"}
    }
  ],
  "boats": [
    {"name": "Kingfisher", "arrives": "08:00", "heading": "down"},
    {"name": "Heron", "arrives": "08:20", "heading": "up"},
    {"name": "Otter", "arrives": "09:00", "heading": "down"},
    {"name": "Moorhen", "arrives": "10:30", "heading": "up"},
    {"name": "Teal", "arrives": "11:00", "heading": "up"},
    {"name": "Wren", "arrives": "15:00", "heading": "up"}
  ]
}
