{
  "flight": [
    {
      "pound": {"name": "Summit", "area_m2": 6000, "start_depth_m": 1.4, "min_depth_m": 1.2,
                "overflow_depth_m": 1.5},
      "lock": {"name": "Top Lock", "volume_m3": 120}
    }
  ],
  "boats": [
    {"name": "Heron", "arrives": "00:00", "heading": "up"},
    {"name": "Otter", "arrives": "23:51", "heading": "down"},
    {"name": "Wren", "arrives": "24:00", "heading": "up"}
  ]
}
