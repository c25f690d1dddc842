{
  "opens": "08:00", "closes": "08:30",
  "flight": [
    {
      "pound": {"name": "Summit", "area_m2": 6000, "start_depth_m": 1.4, "min_depth_m": 1.2,
                "overflow_depth_m": 1.5},
      "lock": {"name": "Top Lock", "volume_m3": 120}
    }
  ],
  "boats": [
    {"name": "Avon", "arrives": "07:30", "heading": "down"},
    {"name": "Brent", "arrives": "07:40", "heading": "down"},
    {"name": "Colne", "arrives": "07:50", "heading": "up"},
    {"name": "Dart", "arrives": "07:55", "heading": "up"},
    {"name": "Eden", "arrives": "08:10", "heading": "up"}
  ]
}
