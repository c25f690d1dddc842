{
  "opens": "08:00", "closes": "09:00",
  "flight": [
    {
      "pound": {"name": "Summit", "area_m2": 1000, "start_depth_m": 1.25, "min_depth_m": 1.2,
                "overflow_depth_m": 1.4, "cruise_minutes": 3},
      "lock": {"name": "Top Lock", "volume_m3": 100, "starts": "full"}
    }
  ],
  "boats": [
    {"name": "Dart", "arrives": "08:00", "heading": "up"},
    {"name": "Avon", "arrives": "08:01", "heading": "down"}
  ]
}
