{
  "opens": "08:00", "closes": "10:00",
  "flight": [
    {
      "pound": {"name": "Summit", "area_m2": 5000, "start_depth_m": 1.4, "min_depth_m": 1.2,
                "overflow_depth_m": 1.4, "inflow_l_per_s": 50, "bywash": true},
      "lock": {"name": "Top Lock", "volume_m3": 100}
    },
    {
      "pound": {"name": "Basin", "area_m2": 1000, "start_depth_m": 1.37, "min_depth_m": 1.2,
                "overflow_depth_m": 1.4, "bywash": true},
      "lock": {"name": "Middle Lock", "volume_m3": 100}
    },
    {
      "pound": {"name": "Mill Pound", "area_m2": 1000, "start_depth_m": 1.27, "min_depth_m": 1.2,
                "overflow_depth_m": 1.4, "bywash": false},
      "lock": {"name": "Bottom Lock", "volume_m3": 100}
    }
  ],
  "boats": [
    {"name": "Avon", "arrives": "08:00", "heading": "up"}
  ]
}
