{
  "flight": [
    {
      "pound": {"name": "Summit", "area_m2": 6000, "start_depth_m": 1.4, "min_depth_m": 1.2,
                "overflow_depth_m": 1.5},
      "lock": {"name": "Top Lock", "volume_m3": 120}
    },
    {
      "pound": {"name": "Mill Pound", "area_m2": 6000, "start_depth_m": 1.4, "min_depth_m": 1.2,
                "overflow_depth_m": 1.5},
      "lock": {"name": "Top  Lock ", "volume_m3": 120}
    }
  ],
  "boats": []
}
