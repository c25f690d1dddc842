{
  "opens": "08:00", "closes": "10:00",
  "flight": [
    {
      "pound": {"name": "Summit", "area_m2": 6000, "start_depth_m": 1.49, "min_depth_m": 1.2,
                "overflow_depth_m": 1.5, "inflow_l_per_s": 12.5},
      "lock": {"name": "Top Lock", "volume_m3": 120, "starts": "full"}
    },
    {
      "pound": {"name": "Mill Pound", "area_m2": 700, "start_depth_m": 1.3, "min_depth_m": 1.2,
                "overflow_depth_m": 1.5, "inflow_l_per_s": 0.9},
      "lock": {"name": "Mill Lock", "volume_m3": 120}
    }
  ],
  "boats": []
}
