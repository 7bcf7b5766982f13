{
  "name": "HSK-A63 24k spindle, 16 mm end mill, Al 7075",
  "cutter": { "diameter_mm": 16, "teeth": 3, "flute_length_mm": 20 },
  "modes": [
    { "direction": "x", "frequency_hz": 910, "damping_ratio": 0.032, "stiffness_n_per_um": 14 },
    { "direction": "x", "frequency_hz": 1780, "damping_ratio": 0.025, "stiffness_n_per_um": 32 },
    { "direction": "y", "frequency_hz": 945, "damping_ratio": 0.035, "stiffness_n_per_um": 16 },
    { "direction": "y", "frequency_hz": 1850, "damping_ratio": 0.028, "stiffness_n_per_um": 35 }
  ],
  "material": { "tangential_n_per_mm2": 796, "radial_n_per_mm2": 169, "edge_n_per_mm": 27 },
  "cut": { "milling": "down", "width_mm": 8, "feed_per_tooth_mm": 0.15 },
  "spindle": {
    "min_rpm": 3000,
    "max_rpm": 24000,
    "max_power_kw": 9,
    "torque_curve": [
      { "rpm": 0, "torque_nm": 11 },
      { "rpm": 8000, "torque_nm": 11 },
      { "rpm": 20000, "torque_nm": 4.4 },
      { "rpm": 24000, "torque_nm": 3.2 }
    ]
  }
}
