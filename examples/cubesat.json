{
  "satellite": {
    "inertia_kg_m2": { "xx": 0.036, "yy": 0.033, "zz": 0.007 },
    "spin_deg_s": [6, -4, 7],
    "coil_saturation_a_m2": [0.2, 0.2, 0.15]
  },
  "orbit": { "altitude_km": 500, "inclination_deg": 97.4 },
  "field": { "equator_microtesla": 29.7, "tilt_deg": 9.2 },
  "controller": {
    "damping_gain": 0.12,
    "pointing_gain": 0.02,
    "settle_below_deg_s": 0.5,
    "hold_s": 300,
    "resume_above_deg_s": 2
  },
  "step_s": 0.1,
  "duration_s": 7200
}
