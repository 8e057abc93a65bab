{
  "pressures": [
    {"name": "separator", "tolerance": 0.5, "pair_tolerance": 0.25, "safe": 0}
  ],
  "valves": [
    {"name": "inlet", "safe": "closed"},
    {"name": "blowdown", "safe": "open"}
  ],
  "strikes_to_exclude": 3,
  "probation_cycles": 5
}
