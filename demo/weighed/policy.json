{
  "certifier": "Pennine Halal Board",
  "accepted_methods": ["hand-cut unstunned"],
  "weight_tolerance_percent": 2
}
