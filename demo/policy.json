{
  "certifier": "Pennine Halal Board",
  "accepted_methods": ["hand-cut unstunned"]
}
