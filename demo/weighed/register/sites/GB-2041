{
  "id": "GB-2041",
  "name": "Wharfe Abattoir",
  "certifier": "Pennine Halal Board",
  "approvals": [
    {"reference": "PHB-118", "activity": "slaughter", "from": "2026-04-01", "until": "2027-03-31"}
  ],
  "suspensions": [
    {"activity": "slaughter", "from": "2026-12-07", "until": "2026-12-11"}
  ],
  "methods": [
    {"method": "hand-cut unstunned", "from": "2024-04-01"}
  ]
}
