{
  "id": "GB-4417",
  "name": "Aire Cutting Rooms",
  "certifier": "Pennine Halal Board",
  "approvals": [
    {"reference": "PHB-204", "activity": "cutting", "from": "2026-07-01", "until": "2027-06-30"},
    {"reference": "PHB-205", "activity": "mixing", "from": "2025-12-01", "until": "2027-06-30"}
  ],
  "suspensions": []
}
