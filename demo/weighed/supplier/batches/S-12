{
  "id": "S-12",
  "activity": "slaughter",
  "site": "GB-2041",
  "date": "2026-12-14",
  "kg": 20
}
