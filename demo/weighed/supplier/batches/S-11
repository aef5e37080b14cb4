{
  "id": "S-11",
  "activity": "slaughter",
  "site": "GB-2041",
  "date": "2026-12-10",
  "kg": 30
}
