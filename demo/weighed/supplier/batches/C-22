{
  "id": "C-22",
  "activity": "cutting",
  "site": "GB-4417",
  "date": "2026-12-15",
  "sources": ["S-11"],
  "kg": 25,
  "used": [{"batch": "S-11", "kg": 30}]
}
