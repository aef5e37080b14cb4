{
  "id": "C-20",
  "activity": "cutting",
  "site": "GB-4417",
  "date": "2026-12-16",
  "sources": ["S-10"],
  "kg": 16,
  "used": [{"batch": "S-10", "kg": 20}]
}
