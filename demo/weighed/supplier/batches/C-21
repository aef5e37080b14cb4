{
  "id": "C-21",
  "activity": "cutting",
  "site": "GB-4417",
  "date": "2026-12-16",
  "sources": ["S-12"],
  "kg": 16,
  "used": [{"batch": "S-12", "kg": 20}]
}
