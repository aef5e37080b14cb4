{
  "id": "M-30",
  "activity": "mixing",
  "site": "GB-4417",
  "date": "2026-12-17",
  "sources": ["C-20", "C-21"],
  "kg": 10,
  "used": [{"batch": "C-20", "kg": 6}, {"batch": "C-21", "kg": 4}]
}
