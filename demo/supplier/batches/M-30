{
  "id": "M-30",
  "activity": "mixing",
  "site": "GB-4417",
  "date": "2026-12-17",
  "sources": ["C-20", "C-21"]
}
