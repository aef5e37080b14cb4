{
  "code": "D-101",
  "date": "2026-12-18",
  "trays": [
    {"label": "T1", "product": "Lamb chops", "batch": "C-20", "kg": 10}
  ]
}
