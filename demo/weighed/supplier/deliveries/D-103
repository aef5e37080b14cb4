{
  "code": "D-103",
  "date": "2026-12-21",
  "trays": [
    {"label": "T4", "product": "Lamb chops", "batch": "C-20", "kg": 7.5}
  ]
}
