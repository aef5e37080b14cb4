{
  "code": "D-102",
  "date": "2026-12-18",
  "trays": [
    {"label": "T2", "product": "Lamb mince", "batch": "M-30", "kg": 10},
    {"label": "T3", "product": "Mutton shoulder", "batch": "C-22", "kg": 5}
  ]
}
