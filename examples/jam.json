{
  "minutes": 5,
  "cutters": [
    {"name": "Ada", "speed": 10, "sheets": [
      {"name": "strip", "material": "oak", "width": 600, "height": 20, "is_offcut": true}
    ]},
    {"name": "Bram", "speed": 10, "sheets": [
      {"name": "plank", "material": "oak", "width": 600, "height": 40}
    ]}
  ],
  "orders": [
    {"name": "box", "material": "oak", "due": 30, "parts": [
      {"name": "slat", "width": 180, "height": 20, "count": 3}
    ]}
  ],
  "faults": [{"at": 1, "node": "Ada", "kind": "jam"}],
  "inspections": [2]
}
