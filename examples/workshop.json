{
  "minutes": 120,
  "kerf": 2,
  "network": {"loss_percent": 25, "repeat_percent": 10, "max_delay_seconds": 4},
  "cutters": [
    {"name": "Ada", "speed": 15, "sheets": [
      {"name": "ada-birch", "material": "birch", "width": 1200, "height": 600},
      {"name": "ada-acrylic", "material": "acrylic", "width": 600, "height": 400}
    ]},
    {"name": "Bram", "speed": 20, "sheets": [
      {"name": "bram-birch", "material": "birch", "width": 1500, "height": 750},
      {"name": "bram-strip", "material": "birch", "width": 900, "height": 260, "is_offcut": true},
      {"name": "bram-walnut", "material": "walnut", "width": 1200, "height": 600}
    ]},
    {"name": "Cleo", "speed": 10, "sheets": [
      {"name": "cleo-birch", "material": "birch", "width": 1000, "height": 600, "holes": [
        {"x": 0, "y": 0, "width": 420, "height": 280},
        {"x": 600, "y": 380, "width": 250, "height": 220}
      ]},
      {"name": "cleo-walnut", "material": "walnut", "width": 1000, "height": 500},
      {"name": "cleo-acrylic", "material": "acrylic", "width": 500, "height": 300, "is_offcut": true}
    ]}
  ],
  "orders": [
    {"name": "bookcase", "material": "birch", "due": 40, "parts": [
      {"name": "side", "width": 580, "height": 200, "count": 2},
      {"name": "shelf", "width": 380, "height": 190, "count": 4}
    ]},
    {"name": "cabinet", "material": "walnut", "due": 45, "sets": [
      {"name": "doors", "parts": [
        {"name": "left", "width": 240, "height": 400, "can_turn": false},
        {"name": "right", "width": 240, "height": 400, "can_turn": false},
        {"name": "drawer", "width": 480, "height": 90, "can_turn": false}
      ]}
    ]},
    {"name": "toy-box", "material": "birch", "arrives": 20, "due": 80,
      "parts": [{"name": "base", "width": 300, "height": 220}],
      "sets": [{"name": "walls", "parts": [
        {"name": "long", "width": 300, "height": 120, "count": 2},
        {"name": "short", "width": 220, "height": 120, "count": 2}
      ]}]},
    {"name": "signs", "material": "acrylic", "arrives": 95, "due": 180, "parts": [
      {"name": "plate", "width": 240, "height": 95, "count": 6}
    ]}
  ],
  "faults": [
    {"at": 3, "node": "Cleo", "kind": "jam", "minutes": 12},
    {"at": 4, "node": "Ada", "kind": "power_cut", "minutes": 25},
    {"at": 20, "node": "desk", "kind": "power_cut", "minutes": 2},
    {"at": 24, "node": "Bram", "kind": "jam", "minutes": 70},
    {"at": 98, "node": "Cleo", "kind": "jam"}
  ],
  "inspections": [18, 60]
}
