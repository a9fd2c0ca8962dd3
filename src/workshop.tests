const example: Str = embed "../examples/workshop.json"

test "the example is read, with defaults for what it leaves out" {
  shop = parse(example)
  expect shop.cutters.size == 3 and shop.orders.size == 4
  expect shop.orders[0].arrives == 0 and shop.orders[0].parts[0].can_turn
  expect shop.faults[4] == Fault { at: 98, node: "Cleo", kind: :jam, minutes: none }
}

test "a written file reads back the same, whatever its names hold" {
  shop = parse(example.replace("Ada", each(`Ada`, `A\"d\\a`, `[{é, \"x\": 1}]`)))
  expect parse(shop.file_text()) == shop
}

test "a written file has a line for each sheet, hole, piece, part and fault" {
  board = Board {
    name: "a",
    material: "oak",
    width: 90,
    height: 9,
    holes: [Rect { x: 0, y: 0, width: 5, height: 5 }, Rect { x: 6, y: 0, width: 5, height: 5 }],
    pieces: [BoardPiece { part: "box/lid", x: 12, y: 0, width: 5, height: 5, percent_cut: 0 }],
  }

  parts: List<Part> = [Part { name: "lid", width: 5, height: 5 }]
  shop = Workshop {
    cutters: [Machine { name: "Ann", speed: 1, sheets: [board] }],
    orders: [Order { name: "box", material: "oak", due: -5, parts }],
    faults: [Fault { at: 0, node: "Ann", kind: :jam }],
  }

  expect shop.file_text() == """
    \{
      "minutes": 480,
      "kerf": 1,
      "network": \{"loss_percent": 0, "repeat_percent": 0, "max_delay_seconds": 1},
      "cutters": [
        \{"name": "Ann", "speed": 1, "sheets": [
          \{"name": "a", "material": "oak", "width": 90, "height": 9, "is_offcut": false, "holes": [
            \{"x": 0, "y": 0, "width": 5, "height": 5},
            \{"x": 6, "y": 0, "width": 5, "height": 5}
          ], "pieces": [
            \{"part": "box/lid", "x": 12, "y": 0, "width": 5, "height": 5, "percent_cut": 0}
          ]}
        ]}
      ],
      "orders": [
        \{"name": "box", "material": "oak", "arrives": 0, "due": -5, "parts": [
          \{"name": "lid", "width": 5, "height": 5, "count": 1, "can_turn": true}
        ], "sets": [], "credited": []}
      ],
      "faults": [
        \{"at": 0, "node": "Ann", "kind": "jam"}
      ],
      "inspections": []
    }

    """
}
