type Side = Int where 1 <= it <= 8
type Kerf = Int where 0 <= it <= 2

fn shape(width: Length, height: Length, can_turn: Bool = true) -> Shape {
  Shape { width, height, can_turn }
}

test "a part is only turned if it may be" {
  var space = Space.of(Sheet(100, 40, 0, []))
  expect space.place_all([shape(30, 90, can_turn: false)]) is none
  expect space.place_all([shape(30, 90)]) == [Rect { x: 0, y: 0, width: 90, height: 30 }]
}

test "four parts fill a sheet exactly, with a kerf between them and none at the edges" {
  var space = Space.of(Sheet(602, 402, 2, []))
  expect space.place_all([shape(200, 300); 4]) is not none
  expect space.largest_gap() is none
}

test "a set that doesn't fit takes no room" {
  var space = Space.of(Sheet(100, 100, 0, []))
  expect space.place_all([shape(60, 60), shape(60, 60)]) is none
  expect space.largest_gap()?.width == 100
}

test "a part is placed exactly when the sheet has a free spot for it" (
  parts: List<(Side, Side, Bool)>,
  hole: (Side, Side, Side, Side),
  kerf: Kerf,
) {
  var sheet = Sheet(16, 16, kerf, [Rect { x: hole.0, y: hole.1, width: hole.2, height: hole.3 }])
  for (width, height, can_turn) in parts {
    var space = Space.of(sheet)
    if space.place_all([shape(width, height, can_turn)]) is some([place]) {
      expect (place.width, place.height) == (width, height)
        or (can_turn and (place.height, place.width) == (width, height))
      expect sheet.reserve(place)
    } else {
      for x in 0..16 {
        for y in 0..16 {
          expect not sheet.is_free(Rect { x, y, width, height })
          expect not (can_turn and sheet.is_free(Rect { x, y, width: height, height: width }))
        }
      }
    }
  }
}
