import ./geometry { Length }
import ./sheet { Sheet }

fn shape(width: Length, height: Length) -> Shape { Shape { width, height, can_turn: true } }

test "a set that the search placed takes up its room" {
  var search = Search(), space = Space.of(Sheet(502, 502, 2, []))
  expect search.place_all(edit space, [shape(300, 200); 4]) is not none
  expect space.largest_gap() == Rect { x: 202, y: 202, width: 98, height: 98 }
}

test "the search keeps to a sheet of the largest size, with the widest kerf" {
  var search = Search(), space = Space.of(Sheet(1_000_000, 1_000_000, each(1, 1_000_000), []))
  expect search.place_all(edit space, [
    shape(1_000_000, 500_000),
    shape(500_000, 500_000),
    shape(1, 1),
  ]) is none
}

test "a failed search is remembered, but only for the same shapes and space" {
  var search = Search(), narrow = Space.of(Sheet(502, 501, 2, []))
  for _ in 0..2 {
    expect search.place_all(edit narrow, [shape(300, 200); 4]) is none
  }

  expect search.misfits.size == 1

  var square = Space.of(Sheet(502, 502, 2, []))
  expect search.place_all(edit square, [shape(300, 200); 4]) is not none
  expect search.place_all(edit narrow, [shape(299, 200); 4]) is not none
}

test "a layout that's found without a search is kept" (sides: [(u8, u8); 4]) {
  shapes = sides.map(((width, height)) => shape(1 + Int(width), 1 + Int(height)))
  var search = Search(), space = Space.of(Sheet(400, 300, 2, [])), plain = copy space
  if plain.place_all(shapes) is some(places) {
    expect search.place_all(edit space, shapes) == Packing { places }
  }
}
