import ./sheet { Sheet }

type Corner = Int where 0 <= it <= 11
type Side = Int where 1 <= it <= 6
type Kerf = Int where 0 <= it <= 2

fn ply(width: Length, height: Length, take holes: List<Rect> = []) -> Board {
  Board { name: "a", material: "ply", width, height, holes }
}

test "an exact fit counts, with a kerf from a hole and none at the edge" {
  holes: List<Rect> = [Rect { x: 0, y: 0, width: 200, height: 100 }]
  expect fits_among_holes(ply(302, 100, holes), 100, 2)
  expect not fits_among_holes(ply(301, 100, holes), 100, 2)
  expect fits_among_holes(ply(200, 202, holes), 100, 2)
  expect not fits_among_holes(ply(200, 201, holes), 100, 2)
}

test "the largest sheet takes the largest square, and the largest kerf leaves no room" {
  most = 1_000_000
  speck = Rect { x: each(0, most - 1), y: each(0, most - 1), width: 1, height: 1 }
  expect fits_among_holes(ply(most, most), most, most)
  expect not fits_among_holes(ply(most, most, [speck]), most, 0)
  expect not fits_among_holes(ply(most, most, [speck]), 1, most)
}

// The holes come in any order, and may overlap, as a file's may.
test "a square fits just if trying every place finds one" (
  areas: List<(Corner, Corner, Side, Side)>,
  kerf: Kerf,
) {
  holes = areas.map(((x, y, width, height)) => Rect { x, y, width, height })
  sheet = Sheet(17, 17, kerf, holes)
  for side in 1..=18 {
    var has_place = false
    for x in 0..17 {
      for y in 0..17 {
        if sheet.is_free(Rect { x, y, width: side, height: side }) { has_place = true }
      }
    }

    expect fits_among_holes(ply(17, 17, holes), side, kerf) == has_place
  }
}
