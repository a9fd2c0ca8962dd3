import ./sheet { Sheet }
import ./workshop { BoardPiece, Machine }

type Corner = Int where 0 <= it <= 11
type Side = Int where 1 <= it <= 6
type Kerf = Int where 0 <= it <= 2

fn ply(width: Length, height: Length, take holes: List<Rect> = []) -> Board {
  Board { name: "a", material: "ply", width, height, holes }
}

test "an exact fit counts, with a kerf from a hole and none at the edge" {
  holes: List<Rect> = [Rect { x: 0, y: 0, width: 200, height: 100 }]
  expect fits_among_holes(ply(302, 100, holes), 100, 2)
  expect not fits_among_holes(ply(301, 100, holes), 100, 2)
  expect fits_among_holes(ply(200, 202, holes), 100, 2)
  expect not fits_among_holes(ply(200, 201, holes), 100, 2)
}

test "the largest sheet takes the largest square, and the largest kerf leaves no room" {
  most = 1_000_000
  speck = Rect { x: each(0, most - 1), y: each(0, most - 1), width: 1, height: 1 }
  expect fits_among_holes(ply(most, most), most, most)
  expect not fits_among_holes(ply(most, most, [speck]), most, 0)
  expect not fits_among_holes(ply(most, most, [speck]), 1, most)
}

// The holes come in any order, and may overlap, as a file's may.
test "a square fits just if trying every place finds one" (
  areas: List<(Corner, Corner, Side, Side)>,
  kerf: Kerf,
) {
  holes = areas.map(((x, y, width, height)) => Rect { x, y, width, height })
  sheet = Sheet(17, 17, kerf, holes)
  for side in 1..=18 {
    var has_place = false
    for x in 0..17 {
      for y in 0..17 {
        if sheet.is_free(Rect { x, y, width: side, height: side }) { has_place = true }
      }
    }

    expect fits_among_holes(ply(17, 17, holes), side, kerf) == has_place
  }
}

const most_of_it = Rect { x: 0, y: 0, width: 150, height: 150 }

fn shop_with(take ann: List<Board>, take bo: List<Board> = []) -> Workshop {
  cutters: List<Machine> = [
    Machine { name: "Ann", speed: 10, sheets: ann },
    Machine { name: "Bo", speed: 10, sheets: bo },
  ]

  Workshop { cutters, orders: [] }
}

test "used-up offcuts go, and new sheets, the order of the rest and an emptied cutter stay" {
  marked = Board { ..ply(300, 99), name: "marked", is_offcut: true }
  tiny = Board { ..ply(1, 1), name: "tiny" }
  skeleton = Board { ..ply(250, 250, [most_of_it]), name: "skeleton" }
  roomy = Board { ..ply(251, 250, [most_of_it]), name: "roomy" }
  last = Board { ..marked, name: "last" }

  var shop = shop_with([marked, tiny, skeleton, roomy], [last])
  expect discard_used_up(edit shop, 100) == [
    Discard { cutter: "Ann", board: marked },
    Discard { cutter: "Ann", board: skeleton },
    Discard { cutter: "Bo", board: last },
  ]

  expect shop == shop_with([tiny, roomy])
}

test "a used-up offcut stays while it holds a good or a doubtful piece" {
  var piece = BoardPiece { part: "box/side", x: 151, y: 0, width: 49, height: 150 }
  if each(false, true) { piece.percent_cut = each(0, 99) }
  before = shop_with([Board { ..ply(200, 150, [most_of_it]), pieces: [piece] }])
  var shop = copy before
  expect discard_used_up(edit shop, 100).is_empty() and shop == before
}
