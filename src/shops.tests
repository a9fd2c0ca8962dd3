// Workshops for the tests, and the records that they're made of. A test changes the fields that it
// cares about, and encodes the result if it needs a file.
import ./geometry { Length, Offset, Rect }
import ./workshop {
  Board, BoardPiece, Fault, FaultKind, Machine, MatchedSet, Minutes, Order, Part, Workshop,
}

pub fn ply_board(take name: Text, width: Length, height: Length) -> Board {
  Board { name, material: "ply", width, height }
}

pub fn ply_offcut(take name: Text, width: Length, height: Length) -> Board {
  Board { ..ply_board(name, width, height), is_offcut: true }
}

pub fn with_holes(take board: Board, holes: [(Offset, Offset, Length, Length)]) -> Board {
  Board { ..board, holes: holes.map(((x, y, width, height)) => Rect { x, y, width, height }) }
}

pub fn plate(width: Length, height: Length) -> Part { Part { name: "plate", width, height } }

pub fn one_part(take name: Text, take part: Part, due: Minutes, arrives: Minutes = 0) -> Order {
  Order { name, material: "ply", arrives, due, parts: [part] }
}

pub fn one_set(take name: Text, take set: Text, take part: Part, due: Minutes) -> Order {
  Order { name, material: "ply", due, sets: [MatchedSet { name: set, parts: [part] }] }
}

pub fn ada_alone(take sheets: List<Board>, take orders: List<Order>, minutes: Minutes) -> Workshop {
  Workshop { minutes, cutters: [Machine { name: "Ada", speed: 10, sheets }], orders }
}

pub fn ada_jams(minutes: Minutes) -> Fault { Fault { at: 0, node: "Ada", kind: :jam, minutes } }

// Two minutes in which Ada has these sheets, and Bram has those. Both are fast.
pub fn short_shift(
  take orders: List<Order>,
  take ada: List<Board>,
  take bram: List<Board>,
) -> Workshop {
  cutters: List<Machine> = [
    Machine { name: "Ada", speed: 50, sheets: ada },
    Machine { name: "Bram", speed: 50, sheets: bram },
  ]

  Workshop { minutes: 2, kerf: 2, cutters, orders }
}

pub fn with_full_sheets(take orders: List<Order>, minutes: Minutes) -> Workshop {
  shop = short_shift(orders, [ply_board("a", 2440, 1220)], [ply_board("b", 2440, 1220)])
  Workshop { ..shop, minutes, kerf: 1 }
}

pub fn with_small_sheets(take orders: List<Order>, minutes: Minutes) -> Workshop {
  shop = short_shift(orders, [ply_board("a", 600, 300)], [ply_board("b", 800, 300)])
  Workshop { ..shop, minutes, kerf: 1 }
}

pub const new_birch = ply_board("birch", 1200, 600)
pub const square = Part { name: "p", width: 200, height: 200 }
pub const shelf = one_part("shelf", square, due: 30)

// Each of these takes 50 seconds, so a fault on the minute comes partway through one.
pub const three_squares = Part { name: "square", width: 100, height: 100, count: 3 }

// Ann wins the order at first, since she has an offcut and Bo has only a full sheet.
pub fn two_cutters(take faults: List<Fault>, is_set: Bool = false, due: Minutes = 20) -> Workshop {
  board = Board { name: "full", material: "birch", width: 600, height: 200 }
  order = Order { name: "order", material: "birch", due }
  Workshop {
    minutes: 30,
    cutters: [
      Machine { name: "Ann", speed: 10, sheets: [Board { ..board, name: "off", is_offcut: true }] },
      Machine { name: "Bo", speed: 10, sheets: [board] },
    ],
    orders: [
      if is_set {
        Order { ..order, sets: [MatchedSet { name: "set", parts: [three_squares] }] }
      } else {
        Order { ..order, parts: [three_squares] }
      },
    ],
    faults,
  }
}

// With no minutes, it's never mended.
pub fn on_ann(kind: FaultKind, at: Minutes, minutes: Minutes? = none) -> Fault {
  Fault { at, node: "Ann", kind, minutes }
}

// Ann jams in the second of three parts, and Bo takes over the third.
pub fn handover(take part_name: Text = "slat") -> Workshop {
  strip = Board { name: "strip", material: "oak", width: 600, height: 20, is_offcut: true }
  full = Board { name: "full", material: "oak", width: 600, height: 40 }
  slats = Part { name: part_name, width: 180, height: 20, count: 3 }
  Workshop {
    minutes: 5,
    kerf: 0,
    cutters: [
      Machine { name: "Ann", speed: 10, sheets: [strip] },
      Machine { name: "Bo", speed: 10, sheets: [full] },
    ],
    orders: [Order { name: "box", material: "oak", due: 30, parts: [slats] }],
    faults: [on_ann(:jam, at: 1)],
  }
}

pub const side = Part { name: "side", width: 100, height: 100 }

pub fn with_box(take parts: List<Part>, take sets: List<MatchedSet> = []) -> Workshop {
  with_small_sheets([Order { ..shelf, name: "box", parts, sets }], 3)
}

const two_flaps = MatchedSet { name: "lid", parts: [Part { ..side, name: "flap", count: 2 }] }

pub fn with_credits(take credited: List<Text>) -> Workshop {
  var shop = with_box([Part { ..side, count: 2 }], [two_flaps])
  shop.orders[0].credited = credited
  shop.orders.push(Order { ..shelf, credited: ["shelf/p"] })
  Workshop { ..shop, minutes: 0 }
}

pub const leaf = Part { name: "leaf", width: 200, height: 100, count: 2 }

pub const first_leaf = BoardPiece {
  part: "chest/doors/leaf#1",
  x: 0,
  y: 0,
  width: 200,
  height: 100,
}

// Ada has a new sheet, and Bram has a strip with these pieces.
pub fn with_strip(take pieces: List<BoardPiece>) -> Workshop {
  doors = MatchedSet { name: "doors", parts: [leaf] }
  chest = Order { name: "chest", material: "ply", due: 30, sets: [doors] }
  strip = Board { name: "strip", material: "ply", width: 600, height: 200, pieces }
  short_shift([chest], [new_birch], [strip])
}
