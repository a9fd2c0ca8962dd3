// Workshops for the tests, and the records that they're made of.
import ./geometry { Length }
import ./workshop { Board, Machine, MatchedSet, Minutes, Order, Part, Workshop }

pub fn ply_board(take name: Text, width: Length, height: Length) -> Board {
  Board { name, material: "ply", width, height }
}

pub fn ply_offcut(take name: Text, width: Length, height: Length) -> Board {
  Board { ..ply_board(name, width, height), is_offcut: true }
}

pub fn plate(width: Length, height: Length) -> Part { Part { name: "plate", width, height } }

pub fn one_part(take name: Text, take part: Part, due: Minutes, arrives: Minutes = 0) -> Order {
  Order { name, material: "ply", arrives, due, parts: [part] }
}

pub fn one_set(take name: Text, take set: Text, take part: Part, due: Minutes) -> Order {
  Order { name, material: "ply", due, sets: [MatchedSet { name: set, parts: [part] }] }
}

pub fn ada_alone(take sheets: List<Board>, take orders: List<Order>, minutes: Minutes) -> Workshop {
  Workshop { minutes, cutters: [Machine { name: "Ada", speed: 10, sheets }], orders }
}
