// Every way in which a workshop can contradict itself. Only a workshop that passes these checks
// gets a Catalog, and nothing can be run without one.
part of catalog

// Fails with the first mistake that it finds, so the order of the checks decides the complaint.
pub fn Catalog.new(take shop: Workshop) -> Catalog {
  check_names(shop)
  check_holes(shop)
  check_orders(shop)
  check_faults(shop)

  var catalog = Catalog.numbered(shop)
  catalog.carried = catalog.read_pieces()
  catalog.check_full_names()
  catalog.check_credits()
  catalog
}

fn check_names(shop: Workshop) {
  cutters: List<Text> = shop.cutters.map(cutter => cutter.name)
  if cutters.has(desk_name) {
    fail Invalid { message: "a cutter can't be named {desk_name}" }
  }

  check_distinct("cutters", cutters)
  check_distinct("sheets", shop.cutters.flat_map(cutter => cutter.sheets.map(board => board.name)))
  check_distinct("orders", shop.orders.map(order => order.name))
}

fn check_holes(shop: Workshop) {
  for cutter in shop.cutters {
    for board in cutter.sheets {
      bounds = Rect { x: 0, y: 0, width: board.width, height: board.height }
      if not board.holes.all(hole => bounds.contains(hole)) {
        fail Invalid { message: "sheet {board.name} has a hole that goes over its edge" }
      }
    }
  }
}

fn check_orders(shop: Workshop) {
  for order in shop.orders {
    if order.parts.is_empty() and order.sets.is_empty() {
      fail Invalid { message: "order {order.name} has no parts" }
    }
  }
}

fn check_faults(shop: Workshop) {
  for fault in shop.faults {
    if fault.node == desk_name {
      if fault.kind is :jam { fail Invalid { message: "the desk has no laser to jam" } }
    } else if not shop.cutters.any(cutter => cutter.name == fault.node) {
      fail Invalid {
        message: "a fault names {fault.node}, which is neither a cutter nor {desk_name}",
      }
    }
  }
}

// Fails unless each piece could have been cut where it is, for the part that it names.
fn Catalog.read_pieces(self) -> List<Carried> {
  claim if succeeds {
    every piece in result { 0 <= Int(piece.placement.sheet) < @boards.size }
  }

  // None is left out.
  claim if succeeds {
    every at, (_, board) in @boards {
      every piece in board.pieces {
        any read_piece in result {
          read_piece.placement.is_at(SheetId(at), piece.rect())
            and read_piece.percent_cut == piece.percent_cut
        }
      }
    }
  }

  var parts = Map<Text, PartId>()
  for at, label in @labels {
    for member in 0..label.members.size {
      parts[label.part_name(member)] = PartId { group: GroupId(at), member }
    }
  }

  var carried = List<Carried>()
  for at, (_, board) in @boards {
    var sheet = Sheet(board.width, board.height, @shop.kerf, board.holes)
    for piece in board.pieces {
      part = parts.get(piece.part) else fail bad_piece(board, piece, "isn't of an uncredited part")
      rect = piece.rect()
      group = @group(part.group)
      if board.material != group.material {
        fail bad_piece(board, piece, "is on the wrong material")
      }

      if not has_size(rect, group.shapes[part.member]) {
        fail bad_piece(board, piece, "hasn't its part's size")
      }

      if not sheet.bounds.contains(rect) { fail bad_piece(board, piece, "goes over the edge") }
      if not sheet.reserve(rect) {
        fail bad_piece(board, piece, "is within a kerf of a hole or another piece")
      }

      placement = Placement { part, sheet: SheetId(at), rect }
      carried.push(Carried { placement, percent_cut: piece.percent_cut })
    }
  }

  carried
}

fn has_size(rect: Rect, shape: Shape) -> Bool {
  claim result == has_shape(rect, shape)

  size = (rect.width, rect.height)
  size == (shape.width, shape.height) or (shape.can_turn and size == (shape.height, shape.width))
}

fn bad_piece(board: Board, piece: BoardPiece, problem: Str) -> Invalid {
  Invalid { message: "the piece {piece.part} on sheet {board.name} {problem}" }
}

// A report tells parts and sets apart only by their full names, so no two may share one.
fn Catalog.check_full_names(self) {
  var names = List<Text>()
  for label in @labels + @credited_earlier.map(entry => entry.1) {
    if label.group == label.prefix { names.push(label.group) }
    for member in 0..label.members.size { names.push(label.part_name(member)) }
  }

  check_distinct("parts or sets", names)
}

// Each name in an order's `credited` has to be one of its own.
fn Catalog.check_credits(self) {
  found = Set.of(@credited_earlier.map(((at, label)) => (at, label.group)))
  for at, order in @shop.orders {
    if repeated(order.credited) is some(name) {
      fail Invalid { message: "{name} is credited twice" }
    }

    if order.credited.first_where(name => not found.has((at, name))) is some(name) {
      fail Invalid {
        message: "{name} is credited, but isn't a loose part or a set of order {order.name}",
      }
    }
  }
}

fn check_distinct(things: Str, names: [Text]) {
  if repeated(names) is some(name) { fail Invalid { message: "two {things} are named {name}" } }
}

fn repeated(names: [Text]) -> Text? {
  var seen = Set<Text>()
  for name in names {
    if seen.has(name) { return name }
    seen.add(name)
  }

  none
}
