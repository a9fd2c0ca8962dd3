// The workshop file for the shift after a run, which starts where that run ended.
import ./cutter { Quality }
import ./geometry { Rect }
import ./ids { GroupId, SheetId }
import ./rack { Placement }
import ./simulation { Burn, World }
import ./workshop { Board, BoardPiece, Fault, Machine, Minutes, Order, Workshop, earliest_due }

// An area that a laser started on, and its cutter's record of the piece.
data CutArea { burn: Burn, quality: Quality }

pub fn next_shift(world: World) -> Workshop {
  // Each sheet stays with its cutter, and has a hole or a piece wherever a laser has been.
  claim every at, (owner, board) in world.catalog.boards {
    any after in result.cutters[Int(owner)].sheets { is_left_of(after, board, SheetId(at), world) }
  }

  // No part goes without its credit and is forgotten.
  claim every at, group in world.catalog.groups {
    is_credited(world, GroupId(at)) or any order in result.orders {
      is_rest_of(order, group.order, world, world.catalog.groups.size)
    }
  }

  shop = world.catalog.shop
  Workshop {
    ..shop,
    cutters: cutters_after(world),
    orders: open_orders(world),
    faults: shop.faults.filter_map(fault => fault_after(fault, shop.minutes)),
    inspections: shop.inspections.filter_map(round => round_after(round, shop.minutes)),
  }
}

// A run includes its last minute, so a round at that minute has been made.
fn round_after(round: Minutes, elapsed: Minutes) -> Minutes? {
  if round > elapsed { round - elapsed } else { none }
}

// Returns none if the fault has been mended.
fn fault_after(fault: Fault, elapsed: Minutes) -> Fault? {
  // The node is out of order for just the minutes that it would have been in one long shift.
  claim every minute: Int {
    if minute >= 0 {
      (result is some(after) and is_in_force(after, minute)) == is_in_force(fault, elapsed + minute)
    }
  }

  claim if result is some(after) { after.node == fault.node and after.kind == fault.kind }

  if fault.at > elapsed { return Fault { ..fault, at: fault.at - elapsed } }
  minutes = fault.minutes else return Fault { ..fault, at: 0 }
  remaining = fault.at + minutes - elapsed
  if remaining > 0 { Fault { ..fault, at: 0, minutes: remaining } } else { none }
}

fn order_after(order: Order, elapsed: Minutes) -> Order {
  Order {
    ..order,
    arrives: max(order.arrives - elapsed, 0),
    due: max(order.due - elapsed, earliest_due),
  }
}

fn open_orders(world: World) -> List<Order> {
  claim every at, group in world.catalog.groups {
    is_credited(world, GroupId(at)) or any order in result {
      is_rest_of(order, group.order, world, world.catalog.groups.size)
    }
  }

  catalog = world.catalog
  var orders = catalog.shop.orders.map(order => order_after(order, catalog.shop.minutes))
  var open = Set<Int>()
  for at, group in catalog.groups {
    invariant orders.size == catalog.shop.orders.size
    invariant every position, order in orders { is_rest_of(order, position, world, at) }
    invariant every done in 0..at {
      is_credited(world, GroupId(done)) or open.has(catalog.groups[done].order)
    }

    if is_credited(world, GroupId(at)) {
      orders[group.order].credited.push(catalog.group_name(GroupId(at)))
    } else {
      open.add(group.order)
    }
  }

  open.keys().map(position => orders[position])
}

fn is_credited(world: World, id: GroupId) -> Bool {
  world.desk.saved.accounts[Int(id)].is_credited()
}

fn cutters_after(world: World) -> List<Machine> {
  claim result.size == world.catalog.shop.cutters.size
  claim every at, (owner, board) in world.catalog.boards {
    result.get(Int(owner)) is some(machine)
      and any after in machine.sheets { is_left_of(after, board, SheetId(at), world) }
  }

  areas = all_areas(world).group_by(area => area.burn.placement.sheet)
  var machines = world.catalog.shop.cutters.map(machine => Machine { ..machine, sheets: [] })
  for at, (owner, board) in world.catalog.boards {
    invariant machines.size == world.catalog.shop.cutters.size
    invariant every done, (its_owner, before) in world.catalog.boards[..at] {
      machines.get(Int(its_owner)) is some(machine)
        and any after in machine.sheets { is_left_of(after, before, SheetId(done), world) }
    }

    machines[Int(owner)].sheets.push(board_after(world, board, areas.get(SheetId(at)) else []))
  }

  machines
}

// Each laser's are in the order of cutting, from those that the run's own file had as pieces.
fn all_areas(world: World) -> List<CutArea> {
  claim every station in world.stations {
    every at, burn in station.burns {
      result.has(CutArea { burn, quality: station.cutter.saved.pieces[at].quality })
    }
  }

  world.stations.flat_map(station => List.filled_by(station.burns.size, at => CutArea {
    burn: station.burns[at],
    quality: station.cutter.saved.pieces[at].quality,
  }))
}

fn board_after(world: World, board: Board, areas: [CutArea]) -> Board {
  claim is_same_sheet(result, board)
  claim every area in areas { records(result, area, world) }

  var after = Board { ..board, pieces: [] }
  for area in areas {
    if as_piece(world, area) is some(piece) {
      after.pieces.push(piece)
    } else {
      after.holes.push(area.burn.placement.rect)
    }
  }

  after
}

// Returns none if the piece can no longer earn a credit.
fn as_piece(world: World, area: CutArea) -> BoardPiece? {
  Placement { part, rect, .. } = area.burn.placement
  if area.quality is :rejected or is_credited(world, part.group) { return none }

  Rect { x, y, width, height } = rect
  var piece = BoardPiece { part: world.catalog.part_name(part), x, y, width, height }
  if area.quality is not :good { piece.percent_cut = area.burn.percent_cut(world.now) }
  piece
}

spec fn is_in_force(fault: Fault, minute: Int) -> Bool {
  fault.at <= minute
    and if fault.minutes is some(minutes) { minute < fault.at + minutes } else { true }
}

// It's the whole of the order at this position, and lists just what has its credit, from earlier
// shifts or among this many of the groups.
spec fn is_rest_of(after: Order, position: Int, world: World, group_count: Int) -> Bool {
  catalog = world.catalog
  order = catalog.shop.orders.get(position) else return false
  after == Order { ..order, arrives: after.arrives, due: after.due, credited: after.credited }
    and every name: Text {
      after.credited.has(name)
        == (order.credited.has(name) or any at, group in catalog.groups {
          at < group_count
            and group.order == position
            and is_credited(world, GroupId(at))
            and catalog.group_name(GroupId(at)) == name
        })
    }
}

// It's this sheet, with a record of each cut that any laser started on it.
spec fn is_left_of(after: Board, board: Board, id: SheetId, world: World) -> Bool {
  is_same_sheet(after, board) and every station in world.stations {
    every at, burn in station.burns {
      burn.placement.sheet != id
        or records(after, CutArea { burn, quality: station.cutter.saved.pieces[at].quality }, world)
    }
  }
}

spec fn is_same_sheet(after: Board, board: Board) -> Bool {
  after == Board { ..board, holes: after.holes, pieces: after.pieces }
    and board.holes.is_prefix_of(after.holes)
}

// The area is a hole if it failed inspection or its part has its credit. Otherwise it's a piece of
// that part, which is good just if its cutter has it as good.
spec fn records(board: Board, area: CutArea, world: World) -> Bool {
  placement = area.burn.placement
  if area.quality is :rejected or is_credited(world, placement.part.group) {
    board.holes.has(placement.rect)
  } else {
    any piece in board.pieces {
      piece.rect() == placement.rect
        and piece.part == world.catalog.part_name(placement.part)
        and (piece.percent_cut is none) == (area.quality is :good)
    }
  }
}
