// The workshop file for the shift after a run, which starts where that run ended.
import ./cutter { Quality }
import ./geometry { Rect }
import ./ids { GroupId, SheetId }
import ./rack { Placement }
import ./simulation { Burn, World }
import ./workshop { Board, BoardPiece, Fault, Machine, Minutes, Order, Workshop, earliest_due }

// An area that a laser started on, and its cutter's record of the piece.
data Cut { burn: Burn, quality: Quality }

pub fn next_shift(world: World) -> Workshop {
  shop = world.catalog.shop
  Workshop {
    ..shop,
    cutters: cutters_after(world),
    orders: open_orders(world),
    faults: shop.faults.filter_map(fault => fault_after(fault, shop.minutes)),
    inspections: shop.inspections.filter_map(round => round_after(round, shop.minutes)),
  }
}

// A run includes its last minute, so a round at that minute has been made.
fn round_after(round: Minutes, elapsed: Minutes) -> Minutes? {
  if round > elapsed { round - elapsed } else { none }
}

// Returns none if the fault has been mended.
fn fault_after(fault: Fault, elapsed: Minutes) -> Fault? {
  if fault.at > elapsed { return Fault { ..fault, at: fault.at - elapsed } }
  minutes = fault.minutes else return Fault { ..fault, at: 0 }
  remaining = fault.at + minutes - elapsed
  if remaining > 0 { Fault { ..fault, at: 0, minutes: remaining } } else { none }
}

fn order_after(order: Order, elapsed: Minutes) -> Order {
  Order {
    ..order,
    arrives: max(order.arrives - elapsed, 0),
    due: max(order.due - elapsed, earliest_due),
  }
}

fn open_orders(world: World) -> List<Order> {
  catalog = world.catalog
  var orders = List<Order>()
  groups = List.filled_by(catalog.groups.size, at => GroupId(at))
  for at, own in groups.group_by(id => catalog.group(id).order) {
    if own.all(id => is_credited(world, id)) { continue }
    var order = order_after(catalog.shop.orders[at], catalog.shop.minutes)
    order.credited += own.filter(id => is_credited(world, id)).map(id => "{catalog.group_name(id)}")
    orders.push(order)
  }

  orders
}

fn is_credited(world: World, id: GroupId) -> Bool {
  world.desk.saved.accounts[Int(id)].is_credited()
}

fn cutters_after(world: World) -> List<Machine> {
  cuts = all_cuts(world).group_by(cut => cut.burn.placement.sheet)
  var machines = world.catalog.shop.cutters.map(machine => Machine { ..machine, sheets: [] })
  for at, (owner, board) in world.catalog.boards {
    machines[Int(owner)].sheets.push(board_after(world, board, cuts.get(SheetId(at)) else []))
  }

  machines
}

// Each laser's are in the order of cutting, from those that the run's own file had as pieces.
fn all_cuts(world: World) -> List<Cut> {
  world.stations.flat_map(station => List.filled_by(station.burns.size, at => Cut {
    burn: station.burns[at],
    quality: station.cutter.saved.pieces[at].quality,
  }))
}

fn board_after(world: World, board: Board, cuts: [Cut]) -> Board {
  var after = Board { ..board, pieces: [] }
  for cut in cuts {
    if as_piece(world, cut) is some(piece) {
      after.pieces.push(piece)
    } else {
      after.holes.push(cut.burn.placement.rect)
    }
  }

  after
}

// Returns none if the piece can no longer earn a credit.
fn as_piece(world: World, cut: Cut) -> BoardPiece? {
  Placement { part, rect, .. } = cut.burn.placement
  if cut.quality is :rejected or is_credited(world, part.group) { return none }

  Rect { x, y, width, height } = rect
  var piece = BoardPiece { part: world.catalog.part_name(part), x, y, width, height }
  if cut.quality is not :good { piece.percent_cut = cut.burn.percent_cut(world.now) }
  piece
}
