// Numbers a workshop's sheets and groups for the nodes, and keeps their names for the reports.
part catalog/checks

import ./desk { Group }
import ./geometry { Rect }
import ./ids { CutterId, GroupId, PartId, SheetId }
import ./rack { Placement, Rack, Stock }
import ./sheet { Sheet }
import ./space { Shape, has_shape }
import ./workshop { Board, BoardPiece, Invalid, Order, Part, PercentCut, Workshop, desk_name }

pub type Catalog {
  pub readonly shop: Workshop,
  pub readonly boards: List<(CutterId, Board)> = [],  // A SheetId is a position here.
  pub readonly groups: List<Group> = [],
  pub readonly carried: List<Carried> = [],  // In the file's order.
  labels: List<Label> = [],

  // What was credited in an earlier shift, and its order. It's no group, so no node hears of it.
  credited_earlier: List<(Int, Label)> = [],
}
  // Each sheet is at one of the cutters, and each carried piece is on one of the sheets.
  claim every entry in @boards { 0 <= Int(entry.0) < @shop.cutters.size }
  claim every piece in @carried { 0 <= Int(piece.placement.sheet) < @boards.size }

// A piece from an earlier shift. It's doubtful if it has a percentage, and otherwise good.
pub data Carried { placement: Placement, percent_cut: PercentCut? }

// A part's full name is the prefix, a slash and its own name. A set is its parts' prefix.
data Label { group: Text, prefix: Text, members: List<Text> }

// It isn't checked yet, and has no carried pieces.
fn Catalog.numbered(take shop: Workshop) -> Catalog {
  var catalog = Catalog { shop }
  for at, cutter in shop.cutters {
    for board in cutter.sheets { catalog.boards.push((CutterId(at), board)) }
  }

  for at, order in shop.orders {
    credited = Set.of(order.credited)
    for (label, shapes) in groups_of(order) {
      if credited.has(label.group) {
        catalog.credited_earlier.push((at, label))
      } else {
        catalog.add_group(at, order, label, shapes)
      }
    }
  }

  catalog
}

fn groups_of(order: Order) -> List<(Label, List<Shape>)> {
  sets = order.sets.map(set => {
    name = "{order.name}/{set.name}"
    labeled(name, name, copies(set.parts))
  })

  sets + copies(order.parts).map(part => labeled("{order.name}/{part.0}", order.name, [part]))
}

fn labeled(name: Str, prefix: Str, members: [(Text, Shape)]) -> (Label, List<Shape>) {
  label = Label { group: name, prefix, members: members.map(member => member.0) }
  (label, members.map(member => member.1))
}

// Returns a name and a shape for each copy of each part.
fn copies(parts: [Part]) -> List<(Text, Shape)> {
  parts.flat_map(part => List.filled_by(part.count, at => {
    name = if part.count == 1 { "{part.name}" } else { "{part.name}#{at + 1}" }
    (name, Shape { width: part.width, height: part.height, can_turn: part.can_turn })
  }))
}

fn Catalog.add_group(
  edit self,
  at: Int,
  order: Order,
  take label: Label,
  take shapes: List<Shape>,
) {
  @labels.push(label)
  @groups.push(Group {
    order: at,
    material: order.material,
    shapes,
    arrives_at: order.arrives * 60,
    due: order.due * 60,
  })
}

// How many parts of each order were credited in earlier shifts.
pub fn Catalog.earlier_credit_counts(self) -> List<Int> {
  var counts = List.filled(@shop.orders.size, 0)
  for (order, label) in @credited_earlier { counts[order] += label.members.size }
  counts
}

pub fn Catalog.rack(self, cutter: CutterId) -> Rack {
  // The cutter has its own sheets and no others, just as the file describes them.
  claim every at, entry in @boards { result.stock.has(SheetId(at)) == (entry.0 == cutter) }
  claim every id, stock in result.stock {
    @boards.get(Int(id)) is some((_, board)) and is_unused(stock, board, @shop.kerf)
  }

  var stock = Map<SheetId, Stock>()
  for at, (owner, board) in @boards {
    if owner != cutter { continue }
    sheet = Sheet(board.width, board.height, @shop.kerf, board.holes)
    stock[SheetId(at)] = Stock { material: board.material, is_offcut: board.is_offcut, sheet }
  }

  Rack(stock)
}

spec fn is_unused(stock: Stock, board: Board, kerf: Int) -> Bool {
  sheet = stock.sheet
  stock.material == board.material
    and stock.is_offcut == board.is_offcut
    and sheet.bounds == Rect { x: 0, y: 0, width: board.width, height: board.height }
    and sheet.kerf == kerf
    and sheet.burned == board.holes
    and sheet.reserved.is_empty()
}

pub fn Catalog.board(self, id: SheetId) -> read Board { @boards[Int(id)].1 }
pub fn Catalog.owner(self, id: SheetId) -> CutterId { @boards[Int(id)].0 }
pub fn Catalog.group(self, id: GroupId) -> read Group { @groups[Int(id)] }
pub fn Catalog.cutter_name(self, id: CutterId) -> Str { @shop.cutters[Int(id)].name }
pub fn Catalog.group_name(self, id: GroupId) -> Str { @labels[Int(id)].group }
pub fn Catalog.order_name(self, id: GroupId) -> Str { @shop.orders[@group(id).order].name }
pub fn Catalog.own_name(self, id: PartId) -> Str { @labels[Int(id.group)].members[id.member] }

pub fn Catalog.part_name(self, id: PartId) -> Text { @labels[Int(id.group)].part_name(id.member) }

fn Label.part_name(self, member: Int) -> Text { "{@prefix}/{@members[member]}" }
