// Numbers a workshop's sheets and groups for the nodes, and keeps their names for the reports.
import ./desk { Group }
import ./geometry { Rect }
import ./ids { CutterId, GroupId, PartId, SheetId }
import ./rack { Rack, Stock }
import ./sheet { Sheet }
import ./space { Shape }
import ./workshop { Board, Invalid, Order, Part, Workshop, repeated }

pub type Catalog {
  pub readonly shop: Workshop,
  pub readonly boards: List<(CutterId, Board)> = [],  // A SheetId is a position here.
  pub readonly groups: List<Group> = [],
  labels: List<Label> = [],
}

// A part's full name is the prefix, a slash and its own name. A set is its parts' prefix.
data Label { group: Text, prefix: Text, members: List<Text> }

pub fn Catalog.new(take shop: Workshop) -> Catalog {
  var catalog = Catalog { shop }
  for at, cutter in shop.cutters {
    for board in cutter.sheets { catalog.boards.push((CutterId(at), board)) }
  }

  for at, order in shop.orders {
    for set in order.sets {
      name = "{order.name}/{set.name}"
      catalog.add_group(at, order, name, name, copies(set.parts))
    }

    for part in copies(order.parts) {
      catalog.add_group(at, order, "{order.name}/{part.0}", order.name, [part])
    }
  }

  catalog
}

// Returns a name and a shape for each copy of each part.
fn copies(parts: [Part]) -> List<(Text, Shape)> {
  parts.flat_map(part => List.filled_by(part.count, at => {
    name = if part.count == 1 { "{part.name}" } else { "{part.name}#{at + 1}" }
    (name, Shape { width: part.width, height: part.height, can_turn: part.can_turn })
  }))
}

fn Catalog.add_group(
  edit self,
  at: Int,
  order: Order,
  name: Str,
  prefix: Str,
  members: [(Text, Shape)],
) {
  @labels.push(Label { group: name, prefix, members: members.map(member => member.0) })
  @groups.push(Group {
    order: at,
    material: order.material,
    shapes: members.map(member => member.1),
    arrives_at: order.arrives * 60,
    due: order.due * 60,
  })
}

// A report tells parts and sets apart only by their full names, so no two may share one.
pub fn Catalog.check_names(self) {
  var names = List<Text>()
  for at, label in @labels {
    if label.group == label.prefix { names.push(label.group) }
    for member in 0..label.members.size {
      names.push(@part_name(PartId { group: GroupId(at), member }))
    }
  }

  if repeated(names) is some(name) {
    fail Invalid { message: "two parts or sets are named {name}" }
  }
}

pub fn Catalog.rack(self, cutter: CutterId) -> Rack {
  // The cutter has its own sheets and no others, just as the file describes them.
  claim every at, entry in @boards { result.stock.has(SheetId(at)) == (entry.0 == cutter) }
  claim every id, stock in result.stock {
    @boards.get(Int(id)) is some((_, board)) and is_unused(stock, board, @shop.kerf)
  }

  var stock = Map<SheetId, Stock>()
  for at, (owner, board) in @boards {
    if owner != cutter { continue }
    sheet = Sheet(board.width, board.height, @shop.kerf, board.holes)
    stock[SheetId(at)] = Stock { material: board.material, is_offcut: board.is_offcut, sheet }
  }

  Rack(stock)
}

spec fn is_unused(stock: Stock, board: Board, kerf: Int) -> Bool {
  sheet = stock.sheet
  stock.material == board.material
    and stock.is_offcut == board.is_offcut
    and sheet.bounds == Rect { x: 0, y: 0, width: board.width, height: board.height }
    and sheet.kerf == kerf
    and sheet.burned == board.holes
    and sheet.reserved.is_empty()
}

pub fn Catalog.board(self, id: SheetId) -> read Board { @boards[Int(id)].1 }
pub fn Catalog.group(self, id: GroupId) -> read Group { @groups[Int(id)] }
pub fn Catalog.cutter_name(self, id: CutterId) -> Str { @shop.cutters[Int(id)].name }
pub fn Catalog.group_name(self, id: GroupId) -> Str { @labels[Int(id)].group }
pub fn Catalog.order_name(self, id: GroupId) -> Str { @shop.orders[@group(id).order].name }
pub fn Catalog.own_name(self, id: PartId) -> Str { @labels[Int(id.group)].members[id.member] }

pub fn Catalog.part_name(self, id: PartId) -> Text {
  "{@labels[Int(id.group)].prefix}/{@own_name(id)}"
}
