// What became of each piece, sheet and order by the end of a run.
import ./cutter { Quality }
import ./geometry { Offset, Rect }
import ./ids { GroupId, SheetId }
import ./rack { Placement }
import ./simulation { Burn, World }
import ./space { Space }
import ./workshop { Board, Order }

pub table Fate | text: Str                | is_scrap: Bool {
  credited     | "credited"               | false
  held         | "good, not credited yet" | false
  being_cut    | "being cut"              | false
  doubtful     | "awaiting inspection"    | false
  rejected     | "failed inspection"      | true
  surplus      | "surplus"                | true
}

// Why a group isn't credited.
pub table Holdup | text: Str {
  not_arrived    | "not ordered yet"
  with_cutter    | "with a cutter"
  inspection     | "waiting for inspection"
  no_room        | "no cutter has offered room"
  unplaced       | "waiting for offers"
}

pub data PieceOutcome { name: Text, own_name: Text, order_name: Text, rect: Rect, fate: Fate }

pub data SheetOutcome {
  board: Board,
  cutter: Text,
  kerf: Offset,
  pieces: List<PieceOutcome>,
  reserved: List<Rect>,
  largest_gap: Rect?,
}

pub data OrderOutcome {
  order: Order,
  part_count: Int,
  credited_count: Int,
  last_credit_at: Int = 0,
  open_groups: List<(Text, Holdup)> = [],
}

// Sheets that have neither a piece nor a reservation are left out.
pub fn sheets(world: World) -> List<SheetOutcome> {
  var outcomes = List<SheetOutcome>()
  for station in world.stations {
    saved = station.cutter.saved
    var pieces_by_sheet = Map<SheetId, List<PieceOutcome>>()
    for at, piece in saved.pieces {
      Placement { part, sheet, rect } = piece.placement
      fate = fate_of(world, piece.quality, station.burns[at])
      outcome = PieceOutcome {
        name: world.catalog.part_name(part),
        own_name: world.catalog.own_name(part),
        order_name: world.catalog.order_name(part.group),
        rect,
        fate,
      }

      pieces_by_sheet.get_or_insert(sheet, []).push(outcome)
    }

    for id, stock in saved.rack.stock {
      if not pieces_by_sheet.has(id) and stock.sheet.reserved.is_empty() { continue }
      outcomes.push(SheetOutcome {
        board: world.catalog.board(id),
        cutter: world.catalog.cutter_name(station.id),
        kerf: stock.sheet.kerf,
        pieces: pieces_by_sheet.swap_remove(id) else [],
        reserved: stock.sheet.reserved,
        largest_gap: Space.of(stock.sheet).largest_gap(),
      })
    }
  }

  outcomes
}

fn fate_of(world: World, quality: Quality, burn: Burn) -> Fate {
  account = world.desk.saved.accounts[Int(burn.placement.part.group)]
  match quality {
    // A cutter that's still without power hasn't been able to mark its piece as doubtful.
    :being_cut => if burn.state is :running { :being_cut } else { :doubtful }
    :doubtful => :doubtful
    :rejected => :rejected
    :good if not account.is_credited() => :held
    :good if account.credited[burn.placement.part.member] == burn.placement => :credited
    :good => :surplus
  }
}

pub fn orders(world: World) -> List<OrderOutcome> {
  earlier = world.catalog.earlier_credit_counts()
  var outcomes = List.filled_by(earlier.size, at => OrderOutcome {
    order: world.catalog.shop.orders[at],
    part_count: earlier[at],
    credited_count: earlier[at],
  })

  for at, group in world.catalog.groups {
    id = GroupId(at)
    edit outcome = outcomes[group.order]
    outcome.part_count += group.shapes.size
    outcome.credited_count += world.desk.saved.accounts[at].credited.size
    if world.desk.saved.credited_at.get(id) is some(time) {
      outcome.last_credit_at = max(outcome.last_credit_at, time)
    } else {
      outcome.open_groups.push((world.catalog.group_name(id), holdup_of(world, id)))
    }
  }

  outcomes
}

fn holdup_of(world: World, id: GroupId) -> Holdup {
  if world.now < world.catalog.group(id).arrives_at { return :not_arrived }
  if world.desk.saved.holders.has(id) { return :with_cutter }
  if not world.desk.saved.accounts[Int(id)].needs_cutting(world.now) { return :inspection }
  if world.desk.without_room.has(id) { :no_room } else { :unplaced }
}

pub fn OrderOutcome.is_complete(self) -> Bool { @open_groups.is_empty() }

pub fn SheetOutcome.was_new(self) -> Bool {
  not @board.is_offcut and @board.holes.is_empty() and @board.pieces.is_empty()
}

// The new material that was cut into here.
pub fn SheetOutcome.new_area(self) -> Int {
  if @was_new() and not @pieces.is_empty() { @board.width * @board.height } else { 0 }
}
