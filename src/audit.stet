// Checks a finished run against what was ordered and what the lasers really did. It calls none of
// the nodes' rules, so that a mistake in one of those can't hide here too.
import ./catalog { Catalog }
import ./desk { Award }
import ./geometry { Rect }
import ./ids { GroupId, PartId, SheetId }
import ./rack { Placement }
import ./simulation { Burn, World }

pub table Breach | text: Str {
  off_sheet      | "a cut went over the edge of its sheet"
  overlap        | "a cut came too near to another, or to a hole"
  wrong_piece    | "a cut has the wrong size or material"
  second_cut     | "a cutter cut a part again that it had already finished"
  credit_count   | "a part wasn't credited exactly once"
  unsound_credit | "a credited piece wasn't cut through"
  split_set      | "a matched set came from two sheets"
  wrong_winner   | "an offer lost to a worse one"
  dropped_offer  | "the desk overlooked an offer"
  false_offer    | "an offer misstated its material or its time"
  unawarded_cut  | "a cut wasn't the next one that its cutter had won"
  wrong_record   | "a cutter's record of a piece isn't what happened to it"
}

pub fn find_breach(world: World) -> Breach? {
  if world.referee.breach is some(breach) { return breach }

  catalog = world.catalog
  burns = world.stations.flat_map(station => station.burns)
  if check_cuts(catalog, burns.map(burn => burn.placement)) is some(breach) { return breach }

  sound = Set.of(burns.filter(burn => burn.is_sound()).map(burn => burn.placement))
  for at, account in world.desk.saved.accounts {
    if check_credits(catalog, GroupId(at), account.credited, sound) is some(breach) {
      return breach
    }
  }

  var inspected = Set<Placement>()
  for entry in world.diary {
    if entry.event is :inspected(placement, _) { inspected.add(placement) }
    if entry.event is :decided(:award(award)) and not is_fair(catalog, award) {
      return :wrong_winner
    }
  }

  for station in world.stations {
    if has_second_cut(catalog, station.burns) { return :second_cut }

    pieces = station.cutter.saved.pieces
    if pieces.size != station.burns.size { return :wrong_record }
    for at, burn in station.burns {
      has_verdict = inspected.has(burn.placement)
      is_true = match pieces[at].quality {
        :good => burn.state is :finished or (has_verdict and burn.is_sound())
        :rejected => burn.state is :stopped(_) and has_verdict and not burn.is_sound()
        :doubtful => burn.state is :stopped(_) and not has_verdict
        :being_cut => burn.state is not :finished
      }

      if not is_true or pieces[at].placement != burn.placement { return :wrong_record }
    }
  }

  none
}

fn check_cuts(catalog: Catalog, cuts: [Placement]) -> Breach? {
  for sheet, on_sheet in cuts.group_by(cut => cut.sheet) {
    board = catalog.board(sheet)
    var gone = copy board.holes
    for cut in on_sheet {
      rect = cut.rect
      if rect.x + rect.width > board.width or rect.y + rect.height > board.height {
        return :off_sheet
      }

      if gone.any(hole => distance(hole, rect) < catalog.shop.kerf) { return :overlap }
      gone.push(rect)

      group = catalog.group(cut.part.group)
      shape = group.shapes[cut.part.member]
      is_upright = rect.width == shape.width and rect.height == shape.height
      is_turned = shape.can_turn and rect.width == shape.height and rect.height == shape.width
      if board.material != group.material or not (is_upright or is_turned) { return :wrong_piece }
    }
  }

  none
}

// A set may be begun afresh on another sheet. Cuts from earlier shifts are taken as they are.
fn has_second_cut(catalog: Catalog, burns: [Burn]) -> Bool {
  var finished = Set<(PartId, SheetId?)>()
  for burn in burns {
    Placement { part, sheet, .. } = burn.placement
    key = (part, if catalog.group(part.group).shapes.size > 1 { sheet } else { none })
    if not burn.is_carried and finished.has(key) { return true }
    if burn.state is :finished { finished.add(key) }
  }

  false
}

// It's negative if they overlap.
fn distance(a: Rect, b: Rect) -> Int {
  across = max(a.x, b.x) - min(a.x + a.width, b.x + b.width)
  down = max(a.y, b.y) - min(a.y + a.height, b.y + b.height)
  max(across, down)
}

fn check_credits(
  catalog: Catalog,
  group: GroupId,
  credited: [Placement],
  sound: Set<Placement>,
) -> Breach? {
  first = try credited.first()
  members = credited.map(piece => piece.part.member).sorted()
  if members != List.filled_by(catalog.group(group).shapes.size, at => at) { return :credit_count }
  if credited.any(piece => piece.part.group != group) { return :credit_count }
  if credited.any(piece => not sound.has(piece)) { return :unsound_credit }
  if credited.any(piece => piece.sheet != first.sheet) { return :split_set }
  none
}

fn is_fair(catalog: Catalog, award: Award) -> Bool {
  due = catalog.group(award.lot[0]).due
  winner = award.winner
  award.offers.has(winner) and award.offers.all(offer => {
    offer.done_at > due or (winner.done_at <= due and winner.new_area <= offer.new_area)
  })
}
