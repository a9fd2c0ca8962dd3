// The text that a run prints.
import unicode
import ./catalog { Catalog }
import ./desk { Award }
import ./geometry { Rect }
import ./ids { GroupId }
import ./offcuts { Discard }
import ./offers { Offer }
import ./outcome { Fate, OrderOutcome, PieceOutcome, SheetOutcome }
import ./simulation { Event, World }
import ./workshop { Fault }

// The most characters that a sheet's map takes. A character is about twice as high as it's wide.
const map_columns = 60
const map_rows = 15

// The discards are none if the run wasn't asked to discard anything.
pub fn report(world: World, discards: [Discard]?) -> Text {
  sheets = outcome.sheets(world)
  orders = outcome.orders(world)
  var sections: List<Text> = [
    section(
      "Timeline",
      world.diary.map(entry => "{clock(entry.at)}  {tell(world.catalog, entry.event)}"),
    ),
    section("Sheets", [sheets.map(sheet => sheet_text(sheet)).join("\n\n")]),
    section("Orders", orders.map(order => order_text(order))),
    section("Scrap", piece_lines(sheets, fate => fate.is_scrap)),
    section("Awaiting inspection", piece_lines(sheets, fate => fate is :doubtful)),
  ]

  if discards is some(gone) {
    sections.push(section("Discarded", gone.map(discard => discard_text(discard))))
  }

  sections.push(section("Totals at {clock(world.now)}", totals(world, sheets, orders)))
  sections.join("\n")
}

fn section(title: Str, lines: [Text]) -> Text {
  body = lines.join("\n")
  "== {title} ==\n{if body.is_empty() { "none" } else { body }}\n"
}

fn clock(seconds: Int) -> Text {
  if seconds < 0 { return "-{clock(-seconds)}" }
  "{seconds / 3600}:{(seconds / 60 % 60).zero_pad(2)}:{(seconds % 60).zero_pad(2)}"
}

fn square_meters(area: Int) -> Text { "{(F64(area) / 1e6).to_fixed(3)} m2" }
pub fn dimensions(rect: Rect) -> Text { "{rect.width}x{rect.height}" }

fn tell(catalog: Catalog, event: Event) -> Text {
  match event {
    :fault(fault) => fault_text(fault)
    :interrupted(piece) => "{catalog.part_name(piece.part)} was under the laser"
    :restarted(node) => "{node} restarts"
    :inspected(piece, is_sound) => {
      "{catalog.part_name(piece.part)} {if is_sound { "passes" } else { "fails" }} inspection"
    }
    :decided(:award(award)) => award_text(catalog, award)
    :decided(:gave_up(cutter, groups)) => {
      taken = if groups.is_empty() { "" } else { ", and takes back {lot_text(catalog, groups)}" }
      "desk has lost touch with {catalog.cutter_name(cutter)}{taken}"
    }
  }
}

fn fault_text(fault: Fault) -> Text {
  what = match fault.kind {
    :jam => "jams"
    :power_cut => "loses power"
    :offline => "goes offline"
  }

  "{fault.node} {what} for {fault.minutes.map(minutes => "{minutes} min") else "good"}"
}

fn award_text(catalog: Catalog, award: Award) -> Text {
  due = catalog.group(award.lot[0]).due
  var text = "{catalog.cutter_name(award.winner.cutter)} wins {lot_text(catalog, award.lot)}"
  for offer in award.offers.sorted_by(offer => (offer != award.winner, Int(offer.cutter))) {
    text.add("\n           {catalog.cutter_name(offer.cutter)} offered {offer_text(offer, due)}")
  }

  text
}

fn offer_text(offer: Offer, due: Int) -> Text {
  late = if offer.done_at > due { " (late)" } else { "" }
  "{square_meters(offer.new_area)} new, done by {clock(offer.done_at)}{late}"
}

fn lot_text(catalog: Catalog, lot: [GroupId]) -> Text {
  names = lot.first_items(3).map(id => catalog.group_name(id)).join(", ")
  if lot.size > 3 { "{names} and {lot.size - 3} more" } else { names }
}

pub fn sheet_title(sheet: SheetOutcome) -> Text {
  board = sheet.board
  kind = if sheet.was_new() { "new sheet" } else { "offcut" }
  "{board.name} at {sheet.cutter}: {board.material} {kind}, {board.width}x{board.height}"
}

fn sheet_text(sheet: SheetOutcome) -> Text {
  var rows = List<List<Text>>()
  for at, piece in sheet.pieces {
    rows.push(["{symbol(at, piece.fate)}", piece.name, place_text(piece.rect), piece.fate.text])
  }

  for rect in sheet.board.holes { rows.push(["#", "old hole", place_text(rect)]) }
  for rect in sheet.reserved { rows.push(["+", "reserved", place_text(rect)]) }
  if sheet.largest_gap is some(gap) { rows.push([".", "largest free area", place_text(gap)]) }
  "{sheet_title(sheet)}\n{sheet_map(sheet)}{unicode.format_table(rows, []).trim_end()}"
}

fn place_text(rect: Rect) -> Text { "{dimensions(rect)} at {rect.x},{rect.y}" }

fn symbol(at: Int, fate: Fate) -> Char {
  if fate is :doubtful { '?' } else if fate.is_scrap { 'x' } else { Char(u8('A') + u8(at % 26)) }
}

// Each character shows what's at its center, so a very small part may not be seen.
fn sheet_map(sheet: SheetOutcome) -> Text {
  board = sheet.board
  var marks = List.filled_by(sheet.pieces.size, at => {
    (sheet.pieces[at].rect, symbol(at, sheet.pieces[at].fate))
  })

  for rect in board.holes { marks.push((rect, '#')) }
  for rect in sheet.reserved { marks.push((rect, '+')) }

  scale = max(board.width.ceil_div(map_columns), board.height.ceil_div(2 * map_rows))
  columns = board.width.ceil_div(scale)
  rows = board.height.ceil_div(2 * scale)
  var text = ""
  for row in 0..rows {
    y = (2 * row + 1) * board.height / (2 * rows)
    for column in 0..columns {
      x = (2 * column + 1) * board.width / (2 * columns)

      // A part takes its kerf with it, or a row that fell there would look empty.
      mark = marks.first_where(((rect, _)) => {
        rect.x <= x < rect.right() + sheet.kerf and rect.y <= y < rect.bottom() + sheet.kerf
      })

      text.push_char(mark?.1 else '.')
    }

    text.push('\n')
  }

  text
}

fn order_text(state: OrderOutcome) -> Text {
  due = state.order.due * 60
  if state.is_complete() {
    delay = state.last_credit_at - due
    verdict = if delay > 0 { "late by {clock(delay)}" } else { "on time" }
    return "{state.order.name}: completed at {clock(state.last_credit_at)}, {verdict}"
  }

  var text = "{state.order.name}: open, due at {clock(due)}, "
  text.add("{state.credited_count} of {state.part_count} credited")
  for (name, holdup) in state.open_groups { text.add("\n  {name}: {holdup.text}") }
  text
}

fn piece_lines(sheets: [SheetOutcome], is_listed: fn(Fate) -> Bool) -> List<Text> {
  sheets.flat_map(sheet => sheet.pieces.filter(piece => is_listed(piece.fate)).map(piece => {
    "{piece.name} on {sheet.board.name}, {place_text(piece.rect)}: {piece.fate.text}"
  }))
}

fn discard_text(discard: Discard) -> Text {
  board = discard.board
  "{board.name} at {discard.cutter}: {board.material}, {board.width}x{board.height}"
}

fn totals(world: World, sheets: [SheetOutcome], orders: [OrderOutcome]) -> List<Text> {
  pieces = sheets.flat_map(sheet => sheet.pieces)
  sent = world.to_desk.sent + world.to_cutters.sent
  [
    "orders completed: {orders.count(order => order.is_complete())} of {orders.size}",
    "credited: {amount(pieces.filter(piece => piece.fate is :credited))}",
    "scrap: {amount(pieces.filter(piece => piece.fate.is_scrap))}",
    "awaiting inspection: {amount(pieces.filter(piece => piece.fate is :doubtful))}",
    "new material: {square_meters(sheets.sum(sheet => sheet.new_area()))}",
    "packets lost: {world.to_desk.lost + world.to_cutters.lost} of {sent}",
  ]
}

fn amount(pieces: [PieceOutcome]) -> Text {
  area = pieces.sum(piece => piece.rect.area())
  "{pieces.size.with_noun("piece", "pieces")}, {square_meters(area)}"
}
