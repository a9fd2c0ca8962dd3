// Small racks and needs for the tests.
import random { Rng }
import ./geometry { Length, Rect }
import ./ids { GroupId, SheetId }
import ./rack { Need, Rack, Stock }
import ./sheet { Sheet }
import ./space { Shape }

pub fn full_sheet(width: Length, height: Length, material: Str = "birch") -> Stock {
  Stock { material, is_offcut: false, sheet: Sheet(width, height, 0, []) }
}

pub fn offcut(width: Length, height: Length) -> Stock {
  Stock { ..full_sheet(width, height), is_offcut: true }
}

// The sheets are numbered from 0.
pub fn rack_of(sheets: [Stock]) -> Rack {
  var stock = Map<SheetId, Stock>()
  for at, sheet in sheets { stock[SheetId(at)] = sheet }
  Rack(stock)
}

// A group of birch squares, 100 mm a side.
pub fn squares(group: Int, count: Size) -> Need {
  shapes = List.filled(count, Shape { width: 100, height: 100, can_turn: true })
  Need { group: GroupId(group), material: "birch", shapes }
}

// Scatters specks over an empty sheet, and grows them until they hem each other in. The layout is
// tight, and needn't be one that straight cuts across the sheet could make.
pub fn grow_layout(edit rng: Rng, take sheet: Sheet, count: Int) -> List<Rect> {
  Rect { width, height, .. } = sheet.bounds
  for _ in 0..count {
    _ = sheet.reserve(Rect { x: rng.below(width), y: rng.below(height), width: 1, height: 1 })
  }

  for _ in 0..40 * count {
    rect = sheet.reserved[rng.below(sheet.reserved.size)]
    step = 1 + rng.below(1 + min(width, height) / rng.between(2, 40))
    grown = match rng.below(4) {
      0 if rect.x >= step => Rect { ..rect, x: rect.x - step, width: rect.width + step }
      1 if rect.y >= step => Rect { ..rect, y: rect.y - step, height: rect.height + step }
      2 => Rect { ..rect, width: rect.width + step }
      else => Rect { ..rect, height: rect.height + step }
    }

    _ = sheet.release(rect)
    if not sheet.reserve(grown) { expect sheet.reserve(rect) }
  }

  sheet.reserved
}
