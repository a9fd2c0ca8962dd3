// Small racks and needs for the tests.
import ./geometry { Length }
import ./ids { GroupId, SheetId }
import ./rack { Need, Rack, Stock }
import ./sheet { Sheet }
import ./space { Shape }

pub fn full_sheet(width: Length, height: Length, material: Str = "birch") -> Stock {
  Stock { material, is_offcut: false, sheet: Sheet(width, height, 0, []) }
}

pub fn offcut(width: Length, height: Length) -> Stock {
  Stock { ..full_sheet(width, height), is_offcut: true }
}

// The sheets are numbered from 0.
pub fn rack_of(sheets: [Stock]) -> Rack {
  var stock = Map<SheetId, Stock>()
  for at, sheet in sheets { stock[SheetId(at)] = sheet }
  Rack(stock)
}

// A group of birch squares, 100 mm a side.
pub fn squares(group: Int, count: Size) -> Need {
  shapes = List.filled(count, Shape { width: 100, height: 100, can_turn: true })
  Need { group: GroupId(group), material: "birch", shapes }
}
