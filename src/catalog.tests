import ./geometry { Length }
import ./workshop { MatchedSet, Minutes }

const example: Str = embed "../examples/workshop.json"

test "each loose part is a group by itself, and each set is one group" {
  catalog = Catalog(workshop.parse(example))
  expect catalog.groups.map(group => group.shapes.size)
    == [1, 1, 1, 1, 1, 1, 3, 4, 1, 1, 1, 1, 1, 1, 1]
  expect catalog.group_name(GroupId(2)) == "bookcase/shelf#1"
  expect catalog.part_name(PartId { group: GroupId(7), member: 3 }) == "toy-box/walls/short#2"
  expect catalog.group(GroupId(7)).arrives_at == 20 * 60
}

test "each cutter gets its own sheets, with their holes" {
  rack = Catalog(workshop.parse(example)).rack(CutterId(2))
  expect rack.stock.keys() == [SheetId(5), SheetId(6), SheetId(7)]
  expect rack.stock[SheetId(5)].sheet.burned.size == 2
}

type Few = Int where 1 <= it <= 3
data Drawn { width: Length, height: Length, count: Few, can_turn: Bool }

fn as_part(drawn: Drawn) -> Part {
  Drawn { width, height, count, can_turn } = drawn
  Part { name: "part", width, height, count, can_turn }
}

fn as_shapes(drawn: Drawn) -> List<Shape> {
  List.filled(drawn.count, Shape {
    width: drawn.width,
    height: drawn.height,
    can_turn: drawn.can_turn,
  })
}

// The nodes and the audit both go by the groups, so neither would notice a wrong one.
test "the groups are just what the file orders" (
  orders: [(Minutes, Minutes, List<Drawn>, List<(Drawn, Drawn)>); 3],
) {
  var shop = Workshop { cutters: [], orders: [] }, expected = List<Group>()
  for at, (arrives, due, loose, pairs) in orders {
    material = "wood {at}"
    parts = loose.map(drawn => as_part(drawn))
    sets = pairs.map(((a, b)) => MatchedSet { name: "set", parts: [as_part(a), as_part(b)] })
    shop.orders.push(Order { name: "order {at}", material, arrives, due, parts, sets })

    group = Group { order: at, material, shapes: [], arrives_at: 60 * arrives, due: 60 * due }
    for (a, b) in pairs {
      expected.push(Group { ..group, shapes: as_shapes(a) + as_shapes(b) })
    }

    for shape in loose.flat_map(drawn => as_shapes(drawn)) {
      expected.push(Group { ..group, shapes: [shape] })
    }
  }

  expect Catalog.numbered(shop).groups == expected
}
