import ./workshop

const example: Str = embed "../examples/workshop.json"

test "each loose part is a group by itself, and each set is one group" {
  catalog = Catalog(workshop.parse(example))
  expect catalog.groups.map(group => group.shapes.size)
    == [1, 1, 1, 1, 1, 1, 3, 4, 1, 1, 1, 1, 1, 1, 1]
  expect catalog.group_name(GroupId(2)) == "bookcase/shelf#1"
  expect catalog.part_name(PartId { group: GroupId(7), member: 3 }) == "toy-box/walls/short#2"
  expect catalog.group(GroupId(7)).arrives_at == 20 * 60
}

test "each cutter gets its own sheets, with their holes" {
  rack = Catalog(workshop.parse(example)).rack(CutterId(2))
  expect rack.stock.keys() == [SheetId(5), SheetId(6), SheetId(7)]
  expect rack.stock[SheetId(5)].sheet.burned.size == 2
}
