import ./geometry { Offset, Rect }
import ./ids { GroupId, PartId }

fn cut_from(sheet: Int, member: Int, x: Offset = 0) -> Placement {
  Placement {
    part: PartId { group: GroupId(0), member },
    sheet: SheetId(sheet),
    rect: Rect { x, y: 10 * member, width: 5, height: 5 },
  }
}

test "a part that's cut twice is credited for the first piece only" {
  var account = Account(1)
  account.add_good(cut_from(4, 0))
  account.add_good(cut_from(7, 0))
  expect account.credited == [cut_from(4, 0)]
}

test "halves of a set from two sheets don't make a set" {
  var account = Account(2)
  account.add_good(cut_from(4, 0))
  account.add_good(cut_from(4, 0, x: 50))
  account.add_good(cut_from(7, 1))
  expect not account.is_credited() and account.needs_cutting(0)
  expect account.starts(0)
    == [Start { sheet: SheetId(4), missing: [1] }, Start { sheet: SheetId(7), missing: [0] }]

  account.add_good(cut_from(7, 0))
  expect account.credited == [cut_from(7, 0), cut_from(7, 1)]
}

test "a doubtful piece earns no credit, and holds its part back for a while" {
  var account = Account(1)
  account.add_doubtful(cut_from(0, 0), 100)
  expect not account.is_credited()
  expect not account.needs_cutting(99) and account.needs_cutting(100)

  account.add_good(cut_from(0, 0))
  expect account.is_credited() and not account.needs_cutting(100)
}

test "a rejected piece is needed again at once" {
  var account = Account(2)
  account.add_good(cut_from(0, 0))
  account.add_doubtful(cut_from(0, 1), 100)
  account.reject(cut_from(0, 1))
  expect account.needs_cutting(0)
  expect account.starts(0) == [Start { sheet: SheetId(0), missing: [1] }]
}
