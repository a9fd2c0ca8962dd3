import ./geometry { Offset }
import ./ids { CutterId, JobId, PartId, SheetId }
import ./offers { Offer }
import ./simulation { BurnState, simulate_workshop }
import ./workshop

const example: Str = embed "../examples/workshop.json"

fn example_catalog() -> Catalog { Catalog(workshop.parse(example)) }

// A bookcase's side on Cleo's birch, which has a hole that reaches to x = 420, y = 280.
fn side_at(x: Offset, y: Offset) -> Placement {
  part = PartId { group: GroupId(0), member: 0 }
  Placement { part, sheet: SheetId(5), rect: Rect { x, y, width: 580, height: 200 } }
}

test "the example breaks no rule" {
  expect find_breach(simulate_workshop(example_catalog(), each(1, 2, 3))) is none
}

test "the audit notices bad cuts" {
  catalog = example_catalog()
  expect check_cuts(catalog, [side_at(0, 282)]) is none
  expect check_cuts(catalog, [side_at(0, 281)]) == :overlap
  expect check_cuts(catalog, [side_at(0, 282), side_at(0, 400)]) == :overlap
  expect check_cuts(catalog, [side_at(0, 401)]) == :off_sheet
  expect check_cuts(catalog, [Placement { ..side_at(0, 282), sheet: SheetId(6) }]) == :wrong_piece
}

test "the audit notices bad credits" {
  catalog = example_catalog()
  doors = GroupId(6)
  set = List.filled_by(3, member => Placement {
    ..side_at(0, 0),
    part: PartId { group: doors, member },
  })

  split = [set[0], set[1], Placement { ..set[2], sheet: SheetId(6) }]
  expect check_credits(catalog, doors, set, Set.of(set)) is none
  expect check_credits(catalog, doors, set + [set[0]], Set.of(set)) == :credit_count
  strays = set.map(piece => Placement { ..piece, part: PartId { ..piece.part, group: GroupId(7) } })
  expect check_credits(catalog, doors, strays, Set.of(strays)) == :credit_count
  expect check_credits(catalog, doors, set, Set.of(set[1..])) == :unsound_credit
  expect check_credits(catalog, doors, split, Set.of(split)) == :split_set
}

test "the audit notices a wasteful or a late winner" {
  thrifty = Offer { cutter: CutterId(0), new_area: 5, done_at: 2400 }
  rival = each(Offer { ..thrifty, new_area: 6 }, Offer { ..thrifty, new_area: 0, done_at: 2401 })
  award = Award { job: JobId(0), lot: [GroupId(0)], winner: thrifty, offers: [thrifty, rival] }
  expect is_fair(example_catalog(), award)
  expect not is_fair(example_catalog(), Award { ..award, winner: rival })
}

test "the audit notices a second cut, unless it's of a set on another sheet or the first was stopped" {
  (group, sheet, state, is_breach): (Int, Int, BurnState, Bool) = each(
    (0, 6, :finished, true),
    (6, 5, :finished, true),
    (6, 6, :finished, false),
    (0, 5, :stopped(80), false),
  )

  placement = Placement { ..side_at(0, 0), part: PartId { group: GroupId(group), member: 0 } }
  first = Burn { placement, started_at: 0, seconds: 20, state }
  second = Burn { ..first, placement: Placement { ..placement, sheet: SheetId(sheet) } }
  expect has_second_cut(example_catalog(), [first, second]) == is_breach
}

test "a second cut from an earlier shift is no breach, but one of a piece from then is" {
  carried = Burn {
    placement: side_at(0, 0),
    started_at: 0,
    seconds: 0,
    state: :finished,
    is_carried: true,
  }

  expect not has_second_cut(example_catalog(), [carried, carried])
  expect has_second_cut(example_catalog(), [carried, Burn { ..carried, is_carried: false }])
}
