import random { Rng }
import ./samples { full_sheet, grow_layout, offcut, rack_of, squares }

// The sheet of each placement, and the new area.
fn outline(take rack: Rack, needs: [Need], waiting: [Need] = []) -> (List<Int>, Int)? {
  layout = try rack.plan(needs, waiting)
  (layout.placements.map(placement => Int(placement.sheet)), layout.new_area)
}

test "offcuts are used up before a new sheet, which is counted once" {
  rack = rack_of([full_sheet(300, 100), offcut(100, 100)])
  expect outline(rack, [squares(0, 1)]) == ([1], 0)
  expect outline(rack, [squares(0, 1), squares(1, 1), squares(2, 1)]) == ([1, 0, 0], 30_000)
}

test "a sheet that's already booked isn't new material" {
  var rack = rack_of([full_sheet(200, 100), full_sheet(200, 100)])
  first = (rack.plan([squares(0, 1)]) else panic("it fits")).placements[0]
  rack.reserve(first)
  expect outline(rack, [squares(1, 1)]) == ([0], 0)
  rack.release(first)
  expect outline(rack, [squares(1, 1)]) == ([0], 20_000)
}

test "a set isn't spread over two sheets, even to save a new one" {
  expect outline(rack_of([offcut(100, 100), offcut(100, 100)]), [squares(0, 2)]) is none
  rack = rack_of([offcut(100, 100), offcut(100, 100), full_sheet(200, 100)])
  expect outline(rack, [squares(0, 2)]) == ([2, 2], 20_000)
}

test "the material has to match" {
  expect outline(rack_of([full_sheet(100, 100, "oak")]), [squares(0, 1)]) is none
}

test "small sheets or a large one are opened, whichever is less material" {
  rack = rack_of([full_sheet(200, 100), full_sheet(150, 100), full_sheet(150, 100)])
  expect outline(rack, [squares(0, 1)]) == ([1], 15_000)
  expect outline(rack, [squares(0, 1), squares(1, 1)]) == ([0, 0], 20_000)
}

test "a started set is finished on its own sheet, or else cut whole" {
  need = Need { ..squares(0, 3), starts: [Start { sheet: SheetId(1), missing: [2] }] }
  var rack = rack_of([offcut(300, 100), offcut(100, 100)])
  layout = rack.plan([need]) else panic("it fits")
  expect layout.placements.map(each_one => (Int(each_one.sheet), each_one.part.member)) == [(1, 2)]

  expect outline(rack_of([offcut(300, 100), offcut(50, 50)]), [need]) == ([0, 0, 0], 0)
  expect outline(rack_of([offcut(300, 100)]), [need]) == ([0, 0, 0], 0)
}

// A set of this many squares, which lacks only its last on each of these sheets.
fn lacking_one(group: Int, count: Size, sheets: [Int]) -> Need {
  starts = sheets.map(sheet => Start { sheet: SheetId(sheet), missing: [count - 1] })
  Need { ..squares(group, count), starts }
}

test "the room that's kept on each started sheet is only for the rest of a started set" {
  rack = rack_of([offcut(100, 100), offcut(200, 100), full_sheet(300, 100)])
  waiting = [lacking_one(0, 2, [0, 1])]
  expect outline(rack, [squares(1, 1), squares(2, 1)], waiting) == ([1, 2], 30_000)
  expect outline(rack, [lacking_one(1, 2, [0])], waiting) == ([0], 0)
  expect outline(rack, [lacking_one(1, 2, [7])], waiting) == ([2, 2], 30_000)
}

test "a set in the lot keeps its room from one that's cut afresh, and frees what it doesn't use" {
  rack = rack_of([offcut(300, 100), full_sheet(400, 100)])
  expect outline(rack, [lacking_one(0, 2, [0]), lacking_one(1, 3, [7])]) == ([1, 1, 1, 0], 40_000)

  small = rack_of([offcut(100, 100), offcut(100, 100)])
  expect outline(small, [lacking_one(0, 2, [0, 1]), squares(1, 1)]) == ([0, 1], 0)
}

type Step = offer | release(u8) | burn(u8) | release_all

test "a rack that remembers its free space plans as a new one does" (steps: List<Step>) {
  var rack = rack_of([offcut(300, 100), full_sheet(200, 200)]), held = List<Placement>()
  for step in steps {
    match step {
      :offer => {
        var fresh = Rack(rack.stock)
        layout = rack.plan([squares(0, 1)])
        expect layout == fresh.plan([squares(0, 1)])
        for placement in layout?.placements else [] {
          rack.reserve(placement)
          held.push(placement)
        }
      }
      :release(pick) => if not held.is_empty() { rack.release(held.remove(Int(pick) % held.size)) }
      :burn(pick) => if not held.is_empty() { rack.burn(held.remove(Int(pick) % held.size)) }
      :release_all => {
        rack.release_all()
        held.clear()
      }
    }
  }
}

fn shape_for(edit rng: Rng, rect: Rect) -> Shape {
  can_turn = rng.chance(0.5)
  if can_turn and rng.chance(0.5) {
    return Shape { width: rect.height, height: rect.width, can_turn }
  }

  Shape { width: rect.width, height: rect.height, can_turn }
}

fn birch(group: Int, take shapes: List<Shape>) -> Need {
  Need { group: GroupId(group), material: "birch", shapes }
}

fn on_first_sheet(rect: Rect) -> Placement {
  Placement { part: PartId { group: GroupId(9), member: 0 }, sheet: SheetId(0), rect }
}

// An offcut on which each of these areas is an old hole, a cut or a reservation. It has a larger
// one behind it, and has lost an offer.
fn used_rack(edit rng: Rng, empty: Sheet, used: [Rect]) -> Rack {
  hole_count = rng.between(0, used.size)
  sheet = Sheet(empty.bounds.width, empty.bounds.height, empty.kerf, used[..hole_count])
  var rack = rack_of([Stock { material: "birch", is_offcut: true, sheet }, offcut(20_000, 20_000)])
  speck = birch(9, [Shape { width: 1, height: 1, can_turn: false }])
  for rect in used[hole_count..] {
    rack.reserve(on_first_sheet(rect))
    if rng.chance(0.5) { _ = rack.plan([speck]) }
    if rng.chance(0.5) { rack.burn(on_first_sheet(rect)) }
  }

  lost = (rack.plan([speck]) else panic("it fits")).placements[0]
  rack.reserve(lost)
  if rng.chance(0.5) { _ = rack.plan([speck]) }
  rack.release(lost)
  rack
}

// Each set is made from a layout, so it's known to fit without asking the code that packs it.
test "five parts aren't refused by a sheet that they fit, with five areas in the way" (seed: Int) {
  var rng = random.new(seed)
  for _ in 0..10 {
    scale = [1, 10, 100][rng.below(3)]
    empty = Sheet(scale * rng.between(6, 24), scale * rng.between(6, 24), rng.between(0, 3), [])
    part_count = min(rng.between(2, 7), 5)
    var rects = grow_layout(edit rng, empty, part_count + min(rng.between(0, 6), 5))
    rng.shuffle(edit rects)
    shapes = rects.first_items(part_count).map(rect => shape_for(edit rng, rect))
    var rack = used_rack(edit rng, empty, rects[shapes.size..])

    // The parts are a whole set, or what a larger one lacks after it was stopped.
    cut_count = rng.between(0, 2)
    missing = List.filled_by(shapes.size, at => cut_count + at)
    var need = birch(0, squares(0, cut_count).shapes + shapes)
    if cut_count > 0 { need.starts.push(Start { sheet: SheetId(0), missing }) }

    placements = rack.plan([need])?.placements else []
    expect placements.map(placement => placement.part.member) == missing
    for at, Placement { sheet, rect, .. } in placements {
      Shape { width, height, can_turn } = shapes[at]
      expect sheet == SheetId(0)
      expect (rect.width, rect.height) == (width, height)
        or (can_turn and (rect.height, rect.width) == (width, height))
      expect rack.stock[sheet].sheet.is_free(rect)
      rack.reserve(placements[at])
    }
  }
}

// Only the search fits these on a sheet of 500 by 500.
fn pinwheel(group: Int) -> Need {
  birch(group, List.filled(4, Shape { width: 300, height: 200, can_turn: true }))
}

test "a set doesn't take the only room of its lot's loose part, if it has a place elsewhere" {
  panel = birch(1, [Shape { width: 450, height: 450, can_turn: true }])
  offcuts = [offcut(500, 500), offcut(1200, 300)]
  expect outline(rack_of(offcuts), [pinwheel(0)]) == ([0, 0, 0, 0], 0)
  expect outline(rack_of(offcuts), [pinwheel(0), panel]) == ([1, 1, 1, 1, 0], 0)

  // Nor does it make that part break into a full sheet.
  rack = rack_of(offcuts + [full_sheet(900, 900)])
  expect outline(rack, [pinwheel(0), panel]) == ([1, 1, 1, 1, 0], 0)
}

test "a set in a lot gets the smallest offcut that it fits, if that costs no more" {
  rack = rack_of([offcut(500, 500), offcut(1200, 300)])
  expect outline(rack, [pinwheel(0), squares(1, 1)]) == ([0, 0, 0, 0, 0], 0)
}

test "a set whose area is too large for an Int is refused like any other that doesn't fit" {
  largest = Shape { width: 1_000_000, height: 1_000_000, can_turn: false }
  needs = [squares(0, 1), birch(1, List.filled(9_230_000, largest))]
  expect outline(rack_of([full_sheet(100, 100, "oak")]), needs) is none
}

test "a group is takeable just if it gets a layout by itself" (seed: Int) {
  var rng = random.new(seed)
  empty = Sheet(rng.between(200, 600), rng.between(200, 600), rng.between(0, 3), [])
  used = grow_layout(edit rng, empty, rng.between(1, 9))
  sheet = Sheet(empty.bounds.width, empty.bounds.height, empty.kerf, used[1..])
  var rack = rack_of([Stock { ..offcut(1, 1), sheet }, full_sheet(rng.between(100, 500), 500)])
  var needs: List<Need> = [pinwheel(0), Need { ..squares(1, 1), material: "oak" }]
  for group in 2..12 {
    shapes = List.filled_by(rng.between(1, 7), _ => Shape {
      width: rng.between(10, 400),
      height: rng.between(10, 400),
      can_turn: rng.chance(0.5),
    })

    needs.push(birch(group, shapes))
    if rng.chance(0.3) {
      needs[group].starts.push(Start { sheet: SheetId(0), missing: [0] })
    }
  }

  fitting =
    needs.filter(need => outline(rack, [need], needs.filter(other => other != need)) is not none)
  expect rack.takeable(needs) == fitting.map(need => need.group)
}
