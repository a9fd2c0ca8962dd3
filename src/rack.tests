import ./samples { full_sheet, offcut, rack_of, squares }

// The sheet of each placement, and the new area.
fn outline(take rack: Rack, needs: [Need]) -> (List<Int>, Int)? {
  layout = try rack.plan(needs)
  (layout.placements.map(placement => Int(placement.sheet)), layout.new_area)
}

test "offcuts are used up before a new sheet, which is counted once" {
  rack = rack_of([full_sheet(300, 100), offcut(100, 100)])
  expect outline(rack, [squares(0, 1)]) == ([1], 0)
  expect outline(rack, [squares(0, 1), squares(1, 1), squares(2, 1)]) == ([1, 0, 0], 30_000)
}

test "a sheet that's already booked isn't new material" {
  var rack = rack_of([full_sheet(200, 100), full_sheet(200, 100)])
  first = (rack.plan([squares(0, 1)]) else panic("it fits")).placements[0]
  rack.reserve(first)
  expect outline(rack, [squares(1, 1)]) == ([0], 0)
  rack.release(first)
  expect outline(rack, [squares(1, 1)]) == ([0], 20_000)
}

test "a set isn't spread over two sheets, even to save a new one" {
  expect outline(rack_of([offcut(100, 100), offcut(100, 100)]), [squares(0, 2)]) is none
  rack = rack_of([offcut(100, 100), offcut(100, 100), full_sheet(200, 100)])
  expect outline(rack, [squares(0, 2)]) == ([2, 2], 20_000)
}

test "the material has to match" {
  expect outline(rack_of([full_sheet(100, 100, "oak")]), [squares(0, 1)]) is none
}

test "small sheets or a large one are opened, whichever is less material" {
  rack = rack_of([full_sheet(200, 100), full_sheet(150, 100), full_sheet(150, 100)])
  expect outline(rack, [squares(0, 1)]) == ([1], 15_000)
  expect outline(rack, [squares(0, 1), squares(1, 1)]) == ([0, 0], 20_000)
}

test "a started set is finished on its own sheet, or else cut whole" {
  need = Need { ..squares(0, 3), starts: [Start { sheet: SheetId(1), missing: [2] }] }
  var rack = rack_of([offcut(300, 100), offcut(100, 100)])
  layout = rack.plan([need]) else panic("it fits")
  expect layout.placements.map(each_one => (Int(each_one.sheet), each_one.part.member)) == [(1, 2)]

  expect outline(rack_of([offcut(300, 100), offcut(50, 50)]), [need]) == ([0, 0, 0], 0)
  expect outline(rack_of([offcut(300, 100)]), [need]) == ([0, 0, 0], 0)
}

type Step = offer | release(u8) | burn(u8) | release_all

test "a rack that remembers its free space plans as a new one does" (steps: List<Step>) {
  var rack = rack_of([offcut(300, 100), full_sheet(200, 200)]), held = List<Placement>()
  for step in steps {
    match step {
      :offer => {
        var fresh = Rack(rack.stock)
        layout = rack.plan([squares(0, 1)])
        expect layout == fresh.plan([squares(0, 1)])
        for placement in layout?.placements else [] {
          rack.reserve(placement)
          held.push(placement)
        }
      }
      :release(pick) => if not held.is_empty() { rack.release(held.remove(Int(pick) % held.size)) }
      :burn(pick) => if not held.is_empty() { rack.burn(held.remove(Int(pick) % held.size)) }
      :release_all => {
        rack.release_all()
        held.clear()
      }
    }
  }
}
