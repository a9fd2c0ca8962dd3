import ./catalog { Catalog }
import ./simulation { simulate_workshop }
import ./workshop { Fault, FaultKind, Machine, MatchedSet, Minutes, Part, Workshop }

// Ann starts a set of three, and stops for good in the second piece. Bo cuts it whole by minute 4,
// if he has heard by then.
fn stopped_set(minutes: Minutes, kind: FaultKind = :jam, inspections: List<Minutes> = []) -> World {
  board = Board { name: "full", material: "birch", width: 600, height: 200 }
  parts: List<Part> = [Part { name: "square", width: 100, height: 100, count: 3 }]
  shop = Workshop {
    minutes,
    cutters: [
      Machine { name: "Ann", speed: 10, sheets: [Board { ..board, name: "off", is_offcut: true }] },
      Machine { name: "Bo", speed: 10, sheets: [board] },
    ],
    orders: [
      Order { name: "box", material: "birch", due: 30, sets: [MatchedSet { name: "set", parts }] },
      Order {
        name: "huge",
        material: "birch",
        arrives: 3,
        due: 30,
        parts: [Part { name: "top", width: 601, height: 1 }],
      },
    ],
    faults: [Fault { at: 1, node: "Ann", kind }],
    inspections,
  }

  simulate_workshop(Catalog(shop), 1)
}

fn fates(world: World) -> List<List<Fate>> {
  sheets(world).map(sheet => sheet.pieces.map(piece => piece.fate))
}

test "a stopped set's first pieces are held, and become scrap once it's cut elsewhere" {
  expect fates(stopped_set(2)) == [[:held, :doubtful], [:held, :being_cut]]
  expect fates(stopped_set(9, inspections: [5]))
    == [[:surplus, :rejected], [:credited, :credited, :credited]]
  expect sheets(stopped_set(9)).map(sheet => sheet.new_area()) == [0, 120_000]
}

test "the piece in a cutter that has no power awaits inspection" {
  expect fates(stopped_set(3, :power_cut, [2])) == [[:held, :doubtful]]
}

test "an open order says what each group is waiting for" {
  expect orders(stopped_set(2)).map(order => order.open_groups)
    == [[("box/set", :with_cutter)], [("huge/top", :not_arrived)]]

  [box, huge] = orders(stopped_set(9)) else panic("there are two")
  expect box.is_complete() and box.credited_count == 3 and 180 < box.last_credit_at < 240
  expect huge.open_groups == [("huge/top", :no_room)] and huge.credited_count == 0
}

test "a part that's being offered again for a cutter's return still says that it has no room" {
  var shop = stopped_set(9).catalog.shop
  shop.network.loss_percent = 90
  shop.faults = []
  shop.minutes = each(20..40)
  expect orders(simulate_workshop(Catalog(shop), 1))[1].open_groups == [("huge/top", :no_room)]
}
