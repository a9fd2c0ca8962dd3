import ./catalog { Catalog }
import ./shops { on_ann, two_cutters }
import ./simulation { simulate_workshop }
import ./workshop { FaultKind, Minutes, Part, Workshop }

// Ann starts a set of three, and stops for good in the second piece. Bo cuts it whole by minute 4,
// if he has heard by then.
fn stopped_set(minutes: Minutes, kind: FaultKind = :jam, inspections: List<Minutes> = []) -> World {
  var shop = Workshop {
    ..two_cutters([on_ann(kind, at: 1)], is_set: true, due: 30),
    minutes,
    inspections,
  }

  parts: List<Part> = [Part { name: "top", width: 601, height: 1 }]
  shop.orders.push(Order { name: "huge", material: "birch", arrives: 3, due: 30, parts })
  simulate_workshop(Catalog(shop), 1)
}

fn fates(world: World) -> List<List<Fate>> {
  sheets(world).map(sheet => sheet.pieces.map(piece => piece.fate))
}

test "a stopped set's first pieces are held, and become scrap once it's cut elsewhere" {
  expect fates(stopped_set(2)) == [[:held, :doubtful], [:held, :being_cut]]
  expect fates(stopped_set(9, inspections: [5]))
    == [[:surplus, :rejected], [:credited, :credited, :credited]]
  expect sheets(stopped_set(9)).map(sheet => sheet.new_area()) == [0, 120_000]
}

test "the piece in a cutter that has no power awaits inspection" {
  expect fates(stopped_set(3, :power_cut, [2])) == [[:held, :doubtful]]
}

test "an open order says what each group is waiting for" {
  expect orders(stopped_set(2)).map(order => order.open_groups)
    == [[("order/set", :with_cutter)], [("huge/top", :not_arrived)]]

  [set, huge] = orders(stopped_set(9)) else panic("there are two")
  expect set.is_complete() and set.credited_count == 3 and 180 < set.last_credit_at < 240
  expect huge.open_groups == [("huge/top", :no_room)] and huge.credited_count == 0
}

test "a part that's being offered again for a cutter's return still says that it has no room" {
  var shop = stopped_set(9).catalog.shop
  shop.network.loss_percent = 90
  shop.faults = []
  shop.minutes = each(20..40)
  expect orders(simulate_workshop(Catalog(shop), 1))[1].open_groups == [("huge/top", :no_room)]
}
