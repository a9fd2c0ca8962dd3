// What becomes of late work when a cutter that missed its call comes back.
import random
import server/scenarios
import ../audit { find_breach }
import ../catalog { Catalog }
import ../ids { GroupId, SheetId }
import ../main { outline_of, report_of, section, with_tool }
import ../shops {
  ada_alone, ada_jams, on_ann, one_part, ply_board, shelf, square, three_squares, two_cutters,
  with_full_sheets, with_small_sheets,
}
import ../simulation { simulate_workshop }
import ../workshop {
  Board, Fault, FaultKind, Machine, MatchedSet, Order, Part, Weather, Workshop, desk_name,
}

const bram_is_off = Fault { at: 0, node: "Bram", kind: :power_cut, minutes: 10 }

test "late work moves to a cutter that comes back" with scenarios {
  with_tool(() => {
    jammed_shop = Workshop { ..with_full_sheets([shelf], 12), faults: [ada_jams(600), bram_is_off] }
    report = report_of(jammed_shop)
    expect section(report, "Orders") == "shelf: completed at 0:10:33, on time"
    expect section(report, "Scrap") == "none"

    many = Order { ..shelf, due: 40, parts: [Part { ..square, height: 100, count: 120 }] }
    busy = report_of(Workshop { ..with_full_sheets([many], 50), faults: [bram_is_off] })
    expect section(busy, "Orders").ends_with(", on time") and section(busy, "Scrap") == "none"
  })
}

test "work that was won on time stays when a cutter comes back" with scenarios {
  with_tool(() => {
    shop = Workshop { ..with_small_sheets([shelf], 25), faults: [ada_jams(20), bram_is_off] }
    report = report_of(shop)
    expect section(report, "Timeline") == """
      0:00:00  Ada jams for 20 min
      0:00:00  Bram loses power for 10 min
      0:00:32  Ada wins shelf/p
                 Ada offered 0.180 m2 new, done by 0:20:26
      0:05:03  desk has lost touch with Bram
      0:10:00  Bram restarts
      """
    expect section(report, "Orders") == "shelf: completed at 0:20:27, on time"
    expect report.ends_with("packets lost: 0 of 790\n")
  })
}

test "a late door keeps its turn when a cutter with no stock comes back" with scenarios {
  with_tool(() => {
    door = Part { name: "door", width: 500, height: 500, count: 2 }
    stock = one_part("stock", Part { ..door, name: "panel", count: 3 }, 60)
    var shop = ada_alone(
      [ply_board("birch", 1001, 500), Board { ..ply_board("board", 1502, 500), material: "mdf" }],
      [one_part("rush", door, 5), Order { ..stock, material: "mdf" }],
      20,
    )

    shop.cutters.push(Machine { name: "Bram", speed: 10, sheets: [] })
    shop.faults = [Fault { at: 0, node: "Bram", kind: :offline, minutes: 3 }]
    expect outline_of(report_of(shop)) == """
      0:00:00  Bram goes offline for 3 min
      0:00:32  Ada wins rush/door#1, rush/door#2
                 Ada offered 0.500 m2 new, done by 0:07:32 (late)
      0:00:34  Ada wins stock/panel#1, stock/panel#2, stock/panel#3
                 Ada offered 0.751 m2 new, done by 0:18:03
      0:03:05  Ada wins rush/door#2
                 Ada offered 0.000 m2 new, done by 0:07:33 (late)

      rush: completed at 0:07:34, late by 0:02:34
      stock: completed at 0:18:04, on time

      orders completed: 2 of 2
      credited: 5 pieces, 1.250 m2
      scrap: 0 pieces, 0.000 m2
      awaiting inspection: 0 pieces, 0.000 m2
      new material: 1.252 m2
      packets lost: 0 of 562
      """
  })
}

// Ann is jammed for the whole run, so her offers are late, and she has no teak. Bo can cut all of
// the orders in eight minutes, and is given nine from his return.
test "no order is late or left aside while a cutter that's back has the time and the room" (
  seed: Int,
) {
  set_time_limit(120s)
  var rng = random.new(seed)
  back_at = rng.between(1, 15)
  kind: FaultKind = if rng.chance(0.5) { :power_cut } else { :offline }
  absence = Fault { at: 0, node: "Bo", kind, minutes: back_at }
  var shop = Workshop { ..two_cutters([on_ann(:jam, at: 0, minutes: 600), absence]), orders: [] }
  if rng.chance(0.3) {
    shop.faults.push(Fault {
      at: rng.below(back_at),
      node: desk_name,
      kind: :power_cut,
      minutes: 1,
    })
  }

  for edit machine in shop.cutters { machine.sheets[0].height = 1000 }
  edit bo = shop.cutters[1]
  bo.speed = 40
  bo.sheets.push(Board { ..bo.sheets[0], name: "teak", material: "teak" })
  for at in 0..rng.between(1, 4) {
    arrives = rng.below(back_at)
    shop.orders.push(Order {
      name: "{at}",
      material: if rng.chance(0.5) { "birch" } else { "teak" },
      arrives,
      due: back_at + 9,
      parts: [Part { ..three_squares, count: rng.between(1, 3) }],
      sets: List.filled(rng.between(0, 1), MatchedSet { name: "set", parts: [three_squares] }),
    })
  }

  // Nothing waits for its five minutes to pass.
  shop.minutes = back_at + 1
  desk_then = simulate_workshop(Catalog(shop), seed).desk
  expect desk_then.without_room.all((id, _) => not desk_then.is_set_aside(id))

  shop.minutes = back_at + 9
  world = simulate_workshop(Catalog(shop), seed)
  expect find_breach(world) is none
  expect world.desk.saved.accounts.all(account => account.is_credited())
  expect world.stations[1].burns.size == world.catalog.groups.sum(group => group.shapes.size)
  expect world.stations[0].cutter.saved.rack.stock[SheetId(0)].sheet.reserved.is_empty()
}

// No laser stops in a cut here, so the only reason to cut a part again is a holder that went
// silent.
test "moving late work cuts no part twice and moves nothing that was on time, in any weather" (
  seed: Int,
) {
  set_time_limit(120s)
  var rng = random.new(seed)
  var shop =
    two_cutters([on_ann(:jam, at: 0, minutes: rng.between(0, 12))], due: rng.between(0, 12))
  shop.minutes = 120
  shop.network = Weather {
    loss_percent: rng.between(0, 90),
    repeat_percent: rng.between(0, 30),
    max_delay_seconds: rng.between(1, 20),
  }

  for edit machine in shop.cutters { machine.sheets[0].height = 3000 }
  for at in 0..rng.between(1, 4) {
    shop.orders[0].sets.push(MatchedSet { name: "set {at}", parts: [three_squares] })
  }

  for at in [0, rng.between(2, 15), rng.between(2, 15)] {
    shop.faults.push(Fault { at, node: "Bo", kind: :offline, minutes: rng.between(1, 8) })
  }

  kind: FaultKind = if rng.chance(0.5) { :power_cut } else { :offline }
  shop.faults.push(Fault { at: rng.below(15), node: desk_name, kind, minutes: rng.between(0, 2) })

  world = simulate_workshop(Catalog(shop), seed)
  expect find_breach(world) is none
  expect world.desk.saved.accounts.all(account => account.is_credited())

  var given_up = Set<GroupId>(), on_time = Set<GroupId>()
  for entry in world.diary {
    if entry.event is :decided(:gave_up(_, groups)) { given_up.extend(groups) }
    :decided(:award(award)) = entry.event else continue
    expect award.lot.all(id => not on_time.has(id) or given_up.has(id))
    if award.winner.done_at <= 60 * shop.orders[0].due { on_time.extend(award.lot) }
  }

  burns = world.stations.flat_map(station => station.burns)
  for part, cuts in burns.group_by(burn => burn.placement.part) {
    expect cuts.size == 1 or given_up.has(part.group)
  }
}

// Hardly any call is answered by all, so the teak and the overdue order are brought back at each
// turn.
test "on a very lossy network, work that's offered again doesn't keep an order open" (seed: Int) {
  set_time_limit(120s)
  var rng = random.new(seed)
  var shop = Workshop { ..two_cutters([], due: 100), minutes: 180 }
  shop.network.loss_percent = rng.between(88, 95)
  bo = shop.cutters[1]
  shop.cutters = List.filled_by(8, at => Machine {
    ..bo,
    name: "{at}",
    sheets: [Board { ..bo.sheets[0], name: "{at}", height: 1000 }],
  })

  shop.orders.push(Order { ..shop.orders[0], name: "overdue", due: 0 })
  for at in 0..4 {
    shop.orders.push(Order { ..shop.orders[0], name: "teak {at}", material: "teak", due: 1 })
  }

  world = simulate_workshop(Catalog(shop), seed)
  expect find_breach(world) is none
  for at, group in world.catalog.groups {
    expect world.desk.saved.accounts[at].is_credited() == (group.material == "birch")
  }
}

// Bo has no stock. Each of Ann's cuts takes a minute and starts at half past, so none begins while
// the desk calls for the late work again.
test "the return of a cutter that can take nothing delays no cut" (seed: Int) {
  set_time_limit(120s)
  var rng = random.new(seed), shop = Workshop { ..two_cutters([]), minutes: 40, orders: [] }
  shop.cutters[0].speed = 8
  shop.cutters[0].sheets[0].height = 3000
  shop.cutters[1].sheets = []
  for at in 0..rng.between(2, 5) {
    shop.orders.push(Order {
      name: "{at}",
      material: "birch",
      due: if rng.chance(0.7) { rng.between(0, 8) } else { 60 },
      parts: [Part { ..three_squares, count: rng.between(1, 4) }],
      sets: List.filled(rng.between(0, 1), MatchedSet { name: "set", parts: [three_squares] }),
    })
  }

  [absent, back] = [none, some(rng.between(1, 12))].map(minutes => {
    faults: List<Fault> = [Fault { at: 0, node: "Bo", kind: :offline, minutes }]
    world = simulate_workshop(Catalog(Workshop { ..shop, faults }), seed)
    expect find_breach(world) is none
    world.stations[0].burns.map(burn => (burn.started_at, burn.placement.part))
  }) else panic("there are two runs")

  expect back == absent
}
