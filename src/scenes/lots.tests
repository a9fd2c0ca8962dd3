// Which order is called for first, and when a lot is split or set aside.
import random
import server/scenarios
import ../catalog { Catalog }
import ../main { outline_of, report_of, section, with_tool }
import ../shops {
  ada_alone, ply_board, shelf, three_squares, two_cutters, with_full_sheets, with_small_sheets,
}
import ../simulation { World, simulate_workshop }
import ../workshop { Board, Machine, MatchedSet, Minutes, Order, Part, Workshop }

fn oak_tags(take part: Part) -> Order {
  Order { name: "tags", material: "oak", due: 20, parts: [part] }
}

// Three shelves and a top only just fit one of Ada's sheets.
fn with_benches(count: Int, due: Minutes, minutes: Minutes) -> Workshop {
  parts: List<Part> = [
    Part { name: "shelf", width: 400, height: 280, count: 3 * count },
    Part { name: "top", width: 1200, height: 700, count },
  ]

  bench = Order { name: "bench", material: "ply", due, parts }
  ada_alone([ply_board("birch", 1220, 1000)], [bench], minutes)
}

// When each lot was awarded, and the names in it.
fn awards(world: World) -> List<(Int, List<Text>)> {
  world.diary.filter_map(entry => {
    :decided(:award(award)) = entry.event else return none
    (entry.at, award.lot.map(id => "{world.catalog.group_name(id)}"))
  })
}

test "urgency and lateness count from a deadline that was before the shift" with scenarios {
  with_tool(() => {
    older = Order { ..shelf, name: "older", due: -75 }
    report = report_of(with_full_sheets([Order { ..shelf, due: -30 }, older], 2))
    expect report.starts_with("== Timeline ==\n0:00:02  Ada wins older/p\n")
    expect section(report, "Orders") == """
      shelf: completed at 0:00:56, late by 0:30:56
      older: completed at 0:00:30, late by 1:15:30
      """
  })
}

test "an order that nobody has room for holds up the next for just one call" with scenarios {
  with_tool(() => {
    tags = oak_tags(Part { name: "p", width: 50, height: 50, count: 4 })
    report = report_of(with_small_sheets([tags, shelf], 8))
    expect section(report, "Timeline") == """
      0:00:04  Ada wins shelf/p
                 Ada offered 0.180 m2 new, done by 0:01:00
                 Bram offered 0.240 m2 new, done by 0:01:00
      """
    expect section(report, "Orders") == """
      tags: open, due at 0:20:00, 0 of 4 credited
        tags/p#1: no cutter has offered room
        tags/p#2: no cutter has offered room
        tags/p#3: no cutter has offered room
        tags/p#4: no cutter has offered room
      shelf: completed at 0:00:32, on time
      """
    expect report.ends_with("packets lost: 0 of 212\n")

    many = oak_tags(Part { ..tags.parts[0], count: 1000 })
    expect report_of(with_full_sheets([many, shelf], 1)).contains("0:00:04  Ada wins shelf/p\n")
  })
}

test "a part that fits nowhere is set aside, and the rest of its lot stays whole" with scenarios {
  with_tool(() => {
    top = Part { name: "top", width: 1000, height: 500 }
    legs = Part { name: "leg", width: 100, height: 250, count: 3 }
    order = Order { ..shelf, name: "table", parts: [top, legs] }
    report = report_of(with_small_sheets([order], 3))
    expect section(report, "Timeline") == """
      0:00:04  Ada wins table/leg#1, table/leg#2, table/leg#3
                 Ada offered 0.180 m2 new, done by 0:01:46
                 Bram offered 0.240 m2 new, done by 0:01:46
      """
    expect section(report, "Orders") == """
      table: open, due at 0:30:00, 3 of 4 credited
        table/top: no cutter has offered room
      """
    expect report.ends_with("packets lost: 0 of 94\n")
  })
}

test "a lot whose parts only fit one at a time is halved first" with scenarios {
  with_tool(() => {
    tags = oak_tags(Part { name: "p", width: 200, height: 100, count: 4 })
    var shop = with_small_sheets([tags, shelf], 3)
    shop.cutters.truncate(1)
    strip = Board { name: "strip", material: "oak", width: 401, height: 100, is_offcut: true }
    shop.cutters[0].sheets.push(strip)
    report = report_of(shop)
    expect section(report, "Timeline") == """
      0:00:04  Ada wins tags/p#1, tags/p#2
                 Ada offered 0.000 m2 new, done by 0:01:18
      0:00:08  Ada wins shelf/p
                 Ada offered 0.180 m2 new, done by 0:01:15
      """
    expect section(report, "Orders") == """
      tags: open, due at 0:20:00, 2 of 4 credited
        tags/p#3: no cutter has offered room
        tags/p#4: no cutter has offered room
      shelf: completed at 0:01:16, on time
      """
    expect report.ends_with("packets lost: 0 of 52\n")
  })
}

test "a late order that only one cutter can take is cut whole" with scenarios {
  with_tool(() => {
    expect outline_of(report_of(with_benches(1, due: 10, minutes: 15))) == """
      0:00:02  Ada wins bench/shelf#1, bench/shelf#2, bench/shelf#3 and 1 more
                 Ada offered 1.220 m2 new, done by 0:14:20 (late)

      bench: completed at 0:13:52, late by 0:03:52

      orders completed: 1 of 1
      credited: 4 pieces, 1.176 m2
      scrap: 0 pieces, 0.000 m2
      awaiting inspection: 0 pieces, 0.000 m2
      new material: 1.220 m2
      packets lost: 0 of 194
      """
  })
}

test "an order that's shared between cutters has its largest parts placed first" with scenarios {
  with_tool(() => {
    var shop = with_benches(2, due: 60, minutes: 20)
    shop.cutters.push(Machine {
      name: "Bram",
      speed: 10,
      sheets: [ply_board("poplar", 1220, 1000)],
    })

    expect outline_of(report_of(shop)) == """
      0:00:08  Ada wins bench/top#1
                 Ada offered 1.220 m2 new, done by 0:07:08
                 Bram offered 1.220 m2 new, done by 0:07:08
      0:00:10  Bram wins bench/top#2
                 Bram offered 1.220 m2 new, done by 0:07:10
      0:00:12  Ada wins bench/shelf#1, bench/shelf#2
                 Ada offered 0.000 m2 new, done by 0:11:31
                 Bram offered 0.000 m2 new, done by 0:11:33
      0:00:16  Bram wins bench/shelf#3, bench/shelf#4
                 Bram offered 0.000 m2 new, done by 0:11:33
      0:00:20  Ada wins bench/shelf#5
                 Ada offered 0.000 m2 new, done by 0:13:57
                 Bram offered 0.000 m2 new, done by 0:13:59
      0:00:22  Bram wins bench/shelf#6
                 Bram offered 0.000 m2 new, done by 0:13:59

      bench: completed at 0:14:00, on time

      orders completed: 1 of 1
      credited: 8 pieces, 2.352 m2
      scrap: 0 pieces, 0.000 m2
      awaiting inspection: 0 pieces, 0.000 m2
      new material: 2.440 m2
      packets lost: 0 of 542
      """
  })
}

// Each order may get parts that are too long, sets that are too large and a twin in teak.
test "whatever nobody has room for costs one call for its order, and changes no other lot" (
  seed: Int,
) {
  var rng = random.new(seed), shop = Workshop { ..two_cutters([]), minutes: 2, orders: [] }
  for edit machine in shop.cutters { machine.sheets[0].height = 600 }
  for at in 0..rng.between(1, 3) {
    parts: List<Part> = [Part { ..three_squares, count: rng.between(1, 4) }]
    shop.orders.push(Order { name: "{at}", material: "birch", due: rng.between(20, 23), parts })
  }

  var cluttered = copy shop, call_count = 0
  for at, order in shop.orders {
    count = rng.between(26, 60)
    if rng.chance(0.5) {
      cluttered.orders[at].parts.push(Part { name: "long", width: 601, height: 1, count })
    }

    if rng.chance(0.5) {
      cluttered.orders[at].sets.push(MatchedSet {
        name: "large",
        parts: [Part { ..three_squares, count }],
      })
    }

    if cluttered.orders[at] != order { call_count += 1 }
    if rng.chance(0.5) {
      cluttered.orders.push(Order { ..order, name: "teak {at}", material: "teak" })
      call_count += 1
    }
  }

  plain = awards(simulate_workshop(Catalog(shop), seed))
  delayed = awards(simulate_workshop(Catalog(cluttered), seed))
  expect delayed.map(award => award.1) == plain.map(award => award.1)
  for at, (time, _) in plain { expect delayed[at].0 <= time + 2 * call_count }
}

// Ann has one or two sheets, which her parts about fill. Bo answers, but has only teak.
test "a deadline never changes what's cut or where, if only one cutter can do the work" (
  seed: Int,
) {
  set_time_limit(120s)
  var rng = random.new(seed), shop = Workshop { ..two_cutters([], due: 1000), minutes: 20 }
  shop.cutters[1].sheets[0].material = "teak"
  shop.cutters[0].speed = 20
  shop.cutters[0].sheets = List.filled_by(rng.between(1, 2), at => Board {
    name: "{at}",
    material: "birch",
    width: rng.between(400, 600),
    height: 500,
  })

  shop.orders[0].parts = List.filled_by(rng.between(2, 4), at => Part {
    name: "{at}",
    width: rng.between(50, 400),
    height: rng.between(50, 400),
    count: rng.between(1, 2),
  })

  unhurried = simulate_workshop(Catalog(shop), seed).stations[0].burns
  shop.orders[0].due = rng.between(0, 4)
  hurried = simulate_workshop(Catalog(shop), seed).stations[0].burns
  expect hurried.map(burn => burn.placement) == unhurried.map(burn => burn.placement)
}
