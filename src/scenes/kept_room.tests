// The room that a sheet keeps for the rest of a started set.
import random
import server/scenarios
import ../audit { find_breach }
import ../catalog { Catalog }
import ../geometry { Rect }
import ../main { outline_of, report_of, with_tool }
import ../samples { grow_layout }
import ../sheet { Sheet }
import ../shops { ada_alone, one_part, one_set, plate, ply_board, three_squares }
import ../simulation { World, simulate_workshop }
import ../workshop {
  Board, BoardPiece, Fault, FaultKind, Machine, MatchedSet, Minutes, Order, Part, Weather, Workshop,
  desk_name,
}

// The four doors only just fit the birch, and the sign has a sheet of its own.
fn with_cabinet_and_sign(minutes: Minutes) -> Workshop {
  doors = Part { name: "door", width: 600, height: 600, count: 4 }
  ada_alone(
    [ply_board("birch", 1210, 1210), ply_board("small", 700, 700)],
    [one_set("cabinet", "doors", doors, 120), one_part("sign", plate(500, 500), 60)],
    minutes,
  )
}

fn with_two_doors_cut() -> Workshop {
  var shop = with_cabinet_and_sign(15)
  first = BoardPiece { part: "cabinet/doors/door#1", x: 0, y: 0, width: 600, height: 600 }
  shop.cutters[0].sheets[0].pieces = [
    first,
    BoardPiece { ..first, part: "cabinet/doors/door#2", y: 601 },
  ]
  shop
}

// Ann has this offcut and a roomy sheet, and her first order is a set of these parts.
fn with_set_on(take offcut: Board, take parts: List<Part>) -> Workshop {
  roomy = Board { name: "roomy", material: "birch", width: 3000, height: 3000 }
  ann = Machine { name: "Ann", speed: 8, sheets: [offcut, roomy] }
  sets: List<MatchedSet> = [MatchedSet { name: "set", parts }]
  Workshop {
    minutes: 60,
    cutters: [ann],
    orders: [Order { name: "o", material: "birch", due: 900, sets }],
  }
}

// Small parts, loose or as a set, which would fit the room that the first order needs.
fn rush_order(edit rng: random.Rng, take name: Text, arrives: Minutes) -> Order {
  part = Part {
    name: "p",
    width: rng.between(1, 90),
    height: rng.between(1, 90),
    count: rng.between(1, 6),
  }

  order = Order { name, material: "birch", arrives, due: rng.between(0, 60) }
  if rng.chance(0.5) { return Order { ..order, parts: [part] } }
  Order { ..order, sets: [MatchedSet { name: "set", parts: [part] }] }
}

fn sheet_of_first_set(world: World) -> Int? {
  Int((try world.desk.saved.accounts[0].credited.first()).sheet)
}

test "a set that a jam stopped keeps its room from a more urgent order" with scenarios {
  with_tool(() => {
    var shop = Workshop { ..with_cabinet_and_sign(25), inspections: [10] }
    shop.orders[1].arrives = 1
    shop.faults = [Fault { at: 8, node: "Ada", kind: :jam, minutes: 1 }]
    expect outline_of(report_of(shop)) == """
      0:00:02  Ada wins cabinet/doors
                 Ada offered 1.464 m2 new, done by 0:17:12
      0:01:02  Ada wins sign/plate
                 Ada offered 0.490 m2 new, done by 0:20:13
      0:08:00  Ada jams for 1 min
      0:08:00  cabinet/doors/door#2 was under the laser
      0:08:03  Ada wins sign/plate
                 Ada offered 0.490 m2 new, done by 0:12:30
      0:08:05  Ada wins cabinet/doors
                 Ada offered 0.000 m2 new, done by 0:20:50
      0:10:00  cabinet/doors/door#2 passes inspection

      cabinet: completed at 0:20:51, on time
      sign: completed at 0:12:31, on time

      orders completed: 2 of 2
      credited: 5 pieces, 1.690 m2
      scrap: 0 pieces, 0.000 m2
      awaiting inspection: 0 pieces, 0.000 m2
      new material: 1.954 m2
      packets lost: 0 of 320
      """
  })
}

test "a set from the last shift keeps its room from a more urgent order" with scenarios {
  with_tool(() => {
    expect outline_of(report_of(with_two_doors_cut())) == """
      0:00:02  Ada wins sign/plate
                 Ada offered 0.490 m2 new, done by 0:04:02
      0:00:04  Ada wins cabinet/doors
                 Ada offered 0.000 m2 new, done by 0:11:53

      cabinet: completed at 0:11:54, on time
      sign: completed at 0:03:34, on time

      orders completed: 2 of 2
      credited: 5 pieces, 1.690 m2
      scrap: 0 pieces, 0.000 m2
      awaiting inspection: 0 pieces, 0.000 m2
      new material: 0.490 m2
      packets lost: 0 of 191
      """
  })
}

test "a sheet keeps no room for a set whose rest doesn't fit it" with scenarios {
  with_tool(() => {
    var shop = with_two_doors_cut()
    shop.cutters[0].sheets[0].holes = [Rect { x: 900, y: 900, width: 50, height: 50 }]
    expect outline_of(report_of(shop)) == """
      0:00:02  Ada wins sign/plate
                 Ada offered 0.000 m2 new, done by 0:04:02

      cabinet: open, due at 2:00:00, 0 of 4 credited
        cabinet/doors: no cutter has offered room
      sign: completed at 0:03:34, on time

      orders completed: 1 of 2
      credited: 1 piece, 0.250 m2
      scrap: 0 pieces, 0.000 m2
      awaiting inspection: 0 pieces, 0.000 m2
      new material: 0.000 m2
      packets lost: 0 of 194
      """
  })
}

test "no room is kept to cut a doubtful piece again, so its set can lose its sheet" with scenarios {
  with_tool(() => {
    var shop = Workshop { ..with_cabinet_and_sign(20), inspections: [10] }
    shop.orders[0].sets[0].parts[0].count = 3
    shop.orders[1].arrives = 8
    shop.faults = [Fault { at: 6, node: "Ada", kind: :jam, minutes: 1 }]
    expect report_of(shop) == """
      == Timeline ==
      0:00:02  Ada wins cabinet/doors
                 Ada offered 1.464 m2 new, done by 0:13:02
      0:06:00  Ada jams for 1 min
      0:06:00  cabinet/doors/door#2 was under the laser
      0:06:03  Ada wins cabinet/doors
                 Ada offered 0.000 m2 new, done by 0:11:10
      0:08:02  Ada wins sign/plate
                 Ada offered 0.000 m2 new, done by 0:14:40
      0:10:00  cabinet/doors/door#2 fails inspection

      == Sheets ==
      birch at Ada: ply new sheet, 1210x1210
      AAAAAAAAAAAAAAACCCCCCCCCCCCCCC
      AAAAAAAAAAAAAAACCCCCCCCCCCCCCC
      AAAAAAAAAAAAAAACCCCCCCCCCCCCCC
      AAAAAAAAAAAAAAACCCCCCCCCCCCCCC
      AAAAAAAAAAAAAAACCCCCCCCCCCCCCC
      AAAAAAAAAAAAAAACCCCCCCCCCCCCCC
      AAAAAAAAAAAAAAACCCCCCCCCCCCCCC
      xxxxxxxxxxxxxxxDDDDDDDDDDDD...
      xxxxxxxxxxxxxxxDDDDDDDDDDDD...
      xxxxxxxxxxxxxxxDDDDDDDDDDDD...
      xxxxxxxxxxxxxxxDDDDDDDDDDDD...
      xxxxxxxxxxxxxxxDDDDDDDDDDDD...
      xxxxxxxxxxxxxxxDDDDDDDDDDDD...
      xxxxxxxxxxxxxxxDDDDDDDDDDDD...
      xxxxxxxxxxxxxxx...............
      A  cabinet/doors/door#1  600x600 at 0,0       good, not credited yet
      x  cabinet/doors/door#2  600x600 at 0,601     failed inspection
      C  cabinet/doors/door#3  600x600 at 601,0     good, not credited yet
      D  sign/plate            500x500 at 601,601   credited
      .  largest free area     108x609 at 1102,601

      == Orders ==
      cabinet: open, due at 2:00:00, 0 of 3 credited
        cabinet/doors: no cutter has offered room
      sign: completed at 0:14:41, on time

      == Scrap ==
      cabinet/doors/door#2 on birch, 600x600 at 0,601: failed inspection

      == Awaiting inspection ==
      none

      == Totals at 0:20:00 ==
      orders completed: 1 of 2
      credited: 1 piece, 0.250 m2
      scrap: 1 piece, 0.360 m2
      awaiting inspection: 0 pieces, 0.000 m2
      new material: 1.464 m2
      packets lost: 0 of 263

      """
  })
}

// The set is made from a tight layout, so its rest is known to fit. It may take the full search.
test "no other work takes the room that a set from the last shift needs" (seed: Int) {
  set_time_limit(120s)
  var rng = random.new(seed)
  for _ in 0..5 {
    (width, height) = (rng.between(200, 600), rng.between(200, 600))
    rects = grow_layout(edit rng, Sheet(width, height, 1, []), rng.between(5, 8))
    cut_count = max(rects.size - 5, 1)
    pieces = List.filled_by(cut_count, at => {
      rect = rects[at]
      BoardPiece {
        part: "o/set/{at}",
        x: rect.x,
        y: rect.y,
        width: rect.width,
        height: rect.height,
      }
    })

    var shop = with_set_on(
      Board { name: "started", material: "birch", width, height, pieces },
      List.filled_by(rects.size, at => Part {
        name: "{at}",
        width: rects[at].width,
        height: rects[at].height,
      }),
    )

    shop.minutes = 10
    shop.cutters[0].speed = 1000
    for at in 0..rng.between(1, 3) { shop.orders.push(rush_order(edit rng, "{at}", 0)) }
    world = simulate_workshop(Catalog(shop), seed)
    expect find_breach(world) is none
    expect sheet_of_first_set(world) == 0
    expect world.desk.saved.accounts.all(account => account.is_credited())
  }
}

// The set fills its offcut. A square takes a minute, so one that's stopped on the minute is nearly
// out. An order that comes in that minute is called for before the desk has heard of the stop.
test "no other work takes a set's room after any fault that spoils none of it" (seed: Int) {
  set_time_limit(120s)
  var rng = random.new(seed)
  count = rng.between(3, 20)
  offcut = Board {
    name: "strip",
    material: "birch",
    width: 101 * count - 1,
    height: 100,
    is_offcut: true,
  }

  var shop = with_set_on(offcut, [Part { ..three_squares, count }])
  shop.network = Weather { loss_percent: rng.between(0, 20), max_delay_seconds: rng.between(1, 3) }
  shop.inspections = List.filled_by(60, minute => minute)

  at = rng.between(1, count - 1)
  kind = FaultKind.all[rng.below(FaultKind.all.size)]
  node: Text = if kind is :offline and rng.chance(0.5) { desk_name } else { "Ann" }
  shop.faults = [Fault { at, node, kind, minutes: rng.between(0, 8) }]
  for order in 0..rng.between(1, 3) {
    shop.orders.push(rush_order(edit rng, "{order}", at + rng.between(0, 1)))
  }

  world = simulate_workshop(Catalog(shop), seed)
  expect find_breach(world) is none
  expect world.desk.saved.accounts.all(account => account.is_credited())
  if world.stations[0].burns.all(burn => burn.is_sound()) { expect sheet_of_first_set(world) == 0 }
}
