// What's cut, and from which sheet, after the desk and the cutters have been out of touch.
import random
import server/scenarios
import ../audit { find_breach }
import ../catalog { Catalog }
import ../main { outline_of, report_of, with_tool }
import ../shops {
  ada_alone, on_ann, one_part, one_set, ply_board, ply_offcut, shelf, three_squares, two_cutters,
  with_full_sheets,
}
import ../simulation { simulate_workshop }
import ../workshop { Board, Fault, Machine, MatchedSet, Order, Part, Weather, Workshop, desk_name }

test "the desk's own outage doesn't waste a sheet" with scenarios {
  set_time_limit(120s)
  with_tool(() => {
    minutes = each(2, 10)
    var shop = with_full_sheets([Order { ..shelf, arrives: 2, due: 60 }], minutes + 3)
    shop.cutters[1].sheets[0] = ply_offcut("b", 600, 400)
    shop.network.max_delay_seconds = 4
    shop.faults = [Fault { at: 1, node: "desk", kind: each(:offline, :power_cut), minutes }]
    for seed in 1..=100 {
      report = report_of(shop, seed)
      expect report.contains("orders completed: 1 of 1") and report.contains("new material: 0.000")
    }
  })
}

test "a cutter that wins the door under its laser doesn't cut it again" with scenarios {
  with_tool(() => {
    doors = Part { name: "door", width: 590, height: 590, count: 4 }
    var shop = ada_alone([ply_board("birch", 1200, 1200)], [one_part("cabinet", doors, 60)], 20)
    shop.faults = [Fault { at: 1, node: "desk", kind: :offline, minutes: 6 }]
    expect outline_of(report_of(shop)) == """
      0:00:02  Ada wins cabinet/door#1, cabinet/door#2, cabinet/door#3 and 1 more
                 Ada offered 1.440 m2 new, done by 0:16:56
      0:01:00  desk goes offline for 6 min
      0:05:57  desk has lost touch with Ada, and takes back cabinet/door#1, cabinet/door#2, cabinet/door#3 and 1 more
      0:07:02  Ada wins cabinet/door#2, cabinet/door#3, cabinet/door#4
                 Ada offered 0.000 m2 new, done by 0:16:27

      cabinet: completed at 0:16:28, on time

      orders completed: 1 of 1
      credited: 4 pieces, 1.392 m2
      scrap: 0 pieces, 0.000 m2
      awaiting inspection: 0 pieces, 0.000 m2
      new material: 1.440 m2
      packets lost: 0 of 290
      """
  })
}

test "a cutter doesn't cut again the tiles that the desk hasn't heard of yet" with scenarios {
  with_tool(() => {
    wall = one_set("wall", "tiles", Part { name: "tile", width: 100, height: 100, count: 50 }, 240)
    var shop = ada_alone([ply_board("birch", 2440, 303)], [wall], 30)
    shop.cutters[0].speed = 40
    shop.faults = [Fault { at: 1, node: "Ada", kind: :offline, minutes: 14 }]
    expect outline_of(report_of(shop)) == """
      0:00:02  Ada wins wall/tiles
                 Ada offered 0.739 m2 new, done by 0:17:12
      0:01:00  Ada goes offline for 14 min
      0:05:59  desk has lost touch with Ada, and takes back wall/tiles
      0:15:03  Ada wins wall/tiles
                 Ada offered 0.000 m2 new, done by 0:17:13

      wall: completed at 0:16:45, on time

      orders completed: 1 of 1
      credited: 50 pieces, 0.500 m2
      scrap: 0 pieces, 0.000 m2
      awaiting inspection: 0 pieces, 0.000 m2
      new material: 0.739 m2
      packets lost: 0 of 512
      """
  })
}

// Either the desk or all of the cutters go offline, once or twice, and the order comes at any time.
test "after any silence, the one cutter with an offcut still gets the order" (seed: Int) {
  set_time_limit(120s)
  var rng = random.new(seed), shop = Workshop { ..two_cutters([], due: 60), minutes: 40 }
  shop.network.max_delay_seconds = rng.between(1, 10)
  bo = shop.cutters[1]
  for at in 0..rng.between(0, 3) {
    sheets: List<Board> = [Board { ..bo.sheets[0], name: "{at}" }]
    shop.cutters.push(Machine { ..bo, name: "{at}", sheets })
  }

  if shop.cutters.size > 2 and rng.chance(0.5) {
    shop.faults.push(Fault { at: 0, node: "0", kind: :power_cut })
  }

  var back_at = 0
  for _ in 0..rng.between(1, 2) {
    outage = Fault { at: back_at + rng.between(1, 3), node: desk_name, kind: :offline }
    is_desk = rng.chance(0.7)

    // The cutters' last packets still arrive, so a minute without them isn't a minute's silence.
    minutes = rng.between(if is_desk { 1 } else { 2 }, 12)
    back_at = outage.at + minutes
    shop.orders[0].arrives = rng.between(outage.at, back_at)
    if is_desk {
      shop.faults.push(Fault { ..outage, minutes })
    } else {
      shop.faults.append(shop.cutters.map(machine => Fault {
        ..outage,
        node: machine.name,
        minutes,
      }))
    }
  }

  world = simulate_workshop(Catalog(shop), seed)
  expect find_breach(world) is none
  expect world.desk.saved.accounts.all(account => account.is_credited())
  expect world.stations[1..].all(station => station.burns.is_empty())
}

// Here the desk hears nobody for a minute within almost every call, and never has all of the
// answers.
test "an order is completed on a slow and very lossy network, with one cutter dead" (seed: Int) {
  set_time_limit(120s)
  var rng = random.new(seed), shop = two_cutters([on_ann(:power_cut, at: 0)], due: 900)
  shop.minutes = 900
  shop.network = Weather {
    loss_percent: rng.between(90, 96),
    max_delay_seconds: rng.between(1, 1000),
  }

  world = simulate_workshop(Catalog(shop), seed)
  expect find_breach(world) is none
  expect world.desk.saved.accounts.all(account => account.is_credited())
}

// Ann has ample room. The outages are long enough for the desk to give up on her, and in some of
// them she finishes more pieces than a packet can tell of.
test "a lone cutter whose laser never stops cuts each part once, whatever the desk hears" (
  seed: Int,
) {
  set_time_limit(120s)
  var rng = random.new(seed), shop = Workshop { ..two_cutters([], due: 90), minutes: 120 }
  shop.cutters.truncate(1)
  shop.cutters[0].speed = rng.between(20, 80)
  shop.cutters[0].sheets[0].height = 5000
  shop.network = Weather { loss_percent: rng.between(0, 70), max_delay_seconds: rng.between(1, 5) }
  shop.orders[0].due = rng.between(0, 90)
  shop.orders[0].parts[0].count = rng.between(1, 50)
  shop.orders[0].sets = List.filled_by(rng.between(0, 2), at => MatchedSet {
    name: "{at}",
    parts: [Part { ..three_squares, count: rng.between(2, 50) }],
  })

  for _ in 0..rng.between(1, 3) {
    node: Text = if rng.chance(0.5) { "Ann" } else { desk_name }
    shop.faults.push(Fault { at: rng.below(20), node, kind: :offline, minutes: rng.between(6, 15) })
  }

  world = simulate_workshop(Catalog(shop), seed)
  expect find_breach(world) is none
  expect world.desk.saved.accounts.all(account => account.is_credited())
  expect world.stations[0].burns.size == world.catalog.groups.sum(group => group.shapes.size)
}
