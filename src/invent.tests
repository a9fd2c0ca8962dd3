// Whole runs of invented workshops, which is where the nodes' rules are tested together.
import json
import ./audit { find_breach }
import ./catalog { Catalog }
import ./simulation { simulate_workshop }
import ./workshop

type FewCutters = Int where 1 <= it <= 4

test "an invented workshop is a valid file" (seed: Int, cutters: FewCutters) {
  shop = invent(seed, cutters, 5)
  expect workshop.parse(json.encode(shop)) == shop
  expect Catalog(shop) succeeds
}

// A storm has several faults for each order, many of them overlapping.
test "no rule is broken, every order is completed, and no space stays reserved" (
  seed: Int,
  cutters: FewCutters,
  is_storm: Bool,
) {
  set_time_limit(120s)
  var shop = invent(seed, cutters, 2 * cutters)
  if is_storm {
    for extra in 1..=3 {
      shop.faults.append(invent(seed +% extra, cutters, 2 * cutters).faults)
    }
  }

  world = simulate_workshop(Catalog(shop), seed)
  expect find_breach(world) is none
  expect world.desk.saved.accounts.all(account => account.is_credited())
  expect world.desk.saved.holders.is_empty()
  for station in world.stations {
    saved = station.cutter.saved
    expect saved.rack.stock.all((_, stock) => stock.sheet.reserved.is_empty())
    expect saved.pieces.all(piece => piece.quality is :good | :rejected)
  }
}

// Here most calls are refused, split or late, and a stopped set's sheet often has no room for the
// rest.
test "every order is completed if just one cutter has room, and the others fail for good" (
  seed: Int,
  is_overdue: Bool,
) {
  set_time_limit(120s)
  var shop = invent(seed, 3, 4), rng = random.new(seed)
  shop.minutes += 120
  if rng.chance(0.5) { shop.inspections = [] }
  if is_overdue {
    for edit order in shop.orders { order.due = 0 }
  }

  for edit board in shop.cutters[0].sheets { board.height = 3000 }
  for edit machine in shop.cutters[1..] {
    for edit board in machine.sheets {
      board = Board {
        ..board,
        width: rng.between(50, 500),
        height: rng.between(50, 400),
        holes: [],
      }
    }

    kind = FaultKind.all[rng.below(FaultKind.all.size)]
    at = shop.orders[rng.below(shop.orders.size)].arrives + rng.between(1, 4)
    shop.faults.push(Fault { at, node: machine.name, kind })
  }

  world = simulate_workshop(Catalog(shop), seed)
  expect find_breach(world) is none
  expect world.desk.saved.accounts.all(account => account.is_credited())
  expect world.desk.saved.holders.is_empty()
}

test "no rule is broken in any weather, or by faults that are never mended" (
  seed: Int,
  network: Weather,
  lasting: (u8, u8),
) {
  set_time_limit(120s)
  var shop = Workshop { ..invent(seed, 3, 6), network, minutes: 45 }
  for pick in [lasting.0, lasting.1] { shop.faults[Int(pick) % shop.faults.size].minutes = none }
  expect find_breach(simulate_workshop(Catalog(shop), seed)) is none
}
