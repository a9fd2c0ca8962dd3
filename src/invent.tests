// Whole runs of invented workshops, which is where the nodes' rules are tested together.
import json
import ./audit { find_breach }
import ./catalog { Catalog }
import ./simulation { simulate_workshop }
import ./workshop

type FewCutters = Int where 1 <= it <= 4

test "an invented workshop is a valid file" (seed: Int, cutters: FewCutters) {
  shop = invent(seed, cutters, 5)
  expect workshop.parse(json.encode(shop)) == shop
}

// A storm has several faults for each order, many of them overlapping.
test "no rule is broken, every order is completed, and no space stays reserved" (
  seed: Int,
  cutters: FewCutters,
  is_storm: Bool,
) {
  set_time_limit(120s)
  var shop = invent(seed, cutters, 2 * cutters)
  if is_storm {
    for extra in 1..=3 {
      shop.faults.append(invent(seed +% extra, cutters, 2 * cutters).faults)
    }
  }

  world = simulate_workshop(Catalog(shop), seed)
  expect find_breach(world) is none
  expect world.desk.saved.accounts.all(account => account.is_credited())
  expect world.desk.saved.holders.is_empty()
  for station in world.stations {
    saved = station.cutter.saved
    expect saved.rack.stock.all((_, stock) => stock.sheet.reserved.is_empty())
    expect saved.pieces.all(piece => piece.quality is :good | :rejected)
  }
}

test "no rule is broken in any weather, or by faults that are never mended" (
  seed: Int,
  network: Weather,
  lasting: (u8, u8),
) {
  set_time_limit(120s)
  var shop = Workshop { ..invent(seed, 3, 6), network, minutes: 45 }
  for pick in [lasting.0, lasting.1] { shop.faults[Int(pick) % shop.faults.size].minutes = none }
  expect find_breach(simulate_workshop(Catalog(shop), seed)) is none
}
