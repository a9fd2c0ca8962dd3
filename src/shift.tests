import random
import ./audit { find_breach }
import ./catalog { Catalog }
import ./geometry { Length, are_apart }
import ./ids { PartId }
import ./invent { invent }
import ./offcuts { discard_used_up }
import ./shops { on_ann, three_squares }
import ./simulation { simulate_workshop }
import ./workshop { Deadline, MatchedSet, Part, PercentCut, Weather, parse }

// Each square takes Ann 50 seconds. She starts on the first at 0:00:03.
const strip = Board { name: "strip", material: "oak", width: 600, height: 100 }
const box = Order { name: "box", material: "oak", due: 30, parts: [three_squares] }

fn ann_alone(minutes: Minutes, take faults: List<Fault> = []) -> Workshop {
  ann = Machine { name: "Ann", speed: 10, sheets: [strip] }
  Workshop { minutes, kerf: 0, cutters: [ann], orders: [box], faults }
}

fn after(take shop: Workshop, seed: Int = 1) -> Workshop {
  next_shift(simulate_workshop(Catalog(shop), seed))
}

fn hole(at: Int) -> Rect { Rect { x: 100 * at, y: 0, width: 100, height: 100 } }

fn piece_at(at: Int, part: Str, percent_cut: PercentCut? = none) -> BoardPiece {
  BoardPiece { part, x: 100 * at, y: 0, width: 100, height: 100, percent_cut }
}

test "a completed order goes, its pieces become holes after the old ones, and the rest is kept" {
  var shop = ann_alone(9)
  shop.network = Weather { loss_percent: 5, repeat_percent: 6, max_delay_seconds: 2 }
  shop.cutters[0].sheets = [
    Board { ..strip, holes: [hole(5)] },
    Board { ..strip, name: "spare", material: "ash", is_offcut: true },
  ]

  var expected = Workshop { ..shop, orders: [] }
  expected.cutters[0].sheets[0].holes = [hole(5), hole(0), hole(1), hole(2)]
  expect after(shop) == expected
}

test "an open order stays whole with its credits, and a piece that's being cut is doubtful" {
  next = after(ann_alone(2))
  expect next.orders == [Order { ..box, due: 28, credited: ["box/square#1", "box/square#2"] }]
  expect next.cutters[0].sheets
    == [Board { ..strip, holes: [hole(0), hole(1)], pieces: [piece_at(2, "box/square#3", 34)] }]
}

test "a stopped piece keeps its percentage, even if its cutter has had no power to mark it" {
  next = after(ann_alone(3, [on_ann(each(:jam, :power_cut), at: 1)]))
  expect next.cutters[0].sheets[0].pieces == [piece_at(1, "box/square#2", 14)]
}

test "a verdict makes a good piece or a hole, even if the desk hasn't heard it" {
  var shop = Workshop { ..ann_alone(1, [on_ann(:offline, at: 0)]), inspections: [1] }
  shop.cutters[0].sheets[0].pieces = [
    piece_at(0, "box/square#1", 74),
    piece_at(1, "box/square#2", 75),
  ]
  next = after(shop)
  expect next.orders[0].credited.is_empty()
  expect next.cutters[0].sheets
    == [Board { ..strip, holes: [hole(0)], pieces: [piece_at(1, "box/square#2")] }]
}

test "a set's good pieces are kept until it has its credit, and all of them are holes then" {
  var shop = ann_alone(2)
  sets: List<MatchedSet> = [MatchedSet { name: "lid", parts: [three_squares] }]
  shop.orders = [
    Order { ..box, due: 0, parts: [Part { ..three_squares, width: 601, count: 1 }], sets },
  ]
  second = after(shop)
  expect second.orders[0].credited.is_empty() and second.cutters[0].sheets[0].holes.is_empty()
  expect second.cutters[0].sheets[0].pieces == [
    piece_at(0, "box/lid/square#1"),
    piece_at(1, "box/lid/square#2"),
    piece_at(2, "box/lid/square#3", 30),
  ]

  third = after(second)
  expect third.orders[0].credited == ["box/lid"] and after(third).orders[0].credited == ["box/lid"]
  expect third.cutters[0].sheets == [Board { ..strip, holes: [hole(0), hole(1), hole(2), hole(3)] }]
}

test "a sheet that was only reserved is still new" {
  shop = ann_alone(2, [on_ann(:jam, at: 0, minutes: 5)])
  world = simulate_workshop(Catalog(shop), 1)
  expect world.stations[0].cutter.saved.rack.stock[SheetId(0)].sheet.reserved.size == 3
  expect next_shift(world).cutters == shop.cutters
}

test "an order's times are earlier, down to their limits" {
  (arrives, due, later): (Minutes, Deadline, (Int, Int)) = each(
    (11, 20, (1, 10)),
    (9, 5, (0, -5)),
    (0, -999_989, (0, -999_999)),
    (0, -999_991, (0, -1_000_000)),
  )

  [order] = after(Workshop {
    minutes: 10,
    cutters: [],
    orders: [Order { ..box, arrives, due }],
  }).orders else panic("it's open")

  expect (order.arrives, order.due) == later
}

test "past inspections and mended faults go, up to those of the last minute" {
  faults: List<Fault> = [
    on_ann(:jam, at: 11, minutes: 0),
    on_ann(:jam, at: 2, minutes: 8),
    on_ann(:power_cut, at: 2, minutes: 9),
    on_ann(:offline, at: 3),
    on_ann(:jam, at: 10, minutes: 0),
    on_ann(:jam, at: 10, minutes: 4),
    on_ann(:power_cut, at: 15),
  ]

  next = after(Workshop { ..ann_alone(10, faults), inspections: [30, 0, 10, 11] })
  expect next.inspections == [20, 1]
  expect next.faults == [
    on_ann(:jam, at: 1, minutes: 0),
    on_ann(:power_cut, at: 0, minutes: 1),
    on_ann(:offline, at: 0),
    on_ann(:jam, at: 0, minutes: 4),
    on_ann(:power_cut, at: 5),
  ]
}

// A sheet's name, and an area on it.
type Place = (Text, Rect)

// What has happened over a chain of shifts. It's kept by name, and nothing in it comes from a file
// that was written.
type History {
  cuts: Map<Place, Text> = Map(),  // Each area that a laser touched, and the part that it was for.
  sound: Set<Place> = Set(),
  good: Set<Place> = Set(),
  credits: Map<Text, Place> = Map(),
  discarded: Set<Text> = Set(),
}

fn place_of(world: World, placement: Placement) -> Place {
  (world.catalog.board(placement.sheet).name, placement.rect)
}

// Runs one shift from its file, as the command does, and returns the next shift's workshop.
fn History.work(edit self, shop: Workshop, seed: Int, min_offcut: Length?) -> Workshop {
  catalog = Catalog(parse(shop.file_text()))
  expect catalog.shop == shop
  world = simulate_workshop(catalog, seed)
  expect find_breach(world) is none
  @note_cuts(world)
  @note_credits(world)

  var next = next_shift(world)
  if min_offcut is some(side) {
    @discarded.extend(discard_used_up(edit next, side).map(discard => "{discard.board.name}"))
  }

  boards = Map.of(next.cutters.flat_map(machine => machine.sheets), board => (board.name, board))
  for (sheet, rect), part in @cuts {
    if @discarded.has(sheet) {
      expect not boards.has(sheet) and (@credits.has(part) or not @sound.has((sheet, rect)))
      continue
    }

    kept = boards[sheet].pieces.first_where(piece => piece.rect() == rect)
    expect boards[sheet].holes.has(rect) == (kept is none)
    if @good.has((sheet, rect)) and not @credits.has(part) {
      expect kept is some(piece) and piece.part == part and piece.percent_cut is none
    }

    if kept is some(piece) {
      expect ((piece.percent_cut else 100) >= 75) == @sound.has((sheet, rect))
    }
  }

  next
}

fn History.note_cuts(edit self, world: World) {
  for station in world.stations {
    for at, burn in station.burns {
      place = place_of(world, burn.placement)
      if station.cutter.saved.pieces[at].quality is :good { @good.add(place) }
      if burn.is_carried { continue }

      kerf = world.catalog.shop.kerf
      expect @cuts.all(((sheet, rect), _) => sheet != place.0 or are_apart(rect, place.1, kerf))
      part = world.catalog.part_name(burn.placement.part)
      expect not @credits.has(part)
      @cuts[place] = part
      is_nearly_out =
        burn.state is :running and 4 * (world.now - burn.started_at) >= 3 * burn.seconds
      if burn.is_sound() or is_nearly_out { @sound.add(place) }
    }
  }
}

fn History.note_credits(edit self, world: World) {
  for account in world.desk.saved.accounts {
    for placement in account.credited {
      (part, place) = (world.catalog.part_name(placement.part), place_of(world, placement))
      expect not @credits.has(part) and @cuts[place] == part and @sound.has(place)
      @credits[part] = place
    }
  }
}

type FewCutters = Int where 1 <= it <= 3

test "over a chain of shifts nothing is cut over, and each part is credited once" (
  seed: Int,
  cutters: FewCutters,
  is_storm: Bool,
) {
  set_time_limit(120s)
  check_chain(seed, cutters, is_storm, min_offcut: none)
}

// The invented offcuts are 300 to 500 mm high, so at these sizes they're used up by a few cuts.
type MinOffcut = Int where 100 <= it <= 300

test "discarding offcuts after each shift loses no sound piece of an uncredited part" (
  seed: Int,
  cutters: FewCutters,
  is_storm: Bool,
  min_offcut: MinOffcut,
) {
  set_time_limit(120s)
  check_chain(seed, cutters, is_storm, min_offcut)
}

// The shifts are so short that many end in a cut, a fault or a call, with word still on its way.
fn check_chain(seed: Int, cutters: FewCutters, is_storm: Bool, min_offcut: Length?) {
  var rng = random.new(seed), shop = invent(seed, cutters, 4), history = History {}
  if is_storm {
    for extra in 1..=3 { shop.faults.append(invent(seed +% extra, cutters, 4).faults) }
  }

  // Each shift's end can spoil a piece, so there's more room than usual.
  for edit machine in shop.cutters {
    for edit board in machine.sheets {
      if not board.is_offcut { board.height = 3000 }
    }
  }

  ordered = Catalog(shop)
  for _ in 0..12 {
    shop.minutes = rng.between(0, 7)
    shop.inspections.extend(List.filled_by(rng.between(0, 1), _ => rng.between(0, 7)))
    shop = history.work(shop, rng.below(1000), min_offcut)
  }

  shop = history.work(Workshop { ..shop, minutes: ordered.shop.minutes }, seed, min_offcut)
  expect Catalog(parse(shop.file_text())).shop.orders.is_empty()
  for at, group in ordered.groups {
    parts = List.filled_by(group.shapes.size, member => PartId { group: GroupId(at), member })
    expect Set.of(parts.map(part => history.credits[ordered.part_name(part)].0)).size == 1
  }
}
