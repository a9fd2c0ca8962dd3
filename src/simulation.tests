import ./audit { Breach, find_breach }
import ./samples { grow_layout }
import ./sheet { Sheet }
import ./shops { on_ann, three_squares, two_cutters }
import ./workshop {
  Board, BoardPiece, FaultKind, Machine, MatchedSet, Minutes, Order, Part, Weather, Workshop,
}

// The sheet of each credited piece, and how many cuts Ann and Bo started.
fn outcome(take shop: Workshop) -> (List<Int>, List<Int>) {
  world = simulate_workshop(Catalog(shop), 1)
  credited = world.desk.saved.accounts.flat_map(account => account.credited)
  (credited.map(piece => Int(piece.sheet)), world.stations.map(station => station.burns.size))
}

test "with no faults, the offcut gets the order" {
  expect outcome(two_cutters([])) == ([0, 0, 0], [3, 0])
}

test "a broken cutter's finished piece counts, and the others move" {
  expect outcome(two_cutters([on_ann(:jam, at: 1)])) == ([0, 1, 1], [2, 2])
}

test "a cutter that's back in time keeps its parts, since that takes no new material" {
  expect outcome(two_cutters([on_ann(each(:jam, :power_cut), at: 1, minutes: 2)]))
    == ([0, 0, 0], [4, 0])
}

test "a cutter that never restarts loses the parts that it hadn't reported" {
  expect outcome(two_cutters([on_ann(:power_cut, at: 1)])) == ([0, 1, 1], [2, 2])
}

test "a jam outlasts a power cut that overlaps it" {
  faults = [on_ann(:power_cut, at: 1, minutes: 2), on_ann(:jam, at: each(1, 2))]
  expect outcome(two_cutters(faults)) == ([0, 1, 1], [2, 2])
}

test "a set is finished on its own sheet if there's time, and otherwise cut whole elsewhere" {
  jam = on_ann(:jam, at: 1, minutes: 10)
  in_time = Workshop { ..two_cutters([jam], is_set: true), inspections: [2] }
  expect outcome(in_time) == ([0, 0, 0], [4, 0])
  expect outcome(two_cutters([jam], is_set: true, due: 8)) == ([1, 1, 1], [2, 3])
}

test "a set moves in time if its doubtful piece is lost while the rest waits at a cutter" {
  // Ann wins the third piece for 0:11:50, which leaves her no time to cut the second again.
  var shop = two_cutters([on_ann(:jam, at: 1, minutes: 10)], is_set: true, due: 12)
  if each(false, true) { shop.inspections = [2] }
  expect outcome(shop) == ([1, 1, 1], [2, 3])
}

test "a doubtful piece that passes inspection isn't cut again" {
  var shop = Workshop { ..two_cutters([on_ann(:jam, at: 1)]), inspections: [3] }
  shop.cutters[0].speed = 7  // The first piece takes 68 seconds, and is nearly out.
  expect outcome(shop) == ([0, 1, 1], [1, 2])
}

test "parts that are cut on both sides of a broken network are credited once" {
  expect outcome(two_cutters([on_ann(:offline, at: 1, minutes: 15)])) == ([0, 1, 1], [3, 2])
}

test "a desk that restarts has nothing cut twice" {
  fault = Fault { at: each(0, 1, 2), node: desk_name, kind: :power_cut, minutes: each(0, 10) }
  expect outcome(two_cutters([fault])) == ([0, 0, 0], [3, 0])
}

test "a rush order doesn't wait while a less urgent one is offered in halves" {
  var shop = two_cutters([], due: 10)
  shop.orders[0].arrives = 1
  tiles = Part { ..three_squares, count: 1000 }
  shop.orders.push(Order { name: "stock", material: "teak", due: 5000, parts: [tiles] })
  expect outcome(shop) == ([0, 0, 0], [3, 0])
}

// Ann is slow but cheap, so she keeps the work for as long as she can be on time. Bo could cut the
// whole order in six minutes, and more than that is left when any wait has run out.
test "one stop never makes an order late while another cutter has the time and the room" (
  seed: Int,
  kind: FaultKind,
) {
  set_time_limit(120s)
  var rng = random.new(seed)
  minutes = rng.between(0, 20)
  fault = on_ann(kind, at: rng.between(1, 4), minutes: minutes)
  var shop = two_cutters([fault], is_set: true)
  for edit machine in shop.cutters { machine.sheets[0].height = 1000 }
  shop.cutters[1].speed = 40
  shop.orders[0].sets[0].parts = [Part { ..three_squares, count: rng.between(2, 6) }]
  shop.orders[0].parts = List.filled(rng.between(0, 4), three_squares)
  shop.inspections = List.filled_by(rng.between(0, 2), _ => rng.between(1, 25))

  for due in 20..=35 {
    shop.orders[0].due = due
    shop.minutes = due + 1
    world = simulate_workshop(Catalog(shop), seed)
    expect find_breach(world) is none

    // Word of the last piece takes a second to reach the desk.
    on_time = world.desk.saved.credited_at.count((_, time) => time <= 60 * due + 1)
    expect on_time == world.catalog.groups.size
  }
}

test "a piece passes inspection from three quarters of its cutting time" {
  burn = simulate_workshop(Catalog(two_cutters([])), 1).stations[0].burns[0]
  expect Burn { ..burn, state: :stopped(75) }.is_sound()
  expect not Burn { ..burn, state: each(:stopped(74), :running) }.is_sound()
}

fn World.run_to(edit self, minute: Int) {
  while @now < 60 * minute {
    @step()
    @now += 1
  }
}

test "the audit catches a cutter that offers a pace which its laser doesn't have" {
  (speed, breach): (Speed, Breach?) = each((10, none), (11, :false_offer))
  var world = World(Catalog(two_cutters([])), 1)

  // Bo loses either way, so only his offer gives him away.
  edit bo = world.stations[1]
  bo.cutter = Cutter.start(bo.id, speed, bo.cutter.saved)
  world.run_to(5)
  expect find_breach(world) == breach
}

test "the audit catches a cutter that passes off a new sheet as an offcut" {
  var shop = two_cutters([]), world = World(Catalog(shop), 1)
  shop.cutters[1].sheets[0].is_offcut = true
  edit bo = world.stations[1]
  bo.cutter = Cutter.start(bo.id, bo.speed, cutter.Saved(Catalog(shop).rack(bo.id)))
  world.run_to(5)
  expect find_breach(world) == :false_offer
}

test "the audit catches a verdict that no inspector gave, even a right one" {
  var shop = two_cutters([on_ann(:jam, at: 1)])
  is_sound = each(false, true)
  if is_sound { shop.cutters[0].speed = 7 }
  var world = World(Catalog(shop), 1)
  world.run_to(2)
  expect find_breach(world) is none

  world.stations[0].cutter.inspect(_ => is_sound)
  expect find_breach(world) == :wrong_record
}

test "the audit catches a credit for a piece that the laser didn't finish" {
  var world = simulate_workshop(Catalog(two_cutters([])), 1)
  world.stations[0].burns[1].state = :stopped(74)
  expect find_breach(world) == :unsound_credit
}

test "the audit catches a cutter that leaves no kerf" {
  var world = World(Catalog(two_cutters([])), 1)
  careless = Catalog(Workshop { ..two_cutters([]), kerf: 0 })
  edit ann = world.stations[0]
  ann.cutter = Cutter.start(ann.id, ann.speed, cutter.Saved(careless.rack(ann.id)))
  world.run_to(5)
  expect find_breach(world) == :overlap
}

test "the audit catches an award to the dearer offer" {
  var world = simulate_workshop(Catalog(two_cutters([])), 1)
  :decided(:award(award)) = world.diary[0].event else panic("the first event is the award")
  loser = award.offers.first_where(offer => offer != award.winner) else panic("both offered")
  world.diary[0].event = :decided(:award(Award { ..award, winner: loser }))
  expect find_breach(world) == :wrong_winner
}

// When each lot was awarded, and the names in it.
fn awards(world: World) -> List<(Int, List<Text>)> {
  world.diary.filter_map(entry => {
    :decided(:award(award)) = entry.event else return none
    (entry.at, award.lot.map(id => "{world.catalog.group_name(id)}"))
  })
}

// Each order may get parts that are too long, sets that are too large and a twin in teak.
test "whatever nobody has room for costs one call for its order, and changes no other lot" (
  seed: Int,
) {
  var rng = random.new(seed), shop = Workshop { ..two_cutters([]), minutes: 2, orders: [] }
  for edit machine in shop.cutters { machine.sheets[0].height = 600 }
  for at in 0..rng.between(1, 3) {
    parts: List<Part> = [Part { ..three_squares, count: rng.between(1, 4) }]
    shop.orders.push(Order { name: "{at}", material: "birch", due: rng.between(20, 23), parts })
  }

  var cluttered = copy shop, call_count = 0
  for at, order in shop.orders {
    count = rng.between(26, 60)
    if rng.chance(0.5) {
      cluttered.orders[at].parts.push(Part { name: "long", width: 601, height: 1, count })
    }

    if rng.chance(0.5) {
      cluttered.orders[at].sets.push(MatchedSet {
        name: "large",
        parts: [Part { ..three_squares, count }],
      })
    }

    if cluttered.orders[at] != order { call_count += 1 }
    if rng.chance(0.5) {
      cluttered.orders.push(Order { ..order, name: "teak {at}", material: "teak" })
      call_count += 1
    }
  }

  plain = awards(simulate_workshop(Catalog(shop), seed))
  delayed = awards(simulate_workshop(Catalog(cluttered), seed))
  expect delayed.map(award => award.1) == plain.map(award => award.1)
  for at, (time, _) in plain { expect delayed[at].0 <= time + 2 * call_count }
}

// Ann is jammed for the whole run, so her offers are late, and she has no teak. Bo can cut all of
// the orders in eight minutes, and is given nine from his return.
test "no order is late or left aside while a cutter that's back has the time and the room" (
  seed: Int,
) {
  set_time_limit(120s)
  var rng = random.new(seed)
  back_at = rng.between(1, 15)
  kind: FaultKind = if rng.chance(0.5) { :power_cut } else { :offline }
  absence = Fault { at: 0, node: "Bo", kind, minutes: back_at }
  var shop = Workshop { ..two_cutters([on_ann(:jam, at: 0, minutes: 600), absence]), orders: [] }
  if rng.chance(0.3) {
    shop.faults.push(Fault {
      at: rng.below(back_at),
      node: desk_name,
      kind: :power_cut,
      minutes: 1,
    })
  }

  for edit machine in shop.cutters { machine.sheets[0].height = 1000 }
  edit bo = shop.cutters[1]
  bo.speed = 40
  bo.sheets.push(Board { ..bo.sheets[0], name: "teak", material: "teak" })
  for at in 0..rng.between(1, 4) {
    arrives = rng.below(back_at)
    shop.orders.push(Order {
      name: "{at}",
      material: if rng.chance(0.5) { "birch" } else { "teak" },
      arrives,
      due: back_at + 9,
      parts: [Part { ..three_squares, count: rng.between(1, 3) }],
      sets: List.filled(rng.between(0, 1), MatchedSet { name: "set", parts: [three_squares] }),
    })
  }

  // Nothing waits for its five minutes to pass.
  shop.minutes = back_at + 1
  desk_then = simulate_workshop(Catalog(shop), seed).desk
  expect desk_then.without_room.all((id, _) => not desk_then.is_set_aside(id))

  shop.minutes = back_at + 9
  world = simulate_workshop(Catalog(shop), seed)
  expect find_breach(world) is none
  expect world.desk.saved.accounts.all(account => account.is_credited())
  expect world.stations[1].burns.size == world.catalog.groups.sum(group => group.shapes.size)
  expect world.stations[0].cutter.saved.rack.stock[SheetId(0)].sheet.reserved.is_empty()
}

// No laser stops in a cut here, so the only reason to cut a part again is a holder that went
// silent.
test "moving late work cuts no part twice and moves nothing that was on time, in any weather" (
  seed: Int,
) {
  set_time_limit(120s)
  var rng = random.new(seed)
  var shop =
    two_cutters([on_ann(:jam, at: 0, minutes: rng.between(0, 12))], due: rng.between(0, 12))
  shop.minutes = 120
  shop.network = Weather {
    loss_percent: rng.between(0, 90),
    repeat_percent: rng.between(0, 30),
    max_delay_seconds: rng.between(1, 20),
  }

  for edit machine in shop.cutters { machine.sheets[0].height = 3000 }
  for at in 0..rng.between(1, 4) {
    shop.orders[0].sets.push(MatchedSet { name: "set {at}", parts: [three_squares] })
  }

  for at in [0, rng.between(2, 15), rng.between(2, 15)] {
    shop.faults.push(Fault { at, node: "Bo", kind: :offline, minutes: rng.between(1, 8) })
  }

  kind: FaultKind = if rng.chance(0.5) { :power_cut } else { :offline }
  shop.faults.push(Fault { at: rng.below(15), node: desk_name, kind, minutes: rng.between(0, 2) })

  world = simulate_workshop(Catalog(shop), seed)
  expect find_breach(world) is none
  expect world.desk.saved.accounts.all(account => account.is_credited())

  var given_up = Set<GroupId>(), on_time = Set<GroupId>()
  for entry in world.diary {
    if entry.event is :decided(:gave_up(_, groups)) { given_up.extend(groups) }
    :decided(:award(award)) = entry.event else continue
    expect award.lot.all(id => not on_time.has(id) or given_up.has(id))
    if award.winner.done_at <= 60 * shop.orders[0].due { on_time.extend(award.lot) }
  }

  burns = world.stations.flat_map(station => station.burns)
  for part, cuts in burns.group_by(burn => burn.placement.part) {
    expect cuts.size == 1 or given_up.has(part.group)
  }
}

// Hardly any call is answered by all, so the teak and the overdue order are brought back at each
// turn.
test "on a very lossy network, work that's offered again doesn't keep an order open" (seed: Int) {
  set_time_limit(120s)
  var rng = random.new(seed)
  var shop = Workshop { ..two_cutters([], due: 100), minutes: 180 }
  shop.network.loss_percent = rng.between(88, 95)
  bo = shop.cutters[1]
  shop.cutters = List.filled_by(8, at => Machine {
    ..bo,
    name: "{at}",
    sheets: [Board { ..bo.sheets[0], name: "{at}", height: 1000 }],
  })

  shop.orders.push(Order { ..shop.orders[0], name: "overdue", due: 0 })
  for at in 0..4 {
    shop.orders.push(Order { ..shop.orders[0], name: "teak {at}", material: "teak", due: 1 })
  }

  world = simulate_workshop(Catalog(shop), seed)
  expect find_breach(world) is none
  for at, group in world.catalog.groups {
    expect world.desk.saved.accounts[at].is_credited() == (group.material == "birch")
  }
}

// Either the desk or all of the cutters go offline, once or twice, and the order comes at any time.
test "after any silence, the one cutter with an offcut still gets the order" (seed: Int) {
  set_time_limit(120s)
  var rng = random.new(seed), shop = Workshop { ..two_cutters([], due: 60), minutes: 40 }
  shop.network.max_delay_seconds = rng.between(1, 10)
  bo = shop.cutters[1]
  for at in 0..rng.between(0, 3) {
    sheets: List<Board> = [Board { ..bo.sheets[0], name: "{at}" }]
    shop.cutters.push(Machine { ..bo, name: "{at}", sheets })
  }

  if shop.cutters.size > 2 and rng.chance(0.5) {
    shop.faults.push(Fault { at: 0, node: "0", kind: :power_cut })
  }

  var back_at = 0
  for _ in 0..rng.between(1, 2) {
    outage = Fault { at: back_at + rng.between(1, 3), node: desk_name, kind: :offline }
    is_desk = rng.chance(0.7)

    // The cutters' last packets still arrive, so a minute without them isn't a minute's silence.
    minutes = rng.between(if is_desk { 1 } else { 2 }, 12)
    back_at = outage.at + minutes
    shop.orders[0].arrives = rng.between(outage.at, back_at)
    if is_desk {
      shop.faults.push(Fault { ..outage, minutes })
    } else {
      shop.faults.append(shop.cutters.map(machine => Fault {
        ..outage,
        node: machine.name,
        minutes,
      }))
    }
  }

  world = simulate_workshop(Catalog(shop), seed)
  expect find_breach(world) is none
  expect world.desk.saved.accounts.all(account => account.is_credited())
  expect world.stations[1..].all(station => station.burns.is_empty())
}

// Here the desk hears nobody for a minute within almost every call, and never has all of the
// answers.
test "an order is completed on a slow and very lossy network, with one cutter dead" (seed: Int) {
  set_time_limit(120s)
  var rng = random.new(seed), shop = two_cutters([on_ann(:power_cut, at: 0)], due: 900)
  shop.minutes = 900
  shop.network = Weather {
    loss_percent: rng.between(90, 96),
    max_delay_seconds: rng.between(1, 1000),
  }

  world = simulate_workshop(Catalog(shop), seed)
  expect find_breach(world) is none
  expect world.desk.saved.accounts.all(account => account.is_credited())
}

// Ann has one or two sheets, which her parts about fill. Bo answers, but has only teak.
test "a deadline never changes what's cut or where, if only one cutter can do the work" (
  seed: Int,
) {
  set_time_limit(120s)
  var rng = random.new(seed), shop = Workshop { ..two_cutters([], due: 1000), minutes: 20 }
  shop.cutters[1].sheets[0].material = "teak"
  shop.cutters[0].speed = 20
  shop.cutters[0].sheets = List.filled_by(rng.between(1, 2), at => Board {
    name: "{at}",
    material: "birch",
    width: rng.between(400, 600),
    height: 500,
  })

  shop.orders[0].parts = List.filled_by(rng.between(2, 4), at => Part {
    name: "{at}",
    width: rng.between(50, 400),
    height: rng.between(50, 400),
    count: rng.between(1, 2),
  })

  unhurried = simulate_workshop(Catalog(shop), seed).stations[0].burns
  shop.orders[0].due = rng.between(0, 4)
  hurried = simulate_workshop(Catalog(shop), seed).stations[0].burns
  expect hurried.map(burn => burn.placement) == unhurried.map(burn => burn.placement)
}

// Ann has ample room. The outages are long enough for the desk to give up on her, and in some of
// them she finishes more pieces than a packet can tell of.
test "a lone cutter whose laser never stops cuts each part once, whatever the desk hears" (
  seed: Int,
) {
  set_time_limit(120s)
  var rng = random.new(seed), shop = Workshop { ..two_cutters([], due: 90), minutes: 120 }
  shop.cutters.truncate(1)
  shop.cutters[0].speed = rng.between(20, 80)
  shop.cutters[0].sheets[0].height = 5000
  shop.network = Weather { loss_percent: rng.between(0, 70), max_delay_seconds: rng.between(1, 5) }
  shop.orders[0].due = rng.between(0, 90)
  shop.orders[0].parts[0].count = rng.between(1, 50)
  shop.orders[0].sets = List.filled_by(rng.between(0, 2), at => MatchedSet {
    name: "{at}",
    parts: [Part { ..three_squares, count: rng.between(2, 50) }],
  })

  for _ in 0..rng.between(1, 3) {
    node: Text = if rng.chance(0.5) { "Ann" } else { desk_name }
    shop.faults.push(Fault { at: rng.below(20), node, kind: :offline, minutes: rng.between(6, 15) })
  }

  world = simulate_workshop(Catalog(shop), seed)
  expect find_breach(world) is none
  expect world.desk.saved.accounts.all(account => account.is_credited())
  expect world.stations[0].burns.size == world.catalog.groups.sum(group => group.shapes.size)
}

// Ann has this offcut and a roomy sheet, and her first order is a set of these parts.
fn with_set_on(take offcut: Board, take parts: List<Part>) -> Workshop {
  roomy = Board { name: "roomy", material: "birch", width: 3000, height: 3000 }
  ann = Machine { name: "Ann", speed: 8, sheets: [offcut, roomy] }
  sets: List<MatchedSet> = [MatchedSet { name: "set", parts }]
  Workshop {
    minutes: 60,
    cutters: [ann],
    orders: [Order { name: "o", material: "birch", due: 900, sets }],
  }
}

// Small parts, loose or as a set, which would fit the room that the first order needs.
fn rush_order(edit rng: random.Rng, take name: Text, arrives: Minutes) -> Order {
  part = Part {
    name: "p",
    width: rng.between(1, 90),
    height: rng.between(1, 90),
    count: rng.between(1, 6),
  }

  order = Order { name, material: "birch", arrives, due: rng.between(0, 60) }
  if rng.chance(0.5) { return Order { ..order, parts: [part] } }
  Order { ..order, sets: [MatchedSet { name: "set", parts: [part] }] }
}

fn World.sheet_of_first_set(self) -> Int? {
  Int((try @desk.saved.accounts[0].credited.first()).sheet)
}

// The set is made from a tight layout, so its rest is known to fit. It may take the full search.
test "no other work takes the room that a set from the last shift needs" (seed: Int) {
  set_time_limit(120s)
  var rng = random.new(seed)
  for _ in 0..5 {
    (width, height) = (rng.between(200, 600), rng.between(200, 600))
    rects = grow_layout(edit rng, Sheet(width, height, 1, []), rng.between(5, 8))
    cut_count = max(rects.size - 5, 1)
    pieces = List.filled_by(cut_count, at => {
      rect = rects[at]
      BoardPiece {
        part: "o/set/{at}",
        x: rect.x,
        y: rect.y,
        width: rect.width,
        height: rect.height,
      }
    })

    var shop = with_set_on(
      Board { name: "started", material: "birch", width, height, pieces },
      List.filled_by(rects.size, at => Part {
        name: "{at}",
        width: rects[at].width,
        height: rects[at].height,
      }),
    )

    shop.minutes = 10
    shop.cutters[0].speed = 1000
    for at in 0..rng.between(1, 3) { shop.orders.push(rush_order(edit rng, "{at}", 0)) }
    world = simulate_workshop(Catalog(shop), seed)
    expect find_breach(world) is none
    expect world.sheet_of_first_set() == 0
    expect world.desk.saved.accounts.all(account => account.is_credited())
  }
}

// The set fills its offcut. A square takes a minute, so one that's stopped on the minute is nearly
// out. An order that comes in that minute is called for before the desk has heard of the stop.
test "no other work takes a set's room after any fault that spoils none of it" (seed: Int) {
  set_time_limit(120s)
  var rng = random.new(seed)
  count = rng.between(3, 20)
  offcut = Board {
    name: "strip",
    material: "birch",
    width: 101 * count - 1,
    height: 100,
    is_offcut: true,
  }

  var shop = with_set_on(offcut, [Part { ..three_squares, count }])
  shop.network = Weather { loss_percent: rng.between(0, 20), max_delay_seconds: rng.between(1, 3) }
  shop.inspections = List.filled_by(60, minute => minute)

  at = rng.between(1, count - 1)
  kind = FaultKind.all[rng.below(FaultKind.all.size)]
  node: Text = if kind is :offline and rng.chance(0.5) { desk_name } else { "Ann" }
  shop.faults = [Fault { at, node, kind, minutes: rng.between(0, 8) }]
  for order in 0..rng.between(1, 3) {
    shop.orders.push(rush_order(edit rng, "{order}", at + rng.between(0, 1)))
  }

  world = simulate_workshop(Catalog(shop), seed)
  expect find_breach(world) is none
  expect world.desk.saved.accounts.all(account => account.is_credited())
  if world.stations[0].burns.all(burn => burn.is_sound()) { expect world.sheet_of_first_set() == 0 }
}

// Bo has no stock. Each of Ann's cuts takes a minute and starts at half past, so none begins while
// the desk calls for the late work again.
test "the return of a cutter that can take nothing delays no cut" (seed: Int) {
  set_time_limit(120s)
  var rng = random.new(seed), shop = Workshop { ..two_cutters([]), minutes: 40, orders: [] }
  shop.cutters[0].speed = 8
  shop.cutters[0].sheets[0].height = 3000
  shop.cutters[1].sheets = []
  for at in 0..rng.between(2, 5) {
    shop.orders.push(Order {
      name: "{at}",
      material: "birch",
      due: if rng.chance(0.7) { rng.between(0, 8) } else { 60 },
      parts: [Part { ..three_squares, count: rng.between(1, 4) }],
      sets: List.filled(rng.between(0, 1), MatchedSet { name: "set", parts: [three_squares] }),
    })
  }

  [absent, back] = [none, some(rng.between(1, 12))].map(minutes => {
    faults: List<Fault> = [Fault { at: 0, node: "Bo", kind: :offline, minutes }]
    world = simulate_workshop(Catalog(Workshop { ..shop, faults }), seed)
    expect find_breach(world) is none
    world.stations[0].burns.map(burn => (burn.started_at, burn.placement.part))
  }) else panic("there are two runs")

  expect back == absent
}
