// Where a small order's pieces come from after each kind of fault, and what the audit catches when
// a run is tampered with. Whole runs are tested in scenes/, by subject.
import ./audit { Breach, find_breach }
import ./shops { on_ann, three_squares, two_cutters }
import ./workshop { FaultKind, Order, Part, Workshop }

// The sheet of each credited piece, and how many cuts Ann and Bo started.
fn outcome(take shop: Workshop) -> (List<Int>, List<Int>) {
  world = simulate_workshop(Catalog(shop), 1)
  credited = world.desk.saved.accounts.flat_map(account => account.credited)
  (credited.map(piece => Int(piece.sheet)), world.stations.map(station => station.burns.size))
}

fn World.run_to(edit self, minute: Int) {
  while @now < 60 * minute {
    @step()
    @now += 1
  }
}

test "with no faults, the offcut gets the order" {
  expect outcome(two_cutters([])) == ([0, 0, 0], [3, 0])
}

test "a broken cutter's finished piece counts, and the others move" {
  expect outcome(two_cutters([on_ann(:jam, at: 1)])) == ([0, 1, 1], [2, 2])
}

test "a cutter that's back in time keeps its parts, since that takes no new material" {
  expect outcome(two_cutters([on_ann(each(:jam, :power_cut), at: 1, minutes: 2)]))
    == ([0, 0, 0], [4, 0])
}

test "a cutter that never restarts loses the parts that it hadn't reported" {
  expect outcome(two_cutters([on_ann(:power_cut, at: 1)])) == ([0, 1, 1], [2, 2])
}

test "a jam outlasts a power cut that overlaps it" {
  faults = [on_ann(:power_cut, at: 1, minutes: 2), on_ann(:jam, at: each(1, 2))]
  expect outcome(two_cutters(faults)) == ([0, 1, 1], [2, 2])
}

test "a set is finished on its own sheet if there's time, and otherwise cut whole elsewhere" {
  jam = on_ann(:jam, at: 1, minutes: 10)
  in_time = Workshop { ..two_cutters([jam], is_set: true), inspections: [2] }
  expect outcome(in_time) == ([0, 0, 0], [4, 0])
  expect outcome(two_cutters([jam], is_set: true, due: 8)) == ([1, 1, 1], [2, 3])
}

test "a set moves in time if its doubtful piece is lost while the rest waits at a cutter" {
  // Ann wins the third piece for 0:11:50, which leaves her no time to cut the second again.
  var shop = two_cutters([on_ann(:jam, at: 1, minutes: 10)], is_set: true, due: 12)
  if each(false, true) { shop.inspections = [2] }
  expect outcome(shop) == ([1, 1, 1], [2, 3])
}

test "a doubtful piece that passes inspection isn't cut again" {
  var shop = Workshop { ..two_cutters([on_ann(:jam, at: 1)]), inspections: [3] }
  shop.cutters[0].speed = 7  // The first piece takes 68 seconds, and is nearly out.
  expect outcome(shop) == ([0, 1, 1], [1, 2])
}

test "parts that are cut on both sides of a broken network are credited once" {
  expect outcome(two_cutters([on_ann(:offline, at: 1, minutes: 15)])) == ([0, 1, 1], [3, 2])
}

test "a desk that restarts has nothing cut twice" {
  fault = Fault { at: each(0, 1, 2), node: desk_name, kind: :power_cut, minutes: each(0, 10) }
  expect outcome(two_cutters([fault])) == ([0, 0, 0], [3, 0])
}

test "a rush order doesn't wait while a less urgent one is offered in halves" {
  var shop = two_cutters([], due: 10)
  shop.orders[0].arrives = 1
  tiles = Part { ..three_squares, count: 1000 }
  shop.orders.push(Order { name: "stock", material: "teak", due: 5000, parts: [tiles] })
  expect outcome(shop) == ([0, 0, 0], [3, 0])
}

// Ann is slow but cheap, so she keeps the work for as long as she can be on time. Bo could cut the
// whole order in six minutes, and more than that is left when any wait has run out.
test "one stop never makes an order late while another cutter has the time and the room" (
  seed: Int,
  kind: FaultKind,
) {
  set_time_limit(120s)
  var rng = random.new(seed)
  minutes = rng.between(0, 20)
  fault = on_ann(kind, at: rng.between(1, 4), minutes: minutes)
  var shop = two_cutters([fault], is_set: true)
  for edit machine in shop.cutters { machine.sheets[0].height = 1000 }
  shop.cutters[1].speed = 40
  shop.orders[0].sets[0].parts = [Part { ..three_squares, count: rng.between(2, 6) }]
  shop.orders[0].parts =
    List.filled_by(rng.between(0, 4), at => Part { ..three_squares, name: "{at}" })
  shop.inspections = List.filled_by(rng.between(0, 2), _ => rng.between(1, 25))

  for due in 20..=35 {
    shop.orders[0].due = due
    shop.minutes = due + 1
    world = simulate_workshop(Catalog(shop), seed)
    expect find_breach(world) is none

    // Word of the last piece takes a second to reach the desk.
    on_time = world.desk.saved.credited_at.count((_, time) => time <= 60 * due + 1)
    expect on_time == world.catalog.groups.size
  }
}

test "a piece passes inspection from three quarters of its cutting time" {
  burn = simulate_workshop(Catalog(two_cutters([])), 1).stations[0].burns[0]
  expect Burn { ..burn, state: :stopped(75) }.is_sound()
  expect not Burn { ..burn, state: each(:stopped(74), :running) }.is_sound()
}

test "the audit catches a cutter that offers a pace which its laser doesn't have" {
  (speed, breach): (Speed, Breach?) = each((10, none), (11, :false_offer))
  var world = World(Catalog(two_cutters([])), 1)

  // Bo loses either way, so only his offer gives him away.
  edit bo = world.stations[1]
  bo.cutter = Cutter.start(bo.id, speed, bo.cutter.saved)
  world.run_to(5)
  expect find_breach(world) == breach
}

test "the audit catches a cutter that passes off a new sheet as an offcut" {
  var shop = two_cutters([]), world = World(Catalog(shop), 1)
  shop.cutters[1].sheets[0].is_offcut = true
  edit bo = world.stations[1]
  bo.cutter = Cutter.start(bo.id, bo.speed, cutter.Saved(Catalog(shop).rack(bo.id)))
  world.run_to(5)
  expect find_breach(world) == :false_offer
}

test "the audit catches a verdict that no inspector gave, even a right one" {
  var shop = two_cutters([on_ann(:jam, at: 1)])
  is_sound = each(false, true)
  if is_sound { shop.cutters[0].speed = 7 }
  var world = World(Catalog(shop), 1)
  world.run_to(2)
  expect find_breach(world) is none

  world.stations[0].cutter.inspect(_ => is_sound)
  expect find_breach(world) == :wrong_record
}

test "the audit catches a credit for a piece that the laser didn't finish" {
  var world = simulate_workshop(Catalog(two_cutters([])), 1)
  world.stations[0].burns[1].state = :stopped(74)
  expect find_breach(world) == :unsound_credit
}

test "the audit catches a cutter that leaves no kerf" {
  var world = World(Catalog(two_cutters([])), 1)
  careless = Catalog(Workshop { ..two_cutters([]), kerf: 0 })
  edit ann = world.stations[0]
  ann.cutter = Cutter.start(ann.id, ann.speed, cutter.Saved(careless.rack(ann.id)))
  world.run_to(5)
  expect find_breach(world) == :overlap
}

test "the audit catches an award to the dearer offer" {
  var world = simulate_workshop(Catalog(two_cutters([])), 1)
  :decided(:award(award)) = world.diary[0].event else panic("the first event is the award")
  loser = award.offers.first_where(offer => offer != award.winner) else panic("both offered")
  world.diary[0].event = :decided(:award(Award { ..award, winner: loser }))
  expect find_breach(world) == :wrong_winner
}
