import random

fn Bench.set_aside(self) -> List<Int> {
  @desk.without_room.keys().filter(id => @desk.is_set_aside(id)).map(id => Int(id))
}

test "a lot that can't be on time is halved, and a single group goes to the earliest" {
  var bench = Bench([ordered(0), ordered(0), ordered(0)])
  bench.answers((0, 2000), (0, 2000))
  expect bench.lot() == [0]
  bench.answers((0, 1200), (9000, 1100))
  expect bench.holder(0) == 1 and bench.lot() == [1, 2]
}

test "a late lot goes whole to its only offer, unless another cutter could take some of it" {
  var bench = Bench([ordered(0), ordered(0), ordered(0)])
  bench.answer(0, (0, 2000))
  takeable: List<GroupId>? = each(none, [], [GroupId(2)])
  if takeable is some(groups) {
    bench.reply(1, :refusal(groups))
  } else {
    bench.wait(30, heard: [0])
  }

  if takeable is some([_]) {
    expect bench.lot() == [0] and bench.desk.saved.holders.is_empty()
  } else {
    expect bench.lot().is_empty() and bench.desk.saved.holders.size == 3
  }
}

test "an overdue lot stays whole if it can be done soon" {
  var bench = Bench([ordered(0, due: 0), ordered(0, due: 0), ordered(0, due: 0)])
  bench.answers((0, 601), (0, 601))
  bench.answers((0, 100), none)
  expect bench.lot() == [1, 2]
  bench.answers((0, 601), (0, 600))
  expect bench.holder(1) == 1 and bench.holder(2) == 1
}

test "only a more urgent order interrupts a split lot, which then goes on where it was" {
  (due, lots): (Int, List<List<Int>>) =
    each((999, [[4], [0, 1], [2, 3]]), (1000, [[0, 1], [2, 3], [4]]))
  var bench = Bench(List.filled(4, ordered(0)) + [ordered(1, due: due, arrives_at: 5)])
  expect bench.lot() == [0, 1, 2, 3]
  bench.wait(5)
  bench.refusals([0, 1, 2, 3], [])
  for lot in lots {
    expect bench.lot() == lot
    bench.answers((0, 100), none)
  }
}

// Every call for several groups is either refused or late, so the lot ends up in single groups.
test "however a lot is split, started sets get their room first, and then the largest" (seed: Int) {
  var rng = random.new(seed)
  groups: List<Group> = List.filled_by(rng.between(2, 9), _ => {
    shape = Shape { width: 10 * rng.between(1, 3), height: 10, can_turn: true }
    Group { ..ordered(0), shapes: List.filled(rng.between(1, 3), shape) }
  })

  is_started = groups.map(group => group.shapes.size > 1 and rng.chance(0.3))
  var bench = Bench(groups), awarded = List<Int>()
  for at in 0..groups.size {
    if is_started[at] { bench.report(0, :good(cut_from(5, at))) }
  }

  while awarded.size < groups.size {
    lot = bench.lot()
    if lot is [only] {
      awarded.push(only)
      bench.answers((0, 100), none)
    } else if rng.chance(0.5) {
      bench.refusals(lot, [])
    } else {
      bench.answers((0, 2000), (0, 2000))
    }
  }

  areas = groups.map(group => group.shapes.sum(shape => shape.width * shape.height))
  expect awarded.map(at => (not is_started[at], -areas[at], at)).is_sorted()
}

test "groups that nobody has room for are tried again in turn, after the others" {
  var bench = Bench([ordered(0, due: 10), ordered(1), ordered(2, arrives_at: 300)])
  bench.answers(none, none)
  bench.answers(none, none)
  expect bench.lot().is_empty()

  bench.wait(300)
  expect bench.lot() == [2]
  bench.answers((0, 400), none)
  expect bench.lot() == [0]
  bench.answers(none, none)
  expect bench.lot() == [1]
}

test "one call sets aside all that neither cutter could take, and the rest stays whole" {
  var bench = Bench(List.filled(5, ordered(0)) + [ordered(1)])
  bench.refusals([1, 2], [2, 4])
  expect bench.set_aside() == [0, 3] and bench.lot() == [1, 2, 4]
}

test "an order's set-aside groups come back together, and are halved if they now have room" {
  var bench = Bench(List.filled(3, ordered(0)))
  bench.refusals([1, 2], [])
  bench.wait(20)
  bench.refusals([], [])
  bench.wait(279)
  expect bench.lot().is_empty()
  bench.wait(1)
  expect bench.lot() == [0, 1, 2]

  if each(false, true) { bench.refusals([0, 1], [2]) } else { bench.answers((0, 2000), (0, 2000)) }
  expect bench.set_aside().is_empty() and bench.lot() == [0]
  bench.answers((0, 400), none)
  expect bench.lot() == [1, 2]
}
