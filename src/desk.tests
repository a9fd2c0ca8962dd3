import random
import ./geometry { Rect }
import ./ids { PartId, SheetId }
import ./messages { Answer }
import ./rack { Placement, Start }
import ./samples { squares }

// The desk, and two cutters' ends of their links.
type Bench { desk: Desk, ends: List<Link<Report, Instruction>>, now: Int = 0 }

fn ordered(order: Int, size: Size = 1, due: Int = 1000, arrives_at: Int = 0) -> Group {
  Group { order, material: "birch", shapes: squares(0, size).shapes, arrives_at, due }
}

fn cut_from(sheet: Int, group: Int, member: Int = 0) -> Placement {
  Placement {
    part: PartId { group: GroupId(group), member },
    sheet: SheetId(sheet),
    rect: Rect { x: 100 * group, y: 100 * member, width: 100, height: 100 },
  }
}

fn Bench.new(take groups: List<Group>) -> Bench {
  Bench { desk: Desk.start(Saved(groups, 2), 0, 0), ends: [Link.new(), Link.new()] }
}

// Lets the desk act, and returns what one cutter is told.
fn Bench.told(edit self, cutter: Int) -> List<Instruction> {
  _ = @desk.tick(@now)
  @ends[cutter].receive(@desk.next_packet(CutterId(cutter), @now) else return [])
}

fn Bench.report(edit self, cutter: Int, report: Report) {
  @ends[cutter].send(report)
  packet = @ends[cutter].next_packet(@now) else panic("there's a message")
  @desk.receive(CutterId(cutter), packet, @now)
}

// Lets time pass, during which only these cutters are heard, twice a minute and at the end.
fn Bench.wait(edit self, seconds: Int, heard: [Int] = [0, 1]) {
  end = @now + seconds
  loop {
    @now = min(@now + 30, end)
    for cutter in heard { @report(cutter, :answer(JobId(-1), :refusal([]))) }
    if @now == end { return }
  }
}

// The groups in the open call.
fn Bench.lot(edit self) -> List<Int> {
  _ = @desk.tick(@now)
  (@desk.auction?.lot else []).map(id => Int(id))
}

fn Bench.reply(edit self, cutter: Int, answer: Answer) {
  expect not @lot().is_empty()
  @report(cutter, :answer(JobId(@desk.saved.job_count - 1), answer))
}

// The terms are the new area and the finishing time. With none, the cutter has no room at all.
fn Bench.answer(edit self, cutter: Int, terms: (Int, Int)?) {
  (new_area, done_at) = terms else return @reply(cutter, :refusal([]))
  @reply(cutter, :offer(Offer { cutter: CutterId(cutter), new_area, done_at }))
}

// Neither cutter offers, but each could take these groups one at a time.
fn Bench.refusals(edit self, first: [Int], second: [Int]) {
  @reply(0, :refusal(first.map(group => GroupId(group))))
  @reply(1, :refusal(second.map(group => GroupId(group))))
  _ = @desk.tick(@now)
}

fn Bench.answers(edit self, first: (Int, Int)?, second: (Int, Int)?) {
  @answer(0, first)
  @answer(1, second)
  _ = @desk.tick(@now)
}

fn Bench.holder(self, group: Int) -> Int? {
  Int((try @desk.saved.holders.get(GroupId(group))).cutter)
}

test "the most urgent order that has arrived is called first, and the best offer gets it" {
  var bench = Bench([ordered(0), ordered(1, due: 500), ordered(1, due: 500), ordered(2, 1, 9, 5)])
  expect bench.lot() == [1, 2]
  bench.answers((0, 501), (9000, 500))
  expect bench.told(0) is [:decline, :call(_), :decline, :call(_)]
  expect bench.told(1) is [:decline, :call(_), :award(_), :call(_)]
  expect bench.holder(1) == 1 and bench.holder(2) == 1 and bench.lot() == [0]
}

test "a call waits for a missing answer until it closes, and a later answer is ignored" {
  var bench = Bench([ordered(0), ordered(1)])
  bench.answer(0, (9000, 100))
  bench.wait(29)
  expect bench.lot() == [0]
  bench.wait(1)
  expect bench.lot() == [1] and bench.holder(0) == 0

  bench.report(1, :answer(JobId(0), :offer(Offer { cutter: CutterId(1), new_area: 0, done_at: 0 })))
  bench.answer(0, none)
  expect bench.lot() == [1] and bench.holder(1) is none
}

test "a lot that can't be on time is halved, and a single group goes to the earliest" {
  var bench = Bench([ordered(0), ordered(0), ordered(0)])
  bench.answers((0, 2000), (0, 2000))
  expect bench.lot() == [0]
  bench.answers((0, 1200), (9000, 1100))
  expect bench.holder(0) == 1 and bench.lot() == [1, 2]
}

test "a late lot goes whole to its only offer, unless another cutter could take some of it" {
  var bench = Bench([ordered(0), ordered(0), ordered(0)])
  bench.answer(0, (0, 2000))
  takeable: List<GroupId>? = each(none, [], [GroupId(2)])
  if takeable is some(groups) {
    bench.reply(1, :refusal(groups))
  } else {
    bench.wait(30, heard: [0])
  }

  if takeable is some([_]) {
    expect bench.lot() == [0] and bench.desk.saved.holders.is_empty()
  } else {
    expect bench.lot().is_empty() and bench.desk.saved.holders.size == 3
  }
}

test "only a more urgent order interrupts a split lot, which then goes on where it was" {
  (due, lots): (Int, List<List<Int>>) =
    each((999, [[4], [0, 1], [2, 3]]), (1000, [[0, 1], [2, 3], [4]]))
  var bench = Bench(List.filled(4, ordered(0)) + [ordered(1, due: due, arrives_at: 5)])
  expect bench.lot() == [0, 1, 2, 3]
  bench.wait(5)
  bench.refusals([0, 1, 2, 3], [])
  for lot in lots {
    expect bench.lot() == lot
    bench.answers((0, 100), none)
  }
}

test "an overdue lot stays whole if it can be done soon" {
  var bench = Bench([ordered(0, due: 0), ordered(0, due: 0), ordered(0, due: 0)])
  bench.answers((0, 601), (0, 601))
  bench.answers((0, 100), none)
  expect bench.lot() == [1, 2]
  bench.answers((0, 601), (0, 600))
  expect bench.holder(1) == 1 and bench.holder(2) == 1
}

test "a cutter that missed a call isn't waited for until it's heard again" {
  var bench = Bench([ordered(0), ordered(1), ordered(2)])
  bench.answer(0, (0, 100))
  bench.wait(30, heard: [0])
  bench.answer(0, (0, 200))
  expect bench.lot() == [2]

  bench.wait(1, heard: [1])
  bench.answer(0, (0, 300))
  expect bench.lot() == [2]
}

test "groups that nobody has room for are tried again in turn, after the others" {
  var bench = Bench([ordered(0, due: 10), ordered(1), ordered(2, arrives_at: 300)])
  bench.answers(none, none)
  bench.answers(none, none)
  expect bench.lot().is_empty()

  bench.wait(300)
  expect bench.lot() == [2]
  bench.answers((0, 400), none)
  expect bench.lot() == [0]
  bench.answers(none, none)
  expect bench.lot() == [1]
}

test "one call sets aside all that neither cutter could take, and the rest stays whole" {
  var bench = Bench(List.filled(5, ordered(0)) + [ordered(1)])
  bench.refusals([1, 2], [2, 4])
  expect bench.desk.refused_at.keys() == [GroupId(0), GroupId(3)] and bench.lot() == [1, 2, 4]
}

test "an order's set-aside groups come back together, and are halved if they now have room" {
  var bench = Bench(List.filled(3, ordered(0)))
  bench.refusals([1, 2], [])
  bench.wait(20)
  bench.refusals([], [])
  bench.wait(279)
  expect bench.lot().is_empty()
  bench.wait(1)
  expect bench.lot() == [0, 1, 2]

  if each(false, true) { bench.refusals([0, 1], [2]) } else { bench.answers((0, 2000), (0, 2000)) }
  expect bench.desk.refused_at.is_empty() and bench.lot() == [0]
  bench.answers((0, 400), none)
  expect bench.lot() == [1, 2]
}

test "of a stopped job, only the rest is called at first, and the doubtful part at half time" {
  var bench = Bench([ordered(0), ordered(0), ordered(0)])
  bench.answers((0, 100), none)
  bench.wait(200)
  bench.report(0, :good(cut_from(0, 0)))
  bench.report(0, :doubtful(cut_from(0, 1)))
  bench.report(0, :job_over(JobId(0)))
  expect bench.lot() == [2]

  bench.answers(none, (0, 300))
  bench.wait(399)
  expect bench.lot().is_empty()
  bench.wait(1)
  expect bench.lot() == [1]
}

test "the call for a stopped set says what its sheet still lacks" {
  var bench = Bench([ordered(0, size: 3)])
  bench.answers((0, 100), none)
  bench.report(0, :good(cut_from(5, 0, member: 0)))
  bench.report(0, :doubtful(cut_from(5, 0, member: 1)))
  bench.report(0, :job_over(JobId(0)))
  expect bench.told(1).last() is some(:call(call))
    and call.needs[0].starts == [Start { sheet: SheetId(5), missing: [2] }]
}

// The first of a set's two parts is doubtful until second 500, and the call for the other is open.
fn with_stopped_set() -> Bench {
  var bench = Bench([ordered(0, size: 2)])
  bench.answers((0, 100), none)
  bench.report(0, :doubtful(cut_from(5, 0)))
  bench.report(0, :job_over(JobId(0)))
  bench.answer(0, (0, 900))
  bench
}

const rest_recall = Recall { job: JobId(1), group: GroupId(0), sheet: SheetId(5) }

test "a set is recalled if its doubtful piece fails, even during the call or before a restart" {
  var bench = with_stopped_set()
  is_during_call = each(false, true)
  if is_during_call { bench.report(0, :rejected(cut_from(5, 0))) }
  bench.answer(1, none)
  if not is_during_call {
    expect bench.told(0).last() == :award(JobId(1))
    bench.report(0, :rejected(cut_from(5, 0)))
    bench.desk = Desk.start(bench.desk.saved, 0, bench.now)
  }

  expect bench.told(0).last() == :recall(rest_recall)

  // It's called for again when that job has given it back, and not before.
  bench.report(0, :returned(Recall { ..rest_recall, job: JobId(0) }))
  expect bench.lot().is_empty()
  bench.report(0, :returned(rest_recall))
  expect bench.lot() == [0]
}

test "a set is recalled when its doubtful piece's wait runs out, unless that has passed" {
  var bench = with_stopped_set()
  bench.answer(1, none)
  has_passed = each(false, true)
  if has_passed { bench.report(0, :good(cut_from(5, 0))) }
  bench.wait(499)
  expect bench.told(0).last() == :award(JobId(1))
  bench.wait(1)
  expect bench.told(0).has(:recall(rest_recall)) == not has_passed
}

test "a silent cutter's part is passed on, and called off again if it turns out to be cut" {
  var bench = Bench([ordered(0)])
  bench.answers((0, 100), none)
  bench.wait(300, heard: [1])
  expect bench.lot().is_empty()
  bench.wait(1, heard: [1])
  expect bench.told(0).last() == :withdraw(GroupId(0))

  // The news comes either while the call is open, or after the award.
  bench.answer(1, (0, 400))
  if each(false, true) { expect bench.lot().is_empty() and bench.holder(0) == 1 }
  bench.report(0, :good(cut_from(0, 0)))
  expect bench.told(1).last() == :withdraw(GroupId(0))

  bench.report(1, :good(cut_from(1, 0)))
  expect bench.desk.saved.accounts[0].credited == [cut_from(0, 0)]
}

test "a restart keeps the awards, and calls again for the lot that was open" {
  var bench = Bench([ordered(0), ordered(1)])
  bench.answers((0, 100), none)
  bench.answer(0, (0, 200))
  _ = bench.told(0)

  bench.desk = Desk.start(bench.desk.saved, 0, bench.now)
  expect bench.told(0) is [:decline, :call(call)] and call.job == JobId(2)
  expect bench.holder(0) == 0 and bench.lot() == [1]
}

// Only cutter 0 answers the open call.
fn Bench.answer_alone(edit self, terms: (Int, Int)?) {
  @answer(0, terms)
  @wait(30, heard: [0])
  _ = @desk.tick(@now)
}

const late_work = LateWork { job: JobId(0), group: GroupId(0), size: 1 }

test "late work is called for again once its holder has given it back, even after a restart" {
  var bench = Bench([ordered(0)])
  done_at = each(1000, 1001)
  bench.answer_alone((0, done_at))
  if each(false, true) { bench.desk = Desk.start(bench.desk.saved, 0, bench.now) }

  // It isn't asked for until the holder is known to have the award.
  bench.wait(1)
  expect not bench.told(0).any(told => told is :reclaim(_))
  bench.wait(1)
  expect bench.told(0) == if done_at > 1000 { [:reclaim(Frozen.of([late_work]))] } else { [] }

  bench.report(0, :gave_back([LateWork { ..late_work, job: JobId(7) }]))
  expect bench.lot().is_empty() and bench.holder(0) == 0
  bench.report(0, :gave_back([late_work]))
  expect bench.lot() == [0]
}

test "late work that every cutter answered for stays" {
  var bench = Bench([ordered(0)])
  bench.answers((0, 2000), none)
  _ = bench.told(0)
  bench.wait(1)
  expect bench.told(0).is_empty()
}

test "a cutter's return puts set-aside work first, and the second time after other work" {
  var bench = Bench([ordered(0, due: 10), ordered(1), ordered(2), ordered(3)])
  bench.answer_alone(none)
  for lot in [1, 0, 2, 3] {
    expect bench.lot() == [lot]
    bench.wait(0, heard: [1])
    bench.answer_alone(if lot == 0 { none } else { (0, 500) })
  }

  expect bench.lot().is_empty()
  bench.wait(1, heard: [1])
  expect bench.lot() == [0]
}

test "after a minute of hearing nobody, the next call waits for every cutter, and no later one" {
  var bench = Bench([ordered(0, arrives_at: 400), ordered(1, arrives_at: 400)])
  silence = each(59, 60)
  bench.wait(400 - silence, heard: [0])
  expect bench.lot().is_empty()
  bench.wait(silence, heard: [])
  bench.wait(0, heard: [0])

  // The desk has given up on cutter 1, which never answers.
  bench.answer(0, (0, 500))
  expect bench.told(1).any(told => told is :call(_)) == (silence == 60)
  if silence == 60 {
    bench.wait(29, heard: [0])
    expect bench.lot() == [0]
    bench.wait(1, heard: [0])
  }

  bench.answer(0, (0, 600))
  expect bench.lot().is_empty() and bench.holder(0) == 0 and bench.holder(1) == 0
}

test "a call that was open in a silence is made again, unless every cutter has answered it" {
  var bench = Bench([ordered(0)])
  bench.wait(50, heard: [])
  expect bench.lot() == [0]
  bench.wait(10, heard: [])
  bench.report(
    0,
    :answer(JobId(0), :offer(Offer { cutter: CutterId(0), new_area: 9, done_at: 99 })),
  )
  if each(false, true) {
    bench.report(1, :answer(JobId(0), :refusal([])))
    expect bench.told(0).last() == :award(JobId(0))
  } else {
    expect bench.told(0) is [.., :decline, :call(call)] and call.closes_at == 90
    bench.answers((9, 109), (0, 109))
    expect bench.holder(0) == 1
  }
}

test "a call that's made again isn't dropped for another silence" {
  var bench = Bench { ..Bench([]), desk: Desk.start(Saved([ordered(0)], 2), 200, 0) }
  for _ in 0..2 {
    expect bench.lot() == [0]
    bench.wait(60, heard: [])
    bench.wait(0, heard: [0])
  }

  bench.answer(0, (0, 500))
  bench.wait(170, heard: [0])
  expect bench.told(0).last() == :award(JobId(1))
}

// Every call for several groups is either refused or late, so the lot ends up in single groups.
test "however a lot is split, started sets get their room first, and then the largest" (seed: Int) {
  var rng = random.new(seed)
  groups: List<Group> = List.filled_by(rng.between(2, 9), _ => {
    shape = Shape { width: 10 * rng.between(1, 3), height: 10, can_turn: true }
    Group { ..ordered(0), shapes: List.filled(rng.between(1, 3), shape) }
  })

  is_started = groups.map(group => group.shapes.size > 1 and rng.chance(0.3))
  var bench = Bench(groups), awarded = List<Int>()
  for at in 0..groups.size {
    if is_started[at] { bench.report(0, :good(cut_from(5, at))) }
  }

  while awarded.size < groups.size {
    lot = bench.lot()
    if lot is [only] {
      awarded.push(only)
      bench.answers((0, 100), none)
    } else if rng.chance(0.5) {
      bench.refusals(lot, [])
    } else {
      bench.answers((0, 2000), (0, 2000))
    }
  }

  areas = groups.map(group => group.shapes.sum(shape => shape.width * shape.height))
  expect awarded.map(at => (not is_started[at], -areas[at], at)).is_sorted()
}

test "a call names each other set that was awarded, with its holder, until that's credited" {
  var bench = Bench([ordered(0, size: 2, due: 10), ordered(1), ordered(2, arrives_at: 1)])
  bench.answers((0, 5), none)
  set = OpenSet { whole: squares(0, 2), due: 10, holder: CutterId(0), lapsed: [] }
  expect bench.told(1).last() is some(:call(call)) and call.open_sets[..] == [set]

  bench.wait(1)
  for member in 0..2 { bench.report(0, :good(cut_from(5, 0, member))) }
  bench.answers((0, 100), none)
  expect bench.told(1).last() is some(:call(later)) and later.open_sets.is_empty()
}
