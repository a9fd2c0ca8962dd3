import ./geometry { Rect }
import ./ids { GroupId, PartId }
import ./messages { LateWork, Recall }
import ./samples { squares }
import ./shops { one_part, ply_board, ply_offcut }
import ./workshop { Board, Machine, Part, Workshop }

// Ann's sheets 0 and 1 are new, 2 is an offcut and 3 has a hole. A square takes her 24 seconds.
const boards: List<Board> = [
  ply_board("a", 400, 100),
  ply_board("b", 500, 100),
  ply_offcut("c", 400, 100),
  Board { ..ply_board("d", 400, 100), holes: [Rect { x: 399, y: 0, width: 1, height: 1 }] },
]

const shop = Workshop {
  cutters: [
    Machine { name: "Ann", speed: 30, sheets: boards },
    Machine { name: "Bo", speed: 30, sheets: [] },
  ],
  orders: [one_part("box", Part { name: "side", width: 100, height: 100, count: 9 }, due: 10)],
}

const ann = CutterId(0)
const bo = CutterId(1)

// The test plays the nodes, rightly or wrongly. Each packet repeats all of the earlier messages.
type Bench {
  catalog: Catalog = Catalog(shop) catch _ { panic("it's valid") },
  referee: Referee = Referee(2),
  instructions: [List<Instruction>; 2] = [[], []],
  reports: [List<Report>; 2] = [[], []],
  free_at: Int? = 0,
}

fn Bench.tell(
  edit self,
  cutter: CutterId,
  instruction: Instruction,
  take offered: List<Placement>? = none,
) {
  @instructions[Int(cutter)].push(instruction)
  packet = Packet { first: 0, messages: @instructions[Int(cutter)], received: 0 }
  @referee.see_instructions(@catalog, packet, Scene { cutter, offered, free_at: @free_at })
}

fn Bench.answer(edit self, job: Int, offer: Offer, now: Int = 0) {
  edit reports = @reports[Int(offer.cutter)]
  reports.push(:answer(JobId(job), :offer(offer)))
  @referee.see_reports(offer.cutter, Packet { first: 0, messages: reports, received: 0 }, now)
}

fn call(job: Int) -> Instruction {
  :call(Call { job: JobId(job), needs: Frozen.of([squares(job, 1)]), closes_at: 30 })
}

// Call 0 is open, and has had these offers.
fn with_offers(offers: [Offer]) -> Bench {
  var bench = Bench {}
  bench.referee.see_desk(none, JobId(0))
  for offer in offers {
    bench.tell(offer.cutter, call(0))
    bench.tell(offer.cutter, :decline)
    bench.answer(0, offer)
  }

  bench
}

fn award(winner: Offer, take offers: List<Offer>) -> Award {
  Award { job: JobId(0), lot: [GroupId(0)], winner, offers }
}

const thrifty = Offer { cutter: ann, new_area: 0, done_at: 600 }
const wasteful = Offer { cutter: bo, new_area: 40_000, done_at: 54 }

test "the desk has to compare each offer that reached it, as it was sent" {
  (compared, breach): (List<Offer>, Breach?) = each(
    ([thrifty, wasteful], none),
    ([wasteful], :dropped_offer),
    ([Offer { ..thrifty, done_at: 601 }, wasteful], :dropped_offer),
  )

  var bench = with_offers([thrifty, wasteful])
  bench.referee.see_desk(award(wasteful, compared), JobId(1))
  expect bench.referee.breach == breach
}

test "a call can't end without a winner if an offer was on time, unless the power fails" {
  done_at = each(600, 601)
  has_restarted = each(false, true)
  var bench = with_offers([Offer { ..thrifty, done_at }])
  bench.referee.see_desk(none, JobId(0))
  expect bench.referee.breach is none

  if has_restarted { bench.referee.forget_call() }
  bench.referee.see_desk(none, each(none, JobId(1)))
  expect bench.referee.breach
    == if done_at == 600 and not has_restarted { :dropped_offer } else { none }
}

test "a call with a timely offer may also be dropped just as a minute's silence ends" {
  (heard_at, is_at_once) = (each(59, 60), each(false, true))
  var bench = with_offers([thrifty])
  bench.answer(7, wasteful, heard_at)
  if not is_at_once { bench.referee.see_desk(none, JobId(0)) }
  bench.referee.see_desk(none, JobId(1))
  expect bench.referee.breach == if heard_at == 60 and is_at_once { none } else { :dropped_offer }
}

test "an offer that comes after its call has closed doesn't count" {
  var bench = with_offers([])
  bench.referee.see_desk(none, JobId(1))
  bench.answer(0, Offer { ..thrifty, done_at: 0 })
  bench.referee.see_desk(none, none)
  expect bench.referee.breach is none
}

test "only the winner may be sent the award" {
  var bench = with_offers([thrifty, wasteful])
  bench.referee.see_desk(award(thrifty, [thrifty, wasteful]), none)
  bench.tell(ann, :award(JobId(0)))
  expect bench.referee.breach is none
  bench.tell(bo, :award(JobId(0)))
  expect bench.referee.breach == :wrong_winner
}

// A square for each of these sheets. The groups are numbered from `first`.
fn on_sheets(sheets: [Int], first: Int = 0) -> List<Placement> {
  List.filled_by(sheets.size, at => Placement {
    part: PartId { group: GroupId(first + at), member: 0 },
    sheet: SheetId(sheets[at]),
    rect: Rect { x: 100 * (first + at), y: 0, width: 100, height: 100 },
  })
}

// Ann has won call 0, with a square on each of these sheets.
fn with_queue(sheets: [Int]) -> Bench {
  var bench = with_offers([])
  bench.tell(ann, call(0), on_sheets(sheets))
  offer = bench.referee.ledgers[0].undecided?.offer else panic("she has a layout")
  bench.answer(0, offer)
  bench.referee.see_desk(award(offer, [offer]), JobId(1))
  bench.tell(ann, :award(JobId(0)))
  bench
}

// Expects these figures, and none that are one off, to pass for a layout on these sheets.
fn Bench.expect_figures(self, sheets: [Int], new_area: Int, done_at: Int) {
  for (more_area, more_time) in [(0, 0), (-1, 0), (1, 0), (0, -1), (0, 1)] {
    var bench = copy self
    bench.tell(ann, call(1), on_sheets(sheets, first: 2))
    bench.answer(1, Offer {
      cutter: ann,
      new_area: new_area + more_area,
      done_at: done_at + more_time,
    })

    expect bench.referee.breach
      == if more_area == 0 and more_time == 0 { none } else { :false_offer }
  }
}

test "an offer states each new sheet once, and starts when the call closes" {
  Bench {}.expect_figures([0, 0], 40_000, 30 + 2 * 24)
  Bench {}.expect_figures([0, 1], 90_000, 30 + 2 * 24)
  Bench {}.expect_figures([2, 3], 0, 30 + 2 * 24)
}

test "an offer allows for the queue and the laser, and a booked sheet is free until it's dropped" {
  var bench = with_queue([0, 1])
  bench.expect_figures([0, 1], 0, 4 * 24)

  bench.tell(ann, :withdraw(GroupId(1)))
  bench.free_at = 100
  bench.expect_figures([0, 1], 50_000, 100 + 3 * 24)

  bench.referee.see_stop(ann)
  bench.expect_figures([0, 1], 90_000, 100 + 2 * 24)
}

test "a recall drops its group from the queue only if that's on the recalled sheet" {
  var bench = with_queue([0, 1])
  bench.tell(ann, :recall(Recall { job: JobId(0), group: GroupId(1), sheet: SheetId(0) }))
  bench.expect_figures([0, 1], 0, 4 * 24)

  bench.tell(ann, :recall(Recall { job: JobId(0), group: GroupId(1), sheet: SheetId(1) }))
  bench.expect_figures([0, 1], 50_000, 30 + 2 * 24)
}

test "reclaimed work leaves the queue only if it hasn't been started" {
  var bench = with_queue([0, 1])
  bench.referee.see_cut(bench.catalog, ann, on_sheets([0])[0], 24)
  works = [0, 1].map(at => LateWork { job: JobId(0), group: GroupId(at), size: 1 })
  bench.tell(ann, :reclaim(Frozen.of(works)))
  bench.expect_figures([0, 1], 50_000, 30 + 2 * 24)
}

test "a sheet that has been cut stays free after a stop" {
  var bench = with_queue([0, 1])
  bench.referee.see_cut(bench.catalog, ann, on_sheets([0])[0], 24)
  bench.referee.see_stop(ann)
  bench.expect_figures([0, 1], 50_000, 30 + 2 * 24)
}

test "a cutter with no layout, or no repair to come, can't make an offer" {
  is_broken = each(false, true)
  var bench = Bench { free_at: if is_broken { none } else { 0 } }
  bench.tell(ann, call(0), if is_broken { on_sheets([2]) } else { none })
  bench.answer(0, Offer { cutter: ann, new_area: 0, done_at: 54 })
  expect bench.referee.breach == :false_offer
}

test "a laser cuts what was won, in order and at the offered pace" {
  (at, seconds, breach): (Int, Int, Breach?) =
    each((0, 24, none), (1, 24, :unawarded_cut), (0, 25, :false_offer))
  var bench = with_queue([0, 1])
  bench.referee.see_cut(bench.catalog, ann, on_sheets([0, 1])[at], seconds)
  expect bench.referee.breach == breach
}

test "work that was given back is held to its turn, unless it has been won since" {
  (last_job, done_at, next): (Int, Int, Int) = each((0, 100 + 24, 0), (7, 100 + 2 * 24, 1))
  var bench = Bench { ..with_queue([2, 2]), free_at: 100 }
  bench.tell(ann, :reclaim(Frozen.of([LateWork { job: JobId(0), group: GroupId(0), size: 1 }])))
  last_jobs = Frozen.of(Map.of_pairs([(GroupId(0), JobId(last_job))]))
  again = Call { job: JobId(1), needs: Frozen.of([squares(0, 1)]), closes_at: 30, last_jobs }
  bench.tell(ann, :call(again), on_sheets([2]))

  offer = Offer { cutter: ann, new_area: 0, done_at }
  bench.answer(1, offer)
  bench.referee.see_desk(Award { ..award(offer, [offer]), job: JobId(1) }, none)
  bench.tell(ann, :award(JobId(1)))
  bench.referee.see_cut(bench.catalog, ann, on_sheets([2, 2])[next], 24)
  expect bench.referee.breach is none
}
