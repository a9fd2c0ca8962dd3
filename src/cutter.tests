import ./geometry { are_apart }
import ./ids { SheetId }
import ./samples { full_sheet, rack_of, squares }

// A cutter with room for four squares, each of which takes 20 seconds, and the desk's end of its
// link.
type Bench { cutter: Cutter, desk: Link<Instruction, Report>, now: Int = 0 }

fn Bench.new() -> Bench {
  saved = Saved(rack_of([full_sheet(400, 100)]))
  Bench { cutter: Cutter.start(CutterId(0), 40, saved), desk: Link.new() }
}

fn Bench.tell(edit self, instruction: Instruction) {
  @desk.send(instruction)
  @cutter.receive(@desk.next_packet(@now) else panic("there's a message"), @now)
}

fn Bench.reports(edit self) -> List<Report> {
  @desk.receive(@cutter.next_packet(@now) else return [])
}

// Calls for an offer on this many loose squares, and returns its finishing time.
fn Bench.call(edit self, job: Int, count: Size) -> Int? {
  needs: List<Need> = List.filled_by(count, at => squares(10 * job + at, 1))
  if @call_for(job, needs) is :offer(offer) { offer.done_at } else { none }
}

fn Bench.call_for(
  edit self,
  job: Int,
  take needs: List<Need>,
  take started_sets: List<StartedSet> = [],
) -> Answer {
  @tell(:call(Call {
    job: JobId(job),
    needs: Frozen.of(needs),
    closes_at: @now + 30,
    started_sets: Frozen.of(started_sets),
  }))

  [:answer(_, answer)] = @reports() else panic("a call is answered")
  answer
}

fn Bench.win(edit self, job: Int, count: Size) {
  expect @call(job, count) is not none
  @tell(:award(JobId(job)))
}

fn Bench.start_cut(edit self) -> Placement { @cutter.start_cut(@now) else panic("there's work") }

fn Bench.cut(edit self) -> Placement {
  placement = @start_cut()
  @now += 20
  @cutter.finish_cut()
  placement
}

fn Bench.power_cut(edit self) { @cutter = Cutter.start(CutterId(0), 40, @cutter.saved) }
fn Bench.reserved(self) -> Int { @cutter.saved.rack.stock[SheetId(0)].sheet.reserved.size }

test "an offer reserves its space, and nothing is cut until it wins" {
  var bench = Bench()
  expect bench.call(0, 3) == 30 + 3 * 20
  expect bench.reserved() == 3 and bench.cutter.start_cut(0) is none
  bench.tell(:decline)
  expect bench.reserved() == 0

  bench.win(1, 1)
  piece = bench.cut()
  expect bench.reports() == [:good(piece), :job_over(JobId(1))]
}

test "an offer allows for the work and the space that are already promised" {
  var bench = Bench()
  bench.win(0, 3)
  _ = bench.start_cut()
  expect bench.call(1, 2) is none
  bench.tell(:decline)
  expect bench.call(2, 1) == 4 * 20
}

test "after a stop, finished pieces are good, one is doubtful and the rest go back" {
  var bench = Bench()
  bench.win(0, 4)
  finished = bench.cut()
  halfway = bench.start_cut()
  if each(false, true) { bench.power_cut() } else { bench.cutter.stop(bench.now) }
  bench.power_cut()
  expect bench.reports() == [:good(finished), :doubtful(halfway), :job_over(JobId(0))]

  // The doubtful piece's area is gone, but the two that weren't started are free again.
  expect bench.call(1, 3) is none
  bench.tell(:decline)
  bench.win(2, 2)
  expect are_apart(bench.start_cut().rect, halfway.rect, 0)
}

test "a jammed cutter offers to start after its repair, and a broken one offers nothing" {
  var bench = Bench()
  bench.cutter.stop(600)
  expect bench.call(0, 1) == 620
  bench.tell(:award(JobId(0)))
  expect bench.cutter.start_cut(599) is none and bench.cutter.start_cut(600) is not none

  bench.cutter.stop(none)
  _ = bench.reports()
  expect bench.call(1, 1) is none
}

test "a refusal names the groups that fit one at a time, unless the laser is broken for good" {
  var bench = Bench()
  bench.win(0, 2)
  is_broken = each(false, true)
  if is_broken { bench.cutter.stop(none) }
  _ = bench.reports()

  needs: List<Need> = [squares(5, 2), squares(6, 3), squares(7, 1)]
  bench.tell(:call(Call { job: JobId(1), needs: Frozen.of(needs), closes_at: 30 }))
  takeable: List<GroupId> = if is_broken { [] } else { [GroupId(5), GroupId(7)] }
  expect bench.reports() == [:answer(JobId(1), :refusal(takeable))]
}

test "an award for an offer that a restart lost is handed back" {
  var bench = Bench()
  _ = bench.call(0, 2)
  bench.power_cut()
  bench.tell(:award(JobId(0)))
  expect bench.reports() == [:job_over(JobId(0))] and bench.reserved() == 0
}

test "a doubtful piece gets one verdict" {
  is_sound = each(false, true)
  var bench = Bench()
  bench.win(0, 1)
  piece = bench.start_cut()
  bench.power_cut()
  _ = bench.reports()

  bench.cutter.inspect(_ => is_sound)
  bench.cutter.inspect(_ => not is_sound)
  expect bench.reports() == [if is_sound { :good(piece) } else { :rejected(piece) }]
}

test "a call that arrives after it has closed reserves nothing" {
  var bench = Bench()
  bench.tell(:call(Call { job: JobId(0), needs: Frozen.of([squares(0, 1)]), closes_at: 0 }))
  expect bench.reports().is_empty() and bench.reserved() == 0
}

// The desk has given up on the cutter, which has finished one square and is cutting the other.
fn with_work_taken_back() -> (Bench, Placement) {
  var bench = Bench()
  bench.win(0, 2)
  _ = bench.cut()
  started = bench.start_cut()
  for group in 0..2 { bench.tell(:withdraw(GroupId(group))) }
  _ = bench.reports()
  (bench, started)
}

test "a job that counts on the cut under the laser isn't over until that ends or is stopped" {
  (taken_back, started) = with_work_taken_back()
  var bench = taken_back
  expect bench.call_for(1, [squares(0, 1), squares(1, 1)])
    == :offer(Offer { cutter: CutterId(0), new_area: 0, done_at: 50 })
  bench.tell(:award(JobId(1)))
  expect bench.reports().is_empty() and bench.reserved() == 0

  is_stopped = each(false, true)
  if is_stopped { bench.power_cut() } else { bench.cutter.finish_cut() }
  news: Report = if is_stopped { :doubtful(started) } else { :good(started) }
  expect bench.reports() == [news, :job_over(JobId(0)), :job_over(JobId(1))]
}

test "a cutter can take what it has cut already, even with no room left" {
  var bench = with_work_taken_back().0
  bench.win(1, 2)
  expect bench.call_for(2, [squares(0, 1), squares(1, 1), squares(2, 1)])
    == :refusal([GroupId(0), GroupId(1)])
}

test "a set's own pieces count only on the sheet that's offered" {
  saved = Saved(rack_of([full_sheet(300, 100), full_sheet(400, 100)]))
  var bench = Bench { ..Bench(), cutter: Cutter.start(CutterId(0), 40, saved) }
  _ = bench.call_for(0, [squares(0, 3)])
  bench.tell(:award(JobId(0)))
  _ = bench.cut()

  // A spoiled piece leaves the first sheet too little room for the rest.
  is_spoiled = each(false, true)
  _ = bench.start_cut()
  if is_spoiled { bench.power_cut() } else { bench.tell(:withdraw(GroupId(0))) }
  _ = bench.reports()
  _ = bench.call_for(1, [squares(0, 3)])
  places =
    (bench.cutter.offered_layout() else []).map(place => (Int(place.sheet), place.part.member))
  expected: List<(Int, Int)> = if is_spoiled { [(1, 0), (1, 1), (1, 2)] } else { [(0, 2)] }
  expect places == expected
}

test "a stopped set keeps room for what it lacks, until it's with another cutter" {
  var bench = Bench()
  _ = bench.call_for(0, [squares(0, 3)])
  bench.tell(:award(JobId(0)))
  _ = bench.cut()
  doubtful = bench.start_cut()
  bench.power_cut()
  _ = bench.reports()

  // There's room for two squares. The set lacks one, or two if its doubtful piece doesn't count.
  set = StartedSet { whole: squares(0, 3), due: 1000, holder: none, lapsed: [] }
  (started_set, spare_count): (StartedSet, Int) = each(
    (set, 1),
    (StartedSet { ..set, holder: CutterId(0) }, 1),
    (StartedSet { ..set, holder: CutterId(1) }, 2),
    (StartedSet { ..set, lapsed: [doubtful] }, 0),
    (StartedSet { ..set, due: bench.now }, 0),
  )

  for count in 1..=2 {
    answer = bench.call_for(count, [squares(1, count)], [started_set])
    expect (answer is :offer(_)) == (count <= spare_count) and bench.reserved() <= count
    bench.tell(:decline)
  }
}

test "a set that's in the queue has no second room kept" {
  var bench = Bench()
  _ = bench.call_for(0, [squares(0, 3)])
  bench.tell(:award(JobId(0)))
  _ = bench.cut()
  _ = bench.start_cut()
  _ = bench.reports()
  set = StartedSet { whole: squares(0, 3), due: 1000, holder: CutterId(0), lapsed: [] }
  expect bench.call_for(1, [squares(1, 1)], [set]) is :offer(_)
}
