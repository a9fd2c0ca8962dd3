import ../ids { SheetId }
import ../samples { squares }
import ../starts { Start }

// The first of two squares is under the laser, and the second has been given back. Another job is
// behind it.
fn with_late_square() -> Bench {
  var bench = Bench()
  bench.win(0, 2)
  bench.win(1, 2)
  _ = bench.start_cut()
  bench.tell(:reclaim(Frozen.of([LateWork { job: JobId(0), group: GroupId(1), size: 1 }])))
  _ = bench.reports()
  bench
}

// Wins the late square again, which the desk last gave to this job. Returns the offered time.
fn Bench.win_back(edit self, last_job: Int) -> Int {
  last_jobs = Frozen.of(Map.of_pairs([(GroupId(1), JobId(last_job))]))
  @tell(:call(Call {
    job: JobId(9),
    needs: Frozen.of([squares(1, 1)]),
    closes_at: @now + 1,
    last_jobs,
  }))

  [:answer(_, :offer(offer))] = @reports() else panic("there's room")
  @tell(:award(JobId(9)))
  offer.done_at
}

fn Bench.queued(self) -> List<Int> { @cutter.queue.map(cut => Int(cut.placement.part.group)) }

test "a withdrawn part is dropped, unless the laser has started on it" {
  var bench = Bench()
  bench.win(0, 2)
  started = bench.start_cut()
  bench.tell(:withdraw(GroupId(0)))
  bench.tell(:withdraw(GroupId(1)))
  expect bench.reports().is_empty() and bench.reserved() == 0

  bench.cutter.finish_cut()
  expect bench.reports() == [:good(started), :job_over(JobId(0))]
}

test "a recalled group goes back once the laser has left it, unless it's cut from another sheet" {
  var bench = Bench()
  bench.win(0, 3)
  started = bench.start_cut()
  first = Recall { job: JobId(0), group: GroupId(0), sheet: SheetId(0) }
  second = Recall { ..first, group: GroupId(1) }
  elsewhere = Recall { ..first, group: GroupId(2), sheet: SheetId(7) }
  for recall in [first, second, elsewhere] { bench.tell(:recall(recall)) }
  expect bench.reports() == [:recalled(second)] and bench.reserved() == 1

  bench.now += 20
  bench.cutter.finish_cut()
  expect bench.reports() == [:good(started), :recalled(first)]
  last = bench.cut()
  expect bench.reports() == [:good(last), :job_over(JobId(0))]
}

test "late work is given back only if none of it has been cut" {
  var bench = Bench()
  rest = Need { ..squares(2, 2), starts: [Start { sheet: SheetId(0), missing: [1] }] }
  needs: List<Need> = [rest, squares(0, 2), squares(1, 1)]
  bench.tell(:call(Call { job: JobId(0), needs: Frozen.of(needs), closes_at: 30 }))
  bench.tell(:award(JobId(0)))

  // The rest of the stopped set is cut first, then the whole set and then the loose part.
  (start_count, given): (Int, List<Int>) = each((0, [0, 1]), (1, [0, 1]), (2, [1]), (4, []))
  for _ in 1..max(start_count, 1) { _ = bench.cut() }
  if start_count > 0 { _ = bench.start_cut() }
  _ = bench.reports()

  works = [0, 1, 2].map(at => LateWork { job: JobId(0), group: GroupId(at), size: [2, 1, 2][at] })
  bench.tell(:reclaim(Frozen.of(works)))
  expect bench.reports() == [:reclaimed(given.map(at => works[at]))]
  expect bench.reserved() == 4 - start_count - given.sum(at => works[at].size)
}

test "late work that's given back keeps its turn, unless another job has won it since" {
  var bench = with_late_square()
  if each(false, true) {
    expect bench.win_back(last_job: 0) == 40 and bench.queued() == [1, 10, 11]
  } else {
    expect bench.win_back(last_job: 5) == 80 and bench.queued() == [10, 11, 1]
  }
}

test "a cut that began while late work was away is finished first" {
  var bench = with_late_square()
  bench.now = 20
  bench.cutter.finish_cut()
  _ = bench.start_cut()
  _ = bench.reports()
  expect bench.win_back(last_job: 0) == 60 and bench.queued() == [1, 11]
}

test "a stop ends the turn of work that was given back" {
  var bench = with_late_square()
  if each(false, true) { bench.power_cut() } else { bench.cutter.stop(bench.now) }
  _ = bench.reports()
  bench.win(2, 1)
  expect bench.win_back(last_job: 0) == 40 and bench.queued() == [20, 1]
}
