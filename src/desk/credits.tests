import ../ids { SheetId }

// The first of a set's two parts is doubtful until second 500, and the call for the other is open.
fn with_stopped_set() -> Bench {
  var bench = Bench([ordered(0, size: 2)])
  bench.answers((0, 100), none)
  bench.report(0, :doubtful(cut_from(5, 0)))
  bench.report(0, :job_over(JobId(0)))
  bench.answer(0, (0, 900))
  bench
}

const rest_recall = Recall { job: JobId(1), group: GroupId(0), sheet: SheetId(5) }

test "of a stopped job, only the rest is called at first, and the doubtful part at half time" {
  var bench = Bench([ordered(0), ordered(0), ordered(0)])
  bench.answers((0, 100), none)
  bench.wait(200)
  bench.report(0, :good(cut_from(0, 0)))
  bench.report(0, :doubtful(cut_from(0, 1)))
  bench.report(0, :job_over(JobId(0)))
  expect bench.lot() == [2]

  bench.answers(none, (0, 300))
  bench.wait(399)
  expect bench.lot().is_empty()
  bench.wait(1)
  expect bench.lot() == [1]
}

test "a set is recalled if its doubtful piece fails, even during the call or before a restart" {
  var bench = with_stopped_set()
  is_during_call = each(false, true)
  if is_during_call { bench.report(0, :rejected(cut_from(5, 0))) }
  bench.answer(1, none)
  if not is_during_call {
    expect bench.told(0).last() == :award(JobId(1))
    bench.report(0, :rejected(cut_from(5, 0)))
    bench.desk = Desk.start(bench.desk.saved, 0, bench.now)
  }

  expect bench.told(0).last() == :recall(rest_recall)

  // It's called for again when that job has given it back, and not before.
  bench.report(0, :recalled(Recall { ..rest_recall, job: JobId(0) }))
  expect bench.lot().is_empty()
  bench.report(0, :recalled(rest_recall))
  expect bench.lot() == [0]
}

test "a set is recalled when its doubtful piece's wait runs out, unless that has passed" {
  var bench = with_stopped_set()
  bench.answer(1, none)
  has_passed = each(false, true)
  if has_passed { bench.report(0, :good(cut_from(5, 0))) }
  bench.wait(499)
  expect bench.told(0).last() == :award(JobId(1))
  bench.wait(1)
  expect bench.told(0).has(:recall(rest_recall)) == not has_passed
}
