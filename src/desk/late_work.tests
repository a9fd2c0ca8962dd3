// Only cutter 0 answers the open call.
fn Bench.answer_alone(edit self, terms: (Int, Int)?) {
  @answer(0, terms)
  @wait(30, heard: [0])
  _ = @desk.tick(@now)
}

const late_work = LateWork { job: JobId(0), group: GroupId(0), size: 1 }

test "late work is called for again once its holder has given it back, even after a restart" {
  var bench = Bench([ordered(0)])
  done_at = each(1000, 1001)
  bench.answer_alone((0, done_at))
  if each(false, true) { bench.desk = Desk.start(bench.desk.saved, 0, bench.now) }

  // It isn't asked for until the holder is known to have the award.
  bench.wait(1)
  expect not bench.told(0).any(told => told is :reclaim(_))
  bench.wait(1)
  expect bench.told(0) == if done_at > 1000 { [:reclaim(Frozen.of([late_work]))] } else { [] }

  bench.report(0, :reclaimed([LateWork { ..late_work, job: JobId(7) }]))
  expect bench.lot().is_empty() and bench.holder(0) == 0
  bench.report(0, :reclaimed([late_work]))
  expect bench.lot() == [0]
}

test "late work that every cutter answered for stays" {
  var bench = Bench([ordered(0)])
  bench.answers((0, 2000), none)
  _ = bench.told(0)
  bench.wait(1)
  expect bench.told(0).is_empty()
}

test "a cutter's return puts set-aside work first, and the second time after other work" {
  var bench = Bench([ordered(0, due: 10), ordered(1), ordered(2), ordered(3)])
  bench.answer_alone(none)
  for lot in [1, 0, 2, 3] {
    expect bench.lot() == [lot]
    bench.wait(0, heard: [1])
    bench.answer_alone(if lot == 0 { none } else { (0, 500) })
  }

  expect bench.lot().is_empty()
  bench.wait(1, heard: [1])
  expect bench.lot() == [0]
}
