import ../ids { SheetId }
import ../samples { squares }
import ../starts { Start }

test "the most urgent order that has arrived is called first, and the best offer gets it" {
  var bench = Bench([ordered(0), ordered(1, due: 500), ordered(1, due: 500), ordered(2, 1, 9, 5)])
  expect bench.lot() == [1, 2]
  bench.answers((0, 501), (9000, 500))
  expect bench.told(0) is [:decline, :call(_), :decline, :call(_)]
  expect bench.told(1) is [:decline, :call(_), :award(_), :call(_)]
  expect bench.holder(1) == 1 and bench.holder(2) == 1 and bench.lot() == [0]
}

test "a call waits for a missing answer until it closes, and a later answer is ignored" {
  var bench = Bench([ordered(0), ordered(1)])
  bench.answer(0, (9000, 100))
  bench.wait(29)
  expect bench.lot() == [0]
  bench.wait(1)
  expect bench.lot() == [1] and bench.holder(0) == 0

  bench.report(1, :answer(JobId(0), :offer(Offer { cutter: CutterId(1), new_area: 0, done_at: 0 })))
  bench.answer(0, none)
  expect bench.lot() == [1] and bench.holder(1) is none
}

test "a cutter that missed a call isn't waited for until it's heard again" {
  var bench = Bench([ordered(0), ordered(1), ordered(2)])
  bench.answer(0, (0, 100))
  bench.wait(30, heard: [0])
  bench.answer(0, (0, 200))
  expect bench.lot() == [2]

  bench.wait(1, heard: [1])
  bench.answer(0, (0, 300))
  expect bench.lot() == [2]
}

test "a restart keeps the awards, and calls again for the lot that was open" {
  var bench = Bench([ordered(0), ordered(1)])
  bench.answers((0, 100), none)
  bench.answer(0, (0, 200))
  _ = bench.told(0)

  bench.desk = Desk.start(bench.desk.saved, 0, bench.now)
  expect bench.told(0) is [:decline, :call(call)] and call.job == JobId(2)
  expect bench.holder(0) == 0 and bench.lot() == [1]
}

test "the call for a stopped set says what its sheet still lacks" {
  var bench = Bench([ordered(0, size: 3)])
  bench.answers((0, 100), none)
  bench.report(0, :good(cut_from(5, 0, member: 0)))
  bench.report(0, :doubtful(cut_from(5, 0, member: 1)))
  bench.report(0, :job_over(JobId(0)))
  expect bench.told(1).last() is some(:call(call))
    and call.needs[0].starts == [Start { sheet: SheetId(5), missing: [2] }]
}

test "a call names each other set that was awarded, with its holder, until that's credited" {
  var bench = Bench([ordered(0, size: 2, due: 10), ordered(1), ordered(2, arrives_at: 1)])
  bench.answers((0, 5), none)
  set = StartedSet { whole: squares(0, 2), due: 10, holder: CutterId(0), lapsed: [] }
  expect bench.told(1).last() is some(:call(call)) and call.started_sets[..] == [set]

  bench.wait(1)
  for member in 0..2 { bench.report(0, :good(cut_from(5, 0, member))) }
  bench.answers((0, 100), none)
  expect bench.told(1).last() is some(:call(later)) and later.started_sets.is_empty()
}
