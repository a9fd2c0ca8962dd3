test "a silent cutter's part is passed on, and called off again if it turns out to be cut" {
  var bench = Bench([ordered(0)])
  bench.answers((0, 100), none)
  bench.wait(300, heard: [1])
  expect bench.lot().is_empty()
  bench.wait(1, heard: [1])
  expect bench.told(0).last() == :withdraw(GroupId(0))

  // The news comes either while the call is open, or after the award.
  bench.answer(1, (0, 400))
  if each(false, true) { expect bench.lot().is_empty() and bench.holder(0) == 1 }
  bench.report(0, :good(cut_from(0, 0)))
  expect bench.told(1).last() == :withdraw(GroupId(0))

  bench.report(1, :good(cut_from(1, 0)))
  expect bench.desk.saved.accounts[0].credited == [cut_from(0, 0)]
}

test "after a minute of hearing nobody, the next call waits for every cutter, and no later one" {
  var bench = Bench([ordered(0, arrives_at: 400), ordered(1, arrives_at: 400)])
  silence = each(59, 60)
  bench.wait(400 - silence, heard: [0])
  expect bench.lot().is_empty()
  bench.wait(silence, heard: [])
  bench.wait(0, heard: [0])

  // The desk has given up on cutter 1, which never answers.
  bench.answer(0, (0, 500))
  expect bench.told(1).any(told => told is :call(_)) == (silence == 60)
  if silence == 60 {
    bench.wait(29, heard: [0])
    expect bench.lot() == [0]
    bench.wait(1, heard: [0])
  }

  bench.answer(0, (0, 600))
  expect bench.lot().is_empty() and bench.holder(0) == 0 and bench.holder(1) == 0
}

test "a call that was open in a silence is made again, unless every cutter has answered it" {
  var bench = Bench([ordered(0)])
  bench.wait(50, heard: [])
  expect bench.lot() == [0]
  bench.wait(10, heard: [])
  bench.report(
    0,
    :answer(JobId(0), :offer(Offer { cutter: CutterId(0), new_area: 9, done_at: 99 })),
  )
  if each(false, true) {
    bench.report(1, :answer(JobId(0), :refusal([])))
    expect bench.told(0).last() == :award(JobId(0))
  } else {
    expect bench.told(0) is [.., :decline, :call(call)] and call.closes_at == 90
    bench.answers((9, 109), (0, 109))
    expect bench.holder(0) == 1
  }
}

test "a call that's made again isn't dropped for another silence" {
  var bench = Bench { ..Bench([]), desk: Desk.start(Saved([ordered(0)], 2), 200, 0) }
  for _ in 0..2 {
    expect bench.lot() == [0]
    bench.wait(60, heard: [])
    bench.wait(0, heard: [0])
  }

  bench.answer(0, (0, 500))
  bench.wait(170, heard: [0])
  expect bench.told(0).last() == :award(JobId(1))
}
