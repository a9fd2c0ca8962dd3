// Sends the numbers below 1,000, one each second, and returns them as they arrive.
fn arrivals(weather: Weather) -> List<Int> {
  var network = Network.new<Int>(weather, random.new(1)), arrived = List<Int>()
  for now in 0..1000 + weather.max_delay_seconds {
    arrived.append(network.arrivals(now))
    if now < 1000 { network.send(now, now) }
  }

  arrived
}

test "a calm network delivers everything in order" {
  expect arrivals(Weather {}) == List.filled_by(1000, at => at)
}

test "packets are lost and repeated about as often as was asked" {
  expect 650 < arrivals(Weather { loss_percent: 30 }).size < 750
  expect arrivals(Weather { loss_percent: 100 }).is_empty()
  expect arrivals(Weather { repeat_percent: 100 }).size == 2000
}

test "delays reorder packets, and none takes longer than the limit" {
  arrived = arrivals(Weather { max_delay_seconds: 5 })
  expect arrived.size == 1000 and not arrived.is_sorted()
}
