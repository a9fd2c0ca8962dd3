// Each offer is its new area and its finishing time, and the deadline is 100.
fn winner(terms: [(Int, Int)]) -> Int? {
  offers = List.filled_by(terms.size, at => {
    Offer { cutter: CutterId(at), new_area: terms[at].0, done_at: terms[at].1 }
  })

  expect best_offer(offers.reversed(), 100) == best_offer(offers, 100)
  best_offer(offers, 100).map(offer => Int(offer.cutter))
}

test winner {
  []                               => none
  [(500, 10), (0, 100)]            => 1
  [(500, 10), (0, 101)]            => 0
  [(0, 300), (500, 200)]           => 1
  [(500, 200), (0, 200)]           => 1
  [(500, 20), (500, 10), (9, 999)] => 1
  [(500, 10), (500, 10)]           => 0
}
