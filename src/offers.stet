// Which offer wins.
import ./ids { CutterId }

pub data Offer { cutter: CutterId, new_area: Int, done_at: Int }

// Returns the offer with the least new material among those that meet the deadline. If all are
// late, it's the first to finish. Ties don't depend on the order in which the offers came in.
pub fn best_offer(offers: [Offer], due: Int) -> Offer? {
  claim (result is none) == offers.is_empty()
  claim if result is some(winner) { offers.has(winner) }
  claim if result is some(winner) {
    every offer in offers {
      if offer.done_at <= due { winner.done_at <= due and winner.new_area <= offer.new_area }
    }
  }

  // An order is never later than it had to be in order to save material.
  claim if result is some(winner) {
    every offer in offers { winner.done_at <= max(due, offer.done_at) }
  }

  on_time = offers.filter(offer => offer.done_at <= due)
  if on_time.is_empty() {
    offers.min_by(offer => (offer.done_at, offer.new_area, Int(offer.cutter)))
  } else {
    on_time.min_by(offer => (offer.new_area, offer.done_at, Int(offer.cutter)))
  }
}
