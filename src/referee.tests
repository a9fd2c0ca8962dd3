import ./ids { GroupId }
import ./messages { Call }
import ./samples { squares }
import ./workshop

// Ann's sheets 0 and 1 are new, 2 is an offcut and 3 has a hole. A square takes her 24 seconds.
const shop = """
  \{"cutters": [
     \{"name": "Ann", "speed": 30, "sheets": [
       \{"name": "a", "material": "birch", "width": 400, "height": 100},
       \{"name": "b", "material": "birch", "width": 500, "height": 100},
       \{"name": "c", "material": "birch", "width": 400, "height": 100, "is_offcut": true},
       \{"name": "d", "material": "birch", "width": 400, "height": 100,
        "holes": [\{"x": 399, "y": 0, "width": 1, "height": 1}]}]},
     \{"name": "Bo", "speed": 30, "sheets": []}],
   "orders": [\{"name": "box", "material": "birch", "due": 10, "parts": [
     \{"name": "side", "width": 100, "height": 100, "count": 9}]}]}
  """

const ann = CutterId(0)
const bo = CutterId(1)

// The test plays the nodes, rightly or wrongly. Each packet repeats all of the earlier messages.
type Bench {
  catalog: Catalog = Catalog(workshop.parse(shop) catch _ { panic("it's valid") }),
  referee: Referee = Referee(2),
  instructions: [List<Instruction>; 2] = [[], []],
  reports: [List<Report>; 2] = [[], []],
}

fn Bench.tell(edit self, cutter: CutterId, instruction: Instruction) {
  @instructions[Int(cutter)].push(instruction)
  packet = Packet { first: 0, messages: @instructions[Int(cutter)], received: 0 }
  @referee.see_instructions(@catalog, cutter, packet)
}

fn Bench.answer(edit self, job: Int, offer: Offer) {
  edit reports = @reports[Int(offer.cutter)]
  reports.push(:answer(JobId(job), offer))
  @referee.see_reports(offer.cutter, Packet { first: 0, messages: reports, received: 0 })
}

fn call(job: Int) -> Instruction {
  :call(Call { job: JobId(job), needs: [squares(job, 1)], closes_at: 30 })
}

// Call 0 is open, and has had these offers.
fn with_offers(offers: [Offer]) -> Bench {
  var bench = Bench {}
  bench.referee.see_desk(none, JobId(0))
  for offer in offers {
    bench.tell(offer.cutter, call(0))
    bench.tell(offer.cutter, :decline)
    bench.answer(0, offer)
  }

  bench
}

fn award(winner: Offer, take offers: List<Offer>) -> Award {
  Award { job: JobId(0), lot: [GroupId(0)], winner, offers }
}

const thrifty = Offer { cutter: ann, new_area: 0, done_at: 600 }
const wasteful = Offer { cutter: bo, new_area: 40_000, done_at: 54 }

test "the desk has to compare each offer that reached it, as it was sent" {
  (compared, breach): (List<Offer>, Breach?) = each(
    ([thrifty, wasteful], none),
    ([wasteful], :dropped_offer),
    ([Offer { ..thrifty, done_at: 601 }, wasteful], :dropped_offer),
  )

  var bench = with_offers([thrifty, wasteful])
  bench.referee.see_desk(award(wasteful, compared), JobId(1))
  expect bench.referee.breach == breach
}

test "a call can't end without a winner if an offer was on time, unless the power fails" {
  done_at = each(600, 601)
  has_restarted = each(false, true)
  var bench = with_offers([Offer { ..thrifty, done_at }])
  bench.referee.see_desk(none, JobId(0))
  expect bench.referee.breach is none

  if has_restarted { bench.referee.forget_call() }
  bench.referee.see_desk(none, each(none, JobId(1)))
  expect bench.referee.breach
    == if done_at == 600 and not has_restarted { :dropped_offer } else { none }
}

test "an offer that comes after its call has closed doesn't count" {
  var bench = with_offers([])
  bench.referee.see_desk(none, JobId(1))
  bench.answer(0, Offer { ..thrifty, done_at: 0 })
  bench.referee.see_desk(none, none)
  expect bench.referee.breach is none
}

test "only the winner may be sent the award" {
  var bench = with_offers([thrifty, wasteful])
  bench.referee.see_desk(award(thrifty, [thrifty, wasteful]), none)
  bench.tell(ann, :award(JobId(0)))
  expect bench.referee.breach is none
  bench.tell(bo, :award(JobId(0)))
  expect bench.referee.breach == :wrong_winner
}
