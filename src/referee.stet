// The part of the audit that watches a run as it goes, since there are too many offers to keep.
// It reads the packets that reach each node, and like the rest of the audit it calls none of their
// rules.
import ./audit { Breach }
import ./catalog { Catalog }
import ./desk { Award }
import ./ids { CutterId, JobId }
import ./link { Packet }
import ./messages { Instruction, Report }
import ./offers { Offer }

pub type Referee {
  pub readonly breach: Breach? = none,  // The first that it saw.
  ledgers: List<Ledger>,
  open_job: JobId? = none,
  offers: List<Offer> = [],  // All that have reached the desk for the open call.
  has_timely_offer: Bool = false,
}

// What the referee knows of one cutter.
data Ledger {
  instruction_count: Int = 0,
  report_count: Int = 0,
  due: Int = 0,  // The deadline of the last call that it got.
  won: JobId? = none,
}

pub fn Referee.new(cutter_count: Size) -> Referee {
  Referee { ledgers: List.filled(cutter_count, Ledger {}) }
}

fn Referee.check(edit self, holds: Bool, breach: Breach) {
  if not holds and @breach is none { @breach = breach }
}

// Returns the messages that no earlier packet has brought.
fn unseen<T>(packet: Packet<T>, edit count: Int) -> [T] {
  news = packet.messages.last_items(max(packet.first + packet.messages.size - count, 0))
  count += news.size
  news
}

// A packet has reached a cutter.
pub fn Referee.see_instructions(
  edit self,
  catalog: Catalog,
  cutter: CutterId,
  packet: Packet<Instruction>,
) {
  at = Int(cutter)
  for instruction in unseen(packet, edit @ledgers[at].instruction_count) {
    match instruction {
      :call(call) => @ledgers[at].due = catalog.group(call.needs[0].group).due
      :award(job) => @check(@ledgers[at].won == job, :wrong_winner)
      :decline | :withdraw(_) => {}
    }
  }
}

// A packet has reached the desk.
pub fn Referee.see_reports(edit self, cutter: CutterId, packet: Packet<Report>) {
  at = Int(cutter)
  for report in unseen(packet, edit @ledgers[at].report_count) {
    :answer(job, answer) = report else continue
    if job == @open_job and answer is some(offer) {
      @offers.push(offer)
      if offer.done_at <= @ledgers[at].due { @has_timely_offer = true }
    }
  }
}

// The desk has had its turn, in which it may have made an award, and now has this call open.
pub fn Referee.see_desk(edit self, made: Award?, open_job: JobId?) {
  if made is some(award) {
    @check(award.job == @open_job and award.offers == @offers, :dropped_offer)
    @ledgers[Int(award.winner.cutter)].won = award.job
  } else if open_job != @open_job {
    @check(not @has_timely_offer, :dropped_offer)
  } else {
    return
  }

  @forget_call()
  @open_job = open_job
}

// A desk that loses its power may forget its open call.
pub fn Referee.forget_call(edit self) {
  @open_job = none
  @offers.clear()
  @has_timely_offer = false
}
