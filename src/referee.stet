// The part of the audit that watches a run as it goes, since there are too many offers to keep.
// It reads the packets that reach each node, and like the rest of the audit it calls none of their
// rules.
import ./audit { Breach }
import ./catalog { Catalog }
import ./desk { Award }
import ./ids { CutterId, GroupId, JobId, SheetId }
import ./link { Packet }
import ./messages { Call, Instruction, LateWork, Report }
import ./offers { Offer }
import ./rack { Placement }

pub type Referee {
  pub readonly breach: Breach? = none,  // The first that it saw.
  ledgers: List<Ledger>,
  open_job: JobId? = none,
  offers: List<Offer> = [],  // All that have reached the desk for the open call.
  has_timely_offer: Bool = false,
  last_report_at: Int = 0,
  is_silence_over: Bool = false,  // A minute's silence has ended since the desk's last turn.
}

// What the referee knows of one cutter.
data Ledger {
  instruction_count: Int = 0,
  report_count: Int = 0,
  due: Int = 0,  // The deadline of the last call that it got.
  won: JobId? = none,
  undecided: Quote? = none,
  offered: List<Booking> = [],
  queue: Deque<Booking> = Deque(),  // What it has won and not started.
  kept_turns: Map<(GroupId, JobId), Turn> = Map(),
  uses: Map<SheetId, Int> = Map(),  // How many places on each sheet are cut or queued.
}

data Booking { placement: Placement, turn: Turn }

// The job that won the work its place in the queue, and its position in that job.
type Turn = (Int, Int)

// The answer that a cutter owes to a call, for the layout that it reserved.
data Quote { job: JobId, offer: Offer? }

// How things stand at a cutter once it has read a packet.
pub data Scene {
  cutter: CutterId,
  offered: List<Placement>?,  // It's none if it has no offer open.
  free_at: Int?,  // When its laser can next start. It's none if there will be no repair.
}

pub fn Referee.new(cutter_count: Size) -> Referee {
  Referee { ledgers: List.filled(cutter_count, Ledger {}) }
}

fn Referee.check(edit self, holds: Bool, breach: Breach) {
  if not holds and @breach is none { @breach = breach }
}

// Returns the messages that no earlier packet has brought.
fn unseen<T>(packet: Packet<T>, edit count: Int) -> [T] {
  news = packet.messages.last_items(max(packet.first + packet.messages.size - count, 0))
  count += news.size
  news
}

// A packet has reached a cutter.
pub fn Referee.see_instructions(
  edit self,
  catalog: Catalog,
  packet: Packet<Instruction>,
  scene: Scene,
) {
  at = Int(scene.cutter)
  for instruction in unseen(packet, edit @ledgers[at].instruction_count) {
    if instruction is :award(job) { @check(@ledgers[at].won == job, :wrong_winner) }

    // If one packet has a call and its decline, the scene's layout is for a later call. That's no
    // matter, since the decline drops the quote.
    edit ledger = @ledgers[at]
    match instruction {
      :call(call) => {
        ledger.due = catalog.group(call.needs[0].group).due
        ledger.offered = ledger.bookings(call, scene.offered else [])
        ledger.undecided = Quote { job: call.job, offer: ledger.fair_offer(catalog, call, scene) }
      }
      :award(_) => {
        ledger.undecided = none
        for booking in replace(edit ledger.offered, []) { ledger.book(booking) }
      }
      :decline => {
        ledger.undecided = none
        ledger.offered.clear()
      }
      :withdraw(group) => ledger.drop(placement => placement.part.group == group)
      :recall(recall) => ledger.drop(placement => {
        placement.part.group == recall.group and placement.sheet == recall.sheet
      })
      :reclaim(works) => ledger.reclaim(catalog, works)
    }
  }
}

fn Ledger.bookings(self, call: Call, layout: [Placement]) -> List<Booking> {
  List.filled_by(layout.size, at => {
    group = layout[at].part.group
    kept = if call.last_jobs.get(group) is some(job) { @kept_turns.get((group, job)) } else { none }
    Booking { placement: layout[at], turn: kept else (Int(call.job), at) }
  })
}

fn Ledger.book(edit self, booking: Booking) {
  @uses.increment(booking.placement.sheet)
  if @queue.last() is some(last) and last.turn > booking.turn {
    @queue.insert(@queue.count(other => other.turn <= booking.turn), booking)
  } else {
    @queue.push_back(booking)
  }
}

fn Ledger.reclaim(edit self, catalog: Catalog, works: [LateWork]) {
  whole = @whole_groups(catalog)
  jobs = Map.of(works.filter(work => whole.has(work.group)), work => (work.group, work.job))
  for Booking { placement, turn } in @queue {
    group = placement.part.group
    if jobs.get(group) is some(job) { @kept_turns[(group, job)] = turn }
  }

  @drop(placement => jobs.has(placement.part.group))
}

fn Ledger.fair_offer(self, catalog: Catalog, call: Call, scene: Scene) -> Offer? {
  offered = try scene.offered
  var opened = Set<SheetId>(), new_area = 0
  for Placement { sheet, .. } in offered {
    board = catalog.board(sheet)
    was_cut = not board.holes.is_empty() or not board.pieces.is_empty()
    is_used = board.is_offcut or was_cut or (@uses.get(sheet) else 0) > 0
    if is_used or opened.has(sheet) { continue }
    opened.add(sheet)
    new_area += board.width * board.height
  }

  speed = catalog.shop.cutters[Int(scene.cutter)].speed
  var queue_ends_at = try scene.free_at
  last_turn = @offered.map(booking => booking.turn).max()
  for Booking { placement, turn } in @queue {
    if last_turn is some(last) and turn > last { break }
    queue_ends_at += seconds_for(placement, speed)
  }

  own_seconds = offered.sum(placement => seconds_for(placement, speed))
  Offer {
    cutter: scene.cutter,
    new_area,
    done_at: max(queue_ends_at, call.closes_at) + own_seconds,
  }
}

fn seconds_for(placement: Placement, speed: Int) -> Int {
  10 + (2 * (placement.rect.width + placement.rect.height) + speed - 1) / speed
}

// The groups that have all of their parts in the queue.
fn Ledger.whole_groups(self, catalog: Catalog) -> Set<GroupId> {
  var counts = Map<GroupId, Int>()
  for Booking { placement, .. } in @queue { counts.increment(placement.part.group) }
  Set.of(counts.keys()).filter(id => counts[id] == catalog.group(id).shapes.size)
}

fn Ledger.drop(edit self, is_dropped: fn(Placement) -> Bool) {
  for Booking { placement, .. } in @queue {
    if is_dropped(placement) { @uses[placement.sheet] -= 1 }
  }

  @queue.retain(booking => not is_dropped(booking.placement))
}

// A laser has started a cut that will take this long. So a winner is held to its layout and pace.
pub fn Referee.see_cut(
  edit self,
  catalog: Catalog,
  cutter: CutterId,
  placement: Placement,
  seconds: Int,
) {
  next = @ledgers[Int(cutter)].queue.pop_front()
  @check(next?.placement == placement, :unawarded_cut)
  @check(seconds == seconds_for(placement, catalog.shop.cutters[Int(cutter)].speed), :false_offer)
}

// A cutter has jammed or lost its power, and so all of its work.
pub fn Referee.see_stop(edit self, cutter: CutterId) {
  edit ledger = @ledgers[Int(cutter)]
  ledger.offered.clear()
  ledger.kept_turns.clear()
  ledger.drop(_ => true)
}

// A packet has reached the desk.
pub fn Referee.see_reports(edit self, cutter: CutterId, packet: Packet<Report>, now: Int) {
  if now - @last_report_at >= 60 { @is_silence_over = true }
  @last_report_at = now

  at = Int(cutter)
  for report in unseen(packet, edit @ledgers[at].report_count) {
    :answer(job, answer) = report else continue
    made = if answer is :offer(offer) { offer } else { none }
    if @ledgers[at].undecided is some(quote) and quote.job == job {
      @check(made == quote.offer, :false_offer)
    }

    if job == @open_job and made is some(offer) {
      @offers.push(offer)
      if offer.done_at <= @ledgers[at].due { @has_timely_offer = true }
    }
  }
}

// The desk has had its turn, in which it may have made an award, and now has this call open.
pub fn Referee.see_desk(edit self, made: Award?, open_job: JobId?) {
  may_drop_call = replace(edit @is_silence_over, false)
  if made is some(award) {
    @check(award.job == @open_job and award.offers == @offers, :dropped_offer)
    @ledgers[Int(award.winner.cutter)].won = award.job
  } else if open_job != @open_job {
    @check(not @has_timely_offer or may_drop_call, :dropped_offer)
  } else {
    return
  }

  @forget_call()
  @open_job = open_job
}

// A desk that loses its power may forget its open call.
pub fn Referee.forget_call(edit self) {
  @open_job = none
  @offers.clear()
  @has_timely_offer = false
}
