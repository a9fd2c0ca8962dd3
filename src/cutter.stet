// The rules that each laser cutter follows.
part cutter/taking_back

import ./geometry { Rect }
import ./ids { CutterId, GroupId, JobId, PartId, SheetId }
import ./link { Link, Packet }
import ./messages { Answer, Call, Instruction, LateWork, Recall, Report, StartedSet }
import ./offers { Offer }
import ./rack { Layout, Need, Placement, Rack, places_only_the_rest }

// The time to position the head and pierce the sheet, for each piece.
const setup_seconds = 10

pub type Speed = Int where 1 <= it <= 1_000_000  // Millimeters of outline each second.
pub type Quality = being_cut | good | doubtful | rejected
pub data Piece { placement: Placement, quality: Quality }

// What survives a power cut. It's written before a packet leaves or the laser starts.
pub type Saved {
  pub readonly rack: Rack,
  pub readonly pieces: List<Piece> = [],
  pub readonly link: Link<Report, Instruction> = Link.new(),
  open_jobs: List<JobId> = [],
  positions: Map<GroupId, List<Int>> = Map(),  // Where each group's pieces are in `pieces`.
  pub readonly carried: ProofOnly<List<Piece>> = proof_only([]),  // As they were at the start.
}
  // Each piece is saved as burned, and is a kerf from every other piece of its sheet.
  claim every piece in @pieces { @rack.is_burned(piece.placement.sheet, piece.placement.rect) }
  claim every j, piece in @pieces {
    every i in 0..j { @rack.keeps_apart(piece.placement, @pieces[i].placement) }
  }

  claim every at, piece in @pieces {
    @positions.get(piece.placement.part.group) is some(positions) and positions.has(at)
  }

  claim every group, positions in @positions {
    every at in positions { @pieces.get(at)?.placement.part.group == group }
  }

  // Only the newest piece can be under the laser.
  claim every at, piece in @pieces { piece.quality is not :being_cut or at == @pieces.size - 1 }

  // The desk is told what became of each piece in this shift, and is only told that one is good if
  // it is.
  claim every piece in @pieces { piece.is_told_by(@link.sent) or @carried.has(piece) }
  claim every piece in @carried { piece.quality is not :good or @pieces.has(piece) }
  claim every report in @link.sent {
    if report is :good(placement) { @pieces.has(Piece { placement, quality: :good }) }
  }

// The node that runs one laser. Its Station plays the laser, and the faults that strike it.
pub type Cutter {
  id: CutterId,
  speed: Speed,
  pub readonly saved: Saved,
  open_call: Call? = none,  // It has made an offer for this, which the desk hasn't decided on yet.
  offered: List<Cut> = [],  // Reserved for that offer.
  queue: Deque<Cut> = Deque(),
  turn_count: Int = 0,
  kept_turns: Map<GroupId, KeptTurn> = Map(),
  current: CurrentCut? = none,
  free_at: Int? = 0,  // When the current cut or repair ends. It's none if there will be no repair.
}
  // The rack has one reservation for each cut that's offered or queued, and no others.
  claim holds_room_for(@saved.rack, @queue.items() + @offered)

  // The queue is in order of turn, and a new turn comes after all that have been given out.
  claim are_in_turn(@queue.items())
  claim every cut in @queue.items() + @offered { cut.turn < @turn_count }
  claim every _, kept in @kept_turns { kept.turn < @turn_count }

  claim @current?.placement == @saved.under_laser()

  // A good piece stays good.
  claim every method {
    every at, piece in old @saved.pieces {
      piece.quality is not :good or @saved.pieces.get(at) == piece
    }
  }

  claim every method except [start_cut, finish_cut, stop, inspect] {
    @saved.pieces == old @saved.pieces
  }

  // No job is dropped without the desk being told.
  claim every method {
    every job in old @saved.open_jobs { @saved.accounts_for(job) }
  }

  claim every method except [receive] { @saved.link.has_only_sent(old @saved.link) }

// A cut that's offered or queued. The laser takes the lowest turn first.
data Cut { job: JobId, placement: Placement, turn: Int }

// The cut that's under the laser, and what waits for it to end.
data CurrentCut {
  placement: Placement,
  jobs: List<JobId>,       // Its own, and then any that have won its group again.
  recall: Recall? = none,  // A recall of its group, which is yet to be answered.
}

pub fn cutting_seconds(rect: Rect, speed: Speed) -> Int {
  // Ten seconds, and then just enough whole seconds for the outline.
  claim (result - 11) * speed < 2 * (rect.width + rect.height) <= (result - 10) * speed

  setup_seconds + rect.perimeter().ceil_div(speed)
}

pub fn Saved.new(take rack: Rack) -> Saved {
  claim identical(result.rack, rack) and result.pieces.is_empty() and result.link.is_new()
  claim result.is_idle()

  Saved { rack }
}

// Takes over a piece from an earlier shift. The desk knows of it already, so nothing is sent.
pub fn Saved.carry_in(edit self, piece: Piece) {
  require piece.quality is :good | :doubtful
  require @pieces.last()?.quality != :being_cut
  claim @pieces == old @pieces + [piece] and @carried == old @carried + [piece]
  claim identical(@link, old @link) and @rack.has_sheets_of(old @rack)
  claim if (old self).is_idle() { @is_idle() }

  // Its area counts as cut, and nothing else about the sheets changes.
  claim every id: SheetId, rect: Rect {
    @rack.is_burned(id, rect)
      == ((old @rack).is_burned(id, rect) or piece.placement.is_at(id, rect))
  }

  placement = piece.placement
  if not @rack.stock[placement.sheet].sheet.is_free(placement.rect) {
    panic("a piece's place is checked when it's read")
  }

  @rack.reserve(placement)
  @rack.burn(placement)
  @positions.get_or_insert(placement.part.group, []).push(@pieces.size)
  @pieces.push(piece)
  @carried = proof_only(@carried + [piece])
}

fn Saved.pieces_of(self, group: GroupId) -> List<Piece> {
  claim every piece: Piece {
    result.has(piece) == (@pieces.has(piece) and piece.placement.part.group == group)
  }

  positions = @positions.get(group) else return []
  positions.map(at => @pieces[at])
}

fn Saved.needs_of(self, call: Call) -> List<Need> { call.needs.map(need => @with_own_pieces(need)) }

// The desk may not have heard of this cutter's latest pieces, and never knows what's under its
// laser.
fn Saved.with_own_pieces(self, need: Need) -> Need {
  claim every piece in @pieces {
    Placement { part, sheet, .. } = piece.placement
    if part.group == need.group and piece.quality is :good | :being_cut {
      result.counts(sheet, part.member)
    }
  }

  // A part is only left out for a piece of it on that sheet, so none is forgotten.
  claim result == need or every start in result.starts {
    every member in 0..need.shapes.size {
      start.missing.has(member) or not need.lacks(start.sheet, member) or any piece in @pieces {
        piece.placement.part == PartId { group: need.group, member }
          and piece.placement.sheet == start.sheet
          and piece.quality is :good | :being_cut
      }
    }
  }

  pieces = @pieces_of(need.group).filter(piece => piece.quality is :good | :being_cut)
  need.counting(pieces.map(piece => piece.placement))
}

// Switches a cutter on, for the first time or after a power cut.
pub fn Cutter.start(id: CutterId, speed: Speed, take saved: Saved) -> Cutter {
  claim result.saved.is_stop_of(saved) and result.saved.carried == saved.carried
  claim if saved.is_idle() {
    result.saved.pieces == saved.pieces and result.saved.link.sent == saved.link.sent
  }

  saved.hand_back()
  Cutter { id, speed, saved }
}

// The laser has stopped. The piece under it is doubtful, and all the rest go back to the desk.
pub fn Cutter.stop(edit self, repaired_at: Int?) {
  claim @saved.is_stop_of(old @saved)

  @saved.hand_back()
  @open_call = none
  @offered = []
  @queue = Deque()
  @kept_turns = Map()
  @current = none
  @free_at = repaired_at
}

fn Saved.hand_back(edit self) {
  claim @is_stop_of(old self)

  if edit @pieces.last() is some(piece) and piece.quality is :being_cut {
    piece.quality = :doubtful
    @link.send(:doubtful(piece.placement))
  }

  for job in @open_jobs { @link.send(:job_over(job)) }

  @open_jobs = []
  @rack.release_all()
}

pub fn Cutter.next_packet(edit self, now: Int) -> Packet<Report>? {
  claim if result is some(packet) { packet.is_from(@saved.link) }

  @saved.link.next_packet(now)
}

// The layout of its open offer, for whoever is watching.
pub fn Cutter.offered_layout(self) -> List<Placement>? {
  if @open_call is none { none } else { @offered.map(cut => cut.placement) }
}

pub fn Cutter.receive(edit self, packet: Packet<Instruction>, now: Int) {
  claim @saved.link.took(packet, old @saved.link)

  for instruction in @saved.link.receive(packet) { @obey(instruction, now) }
}

fn Cutter.obey(edit self, instruction: Instruction, now: Int) {
  claim match instruction {
    :call(call) => now >= call.closes_at or @has_answered(call, old self, now)
    :award(job) => @saved.accounts_for(job) and @has_queued(old self)
    :decline => @offered.is_empty() and @queue == old @queue
    :withdraw(group) =>
      @queue.items() == (old @queue).items().filter(cut => cut.placement.part.group != group)
    :recall(recall) => @has_obeyed_recall(recall, old self)
    :reclaim(works) => @has_obeyed_reclaim(works, old self)
  }

  match instruction {
    :call(call) => if now < call.closes_at { @answer(call, now) }
    :award(job) => @accept(job)
    :decline => {
      @open_call = none
      release(edit @saved.rack, replace(edit @offered, []))
    }
    :withdraw(group) => @withdraw(group)
    :recall(recall) => @obey_recall(recall)
    :reclaim(works) => @obey_reclaim(works)
  }
}

fn Cutter.answer(edit self, call: Call, now: Int) {
  claim @has_answered(call, old self, now)

  answer: Answer = if @make_offer(call, now) is some(offer) {
    :offer(offer)
  } else if @free_at is none or call.needs.size == 1 {
    :refusal([])
  } else {
    :refusal(@saved.rack.takeable(@saved.needs_of(call), @waiting_sets(call, now)))
  }

  @saved.link.send(:answer(call.job, answer))
}

fn Cutter.make_offer(edit self, call: Call, now: Int) -> Offer? {
  require @offered.is_empty()
  claim @is_true_answer(result, call, old self, now)
  claim every cut in @offered { not @saved.would_cut_again(cut.placement, call) }
  claim if result is none { identical(@saved.rack.stock, old @saved.rack.stock) }
  claim identical(@saved.link, old @saved.link) and identical(@queue, old @queue)

  free_at = max(now, try @free_at)
  layout = try @saved.rack.plan(@saved.needs_of(call), @waiting_sets(call, now))
  prove every placement in layout.placements {
    not @saved.rack.is_reserved(placement.sheet, placement.rect)
  }

  prove every placement in layout.placements { not @saved.would_cut_again(placement, call) } by {
    places_only_the_rest(placement, @saved.rack.stock)
  }

  cuts = @cuts_for(layout.placements, call)
  starts_at = free_at + @seconds_ahead_of(cuts)
  @saved.rack.reserve_all(layout.placements)
  @open_call = call
  @turn_count += cuts.size
  @offered = cuts
  prove are_distinct(@offered)
  prove are_distinct(@queue.items())
  prove every cut in @offered {
    not has_cut_at(@queue.items(), cut.placement.sheet, cut.placement.rect)
  }

  done_at = max(starts_at, call.closes_at) + @offered.sum(cut => @seconds_for(cut))
  Offer { cutter: @id, new_area: layout.new_area, done_at }
}

fn Cutter.cuts_for(self, placements: [Placement], call: Call) -> List<Cut> {
  claim result.map(cut => cut.placement) == placements
  claim every at, placement in placements { result.get(at)?.placement == placement }
  claim every cut in result {
    @is_fair_cut(cut, call) and cut.turn < @turn_count + result.size
  }

  List.filled_by(placements.size, at => {
    turn = @kept_turn(placements[at].part.group, call) else @turn_count + at
    Cut { job: call.job, placement: placements[at], turn }
  })
}

fn Cutter.seconds_ahead_of(self, cuts: [Cut]) -> Int {
  claim result == @work_ahead_of(cuts)

  last_turn = cuts.map(cut => cut.turn).max() else @turn_count
  @queue.map(cut => if cut.turn <= last_turn { @seconds_for(cut) } else { 0 }).sum()
}

// The other sets that were started here and need a home, with the most urgent first. Room is kept
// for these, as kept_room.stet explains.
fn Cutter.waiting_sets(self, call: Call, now: Int) -> List<Need> {
  var sets = call.started_sets.filter(set => {
    @saved.positions.has(set.whole.group) and (set.holder else @id) == @id
  })

  if sets.is_empty() { return [] }

  var dropped = Set.of(sets.map(set => set.whole.group))
  for cut in @queue { dropped.swap_remove(cut.placement.part.group) }
  sets.retain(set => dropped.has(set.whole.group))
  sets.sort_by_int(set => set.due)
  sets.map(set => {
    pieces = @saved.pieces_of(set.whole.group).filter(piece => piece.counts_for(set, now))
    set.whole.counting(pieces.map(piece => piece.placement))
  })
}

// The desk will wait for a doubtful piece that it hasn't heard of yet, unless the set is overdue.
fn Piece.counts_for(self, set: StartedSet, now: Int) -> Bool {
  match @quality {
    :being_cut | :good => true
    :doubtful => now < set.due and not set.lapsed.has(@placement)
    :rejected => false
  }
}

fn Cutter.seconds_for(self, cut: Cut) -> Int { cutting_seconds(cut.placement.rect, @speed) }

// If the cutter has stopped since its offer, nothing is reserved, and the job is over at once.
fn Cutter.accept(edit self, job: JobId) {
  claim @saved.accounts_for(job)
  claim @has_queued(old self)

  for at, cut in @offered {
    invariant is_permutation(@queue.items(), old @queue.items() + @offered[..at])

    insert_in_turn(edit @queue, cut)
  }

  if @open_call.take() is some(call)
      and edit @current is some(current)
      and call.needs.any(need => need.group == current.placement.part.group) {
    current.jobs.push(job)
  }

  @offered = []
  @saved.open_jobs.push(job)
  @close_if_done(job)
}

fn insert_in_turn(edit queue: Deque<Cut>, cut: Cut) {
  proved require are_in_turn(queue.items())
  claim are_in_turn(queue.items()) and is_permutation(queue.items(), old queue.items() + [cut])

  var at = queue.size
  while at > 0 and queue[at - 1].turn > cut.turn { at -= 1 }

  queue.insert(at, cut)
}

fn release(edit rack: Rack, cuts: [Cut]) {
  proved require are_distinct(cuts)
  proved require every cut in cuts { rack.is_reserved(cut.placement.sheet, cut.placement.rect) }
  claim every id: SheetId, rect: Rect {
    rack.is_reserved(id, rect)
      == ((old rack).is_reserved(id, rect) and not has_cut_at(cuts, id, rect))
  }

  claim rack.has_cuts_of(old rack)

  for cut in cuts { rack.release(cut.placement) }
}

fn Cutter.close_if_done(edit self, job: JobId) {
  // The desk is told that the job is over just when none of its cuts is left.
  claim @saved.link.sent
    == if (@current is some(current) and current.jobs.has(job))
        or any cut in @queue { cut.job == job } {
          old @saved.link.sent
        } else {
          old @saved.link.sent + [Report.job_over(job)]
        }

  if @current is some(current) and current.jobs.has(job) { return }
  if @queue.any(cut => cut.job == job) { return }
  @saved.open_jobs.retain(open => open != job)
  @saved.link.send(:job_over(job))
}

// Returns where the laser should cut now, if it's free and has work.
pub fn Cutter.start_cut(edit self, now: Int) -> Placement? {
  // The place was uncut until now, and is saved as burned before the laser is told of it.
  claim if result is some(placement) {
    (old @saved.rack).is_uncut(placement.sheet, placement.rect)
      and @saved.rack.is_burned(placement.sheet, placement.rect)
      and @saved.pieces == old @saved.pieces + [Piece { placement, quality: :being_cut }]
  }

  claim if result is none { @saved.pieces == old @saved.pieces }

  // It does the work that it won, in order, and doesn't idle.
  claim result
    == if old @current is none and old @free_at is some(at) and at <= now {
      (old @queue).first()?.placement
    } else {
      none
    }

  if @current is not none or now < try @free_at { return none }

  cut = try @queue.pop_front()
  @saved.rack.burn(cut.placement)
  @saved.positions.get_or_insert(cut.placement.part.group, []).push(@saved.pieces.size)
  @saved.pieces.push(Piece { placement: cut.placement, quality: :being_cut })
  @current = CurrentCut { placement: cut.placement, jobs: [cut.job] }
  @free_at = now + @seconds_for(cut)
  cut.placement
}

pub fn Cutter.finish_cut(edit self) {
  claim @saved.pieces == with_cut_ended(old @saved.pieces, :good)

  cut = @current.take() else panic("only a cut that was started can finish")
  @saved.pieces[@saved.pieces.size - 1].quality = :good
  @saved.link.send(:good(cut.placement))
  if cut.recall is some(recall) { @saved.link.send(:recalled(recall)) }
  for job in cut.jobs { @close_if_done(job) }
}

// The inspector gives a verdict on each doubtful piece.
pub fn Cutter.inspect(edit self, is_sound: fn(Placement) -> Bool) {
  claim @saved.pieces.size == old @saved.pieces.size
  claim every at, piece in old @saved.pieces { @saved.pieces[at].is_verdict_on(piece) }

  for at, edit piece in @saved.pieces {
    if piece.quality is not :doubtful { continue }
    if is_sound(piece.placement) {
      piece.quality = :good
      @saved.link.send(:good(piece.placement))
    } else {
      piece.quality = :rejected
      @saved.link.send(:rejected(piece.placement))
    }
  }
}

// The piece under the laser, if there was one, is now doubtful, and the others are as they were.
// The desk is told of that piece, and then that each job is over. No cut is forgotten.
pub spec fn Saved.is_stop_of(self, before: Saved) -> Bool {
  doubts = if before.under_laser() is some(placement) { [Report.doubtful(placement)] } else { [] }
  @pieces == with_cut_ended(before.pieces, :doubtful)
    and @link.sent == before.link.sent + doubts + before.open_jobs.map(job => Report.job_over(job))
    and @link.has_only_sent(before.link)
    and @open_jobs.is_empty()
    and @rack.has_cuts_of(before.rack)
    and every _, stock in @rack.stock { stock.sheet.reserved.is_empty() }
}

// The same pieces, except that one which was being cut now has this quality.
pub spec fn with_cut_ended(pieces: [Piece], quality: Quality) -> [Piece] {
  pieces.map(piece => if piece.quality is :being_cut { Piece { ..piece, quality } } else { piece })
}

spec fn Cutter.has_answered(self, call: Call, before: Cutter, now: Int) -> Bool {
  @saved.link.sent.size == before.saved.link.sent.size + 1
    and @saved.link.sent.last() is some(:answer(job, answer))
    and job == call.job
    and @queue == before.queue
    and match answer {
      :offer(offer) => @is_true_answer(offer, call, before, now)
      :refusal(takeable) => @is_true_answer(none, call, before, now) and every need in call.needs {
        takeable.has(need.group) or not before.must_take(need, call, now)
      }
    }
}

// An offer is for a right layout of the whole call, which is now reserved. It states that layout's
// new material, and leaves time for the current cut or repair, the queue up to its last turn and
// its own cuts. Only work that has kept its turn goes ahead of any of the queue.
spec fn Cutter.is_true_answer(self, answer: Offer?, call: Call, before: Cutter, now: Int) -> Bool {
  offer = answer else return @offered.is_empty() and not before.must_offer(call, now)
  free_at = before.free_at else return false
  layout = Layout { placements: @offered.map(cut => cut.placement), new_area: offer.new_area }
  starts_at = max(call.closes_at, max(now, free_at) + before.work_ahead_of(@offered))
  offer.cutter == @id
    and layout.is_right_for(before.saved.needs_of(call), before.saved.rack.stock)
    and offer.done_at == starts_at + work_seconds(@offered, @speed)
    and every cut in @offered { before.is_fair_cut(cut, call) }
}

// The time for what's queued ahead of any of these cuts, or for the whole queue if there are none.
spec fn Cutter.work_ahead_of(self, cuts: [Cut]) -> Int {
  @queue.items().sum(queued => {
    is_ahead = cuts.is_empty() or any cut in cuts { queued.turn <= cut.turn }
    if is_ahead { cutting_seconds(queued.placement.rect, @speed) } else { 0 }
  })
}

// It's for this call. It has the turn that its group has kept, or else one behind the whole queue.
spec fn Cutter.is_fair_cut(self, cut: Cut, call: Call) -> Bool {
  turn = @kept_turn(cut.placement.part.group, call)
  cut.job == call.job and if turn is none { cut.turn >= @turn_count } else { cut.turn == turn }
}

// The queue has gained just the cuts that were offered.
spec fn Cutter.has_queued(self, before: Cutter) -> Bool {
  is_permutation(@queue.items(), before.queue.items() + before.offered)
}

spec fn are_in_turn(cuts: [Cut]) -> Bool {
  every j, cut in cuts {
    every i in 0..j { cuts[i].turn <= cut.turn }
  }
}

// This cutter has cut the part well or is cutting it, and it isn't of a set that's going to another
// sheet.
spec fn Saved.would_cut_again(self, placement: Placement, call: Call) -> Bool {
  is_of_set = any need in call.needs { need.group == placement.part.group and need.shapes.size > 1 }
  any piece in @pieces {
    piece.placement.part == placement.part
      and piece.quality is :good | :being_cut
      and not (is_of_set and piece.placement.sheet != placement.sheet)
  }
}

spec fn Cutter.must_offer(self, call: Call, now: Int) -> Bool {
  call.needs is [need] and @must_take(need, call, now)
}

// The cutter works or will be mended, and this is a small group that a sheet fits.
spec fn Cutter.must_take(self, need: Need, call: Call, now: Int) -> Bool {
  others = @saved.needs_of(call) + @waiting_sets(call, now)
  @free_at is not none and @saved.rack.has_plain_room_for(@saved.with_own_pieces(need), others)
}

spec fn work_seconds(cuts: [Cut], speed: Speed) -> Int {
  cuts.sum(cut => cutting_seconds(cut.placement.rect, speed))
}

pub spec fn Saved.is_idle(self) -> Bool { @under_laser() is none and @open_jobs.is_empty() }

spec fn Saved.under_laser(self) -> Placement? {
  if @pieces.last() is some(piece) and piece.quality is :being_cut { piece.placement } else { none }
}

spec fn Saved.accounts_for(self, job: JobId) -> Bool {
  @open_jobs.has(job) or @link.sent.has(:job_over(job))
}

spec fn Piece.is_told_by(self, reports: [Report]) -> Bool {
  match @quality {
    :being_cut => true
    :good => reports.has(:good(@placement))
    :doubtful => reports.has(:doubtful(@placement))
    :rejected => reports.has(:rejected(@placement))
  }
}

pub spec fn Piece.is_verdict_on(self, before: Piece) -> Bool {
  @placement == before.placement
    and if before.quality is :doubtful {
      @quality is :good | :rejected
    } else {
      @quality == before.quality
    }
}

spec fn holds_room_for(rack: Rack, cuts: [Cut]) -> Bool {
  are_distinct(cuts)
    and every id: SheetId, rect: Rect { rack.is_reserved(id, rect) == has_cut_at(cuts, id, rect) }
}

spec fn are_distinct(cuts: [Cut]) -> Bool {
  cuts.all_distinct(cut => (cut.placement.sheet, cut.placement.rect))
}

spec fn has_cut_at(cuts: [Cut], id: SheetId, rect: Rect) -> Bool {
  any cut in cuts { cut.placement.is_at(id, rect) }
}
