// The rules that the order desk follows. It calls for offers, one lot at a time, and keeps the
// credits.
import ./account { Account }
import ./ids { CutterId, GroupId, JobId }
import ./link { Link, Packet }
import ./messages { Call, Instruction, LateWork, OpenSet, Recall, Report }
import ./offers { Offer, best_offer }
import ./rack { Need, Placement, in_placing_order }
import ./space { Shape }

// The first two are on top of the network's longest round trip. A call has to be the shorter, or it
// could be won by a cutter that the desk has already given up on.
const offer_seconds = 30     // How long a call stays open.
const silence_seconds = 300  // How long a cutter can go unheard before its parts are passed on.
const retry_seconds = 300    // How long to leave a group that nobody had room for.

// After this long of hearing nobody, the desk may have been the one that was cut off.
const outage_seconds = 60

// With no news, how often the desk looks for groups whose time has come.
const look_seconds = 10

// An overdue lot that can be done this soon isn't split. More calls would gain it little, and a
// desk that had fallen behind would never catch up.
const soon_seconds = 600

// A matched set or a loose part, as it was ordered. A GroupId is a position in the list of these.
pub data Group { order: Int, material: Text, shapes: List<Shape>, arrives_at: Int, due: Int }

// What survives a power cut. It's written before a packet leaves.
pub type Saved {
  pub readonly groups: List<Group>,
  pub readonly accounts: List<Account>,
  pub readonly credited_at: Map<GroupId, Int> = Map(),
  pub readonly holders: Map<GroupId, Holder> = Map(),
  pub readonly links: List<Link<Instruction, Report>>,
  job_count: Int = 0,
  last_jobs: Map<GroupId, JobId> = Map(),  // The latest to have won each group.
  awaited: List<Placement> = [],           // The doubtful pieces that a job may be counting on.
  begun: Set<GroupId> = Set(),             // The sets that a cutter may have pieces of.

  // For each cutter, the groups that were set aside or awarded late by a call that it didn't
  // answer.
  missed: List<Set<GroupId>>,
  pub readonly carried: ProofOnly<List<Placement>> = proof_only([]),  // Good from the start.
}
  // Each group has one account, of its size, which gets only that group's pieces.
  claim @accounts.size == @groups.size
  claim every at, account in @accounts {
    account.size == @groups[at].shapes.size
      and (every piece in account.good { piece.part.group == GroupId(at) })
      and every doubt in account.doubts { doubt.piece.part.group == GroupId(at) }
  }

  // A piece only counts as good if a cutter has said so, or it was good when the shift started.
  claim every account in @accounts {
    every piece in account.good { was_told(@links, :good(piece)) or @carried.has(piece) }
  }

  // A group is listed as done just when it has its credit.
  claim every at, account in @accounts { @credited_at.has(GroupId(at)) == account.is_credited() }

pub data Holder { cutter: CutterId, job: JobId }

pub type Desk {
  pub readonly saved: Saved,
  round_trip: Int,
  heard_at: Map<CutterId, Int>,  // Has only the cutters that the desk is in touch with.
  quiet: Set<CutterId> = Set(),  // These missed a call, and haven't been heard since.
  last_heard_at: Int,  // From any cutter.
  is_back: Bool = false,  // It has heard someone after a long silence, and opened no call since.
  has_news: Bool = true,  // Whether anything was reported since it last found nothing to call for.
  auction: Auction? = none,
  halves: List<Lot> = [],  // What's left of a lot that was split, with the next at the end.
  pub readonly refused_at: Map<GroupId, Int> = Map(),

  // For the report. These were set aside, and no call has found them room, even if one is under
  // way.
  pub readonly without_room: Set<GroupId> = Set(),

  // The groups that each cutter's return has brought back, since the desk last had no work.
  brought_back: Set<(CutterId, GroupId)> = Set(),
}
  claim every method { @saved.groups == old @saved.groups }

  // A lot never mixes orders, since its offers are judged by its first group's deadline.
  claim every lot in @halves { is_one_order(lot, @saved.groups) }
  claim if @auction is some(auction) { is_one_order(auction.lot, @saved.groups) }

  // Only a cutter's report changes an account, and none moves a credit.
  claim every method except [receive, take_report] { @saved.accounts == old @saved.accounts }
  claim every method {
    every at, account in old @saved.accounts {
      not account.is_credited() or @saved.accounts.get(at)?.credited == account.credited
    }
  }

  claim every method except [tick, open, drop_spoiled_call, receive, take_report] {
    identical(@auction, old @auction)
  }

  // Only the close of a call stops the desk from waiting for a cutter, sets a group aside or sends
  // an award.
  claim every method except [tick, close] {
    every cutter in @quiet { (old @quiet).has(cutter) }
  }
  claim every method except [tick, close, pick_winner, set_aside_or_halve] {
    every id, at in @refused_at { (old @refused_at).get(id) == at }
  }
  claim every method except [tick, close, send] { @saved.has_awards_of(old @saved) }

  // Once it's back from a silence, it stays so until it opens a call.
  claim every method except [tick, open, receive] { @is_back == old @is_back }
  claim every method except [receive] { @last_heard_at == old @last_heard_at }

  claim every method except [receive] { @saved.has_only_sent(old @saved) }

// Groups of one order, which go to one cutter together.
type Lot = List<GroupId>

data Auction {
  job: JobId,
  lot: Lot,
  closes_at: Int,
  called: List<CutterId>,
  is_repeat: Bool,  // It took the place of a call that was dropped.
  answered: Set<CutterId> = Set(),
  offers: List<Offer> = [],
  takeable: Set<GroupId> = Set(),  // A cutter that made no offer could take each of these alone.
}

// What the desk tells whoever is watching.
pub type Decision = award(Award) | gave_up(CutterId, groups: List<GroupId>)
pub data Award { job: JobId, lot: List<GroupId>, winner: Offer, offers: List<Offer> }

pub fn Saved.new(take groups: List<Group>, cutter_count: Size) -> Saved {
  claim result.groups == groups and every account in result.accounts { account.good.is_empty() }
  claim result.carried.is_empty()
  claim result.links.size == cutter_count and every link in result.links { link.is_new() }

  accounts = groups.map(group => Account(group.shapes.size))
  links = List.filled_by(cutter_count, _ => Link<Instruction, Report>.new())
  Saved { groups, accounts, links, missed: List.filled(cutter_count, Set<GroupId>()) }
}

// Counts a piece from an earlier shift, as if word of it had come at the very start of this one.
pub fn Saved.carry_in(edit self, piece: Placement, is_good: Bool) {
  claim identical(@links, old @links) and @groups == old @groups
  claim @carried == if is_good { old @carried + [piece] } else { old @carried }
  claim if is_good { @has_good(piece) }
  claim every at, account in @accounts {
    was = (old @accounts)[at].good
    account.good == if is_good and piece.part.group == GroupId(at) { was + [piece] } else { was }
  }

  @note_begun(piece.part.group)
  if is_good {
    @carried = proof_only(@carried + [piece])
    _ = @add_good(piece, 0)
  } else {
    @add_doubtful(piece, 0)
  }
}

fn Saved.note_begun(edit self, id: GroupId) {
  if @groups[Int(id)].shapes.size > 1 { @begun.add(id) }
}

// Returns whether this piece has earned its group's credit.
fn Saved.add_good(edit self, piece: Placement, now: Int) -> Bool {
  proved require was_told(@links, :good(piece)) or @carried.has(piece)

  id = piece.part.group
  @accounts[Int(id)].add_good(piece)
  if not @accounts[Int(id)].is_credited() or @credited_at.has(id) { return false }
  @credited_at[id] = now
  true
}

fn Saved.add_doubtful(edit self, piece: Placement, now: Int) {
  at = Int(piece.part.group)
  @accounts[at].add_doubtful(piece, wait_until: now + (@groups[at].due - now) / 2)
  @awaited.push(piece)
}

// Switches the desk on, for the first time or after a power cut.
pub fn Desk.start(take saved: Saved, round_trip: Int, now: Int) -> Desk {
  claim result.saved.groups == saved.groups and result.saved.accounts == saved.accounts
  claim identical(result.saved.holders, saved.holders) and result.saved.has_awards_of(saved)
  claim result.saved.has_only_sent(saved) and result.saved.carried == saved.carried

  var heard_at = Map<CutterId, Int>()
  for cutter, edit link in saved.links {
    link.send(:decline)  // A call may have been open, and its offers are forgotten.
    heard_at[CutterId(cutter)] = now
  }

  Desk { saved, round_trip, heard_at, last_heard_at: now }
}

// The call that's open, for whoever is watching.
pub fn Desk.open_job(self) -> JobId? { @auction?.job }

pub fn Desk.next_packet(edit self, cutter: CutterId, now: Int) -> Packet<Instruction>? {
  claim if result is some(packet) { packet.is_from(@saved.links[Int(cutter)]) }

  @saved.links[Int(cutter)].next_packet(now)
}

fn Desk.send(edit self, cutter: CutterId, take instruction: Instruction) {
  claim every to: CutterId, job: JobId {
    @saved.has_awarded(to, job)
      == ((old @saved).has_awarded(to, job) or (to == cutter and instruction == :award(job)))
  }

  @saved.links[Int(cutter)].send(instruction)
}

pub fn Desk.receive(edit self, cutter: CutterId, packet: Packet<Report>, now: Int) {
  claim (old @saved.links).get(Int(cutter)) is some(link)
    and @has_heard(packet.news_for(link), old self)
  claim @saved.has_taken(packet, cutter, old @saved)
  claim @heard_at.get(cutter) == now and not @quiet.has(cutter)
  claim (old @saved.links).get(Int(cutter)) is some(link) and @has_ended_jobs(packet.news_for(link))
  claim @last_heard_at == now and @is_back == (old @is_back or now - old @last_heard_at >= 60)

  if now - @last_heard_at >= outage_seconds { @is_back = true }
  @last_heard_at = now
  @heard_at[cutter] = now
  _ = @quiet.swap_remove(cutter)
  reports = @saved.links[Int(cutter)].receive(packet)
  for at, report in reports {
    invariant @has_heard(reports[..at], old self)
    invariant @has_ended_jobs(reports[..at])
    invariant @saved.has_taken(packet, cutter, old @saved)

    @take_report(cutter, report, now)
  }

  @offer_again(cutter)
}

// The cutter has been heard, so what was set aside or awarded late without it gets another call.
fn Desk.offer_again(edit self, cutter: CutterId) {
  // Late work keeps its holder until that has given it back, so nobody else can cut it meanwhile.
  claim identical(@saved.holders, old @saved.holders)

  var late = Map<CutterId, List<LateWork>>()
  for id in @saved.missed[Int(cutter)].keys() {
    if not @can_bring_back(cutter, id) { continue }
    @saved.missed[Int(cutter)].swap_remove(id)
    @brought_back.add((cutter, id))
    if @refused_at.swap_remove(id) is not none { @has_news = true }
    if @saved.holders.get(id) is some(holder) {
      work = LateWork { job: holder.job, group: id, size: @account(id).size }
      late.get_or_insert(holder.cutter, []).push(work)
    }
  }

  for holder, works in late { @send(holder, :reclaim(Frozen.of(works))) }
}

// On a lossy network some cutter misses nearly every call. So that the same work can't go round for
// ever, it has to wait for other work the second time, and a holder gets the chance to begin it.
fn Desk.can_bring_back(self, cutter: CutterId, id: GroupId) -> Bool {
  if @brought_back.has((cutter, id)) { return false }
  holder = @saved.holders.get(id) else return true
  not @saved.links[Int(holder.cutter)].unconfirmed.has(:award(holder.job))
}

fn Desk.take_report(edit self, cutter: CutterId, report: Report, now: Int) {
  proved require was_told(@saved.links, report)
  claim @has_heard([report], old self)

  // A doubtful piece isn't waited for past its deadline, nor at all once it has been rejected.
  claim every at, account in @saved.accounts {
    every doubt in account.doubts {
      report != :rejected(doubt.piece)
        and ((old @saved.accounts)[at].doubts.has(doubt)
          or (report == :doubtful(doubt.piece)
            and doubt.wait_until <= max(now, @saved.groups[at].due)))
    }
  }

  // A cutter only counts as having answered the open call once it has.
  claim if @auction is some(auction) and old @auction is some(was) {
    every other in auction.answered {
      was.answered.has(other)
        or (other == cutter and report is :answer(job, _) and job == auction.job)
    }
  }

  claim every id, holder in @saved.holders { (old @saved.holders).get(id) == holder }

  // Late work that's given back has no holder either, and all other work keeps its own.
  claim if report is :gave_back(works) {
    every id, holder in old @saved.holders {
      @saved.holders.has(id) == not has_work(works, id, holder.job)
    }
  }

  // What's left of a job that's over has no holder, so that it's called for again.
  claim if report is :job_over(job) {
    every id: GroupId {
      was = (old @saved.holders).get(id)
      @saved.holders.get(id) == if was?.job == job { none } else { was }
    }
  }

  @has_news = true
  match report {
    :answer(job, answer) => if edit @auction is some(auction) and auction.job == job {
      auction.answered.add(cutter)
      match answer {
        :offer(offer) => auction.offers.push(offer)
        :refusal(takeable) => auction.takeable.extend(takeable)
      }
    }
    // A piece counts even if the desk had given up on its cutter.
    :good(piece) => if @saved.add_good(piece, now) {
      @withdraw(piece.part.group)  // A second copy may be waiting to be cut.
    }
    :doubtful(piece) => @saved.add_doubtful(piece, now)
    :rejected(piece) => @saved.accounts[Int(piece.part.group)].reject(piece)
    :returned(recall) => @release(recall.group, recall.job)
    :gave_back(works) => for at, work in works {
      invariant every id, holder in old @saved.holders {
        @saved.holders.has(id) == not has_work(works[..at], id, holder.job)
      }

      @release(work.group, work.job)
    }
    :job_over(job) => @saved.holders.retain((_, holder) => holder.job != job)
  }
}

fn Desk.group(self, id: GroupId) -> read Group { @saved.groups[Int(id)] }
fn Desk.account(self, id: GroupId) -> read Account { @saved.accounts[Int(id)] }

fn Desk.release(edit self, id: GroupId, job: JobId) {
  if @saved.holders.get(id)?.job == job { _ = @saved.holders.swap_remove(id) }
}

fn Desk.withdraw(edit self, id: GroupId) {
  holder = @saved.holders.swap_remove(id) else return
  @send(holder.cutter, :withdraw(id))
}

// Called every second.
pub fn Desk.tick(edit self, now: Int) -> List<Decision> {
  // A job goes to nobody but the cutter with the best of its call's offers.
  claim every cutter: CutterId, job: JobId {
    if @saved.has_awarded(cutter, job) and not (old @saved).has_awarded(cutter, job) {
      old @auction is some(auction) and auction.job == job and @best_of(auction)?.cutter == cutter
    }
  }

  // After a silence, a call that was open has no winner, unless all have answered or it's a repeat.
  claim if old @auction is some(auction) and (old self).is_spoiled(auction) {
    @saved.has_awards_of(old @saved)
  }

  // The next call goes to every cutter, and none is excused from it.
  claim if old @is_back
      and not (@is_back and (@auction is none or identical(@auction, old @auction))) {
    @auction is some(auction)
      and auction.closes_at == now + 30 + @round_trip
      and @quiet.is_empty()
      and every at in 0..@saved.links.size { auction.called.has(CutterId(at)) }
  }

  // Only the call that takes a dropped one's place is a repeat.
  claim if @auction is some(auction) and auction.is_repeat {
    old @auction is some(was) and (identical(auction, was) or (old self).is_spoiled(was))
  }

  // Any other call's job goes to the best offer when it closes, if that's on time or the lot can't
  // be shared out.
  claim if old @auction is some(auction)
      and @must_award(auction)
      and not (old self).is_spoiled(auction) {
    (now < auction.closes_at and identical(@auction, old @auction))
      or (@best_of(auction) is some(best)
        and (not auction.called.has(best.cutter) or @saved.has_awarded(best.cutter, auction.job)))
  }

  // Until then it stays open for any cutter that hasn't answered, unless that missed a call.
  claim if old @auction is some(auction)
      and now < auction.closes_at
      and not (old self).is_spoiled(auction) {
    every cutter in auction.called {
      auction.answered.has(cutter) or (old @quiet).has(cutter) or identical(@auction, old @auction)
    }
  }

  // A group is only set aside by a call in which no cutter that answered could take it.
  claim every id, at in @refused_at {
    (old @refused_at).get(id) == at or (old @auction is some(auction) and auction.finds_no_room(id))
  }

  // A silent cutter holds nothing, unless it has just won.
  claim every _, holder in @saved.holders {
    if (old @heard_at).get(holder.cutter) is some(at) and now - at > 300 + old @round_trip {
      holder.job == (old @auction)?.job
    }
  }

  // When it looks for work and calls for none, every group without a home was just set aside.
  claim if @auction is none and not @heard_at.is_empty() and now % 10 == 0 {
    @has_nothing_to_call(now)
  }

  // No new call keeps more urgent work waiting.
  claim if @auction is some(auction) and not identical(@auction, old @auction) {
    @is_most_urgent(auction.lot, now)
  }

  var decisions = @give_up_on_silent_cutters(now)
  is_repeat = @drop_spoiled_call()
  if @auction is some(open) and now < open.closes_at and @expects_answers(open) { return decisions }

  if @auction.take() is some(auction) and @close(auction, now) is some(award) {
    decisions.push(:award(award))
  }

  @recall_short_sets(now)
  if not @heard_at.is_empty() and (@has_news or now % look_seconds == 0) {
    next = @next_lot(now)
    @has_news = next is not none
    if next is some(lot) { @open(lot, is_repeat, now) } else { @brought_back.clear() }
  }

  decisions
}

// A call that was open in a silence may have reached only some of the cutters. Returns whether it
// was dropped. Its repeat never is, or on a slow and lossy network no call might ever end.
fn Desk.drop_spoiled_call(edit self) -> Bool {
  claim result == (old @auction is some(auction) and (old self).is_spoiled(auction))
  claim if result { @auction is none } else { identical(self, old self) }

  auction = @auction else return false
  if not @is_back or auction.is_repeat or @cutters().all(id => auction.answered.has(id)) {
    return false
  }

  for cutter in auction.called { @send(cutter, :decline) }
  @halves.push(auction.lot)
  @auction = none
  true
}

fn Desk.cutters(self) -> List<CutterId> { List.filled_by(@saved.links.size, at => CutterId(at)) }

// A cutter that has just stopped holds up one call, and not each one until the desk gives up on it.
fn Desk.expects_answers(self, auction: Auction) -> Bool {
  auction.answered.is_empty()
    or auction.called.any(cutter => not auction.answered.has(cutter) and not @quiet.has(cutter))
}

// A silent cutter may still be cutting. Its parts may then be made twice, but are credited once.
fn Desk.give_up_on_silent_cutters(edit self, now: Int) -> List<Decision> {
  claim every cutter, at in old @heard_at {
    @heard_at.has(cutter) == (now - at <= 300 + @round_trip)
  }

  // Their groups are taken back, and nobody else's.
  claim every id, _ in @saved.holders { (old @saved.holders).has(id) }
  claim every id, holder in old @saved.holders {
    is_silent = (old @heard_at).get(holder.cutter) is some(at) and now - at > 300 + @round_trip
    @saved.holders.get(id) == if is_silent { none } else { holder }
  }

  limit = silence_seconds + @round_trip
  silent = @heard_at.filter_map((id, at) => if now - at > limit { id } else { none })
  var decisions = List<Decision>()
  for done, cutter in silent {
    // This step keeps the proof quick.
    invariant every id: CutterId {
      @heard_at.has(id) == ((old @heard_at).has(id) and not silent[..done].has(id))
    }

    invariant every id, holder in old @saved.holders {
      @saved.holders.get(id) == if silent[..done].has(holder.cutter) { none } else { holder }
    }

    _ = @heard_at.swap_remove(cutter)
    decisions.push(:gave_up(cutter, @take_back_from(cutter)))
  }

  decisions
}

fn Desk.take_back_from(edit self, cutter: CutterId) -> List<GroupId> {
  claim every id: GroupId {
    was = (old @saved.holders).get(id)
    @saved.holders.get(id) == if was?.cutter == cutter { none } else { was }
  }

  groups =
    @saved.holders.filter_map((id, holder) => if holder.cutter == cutter { id } else { none })
  for done, id in groups {
    invariant every other: GroupId {
      @saved.holders.get(other)
        == if groups[..done].has(other) { none } else { (old @saved.holders).get(other) }
    }

    @withdraw(id)
  }

  groups
}

// A job for the rest of a set can't complete it once a doubtful piece has failed, or its wait has
// run out. This is done between calls, so that every job that counts on the piece has its holder.
fn Desk.recall_short_sets(edit self, now: Int) {
  for piece in replace(edit @saved.awaited, []) {
    group = piece.part.group
    if @account(group).awaits(piece, now) {
      @saved.awaited.push(piece)
    } else if not @account(group).good.has(piece) and @saved.holders.get(group) is some(holder) {
      @send(holder.cutter, :recall(Recall { job: holder.job, group, sheet: piece.sheet }))
    }
  }
}

fn Desk.needs_home(self, id: GroupId, now: Int) -> Bool {
  @group(id).arrives_at <= now and not @saved.holders.has(id) and @account(id).needs_cutting(now)
}

// The most urgent order goes first, even ahead of the rest of a split lot. Groups that nobody had
// room for go last, an order at a time and in turn, so that they hold nothing else up.
fn Desk.next_lot(edit self, now: Int) -> Lot? {
  claim if result is some(lot) {
    not lot.is_empty() and every id in lot { @is_homeless(id, now) }
  }

  claim if result is some(lot) {
    is_one_order(lot, @saved.groups) and @is_most_urgent(lot, now)
  }

  claim if result is none { @has_nothing_to_call(now) }

  half = @next_half(now)
  half_due = half.map(lot => @group(lot[0]).due)
  homeless = List.filled_by(@saved.groups.size, at => GroupId(at)).filter(id => {
    not (half_due is some(due) and due <= @group(id).due) and @needs_home(id, now)
  })

  fresh = homeless.filter(id => not @refused_at.has(id))
  if fresh.min_by(id => @group(id).due) is some(urgent) {
    if half is some(lot) { @halves.push(lot) }
    return fresh.filter(id => @group(id).order == @group(urgent).order)
  }

  if half is not none { return half }
  oldest = try homeless.min_by(id => @refused_at[id])
  if now < @refused_at[oldest] + retry_seconds { return none }
  homeless.filter(id => @group(id).order == @group(oldest).order)
}

fn Desk.next_half(edit self, now: Int) -> Lot? {
  claim if result is some(lot) { is_one_order(lot, @saved.groups) }
  claim if result is some(lot) {
    not lot.is_empty() and every id in lot { @is_homeless(id, now) and not @refused_at.has(id) }
  }

  while @halves.pop() is some(half) {
    lot = half.filter(id => @needs_home(id, now) and not @refused_at.has(id))
    if not lot.is_empty() { return lot }
  }

  none
}

fn Desk.open(edit self, take lot: Lot, is_repeat: Bool, now: Int) {
  proved require is_one_order(lot, @saved.groups)
  claim @auction is some(auction)
    and auction.lot == lot
    and auction.offers.is_empty()
    and auction.answered.is_empty()
    and auction.closes_at == now + 30 + @round_trip
    and auction.called == if old @is_back { @cutters() } else { @heard_at.keys() }
    and auction.is_repeat == is_repeat
  claim not @is_back and if old @is_back { @quiet.is_empty() }

  // Every cutter that's called is asked for just what was ordered.
  claim every cutter in @auction?.called else [] {
    @saved.links.get(Int(cutter))?.sent.last() is some(:call(call))
      and call.job == @auction?.job
      and call.closes_at == @auction?.closes_at
      and call.needs.size == lot.size
      and every at, need in call.needs { need.group == lot[at] and @is_as_ordered(need, now) }
  }

  job = JobId(@saved.job_count)
  @saved.job_count += 1
  closes_at = now + offer_seconds + @round_trip
  needs = @needs_of(lot, now)

  // After a silence, every cutter is called and waited for, even one that seems to be gone.
  called = if @is_back { @cutters() } else { @heard_at.keys() }
  if replace(edit @is_back, false) { @quiet.clear() }

  @saved.begun.retain(id => not @saved.credited_at.has(id))
  call = Instruction.call(Call {
    job,
    needs: Frozen.of(needs),
    closes_at,
    open_sets: Frozen.of(@open_sets_beside(lot, now)),
    last_jobs: Frozen.of(Map.of_pairs(lot.filter_map(id => (id, try @saved.last_jobs.get(id))))),
  })

  for cutter in called { @send(cutter, call) }

  @auction = Auction { job, lot, closes_at, called, is_repeat }
}

fn Desk.needs_of(self, lot: Lot, now: Int) -> List<Need> {
  lot.map(id => {
    Group { material, shapes, .. } = @group(id)
    Need { group: id, material, shapes, starts: @account(id).starts(now) }
  })
}

fn Desk.open_sets_beside(self, lot: Lot, now: Int) -> List<OpenSet> {
  called = Set.of(lot)
  @saved.begun.filter_map(id => {
    holder = @saved.holders.get(id)?.cutter
    if holder is none and (called.has(id) or not @needs_home(id, now)) { return none }

    Group { material, shapes, due, .. } = @group(id)
    lapsed = @account(id).doubts.filter(doubt => doubt.wait_until <= now).map(doubt => doubt.piece)
    OpenSet { whole: Need { group: id, material, shapes }, due, holder, lapsed }
  })
}

fn Desk.close(edit self, auction: Auction, now: Int) -> Award? {
  proved require is_one_order(auction.lot, @saved.groups)
  claim if result is some(award) { award.winner == @best_of(auction) }
  claim if @must_award(auction) { result is not none }

  claim every cutter in @quiet {
    (old @quiet).has(cutter) or (auction.called.has(cutter) and not auction.answered.has(cutter))
  }

  claim every id, at in @refused_at { (old @refused_at).get(id) == at or auction.finds_no_room(id) }

  // A cutter's return will bring back just what was left late or aside without its answer.
  claim if not auction.answered.is_empty() { @has_noted_absentees(auction, result?.winner) }

  // Only the winner becomes a holder, and only of this lot.
  claim every id, holder in @saved.holders {
    (old @saved.holders).get(id) == holder
      or (auction.lot.has(id)
        and holder.job == auction.job
        and holder.cutter == result?.winner.cutter)
  }

  claim every cutter: CutterId, job: JobId {
    @saved.has_awarded(cutter, job)
      == ((old @saved).has_awarded(cutter, job)
        or (job == auction.job and result?.winner.cutter == cutter and auction.called.has(cutter)))
  }

  winner = @pick_winner(auction, now)
  for at, cutter in auction.called {
    invariant every to: CutterId, job: JobId {
      @saved.has_awarded(to, job)
        == ((old @saved).has_awarded(to, job)
          or (job == auction.job and winner?.cutter == to and auction.called[..at].has(to)))
    }

    if not auction.answered.has(cutter) { @quiet.add(cutter) }
    @send(cutter, if winner?.cutter == cutter { :award(auction.job) } else { :decline })
  }

  if not auction.answered.is_empty() { @note_absentees(auction, winner) }

  offer = try winner
  for id in auction.lot {
    _ = @refused_at.swap_remove(id)
    @without_room.swap_remove(id)
    @saved.holders[id] = Holder { cutter: offer.cutter, job: auction.job }
    @saved.last_jobs[id] = auction.job
    @saved.note_begun(id)

    // A late report or a verdict may have settled it while the call was open.
    if @account(id).is_credited() { @withdraw(id) }
  }

  Award { job: auction.job, lot: auction.lot, winner: offer, offers: auction.offers }
}

fn Desk.note_absentees(edit self, auction: Auction, winner: Offer?) {
  claim @has_noted_absentees(auction, winner)

  unsettled = auction.lot.filter(id => {
    if winner is some(offer) { offer.done_at > @group(id).due } else { @refused_at.has(id) }
  })

  for at, edit missed in @saved.missed {
    for done, id in auction.lot {
      invariant every other in auction.lot[..done] { not missed.has(other) }

      missed.swap_remove(id)
    }

    if not auction.answered.has(CutterId(at)) { missed.extend(unsettled) }
  }
}

// If there's no winner, this arranges how the lot is tried again.
fn Desk.pick_winner(edit self, auction: Auction, now: Int) -> Offer? {
  proved require is_one_order(auction.lot, @saved.groups)
  claim result is none or result == @best_of(auction)
  claim if @must_award(auction) { result is not none }
  claim every id, at in @refused_at { (old @refused_at).get(id) == at or auction.finds_no_room(id) }

  lot = auction.lot
  due = @group(lot[0]).due
  best = best_offer(auction.offers, due)
  if best is some(offer) {
    // Splitting one cutter's work would gain no time, and could lose its layout.
    is_only_taker = auction.offers.size == 1 and auction.takeable.is_empty()
    is_overdue_but_soon = due <= now and offer.done_at <= now + soon_seconds
    if offer.done_at <= due or lot.size == 1 or is_only_taker or is_overdue_but_soon {
      return offer
    }
  }

  if auction.answered.is_empty() { @halves.push(lot) } else { @set_aside_or_halve(auction, now) }
  none
}

fn Desk.set_aside_or_halve(edit self, auction: Auction, now: Int) {
  proved require is_one_order(auction.lot, @saved.groups) and not auction.answered.is_empty()
  claim every id in auction.lot {
    @refused_at.get(id) == if auction.finds_no_room(id) { now } else { none }
  }

  claim every id, at in @refused_at { auction.lot.has(id) or (old @refused_at).get(id) == at }

  var rest = Lot()
  for id in auction.lot {
    if auction.offers.is_empty() and not auction.takeable.has(id) {
      @refused_at[id] = now
      @without_room.add(id)
    } else {
      _ = @refused_at.swap_remove(id)
      @without_room.swap_remove(id)
      rest.push(id)
    }
  }

  if rest.size < auction.lot.size { return @halves.push(rest) }
  in_order = in_placing_order(@needs_of(rest, now)).map(need => need.group)
  @halves.push(copy in_order[in_order.size / 2..])
  @halves.push(copy in_order[..in_order.size / 2])
}

// Whether this is the earlier desk after these reports. Each account has gained the good pieces of
// its group and no others, and an open call has gained the offers and the takeable groups for it
// and no others.
spec fn Desk.has_heard(self, reports: [Report], earlier: Desk) -> Bool {
  @saved.accounts.size == earlier.saved.accounts.size
    and (every at, account in @saved.accounts {
      account.good == earlier.saved.accounts[at].good + good_pieces(reports, GroupId(at))
    })
    and if earlier.auction is some(was) {
      @auction is some(auction)
        and auction.job == was.job
        and auction.lot == was.lot
        and auction.closes_at == was.closes_at
        and auction.called == was.called
        and auction.is_repeat == was.is_repeat
        and auction.offers == was.offers + offers_for(reports, was.job)
        and every id: GroupId {
          auction.takeable.has(id)
            == (was.takeable.has(id) or any report in reports {
              report is :answer(job, :refusal(takeable)) and job == was.job and takeable.has(id)
            })
        }
    } else {
      @auction is none
    }
}

spec fn has_work(works: [LateWork], id: GroupId, job: JobId) -> Bool {
  any work in works { work.group == id and work.job == job }
}

spec fn Desk.has_ended_jobs(self, reports: [Report]) -> Bool {
  every _, holder in @saved.holders { not reports.has(:job_over(holder.job)) }
}

pub spec fn Saved.has_good(self, piece: Placement) -> Bool {
  @accounts.get(Int(piece.part.group)) is some(account) and account.good.has(piece)
}

pub spec fn was_told(links: [Link<Instruction, Report>], report: Report) -> Bool {
  any link in links { link.delivered.has(report) }
}

spec fn good_pieces(reports: [Report], group: GroupId) -> [Placement] {
  last = reports.last() else return []
  earlier = good_pieces(reports[..reports.size - 1], group)
  if last is :good(piece) and piece.part.group == group { earlier + [piece] } else { earlier }
}

spec fn offers_for(reports: [Report], job: JobId) -> [Offer] {
  last = reports.last() else return []
  earlier = offers_for(reports[..reports.size - 1], job)
  if last is :answer(asked, :offer(offer)) and asked == job { earlier + [offer] } else { earlier }
}

spec fn Desk.best_of(self, auction: Auction) -> Offer? {
  best_offer(auction.offers, try @deadline_of(auction))
}

spec fn Desk.must_award(self, auction: Auction) -> Bool {
  @deadline_of(auction) is some(due)
    and any offer in auction.offers { offer.done_at <= due or not auction.can_be_shared() }
}

// There are several groups, and a second cutter has said that it could take one of them.
spec fn Auction.can_be_shared(self) -> Bool {
  @lot.size != 1 and (@offers.size > 1 or any id: GroupId { @takeable.has(id) })
}

// The call was answered, but nobody offered for the lot or could take this group of it.
spec fn Auction.finds_no_room(self, id: GroupId) -> Bool {
  @lot.has(id) and not @answered.is_empty() and @offers.is_empty() and not @takeable.has(id)
}

spec fn Desk.has_noted_absentees(self, auction: Auction, winner: Offer?) -> Bool {
  every at, missed in @saved.missed {
    every id in auction.lot {
      missed.has(id) == (not auction.answered.has(CutterId(at)) and @is_late_or_aside(id, winner))
    }
  }
}

spec fn Desk.is_late_or_aside(self, id: GroupId, winner: Offer?) -> Bool {
  offer = winner else return @refused_at.has(id)
  @saved.groups.get(Int(id)) is some(group) and offer.done_at > group.due
}

spec fn Desk.is_spoiled(self, auction: Auction) -> Bool {
  @is_back
    and not auction.is_repeat
    and any at in 0..@saved.links.size { not auction.answered.has(CutterId(at)) }
}

spec fn Desk.deadline_of(self, auction: Auction) -> Int? {
  @saved.groups.get(Int(try auction.lot.first()))?.due
}

spec fn Saved.has_awarded(self, cutter: CutterId, job: JobId) -> Bool {
  @links.get(Int(cutter)) is some(link) and link.sent.has(:award(job))
}

spec fn Saved.has_awards_of(self, earlier: Saved) -> Bool {
  every cutter: CutterId, job: JobId {
    @has_awarded(cutter, job) == earlier.has_awarded(cutter, job)
  }
}

// The group has been ordered, no cutter holds it, and it still needs cutting.
spec fn Desk.is_homeless(self, id: GroupId, now: Int) -> Bool {
  @saved.groups.get(Int(id)) is some(group)
    and group.arrives_at <= now
    and not @saved.holders.has(id)
    and @saved.accounts[Int(id)].needs_cutting(now)
}

spec fn is_one_order(lot: [GroupId], groups: [Group]) -> Bool {
  every a in lot {
    every b in lot { groups.get(Int(a))?.order == groups.get(Int(b))?.order }
  }
}

// No group that needs a home is due sooner than this lot, apart from those that were set aside.
spec fn Desk.is_most_urgent(self, lot: Lot, now: Int) -> Bool {
  every at, group in @saved.groups {
    if @is_homeless(GroupId(at), now) and not @refused_at.has(GroupId(at)) {
      any id in lot {
        not @refused_at.has(id) and @saved.groups.get(Int(id)) is some(its) and its.due <= group.due
      }
    }
  }
}

spec fn Desk.has_nothing_to_call(self, now: Int) -> Bool {
  every at in 0..@saved.groups.size {
    not @is_homeless(GroupId(at), now)
      or (@refused_at.get(GroupId(at)) is some(time) and now < time + 300)
  }
}

spec fn Desk.is_as_ordered(self, need: Need, now: Int) -> Bool {
  @saved.groups.get(Int(need.group)) is some(group)
    and need.material == group.material
    and need.shapes == group.shapes
    and need.starts == @saved.accounts[Int(need.group)].starts(now)
}

pub spec fn Saved.has_only_sent(self, earlier: Saved) -> Bool {
  @links.size == earlier.links.size
    and every at, link in @links { link.has_only_sent(earlier.links[at]) }
}

// The packet went to its sender's link, and to no other.
pub spec fn Saved.has_taken(self, packet: Packet<Report>, from: CutterId, earlier: Saved) -> Bool {
  @links.size == earlier.links.size and every at, link in @links {
    if at == Int(from) {
      link.took(packet, earlier.links[at])
    } else {
      link.has_only_sent(earlier.links[at])
    }
  }
}
