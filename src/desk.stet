// The rules that the order desk follows. It calls for offers, one lot at a time, and keeps the
// credits. This file has its state and the two things that drive it, `receive` and `tick`. Each
// kind of rule is in a part, with the spec functions that its claims use at the end.
part desk/calls, desk/credits, desk/late_work, desk/lots, desk/silences, desk/timing

import ./account { Account }
import ./ids { CutterId, GroupId, JobId }
import ./link { Link, Packet }
import ./messages { Call, Instruction, LateWork, Recall, Report, StartedSet }
import ./offers { Offer, best_offer }
import ./rack { Need, Placement, in_placing_order }
import ./space { Shape }

// A matched set or a loose part, as it was ordered. A GroupId is a position in the list of these.
pub data Group { order: Int, material: Text, shapes: List<Shape>, arrives_at: Int, due: Int }

// What survives a power cut. It's written before a packet leaves.
pub type Saved {
  pub readonly groups: List<Group>,
  pub readonly accounts: List<Account>,
  pub readonly credited_at: Map<GroupId, Int> = Map(),
  pub readonly holders: Map<GroupId, Holder> = Map(),
  pub readonly links: List<Link<Instruction, Report>>,
  job_count: Int = 0,
  last_jobs: Map<GroupId, JobId> = Map(),  // The latest to have won each group.
  awaited: List<Placement> = [],           // The doubtful pieces that a job may be counting on.
  started_sets: Set<GroupId> = Set(),      // The sets that a cutter may have pieces of.

  // For each cutter, the groups that were set aside or awarded late by a call that it didn't
  // answer.
  missed: List<Set<GroupId>>,
  pub readonly carried: ProofOnly<List<Placement>> = proof_only([]),  // Good from the start.
}
  // Each group has one account, of its size, which gets only that group's pieces.
  claim @accounts.size == @groups.size
  claim every at, account in @accounts {
    account.size == @groups[at].shapes.size
      and (every piece in account.good { piece.part.group == GroupId(at) })
      and every doubt in account.doubts { doubt.piece.part.group == GroupId(at) }
  }

  // A piece only counts as good if a cutter has said so, or it was good when the shift started.
  claim every account in @accounts {
    every piece in account.good { was_told(@links, :good(piece)) or @carried.has(piece) }
  }

  // A group is listed as done just when it has its credit.
  claim every at, account in @accounts { @credited_at.has(GroupId(at)) == account.is_credited() }

pub data Holder { cutter: CutterId, job: JobId }

pub type Desk {
  pub readonly saved: Saved,
  round_trip: Int,
  contact: Contact,
  has_news: Bool = true,  // Whether anything was reported since it last found nothing to call for.
  auction: Auction? = none,

  // Lots that were called for and had no winner, or their halves or what's left of them. The last
  // is called for first.
  pending_lots: List<Lot> = [],

  // The groups that a call found no room for, until a later call finds some.
  pub readonly without_room: Map<GroupId, NoRoom> = Map(),

  // The groups that each cutter's return has brought back, since the desk last had no work.
  brought_back: Set<(CutterId, GroupId)> = Set(),
}
  claim every method { @saved.groups == old @saved.groups }

  // A lot never mixes orders, since its offers are judged by its first group's deadline.
  claim every lot in @pending_lots { is_one_order(lot, @saved.groups) }
  claim if @auction is some(auction) { is_one_order(auction.lot, @saved.groups) }

  // Only a cutter's report changes an account, and none moves a credit.
  claim every method except [receive, take_report] { @saved.accounts == old @saved.accounts }
  claim every method {
    every at, account in old @saved.accounts {
      not account.is_credited() or @saved.accounts.get(at)?.credited == account.credited
    }
  }

  claim every method except [tick, open, drop_spoiled_call, receive, take_report] {
    identical(@auction, old @auction)
  }

  // Only the close of a call stops the desk from waiting for a cutter, sets a group aside or sends
  // an award.
  claim every method except [tick, close] {
    every cutter in @contact.excused { (old @contact.excused).has(cutter) }
  }
  claim every method except [tick, close, try_again, set_aside] {
    every id: GroupId { not @has_newly_set_aside(id, old self) }
  }
  claim every method except [tick, close, send] { @saved.has_awards_of(old @saved) }

  // Once it's back from a silence, it stays so until it opens a call.
  claim every method except [tick, open, receive] { @contact.is_back == old @contact.is_back }
  claim every method except [receive] { @contact.last_heard_at == old @contact.last_heard_at }

  claim every method except [receive] { @saved.has_only_sent(old @saved) }

// What the desk tells whoever is watching.
pub type Decision = award(Award) | gave_up(CutterId, groups: List<GroupId>)
pub data Award { job: JobId, lot: List<GroupId>, winner: Offer, offers: List<Offer> }

pub fn Saved.new(take groups: List<Group>, cutter_count: Size) -> Saved {
  claim result.groups == groups and every account in result.accounts { account.good.is_empty() }
  claim result.carried.is_empty()
  claim result.links.size == cutter_count and every link in result.links { link.is_new() }

  accounts = groups.map(group => Account(group.shapes.size))
  links = List.filled_by(cutter_count, _ => Link<Instruction, Report>.new())
  Saved { groups, accounts, links, missed: List.filled(cutter_count, Set<GroupId>()) }
}

// Switches the desk on, for the first time or after a power cut.
pub fn Desk.start(take saved: Saved, round_trip: Int, now: Int) -> Desk {
  claim result.saved.groups == saved.groups and result.saved.accounts == saved.accounts
  claim identical(result.saved.holders, saved.holders) and result.saved.has_awards_of(saved)
  claim result.saved.has_only_sent(saved) and result.saved.carried == saved.carried

  // A call may have been open, and its offers are forgotten.
  for edit link in saved.links { link.send(:decline) }

  contact = Contact(saved.links.size, now)
  Desk { saved, round_trip, contact }
}

// The call that's open, for whoever is watching.
pub fn Desk.open_job(self) -> JobId? { @auction?.job }

pub fn Desk.next_packet(edit self, cutter: CutterId, now: Int) -> Packet<Instruction>? {
  claim if result is some(packet) { packet.is_from(@saved.links[Int(cutter)]) }

  @saved.links[Int(cutter)].next_packet(now)
}

fn Desk.send(edit self, cutter: CutterId, take instruction: Instruction) {
  claim every to: CutterId, job: JobId {
    @saved.has_awarded(to, job)
      == ((old @saved).has_awarded(to, job) or (to == cutter and instruction == :award(job)))
  }

  @saved.links[Int(cutter)].send(instruction)
}

pub fn Desk.receive(edit self, cutter: CutterId, packet: Packet<Report>, now: Int) {
  claim (old @saved.links).get(Int(cutter)) is some(link)
    and @has_heard(packet.news_for(link), old self)
  claim @saved.has_taken(packet, cutter, old @saved)
  claim @contact.heard_at.get(cutter) == now and not @contact.excused.has(cutter)
  claim (old @saved.links).get(Int(cutter)) is some(link) and @has_ended_jobs(packet.news_for(link))
  claim @contact.last_heard_at == now
    and @contact.is_back
      == (old @contact.is_back or now - old @contact.last_heard_at >= promised_outage_seconds())

  @contact.hear(cutter, now)
  reports = @saved.links[Int(cutter)].receive(packet)
  for at, report in reports {
    invariant @has_heard(reports[..at], old self)
    invariant @has_ended_jobs(reports[..at])
    invariant @saved.has_taken(packet, cutter, old @saved)

    @take_report(cutter, report, now)
  }

  @offer_again(cutter)
}

fn Desk.take_report(edit self, cutter: CutterId, report: Report, now: Int) {
  proved require was_told(@saved.links, report)
  claim @has_heard([report], old self)

  // A doubtful piece isn't waited for past its deadline, nor at all once it has been rejected.
  claim every at, account in @saved.accounts {
    every doubt in account.doubts {
      report != :rejected(doubt.piece)
        and ((old @saved.accounts)[at].doubts.has(doubt)
          or (report == :doubtful(doubt.piece)
            and doubt.wait_until <= max(now, @saved.groups[at].due)))
    }
  }

  // A cutter only counts as having answered the open call once it has.
  claim if @auction is some(auction) and old @auction is some(was) {
    every other in auction.answered {
      was.answered.has(other)
        or (other == cutter and report is :answer(job, _) and job == auction.job)
    }
  }

  claim every id, holder in @saved.holders { (old @saved.holders).get(id) == holder }

  // Late work that's given back has no holder either, and all other work keeps its own.
  claim if report is :reclaimed(works) {
    every id, holder in old @saved.holders {
      @saved.holders.has(id) == not has_work(works, id, holder.job)
    }
  }

  // What's left of a job that's over has no holder, so that it's called for again.
  claim if report is :job_over(job) {
    every id: GroupId {
      was = (old @saved.holders).get(id)
      @saved.holders.get(id) == if was?.job == job { none } else { was }
    }
  }

  @has_news = true
  match report {
    :answer(job, answer) => if edit @auction is some(auction) and auction.job == job {
      auction.answered.add(cutter)
      match answer {
        :offer(offer) => auction.offers.push(offer)
        :refusal(takeable) => auction.takeable.extend(takeable)
      }
    }
    // A piece counts even if the desk had given up on its cutter.
    :good(piece) => if @saved.add_good(piece, now) {
      @withdraw(piece.part.group)  // A second copy may be waiting to be cut.
    }
    :doubtful(piece) => @saved.add_doubtful(piece, now)
    :rejected(piece) => @saved.accounts[Int(piece.part.group)].reject(piece)
    :recalled(recall) => @release(recall.group, recall.job)
    :reclaimed(works) => for at, work in works {
      invariant every id, holder in old @saved.holders {
        @saved.holders.has(id) == not has_work(works[..at], id, holder.job)
      }

      @release(work.group, work.job)
    }
    :job_over(job) => @saved.holders.retain((_, holder) => holder.job != job)
  }
}

fn Desk.group(self, id: GroupId) -> read Group { @saved.groups[Int(id)] }
fn Desk.account(self, id: GroupId) -> read Account { @saved.accounts[Int(id)] }

fn Desk.release(edit self, id: GroupId, job: JobId) {
  if @saved.holders.get(id)?.job == job { _ = @saved.holders.swap_remove(id) }
}

fn Desk.withdraw(edit self, id: GroupId) {
  holder = @saved.holders.swap_remove(id) else return
  @send(holder.cutter, :withdraw(id))
}

// Called every second.
pub fn Desk.tick(edit self, now: Int) -> List<Decision> {
  // A job goes to nobody but the cutter with the best of its call's offers.
  claim every cutter: CutterId, job: JobId {
    if @saved.has_awarded(cutter, job) and not (old @saved).has_awarded(cutter, job) {
      old @auction is some(auction) and auction.job == job and @best_of(auction)?.cutter == cutter
    }
  }

  // After a silence, a call that was open has no winner, unless all have answered or it's a repeat.
  claim if old @auction is some(auction) and (old self).is_spoiled(auction) {
    @saved.has_awards_of(old @saved)
  }

  // The next call goes to every cutter, and none is excused from it.
  claim if old @contact.is_back
      and not (@contact.is_back and (@auction is none or identical(@auction, old @auction))) {
    @auction is some(auction)
      and auction.closes_at == now + promised_offer_seconds() + @round_trip
      and @contact.excused.is_empty()
      and every at in 0..@saved.links.size { auction.called.has(CutterId(at)) }
  }

  // Only the call that takes a dropped one's place is a repeat.
  claim if @auction is some(auction) and auction.is_repeat {
    old @auction is some(was) and (identical(auction, was) or (old self).is_spoiled(was))
  }

  // Any other call's job goes to the best offer when it closes, if that's on time or the lot can't
  // be shared out.
  claim if old @auction is some(auction)
      and @must_award(auction)
      and not (old self).is_spoiled(auction) {
    (now < auction.closes_at and identical(@auction, old @auction))
      or (@best_of(auction) is some(best)
        and (not auction.called.has(best.cutter) or @saved.has_awarded(best.cutter, auction.job)))
  }

  // Until then it stays open for any cutter that hasn't answered, unless that missed a call.
  claim if old @auction is some(auction)
      and now < auction.closes_at
      and not (old self).is_spoiled(auction) {
    every cutter in auction.called {
      auction.answered.has(cutter)
        or (old @contact.excused).has(cutter)
        or identical(@auction, old @auction)
    }
  }

  // A group is only set aside by a call in which no cutter that answered could take it.
  claim every id: GroupId {
    if @has_newly_set_aside(id, old self) {
      old @auction is some(auction) and auction.finds_no_room(id)
    }
  }

  // A silent cutter holds nothing, unless it has just won.
  claim every _, holder in @saved.holders {
    if (old self).is_silent(holder.cutter, now) { holder.job == (old @auction)?.job }
  }

  // When it looks for work and calls for none, every group without a home was just set aside.
  claim if @auction is none
      and not @contact.heard_at.is_empty()
      and now % promised_look_seconds() == 0 {
    @has_nothing_to_call(now)
  }

  // No new call keeps more urgent work waiting.
  claim if @auction is some(auction) and not identical(@auction, old @auction) {
    @is_most_urgent(auction.lot, now)
  }

  var decisions = @give_up_on_silent_cutters(now)
  is_repeat = @drop_spoiled_call()
  if @auction is some(open) and now < open.closes_at and @expects_answers(open) { return decisions }

  if @auction.take() is some(auction) and @close(auction, now) is some(award) {
    decisions.push(:award(award))
  }

  @recall_short_sets(now)
  if not @contact.heard_at.is_empty() and (@has_news or now % look_seconds == 0) {
    next = @next_lot(now)
    @has_news = next is not none
    if next is some(lot) { @open(lot, is_repeat, now) } else { @brought_back.clear() }
  }

  decisions
}

// Whether this is the earlier desk after these reports. Each account has gained the good pieces of
// its group and no others, and an open call has gained the offers and the takeable groups for it
// and no others.
spec fn Desk.has_heard(self, reports: [Report], earlier: Desk) -> Bool {
  @saved.accounts.size == earlier.saved.accounts.size
    and (every at, account in @saved.accounts {
      account.good == earlier.saved.accounts[at].good + good_pieces(reports, GroupId(at))
    })
    and if earlier.auction is some(was) {
      @auction is some(auction)
        and auction.job == was.job
        and auction.lot == was.lot
        and auction.closes_at == was.closes_at
        and auction.called == was.called
        and auction.is_repeat == was.is_repeat
        and auction.offers == was.offers + offers_for(reports, was.job)
        and every id: GroupId {
          auction.takeable.has(id)
            == (was.takeable.has(id) or any report in reports {
              report is :answer(job, :refusal(takeable)) and job == was.job and takeable.has(id)
            })
        }
    } else {
      @auction is none
    }
}

spec fn Desk.has_ended_jobs(self, reports: [Report]) -> Bool {
  every _, holder in @saved.holders { not reports.has(:job_over(holder.job)) }
}

pub spec fn Saved.has_only_sent(self, earlier: Saved) -> Bool {
  @links.size == earlier.links.size
    and every at, link in @links { link.has_only_sent(earlier.links[at]) }
}

// The packet went to its sender's link, and to no other.
pub spec fn Saved.has_taken(self, packet: Packet<Report>, from: CutterId, earlier: Saved) -> Bool {
  @links.size == earlier.links.size and every at, link in @links {
    if at == Int(from) {
      link.took(packet, earlier.links[at])
    } else {
      link.has_only_sent(earlier.links[at])
    }
  }
}
