// How a call for offers is opened and closed, and who wins it.
part of desk

data Auction {
  job: JobId,
  lot: Lot,
  closes_at: Int,
  called: List<CutterId>,
  is_repeat: Bool,  // It took the place of a call that was dropped.
  answered: Set<CutterId> = Set(),
  offers: List<Offer> = [],
  takeable: Set<GroupId> = Set(),  // A cutter that made no offer could take each of these alone.
}

fn Desk.open(edit self, take lot: Lot, is_repeat: Bool, now: Int) {
  proved require is_one_order(lot, @saved.groups)
  claim @auction is some(auction)
    and auction.lot == lot
    and auction.offers.is_empty()
    and auction.answered.is_empty()
    and auction.closes_at == now + promised_offer_seconds() + @round_trip
    and auction.called == if old @contact.is_back { @cutters() } else { @contact.heard_at.keys() }
    and auction.is_repeat == is_repeat
  claim not @contact.is_back and if old @contact.is_back { @contact.excused.is_empty() }

  // Every cutter that's called is asked for just what was ordered.
  claim every cutter in @auction?.called else [] {
    @saved.links.get(Int(cutter))?.sent.last() is some(:call(call))
      and call.job == @auction?.job
      and call.closes_at == @auction?.closes_at
      and call.needs.size == lot.size
      and every at, need in call.needs { need.group == lot[at] and @is_as_ordered(need, now) }
  }

  job = JobId(@saved.job_count)
  @saved.job_count += 1
  closes_at = now + offer_seconds + @round_trip
  needs = @needs_of(lot, now)
  called = @contact.begin_call(@saved.links.size)

  @saved.started_sets.retain(id => not @saved.credited_at.has(id))
  call = Instruction.call(Call {
    job,
    needs: Frozen.of(needs),
    closes_at,
    started_sets: Frozen.of(@started_sets_outside(lot, now)),
    last_jobs: Frozen.of(Map.of_pairs(lot.filter_map(id => (id, try @saved.last_jobs.get(id))))),
  })

  for cutter in called { @send(cutter, call) }

  @auction = Auction { job, lot, closes_at, called, is_repeat }
}

fn Desk.needs_of(self, lot: Lot, now: Int) -> List<Need> {
  lot.map(id => {
    Group { material, shapes, .. } = @group(id)
    Need { group: id, material, shapes, starts: @account(id).starts(now) }
  })
}

// The sets that a cutter may have to keep room for while it packs this lot.
fn Desk.started_sets_outside(self, lot: Lot, now: Int) -> List<StartedSet> {
  called = Set.of(lot)
  @saved.started_sets.filter_map(id => {
    holder = @saved.holders.get(id)?.cutter
    if holder is none and (called.has(id) or not @needs_home(id, now)) { return none }

    Group { material, shapes, due, .. } = @group(id)
    lapsed = @account(id).doubts.filter(doubt => doubt.wait_until <= now).map(doubt => doubt.piece)
    StartedSet { whole: Need { group: id, material, shapes }, due, holder, lapsed }
  })
}

fn Saved.note_started(edit self, id: GroupId) {
  if @groups[Int(id)].shapes.size > 1 { @started_sets.add(id) }
}

// A cutter that has just stopped holds up one call, and not each one until the desk gives up on it.
fn Desk.expects_answers(self, auction: Auction) -> Bool {
  auction.answered.is_empty()
    or auction.called.any(
      cutter => not auction.answered.has(cutter) and not @contact.excused.has(cutter)
    )
}

fn Desk.close(edit self, auction: Auction, now: Int) -> Award? {
  proved require is_one_order(auction.lot, @saved.groups)
  claim if result is some(award) { award.winner == @best_of(auction) }
  claim if @must_award(auction) { result is not none }

  claim every cutter in @contact.excused {
    (old @contact.excused).has(cutter)
      or (auction.called.has(cutter) and not auction.answered.has(cutter))
  }

  claim every id: GroupId {
    not @has_newly_set_aside(id, old self) or auction.finds_no_room(id)
  }

  // A cutter's return will bring back just what was left late or aside without its answer.
  claim if not auction.answered.is_empty() { @has_noted_absentees(auction, result?.winner) }

  // Only the winner becomes a holder, and only of this lot.
  claim every id, holder in @saved.holders {
    (old @saved.holders).get(id) == holder
      or (auction.lot.has(id)
        and holder.job == auction.job
        and holder.cutter == result?.winner.cutter)
  }

  claim every cutter: CutterId, job: JobId {
    @saved.has_awarded(cutter, job)
      == ((old @saved).has_awarded(cutter, job)
        or (job == auction.job and result?.winner.cutter == cutter and auction.called.has(cutter)))
  }

  winner = @winner_of(auction, now)
  if winner is none { @try_again(auction, now) }
  for at, cutter in auction.called {
    invariant every to: CutterId, job: JobId {
      @saved.has_awarded(to, job)
        == ((old @saved).has_awarded(to, job)
          or (job == auction.job and winner?.cutter == to and auction.called[..at].has(to)))
    }

    if not auction.answered.has(cutter) { @contact.excused.add(cutter) }
    @send(cutter, if winner?.cutter == cutter { :award(auction.job) } else { :decline })
  }

  if not auction.answered.is_empty() { @note_absentees(auction, winner) }

  offer = try winner
  for id in auction.lot {
    _ = @without_room.swap_remove(id)
    @saved.holders[id] = Holder { cutter: offer.cutter, job: auction.job }
    @saved.last_jobs[id] = auction.job
    @saved.note_started(id)

    // A late report or a verdict may have earned it its credit while the call was open.
    if @account(id).is_credited() { @withdraw(id) }
  }

  Award { job: auction.job, lot: auction.lot, winner: offer, offers: auction.offers }
}

// The best offer wins, unless it's late and the lot may be done sooner in halves.
fn Desk.winner_of(self, auction: Auction, now: Int) -> Offer? {
  claim result is none or result == @best_of(auction)
  claim if @must_award(auction) { result is not none }

  due = @group(auction.lot[0]).due
  best = try best_offer(auction.offers, due)
  if best.done_at <= due or auction.lot.size == 1 { return best }

  // Splitting one cutter's work would gain no time, and could lose its layout.
  is_only_taker = auction.offers.size == 1 and auction.takeable.is_empty()
  is_overdue_but_soon = due <= now and best.done_at <= now + soon_seconds
  if is_only_taker or is_overdue_but_soon { best } else { none }
}

spec fn Desk.is_as_ordered(self, need: Need, now: Int) -> Bool {
  @saved.groups.get(Int(need.group)) is some(group)
    and need.material == group.material
    and need.shapes == group.shapes
    and need.starts == @saved.accounts[Int(need.group)].starts(now)
}

spec fn offers_for(reports: [Report], job: JobId) -> [Offer] {
  last = reports.last() else return []
  earlier = offers_for(reports[..reports.size - 1], job)
  if last is :answer(asked, :offer(offer)) and asked == job { earlier + [offer] } else { earlier }
}

spec fn Desk.best_of(self, auction: Auction) -> Offer? {
  best_offer(auction.offers, try @deadline_of(auction))
}

spec fn Desk.deadline_of(self, auction: Auction) -> Int? {
  @saved.groups.get(Int(try auction.lot.first()))?.due
}

spec fn Desk.must_award(self, auction: Auction) -> Bool {
  @deadline_of(auction) is some(due)
    and any offer in auction.offers { offer.done_at <= due or not auction.can_be_shared() }
}

// There are several groups, and a second cutter has said that it could take one of them.
spec fn Auction.can_be_shared(self) -> Bool {
  @lot.size != 1 and (@offers.size > 1 or any id: GroupId { @takeable.has(id) })
}

spec fn Saved.has_awarded(self, cutter: CutterId, job: JobId) -> Bool {
  @links.get(Int(cutter)) is some(link) and link.sent.has(:award(job))
}

spec fn Saved.has_awards_of(self, earlier: Saved) -> Bool {
  every cutter: CutterId, job: JobId {
    @has_awarded(cutter, job) == earlier.has_awarded(cutter, job)
  }
}
