// How work that was awarded late or set aside gets another call, once a cutter that missed it is
// heard again.
part of desk

fn Desk.note_absentees(edit self, auction: Auction, winner: Offer?) {
  claim @has_noted_absentees(auction, winner)

  late_or_aside = auction.lot.filter(id => {
    if winner is some(offer) { offer.done_at > @group(id).due } else { @is_set_aside(id) }
  })

  for at, edit missed in @saved.missed {
    for done, id in auction.lot {
      invariant every other in auction.lot[..done] { not missed.has(other) }

      missed.swap_remove(id)
    }

    if not auction.answered.has(CutterId(at)) { missed.extend(late_or_aside) }
  }
}

// The cutter has been heard, so what was set aside or awarded late without it gets another call.
fn Desk.offer_again(edit self, cutter: CutterId) {
  // Late work keeps its holder until that has given it back, so nobody else can cut it meanwhile.
  claim identical(@saved.holders, old @saved.holders)

  var late = Map<CutterId, List<LateWork>>()
  for id in @saved.missed[Int(cutter)].keys() {
    if not @can_bring_back(cutter, id) { continue }
    @saved.missed[Int(cutter)].swap_remove(id)
    @brought_back.add((cutter, id))
    if @is_set_aside(id) {
      @without_room[id] = :brought_back
      @has_news = true
    }

    if @saved.holders.get(id) is some(holder) {
      work = LateWork { job: holder.job, group: id, size: @account(id).size }
      late.get_or_insert(holder.cutter, []).push(work)
    }
  }

  for holder, works in late { @send(holder, :reclaim(Frozen.of(works))) }
}

// On a lossy network some cutter misses nearly every call. So that the same work can't go round for
// ever, it has to wait for other work the second time, and a holder gets the chance to begin it.
fn Desk.can_bring_back(self, cutter: CutterId, id: GroupId) -> Bool {
  if @brought_back.has((cutter, id)) { return false }
  holder = @saved.holders.get(id) else return true
  not @saved.links[Int(holder.cutter)].unconfirmed.has(:award(holder.job))
}

spec fn Desk.has_noted_absentees(self, auction: Auction, winner: Offer?) -> Bool {
  every at, missed in @saved.missed {
    every id in auction.lot {
      missed.has(id) == (not auction.answered.has(CutterId(at)) and @is_late_or_aside(id, winner))
    }
  }
}

spec fn Desk.is_late_or_aside(self, id: GroupId, winner: Offer?) -> Bool {
  offer = winner else return @is_set_aside(id)
  @saved.groups.get(Int(id)) is some(group) and offer.done_at > group.due
}

spec fn has_work(works: [LateWork], id: GroupId, job: JobId) -> Bool {
  any work in works { work.group == id and work.job == job }
}
