// What the desk does when it doesn't hear from one cutter, or from any.
part of desk

// A silent cutter may still be cutting. Its parts may then be made twice, but are credited once.
fn Desk.give_up_on_silent_cutters(edit self, now: Int) -> List<Decision> {
  claim every cutter, at in old @heard_at {
    @heard_at.has(cutter) == (now - at <= 300 + @round_trip)
  }

  // Their groups are taken back, and nobody else's.
  claim every id, _ in @saved.holders { (old @saved.holders).has(id) }
  claim every id, holder in old @saved.holders {
    is_silent = (old @heard_at).get(holder.cutter) is some(at) and now - at > 300 + @round_trip
    @saved.holders.get(id) == if is_silent { none } else { holder }
  }

  limit = silence_seconds + @round_trip
  silent = @heard_at.filter_map((id, at) => if now - at > limit { id } else { none })
  var decisions = List<Decision>()
  for done, cutter in silent {
    // This step keeps the proof quick.
    invariant every id: CutterId {
      @heard_at.has(id) == ((old @heard_at).has(id) and not silent[..done].has(id))
    }

    invariant every id, holder in old @saved.holders {
      @saved.holders.get(id) == if silent[..done].has(holder.cutter) { none } else { holder }
    }

    _ = @heard_at.swap_remove(cutter)
    decisions.push(:gave_up(cutter, @take_back_from(cutter)))
  }

  decisions
}

fn Desk.take_back_from(edit self, cutter: CutterId) -> List<GroupId> {
  claim every id: GroupId {
    was = (old @saved.holders).get(id)
    @saved.holders.get(id) == if was?.cutter == cutter { none } else { was }
  }

  groups =
    @saved.holders.filter_map((id, holder) => if holder.cutter == cutter { id } else { none })
  for done, id in groups {
    invariant every other: GroupId {
      @saved.holders.get(other)
        == if groups[..done].has(other) { none } else { (old @saved.holders).get(other) }
    }

    @withdraw(id)
  }

  groups
}

// A call that was open in a silence may have reached only some of the cutters. Returns whether it
// was dropped. Its repeat never is, or on a slow and lossy network no call might ever end.
fn Desk.drop_spoiled_call(edit self) -> Bool {
  claim result == (old @auction is some(auction) and (old self).is_spoiled(auction))
  claim if result { @auction is none } else { identical(self, old self) }

  auction = @auction else return false
  if not @is_back or auction.is_repeat or @cutters().all(id => auction.answered.has(id)) {
    return false
  }

  for cutter in auction.called { @send(cutter, :decline) }
  @pending_lots.push(auction.lot)
  @auction = none
  true
}

spec fn Desk.is_spoiled(self, auction: Auction) -> Bool {
  @is_back
    and not auction.is_repeat
    and any at in 0..@saved.links.size { not auction.answered.has(CutterId(at)) }
}
