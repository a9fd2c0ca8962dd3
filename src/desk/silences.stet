// What the desk does when it doesn't hear from one cutter, or from any.
part of desk

// Whom the desk has heard, and when. A power cut loses this.
type Contact {
  heard_at: Map<CutterId, Int>,  // Has only the cutters that the desk is in touch with.
  last_heard_at: Int,            // From any cutter.

  // These missed a call, so no call waits for them until they're heard again.
  excused: Set<CutterId> = Set(),

  // It has heard someone after a long silence, and has opened no call since.
  is_back: Bool = false,
}

// Every cutter counts as just heard.
fn Contact.new(cutter_count: Size, now: Int) -> Contact {
  heard_at = Map.of_pairs(List.filled_by(cutter_count, at => (CutterId(at), now)))
  Contact { heard_at, last_heard_at: now }
}

fn Contact.hear(edit self, cutter: CutterId, now: Int) {
  if now - @last_heard_at >= outage_seconds { @is_back = true }
  @last_heard_at = now
  @heard_at[cutter] = now
  _ = @excused.swap_remove(cutter)
}

// Returns whom to call. After a silence, every cutter is called and waited for, even one that seems
// to be gone.
fn Contact.begin_call(edit self, cutter_count: Size) -> List<CutterId> {
  if not replace(edit @is_back, false) { return @heard_at.keys() }
  @excused.clear()
  List.filled_by(cutter_count, at => CutterId(at))
}

// A silent cutter may still be cutting. Its parts may then be made twice, but are credited once.
fn Desk.give_up_on_silent_cutters(edit self, now: Int) -> List<Decision> {
  claim every cutter, _ in old @contact.heard_at {
    @contact.heard_at.has(cutter) == not (old self).is_silent(cutter, now)
  }

  // Their groups are taken back, and nobody else's.
  claim every id, _ in @saved.holders { (old @saved.holders).has(id) }
  claim every id, holder in old @saved.holders {
    @saved.holders.get(id) == if (old self).is_silent(holder.cutter, now) { none } else { holder }
  }

  limit = silence_seconds + @round_trip
  silent = @contact.heard_at.filter_map((id, at) => if now - at > limit { id } else { none })
  var decisions = List<Decision>()
  for done, cutter in silent {
    // This step keeps the proof quick.
    invariant every id: CutterId {
      @contact.heard_at.has(id) == ((old @contact.heard_at).has(id) and not silent[..done].has(id))
    }

    invariant every id, holder in old @saved.holders {
      @saved.holders.get(id) == if silent[..done].has(holder.cutter) { none } else { holder }
    }

    _ = @contact.heard_at.swap_remove(cutter)
    decisions.push(:gave_up(cutter, @take_back_from(cutter)))
  }

  decisions
}

fn Desk.take_back_from(edit self, cutter: CutterId) -> List<GroupId> {
  claim every id: GroupId {
    was = (old @saved.holders).get(id)
    @saved.holders.get(id) == if was?.cutter == cutter { none } else { was }
  }

  groups =
    @saved.holders.filter_map((id, holder) => if holder.cutter == cutter { id } else { none })
  for done, id in groups {
    invariant every other: GroupId {
      @saved.holders.get(other)
        == if groups[..done].has(other) { none } else { (old @saved.holders).get(other) }
    }

    @withdraw(id)
  }

  groups
}

// A call that was open in a silence may have reached only some of the cutters. Returns whether it
// was dropped. Its repeat never is, or on a slow and lossy network no call might ever end.
fn Desk.drop_spoiled_call(edit self) -> Bool {
  claim result == (old @auction is some(auction) and (old self).is_spoiled(auction))
  claim if result { @auction is none } else { identical(self, old self) }

  auction = @auction else return false
  if not @contact.is_back or auction.is_repeat or @cutters().all(id => auction.answered.has(id)) {
    return false
  }

  for cutter in auction.called { @send(cutter, :decline) }
  @pending_lots.push(auction.lot)
  @auction = none
  true
}

fn Desk.cutters(self) -> List<CutterId> { List.filled_by(@saved.links.size, at => CutterId(at)) }

spec fn Desk.is_silent(self, cutter: CutterId, now: Int) -> Bool {
  @contact.heard_at.get(cutter) is some(at) and now - at > promised_silence_seconds() + @round_trip
}

spec fn Desk.is_spoiled(self, auction: Auction) -> Bool {
  @contact.is_back
    and not auction.is_repeat
    and any at in 0..@saved.links.size { not auction.answered.has(CutterId(at)) }
}
