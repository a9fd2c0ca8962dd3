// Which groups are called for next, and what becomes of a lot that has no winner.
part of desk

// Groups of one order, which go to one cutter together.
type Lot = List<GroupId>

// A group that nobody had room for is set aside, until a cutter's return brings it back early.
pub type NoRoom = set_aside(at: Int) | brought_back

pub fn Desk.is_set_aside(self, id: GroupId) -> Bool {
  claim result == any at: Int { @without_room.get(id) == :set_aside(at) }

  @without_room.get(id) is some(:set_aside(_))
}

fn Desk.needs_home(self, id: GroupId, now: Int) -> Bool {
  @group(id).arrives_at <= now and not @saved.holders.has(id) and @account(id).needs_cutting(now)
}

// The most urgent order goes first, even ahead of a pending lot. Groups that nobody had
// room for go last, an order at a time and in turn, so that they hold nothing else up.
fn Desk.next_lot(edit self, now: Int) -> Lot? {
  claim if result is some(lot) {
    not lot.is_empty() and every id in lot { @is_homeless(id, now) }
  }

  claim if result is some(lot) {
    is_one_order(lot, @saved.groups) and @is_most_urgent(lot, now)
  }

  claim if result is none { @has_nothing_to_call(now) }

  pending = @next_pending_lot(now)
  pending_due = pending.map(lot => @group(lot[0]).due)
  homeless = List.filled_by(@saved.groups.size, at => GroupId(at)).filter(id => {
    not (pending_due is some(due) and due <= @group(id).due) and @needs_home(id, now)
  })

  fresh = homeless.filter(id => not @is_set_aside(id))
  if fresh.min_by(id => @group(id).due) is some(urgent) {
    if pending is some(lot) { @pending_lots.push(lot) }
    return fresh.filter(id => @group(id).order == @group(urgent).order)
  }

  if pending is not none { return pending }

  aside = homeless.filter_map(id => {
    if @without_room[id] is :set_aside(at) { (id, at) } else { none }
  })

  (oldest, since) = try aside.min_by(((_, at)) => at)
  if now < since + retry_seconds { return none }
  homeless.filter(id => @group(id).order == @group(oldest).order)
}

fn Desk.next_pending_lot(edit self, now: Int) -> Lot? {
  claim if result is some(lot) { is_one_order(lot, @saved.groups) }
  claim if result is some(lot) {
    not lot.is_empty() and every id in lot { @is_homeless(id, now) and not @is_set_aside(id) }
  }

  while @pending_lots.pop() is some(pending) {
    lot = pending.filter(id => @needs_home(id, now) and not @is_set_aside(id))
    if not lot.is_empty() { return lot }
  }

  none
}

// Arranges the next calls for a lot that had no winner.
fn Desk.try_again(edit self, auction: Auction, now: Int) {
  proved require is_one_order(auction.lot, @saved.groups)
  claim every id: GroupId {
    not @has_newly_set_aside(id, old self) or auction.finds_no_room(id)
  }

  if auction.answered.is_empty() { return @pending_lots.push(auction.lot) }

  rest = @set_aside(auction, now)
  if rest.size < auction.lot.size { return @pending_lots.push(rest) }

  in_order = in_placing_order(@needs_of(rest, now)).map(need => need.group)
  @pending_lots.push(copy in_order[in_order.size / 2..])
  @pending_lots.push(copy in_order[..in_order.size / 2])
}

// Sets aside the groups that no cutter could take, and returns the rest of the lot.
fn Desk.set_aside(edit self, auction: Auction, now: Int) -> Lot {
  proved require not auction.answered.is_empty()
  claim every id in auction.lot {
    @without_room.get(id) == if auction.finds_no_room(id) { :set_aside(now) } else { none }
  }

  claim every id: GroupId {
    auction.lot.has(id) or @without_room.get(id) == (old @without_room).get(id)
  }

  claim every id in result { auction.lot.has(id) }

  var rest = Lot()
  for id in auction.lot {
    if auction.offers.is_empty() and not auction.takeable.has(id) {
      @without_room[id] = :set_aside(now)
    } else {
      _ = @without_room.swap_remove(id)
      rest.push(id)
    }
  }

  rest
}

// The group has been ordered, no cutter holds it, and it still needs cutting.
spec fn Desk.is_homeless(self, id: GroupId, now: Int) -> Bool {
  @saved.groups.get(Int(id)) is some(group)
    and group.arrives_at <= now
    and not @saved.holders.has(id)
    and @saved.accounts[Int(id)].needs_cutting(now)
}

spec fn is_one_order(lot: [GroupId], groups: [Group]) -> Bool {
  every a in lot {
    every b in lot { groups.get(Int(a))?.order == groups.get(Int(b))?.order }
  }
}

// No group that needs a home is due sooner than this lot, apart from those that were set aside.
spec fn Desk.is_most_urgent(self, lot: Lot, now: Int) -> Bool {
  every at, group in @saved.groups {
    if @is_homeless(GroupId(at), now) and not @is_set_aside(GroupId(at)) {
      any id in lot {
        not @is_set_aside(id) and @saved.groups.get(Int(id)) is some(its) and its.due <= group.due
      }
    }
  }
}

spec fn Desk.has_nothing_to_call(self, now: Int) -> Bool {
  every at in 0..@saved.groups.size {
    not @is_homeless(GroupId(at), now)
      or (@without_room.get(GroupId(at)) is some(:set_aside(time))
        and now < time + promised_retry_seconds())
  }
}

// The call was answered, but nobody offered for the lot or could take this group of it.
spec fn Auction.finds_no_room(self, id: GroupId) -> Bool {
  @lot.has(id) and not @answered.is_empty() and @offers.is_empty() and not @takeable.has(id)
}

spec fn Desk.has_newly_set_aside(self, id: GroupId, earlier: Desk) -> Bool {
  @without_room.get(id) is some(:set_aside(at)) and earlier.without_room.get(id) != :set_aside(at)
}
