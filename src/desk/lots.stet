// Which groups are called for next, and what becomes of a lot that has no winner.
part of desk

// Groups of one order, which go to one cutter together.
type Lot = List<GroupId>

fn Desk.needs_home(self, id: GroupId, now: Int) -> Bool {
  @group(id).arrives_at <= now and not @saved.holders.has(id) and @account(id).needs_cutting(now)
}

// The most urgent order goes first, even ahead of the rest of a split lot. Groups that nobody had
// room for go last, an order at a time and in turn, so that they hold nothing else up.
fn Desk.next_lot(edit self, now: Int) -> Lot? {
  claim if result is some(lot) {
    not lot.is_empty() and every id in lot { @is_homeless(id, now) }
  }

  claim if result is some(lot) {
    is_one_order(lot, @saved.groups) and @is_most_urgent(lot, now)
  }

  claim if result is none { @has_nothing_to_call(now) }

  half = @next_half(now)
  half_due = half.map(lot => @group(lot[0]).due)
  homeless = List.filled_by(@saved.groups.size, at => GroupId(at)).filter(id => {
    not (half_due is some(due) and due <= @group(id).due) and @needs_home(id, now)
  })

  fresh = homeless.filter(id => not @refused_at.has(id))
  if fresh.min_by(id => @group(id).due) is some(urgent) {
    if half is some(lot) { @halves.push(lot) }
    return fresh.filter(id => @group(id).order == @group(urgent).order)
  }

  if half is not none { return half }
  oldest = try homeless.min_by(id => @refused_at[id])
  if now < @refused_at[oldest] + retry_seconds { return none }
  homeless.filter(id => @group(id).order == @group(oldest).order)
}

fn Desk.next_half(edit self, now: Int) -> Lot? {
  claim if result is some(lot) { is_one_order(lot, @saved.groups) }
  claim if result is some(lot) {
    not lot.is_empty() and every id in lot { @is_homeless(id, now) and not @refused_at.has(id) }
  }

  while @halves.pop() is some(half) {
    lot = half.filter(id => @needs_home(id, now) and not @refused_at.has(id))
    if not lot.is_empty() { return lot }
  }

  none
}

fn Desk.set_aside_or_halve(edit self, auction: Auction, now: Int) {
  proved require is_one_order(auction.lot, @saved.groups) and not auction.answered.is_empty()
  claim every id in auction.lot {
    @refused_at.get(id) == if auction.finds_no_room(id) { now } else { none }
  }

  claim every id, at in @refused_at { auction.lot.has(id) or (old @refused_at).get(id) == at }

  var rest = Lot()
  for id in auction.lot {
    if auction.offers.is_empty() and not auction.takeable.has(id) {
      @refused_at[id] = now
      @without_room.add(id)
    } else {
      _ = @refused_at.swap_remove(id)
      @without_room.swap_remove(id)
      rest.push(id)
    }
  }

  if rest.size < auction.lot.size { return @halves.push(rest) }
  in_order = in_placing_order(@needs_of(rest, now)).map(need => need.group)
  @halves.push(copy in_order[in_order.size / 2..])
  @halves.push(copy in_order[..in_order.size / 2])
}

// The group has been ordered, no cutter holds it, and it still needs cutting.
spec fn Desk.is_homeless(self, id: GroupId, now: Int) -> Bool {
  @saved.groups.get(Int(id)) is some(group)
    and group.arrives_at <= now
    and not @saved.holders.has(id)
    and @saved.accounts[Int(id)].needs_cutting(now)
}

spec fn is_one_order(lot: [GroupId], groups: [Group]) -> Bool {
  every a in lot {
    every b in lot { groups.get(Int(a))?.order == groups.get(Int(b))?.order }
  }
}

// No group that needs a home is due sooner than this lot, apart from those that were set aside.
spec fn Desk.is_most_urgent(self, lot: Lot, now: Int) -> Bool {
  every at, group in @saved.groups {
    if @is_homeless(GroupId(at), now) and not @refused_at.has(GroupId(at)) {
      any id in lot {
        not @refused_at.has(id) and @saved.groups.get(Int(id)) is some(its) and its.due <= group.due
      }
    }
  }
}

spec fn Desk.has_nothing_to_call(self, now: Int) -> Bool {
  every at in 0..@saved.groups.size {
    not @is_homeless(GroupId(at), now)
      or (@refused_at.get(GroupId(at)) is some(time) and now < time + 300)
  }
}

// The call was answered, but nobody offered for the lot or could take this group of it.
spec fn Auction.finds_no_room(self, id: GroupId) -> Bool {
  @lot.has(id) and not @answered.is_empty() and @offers.is_empty() and not @takeable.has(id)
}
