// The desk's record of one group: the pieces that have been cut for it, and those that count.
import ./ids { SheetId }
import ./rack { Placement }
import ./starts { Start, count_pieces, has_member }

pub type Account {
  pub readonly size: Size,                  // The number of ordered parts in the group.
  pub readonly good: List<Placement> = [],  // All that were finished, or passed inspection.
  pub readonly credited: List<Placement> = [],
  pub readonly doubts: List<Doubt> = [],

  // For each sheet and member. The box keeps an account small, since the desk often goes through
  // all of them.
  first_good: Box<Map<(SheetId, Int), Placement>> = Box.of(Map()),
}
  // Each part has exactly one credit, or the group has none yet.
  claim @credited.is_empty() or @credited.size == @size
  claim every member, piece in @credited { piece.part.member == member }

  // The credited pieces are good, and from one sheet.
  claim every piece in @credited { @good.has(piece) and piece.sheet == @credited[0].sheet }

  // No whole set goes without its credit.
  claim every piece in @good {
    if every member in 0..@size { has_member(@good, piece.sheet, member) } {
      @credited.size == @size
    }
  }

  // The index has a piece for just the members that each sheet has given.
  claim every piece in @good { @first_good.has((piece.sheet, piece.part.member)) }
  claim every key, piece in @first_good {
    @good.has(piece) and key == (piece.sheet, piece.part.member)
  }

  claim every method { @size == old @size }

  // A credit is never moved or taken back.
  claim every method { (old @credited).is_empty() or @credited == old @credited }

// A piece that awaits inspection. Its part isn't cut again before `wait_until`.
pub data Doubt { piece: Placement, wait_until: Int }

pub fn Account.new(size: Size) -> Account {
  claim result.size == size and result.good.is_empty() and result.credited.is_empty()
  claim result.doubts.is_empty()

  Account { size }
}

pub fn Account.is_credited(self) -> Bool { not @credited.is_empty() }

pub fn Account.add_good(edit self, piece: Placement) {
  claim @good == old @good + [piece]
  claim @doubts == (old @doubts).filter(doubt => doubt.piece != piece)

  // The group is credited as soon as this piece's sheet has given all of its parts.
  claim if every member in 0..@size { has_member(@good, piece.sheet, member) } {
    @credited.size == @size
  }

  @doubts.retain(doubt => doubt.piece != piece)
  @good.push(piece)
  _ = @first_good.get_or_insert((piece.sheet, piece.part.member), piece)
  if @credited.is_empty() and whole_set(@first_good, piece.sheet, @size) is some(pieces) {
    @credited = pieces
  }
}

pub fn Account.add_doubtful(edit self, piece: Placement, wait_until: Int) {
  claim @good == old @good and @credited == old @credited
  claim @doubts == old @doubts + [Doubt { piece, wait_until }]

  @doubts.push(Doubt { piece, wait_until })
}

pub fn Account.reject(edit self, piece: Placement) {
  claim @good == old @good and @credited == old @credited
  claim @doubts == (old @doubts).filter(doubt => doubt.piece != piece)

  @doubts.retain(doubt => doubt.piece != piece)
}

pub fn Account.awaits(self, piece: Placement, now: Int) -> Bool {
  @doubts.any(doubt => doubt.piece == piece and now < doubt.wait_until)
}

// What each sheet that has pieces of this group still lacks. A start that lacks nothing, in a group
// that isn't credited, is waiting for the inspector.
pub fn Account.starts(self, now: Int) -> List<Start> {
  claim every start in result {
    any member: Int { @has_cut(start.sheet, member, now) }
  }

  claim every sheet: SheetId, member: Int {
    if @has_cut(sheet, member, now) {
      any start in result { start.sheet == sheet }
    }
  }

  claim every start in result {
    every member: Int {
      start.missing.has(member) == (0 <= member < @size and not @has_cut(start.sheet, member, now))
    }
  }

  pieces = @pieces_to_count_on(now)
  prove every piece in pieces { @has_cut(piece.sheet, piece.part.member, now) }
  count_pieces([], @size, pieces)
}

fn Account.pieces_to_count_on(self, now: Int) -> List<Placement> {
  claim every sheet: SheetId, member: Int {
    has_member(result, sheet, member) == @has_cut(sheet, member, now)
  }

  @good + @doubts.filter(doubt => now < doubt.wait_until).map(doubt => doubt.piece)
}

pub fn Account.needs_cutting(self, now: Int) -> Bool {
  claim if @size > 0 {
    result
      == (@credited.is_empty() and not any sheet: SheetId {
        every member in 0..@size { @has_cut(sheet, member, now) }
      })
  }

  // Only a credit, or a doubtful piece whose time hasn't run out, holds a group back.
  claim result or @size == 0 or @credited.size == @size or @awaits_verdict(now)

  not @is_credited() and @starts(now).all(start => not start.missing.is_empty())
}

pub spec fn Account.awaits_verdict(self, now: Int) -> Bool {
  any doubt in @doubts { now < doubt.wait_until }
}

// Whether the sheet has given a piece for this member that's good, or is still worth waiting for.
pub spec fn Account.has_cut(self, sheet: SheetId, member: Int, now: Int) -> Bool {
  has_member(@good, sheet, member) or any doubt in @doubts {
    now < doubt.wait_until and doubt.piece.sheet == sheet and doubt.piece.part.member == member
  }
}

// Returns one piece for each member, all from this sheet, if there are such pieces.
fn whole_set(
  pieces: Map<(SheetId, Int), Placement>,
  sheet: SheetId,
  size: Size,
) -> List<Placement>? {
  claim (result is not none) == every member in 0..size { pieces.has((sheet, member)) }
  claim if result is some(set) {
    set.size == size and every member, piece in set { pieces.get((sheet, member)) == piece }
  }

  // Members are cut in order, so it's the last one that an unfinished set is likeliest to lack.
  var set = List<Placement>()
  for member in reverse 0..size {
    invariant set.size == size - member
    invariant every at, piece in set { pieces.get((sheet, size - 1 - at)) == piece }

    set.push(try pieces.get((sheet, member)))
  }

  set.reversed()
}
