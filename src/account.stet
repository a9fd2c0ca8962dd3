// The desk's record of one group: the pieces that have been cut for it, and those that count.
import ./ids { SheetId }
import ./rack { Placement, Start }

pub type Account {
  pub readonly size: Size,                  // The number of ordered parts in the group.
  pub readonly good: List<Placement> = [],  // All that were finished, or passed inspection.
  pub readonly credited: List<Placement> = [],
  pub readonly doubts: List<Doubt> = [],
}
  // Each part has exactly one credit, or the group has none yet.
  claim @credited.is_empty() or @credited.size == @size
  claim every member, piece in @credited { piece.part.member == member }

  // The credited pieces are good, and from one sheet.
  claim every piece in @credited { @good.has(piece) and piece.sheet == @credited[0].sheet }

  // No whole set goes without its credit.
  claim every piece in @good {
    if every member in 0..@size { has_member(@good, piece.sheet, member) } {
      @credited.size == @size
    }
  }

  claim every method { @size == old @size }

  // A credit is never moved or taken back.
  claim every method { (old @credited).is_empty() or @credited == old @credited }

// A piece that awaits inspection. Its part isn't cut again before `wait_until`.
pub data Doubt { piece: Placement, wait_until: Int }

pub fn Account.new(size: Size) -> Account {
  claim result.size == size and result.good.is_empty() and result.credited.is_empty()
  claim result.doubts.is_empty()

  Account { size }
}

pub fn Account.is_credited(self) -> Bool { not @credited.is_empty() }

pub fn Account.add_good(edit self, piece: Placement) {
  claim @good == old @good + [piece]
  claim @doubts == (old @doubts).filter(doubt => doubt.piece != piece)

  // The group is credited as soon as this piece's sheet has given all of its parts.
  claim if every member in 0..@size { has_member(@good, piece.sheet, member) } {
    @credited.size == @size
  }

  @doubts.retain(doubt => doubt.piece != piece)
  @good.push(piece)
  if @credited.is_empty() and whole_set(@good, piece.sheet, @size) is some(pieces) {
    @credited = pieces
  }
}

pub fn Account.add_doubtful(edit self, piece: Placement, wait_until: Int) {
  claim @good == old @good and @credited == old @credited
  claim @doubts == old @doubts + [Doubt { piece, wait_until }]

  @doubts.push(Doubt { piece, wait_until })
}

pub fn Account.reject(edit self, piece: Placement) {
  claim @good == old @good and @credited == old @credited
  claim @doubts == (old @doubts).filter(doubt => doubt.piece != piece)

  @doubts.retain(doubt => doubt.piece != piece)
}

pub fn Account.awaits(self, piece: Placement, now: Int) -> Bool {
  @doubts.any(doubt => doubt.piece == piece and now < doubt.wait_until)
}

// What each sheet that has pieces of this group still lacks. A start that lacks nothing, in a group
// that isn't credited, is waiting for the inspector.
pub fn Account.starts(self, now: Int) -> List<Start> {
  claim every start in result {
    any member: Int { @has_cut(start.sheet, member, now) }
  }

  claim every sheet: SheetId, member: Int {
    if @has_cut(sheet, member, now) {
      any start in result { start.sheet == sheet }
    }
  }

  claim every start in result {
    every member: Int {
      start.missing.has(member) == (0 <= member < @size and not @has_cut(start.sheet, member, now))
    }
  }

  pieces = @pieces_to_count_on(now)
  prove every piece in pieces { @has_cut(piece.sheet, piece.part.member, now) }
  sheets_of(pieces).map(sheet => Start { sheet, missing: missing_members(pieces, sheet, @size) })
}

fn Account.pieces_to_count_on(self, now: Int) -> List<Placement> {
  claim every sheet: SheetId, member: Int {
    has_member(result, sheet, member) == @has_cut(sheet, member, now)
  }

  @good + @doubts.filter(doubt => now < doubt.wait_until).map(doubt => doubt.piece)
}

fn sheets_of(pieces: [Placement]) -> List<SheetId> {
  claim every piece in pieces { result.has(piece.sheet) }
  claim every sheet in result {
    any piece in pieces { piece.sheet == sheet }
  }

  Set.of(pieces.map(piece => piece.sheet)).keys()
}

fn missing_members(pieces: [Placement], sheet: SheetId, size: Size) -> List<Int> {
  claim every member: Int {
    result.has(member) == (0 <= member < size and not has_member(pieces, sheet, member))
  }

  cut = Set.of(pieces.filter(piece => piece.sheet == sheet).map(piece => piece.part.member))
  List.filled_by(size, member => member).filter(member => not cut.has(member))
}

pub fn Account.needs_cutting(self, now: Int) -> Bool {
  claim if @size > 0 {
    result
      == (@credited.is_empty() and not any sheet: SheetId {
        every member in 0..@size { @has_cut(sheet, member, now) }
      })
  }

  // Only a credit, or a doubtful piece whose time hasn't run out, holds a group back.
  claim result or @size == 0 or @credited.size == @size or @awaits_verdict(now)

  not @is_credited() and @starts(now).all(start => not start.missing.is_empty())
}

pub spec fn Account.awaits_verdict(self, now: Int) -> Bool {
  any doubt in @doubts { now < doubt.wait_until }
}

// Whether the sheet has given a piece for this member that's good, or is still worth waiting for.
pub spec fn Account.has_cut(self, sheet: SheetId, member: Int, now: Int) -> Bool {
  has_member(@good, sheet, member) or any doubt in @doubts {
    now < doubt.wait_until and doubt.piece.sheet == sheet and doubt.piece.part.member == member
  }
}

pub spec fn has_member(pieces: [Placement], sheet: SheetId, member: Int) -> Bool {
  any piece in pieces { piece.sheet == sheet and piece.part.member == member }
}

// Returns one piece for each member, all from this sheet, if there are such pieces.
fn whole_set(pieces: [Placement], sheet: SheetId, size: Size) -> List<Placement>? {
  claim (result is not none) == every member in 0..size { has_member(pieces, sheet, member) }
  claim if result is some(set) {
    set.size == size and every member, piece in set {
      pieces.has(piece) and piece.sheet == sheet and piece.part.member == member
    }
  }

  // Members are cut in order, so this saves a long search for each piece of a large set.
  if size > 0 and not pieces.any(piece => piece.sheet == sheet and piece.part.member == size - 1) {
    return none
  }

  // A file's pieces may come in any order, and this is much quicker than the search too.
  if not missing_members(pieces, sheet, size).is_empty() { return none }

  var set = List<Placement>()
  for member in 0..size {
    set.push(try pieces.first_where(piece => piece.sheet == sheet and piece.part.member == member))
  }

  set
}
