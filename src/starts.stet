// What each sheet lacks of a group. The desk works this out from the pieces that it has heard of,
// and a cutter then counts its own pieces too.
import ./ids { SheetId }
import ./rack { Placement }

// A sheet from which some of a set's members have been cut, and the members that it lacks.
pub data Start { sheet: SheetId, missing: List<Int> }

// The starts of a group of this size, once these pieces of it count as cut too.
pub fn count_pieces(starts: [Start], size: Size, pieces: [Placement]) -> List<Start> {
  claim every sheet: SheetId {
    (any start in result { start.sheet == sheet })
      == ((any start in starts { start.sheet == sheet })
        or any piece in pieces { piece.sheet == sheet })
  }

  claim every start in result {
    every member: Int {
      start.missing.has(member)
        == (0 <= member < size
          and is_lacking(starts, start.sheet, member)
          and not has_member(pieces, start.sheet, member))
    }
  }

  var sheets = starts.map(start => start.sheet)
  for at, piece in pieces {
    invariant every sheet: SheetId {
      sheets.has(sheet)
        == ((any start in starts { start.sheet == sheet })
          or any done in pieces[..at] { done.sheet == sheet })
    }

    sheets.push_unique(piece.sheet)
  }

  sheets.map(sheet => Start { sheet, missing: missing_on(sheet, starts, size, pieces) })
}

fn missing_on(sheet: SheetId, starts: [Start], size: Size, pieces: [Placement]) -> List<Int> {
  claim every member: Int {
    result.has(member)
      == (0 <= member < size
        and is_lacking(starts, sheet, member)
        and not has_member(pieces, sheet, member))
  }

  // Other claims call this through Account.starts and Need.counting, and would say less if it could
  // panic.
  claim never panics

  var is_cut = List.filled(size, false)
  for at, piece in pieces {
    invariant is_cut.size == size
      and every member in 0..size { is_cut[member] == has_member(pieces[..at], sheet, member) }

    if piece.sheet == sheet and 0 <= piece.part.member < size { is_cut[piece.part.member] = true }
  }

  uncut = List.filled_by(size, member => member).filter(member => not is_cut[member])
  start = starts.first_where(start => start.sheet == sheet) else return uncut
  missing = Set.of(start.missing)
  uncut.filter(member => missing.has(member))
}

// A sheet that isn't among the starts lacks everything.
pub spec fn is_lacking(starts: [Start], sheet: SheetId, member: Int) -> Bool {
  start = starts.first_where(start => start.sheet == sheet) else return true
  start.missing.has(member)
}

pub spec fn has_member(pieces: [Placement], sheet: SheetId, member: Int) -> Bool {
  any piece in pieces { piece.sheet == sheet and piece.part.member == member }
}
