// A sheet's free space when it was last planned on, which is slow to work out again. What has been
// reserved since is kept apart, as most offers lose and are released before the next plan.
import ./geometry { Rect }
import ./sheet { Sheet }
import ./space { Space, is_clear_of }

pub type Survey {
  pub readonly space: Space,
  reserved_since: List<Rect> = [],
  bounds: ProofOnly<Rect>,
  obstacles: ProofOnly<List<Rect>>,  // What the space lies around.
}
  claim @space.obstacle_count == @obstacles.size
  claim every rect: Rect {
    @space.has_room(rect) == (@bounds.contains(rect) and is_clear_of(@obstacles, rect, @space.kerf))
  }

// Whether it knows of all of this sheet's holes, cuts and reservations, and of no others.
pub spec fn Survey.matches(self, sheet: Sheet) -> Bool {
  @bounds == sheet.bounds
    and @space.kerf == sheet.kerf
    and is_permutation(@obstacles + @reserved_since, sheet.burned + sheet.reserved)
}

pub fn Survey.of(sheet: Sheet) -> Survey {
  claim result.matches(sheet)

  Survey {
    space: Space.of(sheet),
    bounds: proof_only(sheet.bounds),
    obstacles: proof_only(sheet.burned + sheet.reserved),
  }
}

// Brings the space up to date.
pub fn Survey.catch_up(edit self) {
  claim every sheet: Sheet {
    if (old self).matches(sheet) { @matches(sheet) and @space.is_free_on(sheet) }
  }

  for at, rect in @reserved_since {
    invariant @space.is_rest_of(old @space, @reserved_since[..at])

    @space.occupy(rect)
  }

  @obstacles = proof_only(@obstacles + @reserved_since)
  @reserved_since = []
}

pub fn Survey.reserve(edit self, rect: Rect) {
  claim every before: Sheet, after: Sheet {
    if (old self).matches(before) and has_one_more(after, before, rect) { @matches(after) }
  }

  @reserved_since.push(rect)
}

// Returns false if the space already lies around this area, so that a new survey is needed.
pub fn Survey.release(edit self, rect: Rect) -> Bool {
  claim every before: Sheet, after: Sheet {
    if result and (old self).matches(before) and has_one_more(before, after, rect) {
      @matches(after)
    }
  }

  at = @reserved_since.find(rect) else return false
  _ = @reserved_since.swap_remove(at)
  true
}

pub spec fn has_one_more(fuller: Sheet, sheet: Sheet, rect: Rect) -> Bool {
  fuller.bounds == sheet.bounds
    and fuller.kerf == sheet.kerf
    and fuller.burned == sheet.burned
    and is_permutation(fuller.reserved, sheet.reserved + [rect])
}
