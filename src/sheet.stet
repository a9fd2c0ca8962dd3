// The geometry of one sheet or offcut: which areas are reserved or may have been cut. Its material
// is in the Stock that holds it, and its name in the file's Board.
import ./geometry { Length, Offset, Rect, are_apart }

pub type Sheet {
  pub readonly bounds: Rect,
  pub readonly kerf: Offset,
  pub readonly burned: List<Rect>,  // Every area that may have been cut, even in part.
  pub readonly reserved: List<Rect>,
}
  claim every rect in @reserved { @bounds.contains(rect) }
  claim every rect in @reserved {
    every hole in @burned { are_apart(rect, hole, @kerf) }
  }
  claim every i, a in @reserved {
    every j, b in @reserved { i == j or are_apart(a, b, @kerf) }
  }

  claim every method { @bounds == old @bounds and @kerf == old @kerf }

  // A cut is never forgotten.
  claim every method {
    every hole in old @burned { @burned.has(hole) }
  }

pub fn Sheet.new(width: Length, height: Length, kerf: Offset, holes: [Rect]) -> Sheet {
  claim result.bounds == Rect { x: 0, y: 0, width, height } and result.kerf == kerf
  claim result.burned == holes and result.reserved.is_empty()

  Sheet { bounds: Rect { x: 0, y: 0, width, height }, kerf, burned: copy holes, reserved: [] }
}

pub fn Sheet.is_untouched(self) -> Bool { @burned.is_empty() and @reserved.is_empty() }

pub fn Sheet.is_free(self, rect: Rect) -> Bool {
  @bounds.contains(rect)
    and @burned.all(hole => are_apart(rect, hole, @kerf))
    and @reserved.all(other => are_apart(rect, other, @kerf))
}

// Returns false, and changes nothing, if the area isn't free.
pub fn Sheet.reserve(edit self, rect: Rect) -> Bool {
  claim result == (old self).is_free(rect)
  claim @reserved == if result { old @reserved + [rect] } else { old @reserved }
  claim @burned == old @burned

  if not @is_free(rect) { return false }
  @reserved.push(rect)
  true
}

// Frees a reserved area. Returns false if it wasn't reserved.
pub fn Sheet.release(edit self, rect: Rect) -> Bool {
  claim result == (old @reserved).has(rect)
  claim every other: Rect {
    @reserved.has(other) == (other != rect and (old @reserved).has(other))
  }

  claim is_permutation(old @reserved, if result { @reserved + [rect] } else { @reserved })
  claim @burned == old @burned

  at = @reserved.find(rect) else return false
  _ = @reserved.swap_remove(at)
  true
}

pub fn Sheet.release_all(edit self) {
  claim @reserved.is_empty() and @burned == old @burned

  @reserved.clear()
}

// Gives up a reserved area for good. The laser may only start there after this has returned true,
// so that a cut is on record even if the power fails during it.
pub fn Sheet.burn(edit self, rect: Rect) -> Bool {
  claim result == (old @reserved).has(rect)
  claim @burned == if result { old @burned + [rect] } else { old @burned }
  claim is_permutation(old @reserved, if result { @reserved + [rect] } else { @reserved })

  // The laser stays on the sheet, and away from earlier cuts and from other parts.
  claim if result { @bounds.contains(rect) }
  claim if result {
    every hole in old @burned { are_apart(rect, hole, @kerf) }
  }

  claim if result {
    every other in @reserved { are_apart(rect, other, @kerf) }
  }

  if not @release(rect) { return false }
  @burned.push(rect)
  true
}
