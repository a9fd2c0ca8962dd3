// Which offcuts are used up, and so go in the skip at the end of a shift.
import ./geometry { Length, Offset, Rect }
import ./space { is_clear_of }
import ./workshop { Board, Machine, Name, Workshop }

pub data Discard { cutter: Name, board: Board }

// Takes the used-up offcuts out of the next shift's workshop, and returns them in the file's order.
pub fn discard_used_up(edit shop: Workshop, side: Length) -> List<Discard> {
  // Each cutter stays, and loses just the sheets that can go. Nothing else changes.
  claim shop == Workshop { ..old shop, cutters: shop.cutters }
  claim shop.cutters.size == old shop.cutters.size
  claim every at, before in old shop.cutters {
    shop.cutters[at] == Machine {
      ..before,
      sheets: before.sheets.filter(board => not can_go(board, side, shop.kerf)),
    }
  }

  // No piece is forgotten, and no room for the square is thrown away.
  claim every at, before in old shop.cutters {
    every board in before.sheets {
      if not board.pieces.is_empty() or has_room(board, side, shop.kerf) {
        shop.cutters[at].sheets.has(board)
      }
    }
  }

  // The result names just the sheets that were lost.
  claim every discard: Discard {
    result.has(discard) == any at, before in old shop.cutters {
      before.name == discard.cutter
        and before.sheets.has(discard.board)
        and not shop.cutters[at].sheets.has(discard.board)
    }
  }

  var discards = List<Discard>()
  for edit machine in shop.cutters {
    sheets = replace(edit machine.sheets, [])
    spec earlier = discards
    for turn, board in sheets {
      invariant machine.sheets == sheets[..turn].filter(seen => not can_go(seen, side, shop.kerf))
      invariant every discard: Discard {
        discards.has(discard)
          == (earlier.has(discard)
            or (can_go(discard.board, side, shop.kerf)
              and discard.cutter == machine.name
              and sheets[..turn].has(discard.board)))
      }

      if can_go(board, side, shop.kerf) {
        discards.push(Discard { cutter: machine.name, board })
      } else {
        machine.sheets.push(board)
      }
    }
  }

  discards
}

// A piece that still awaits its credit or its inspection would be forgotten with its sheet.
fn can_go(board: Board, side: Length, kerf: Offset) -> Bool {
  claim result
    == ((board.is_offcut or board.holes.size > 0)
      and board.pieces.size == 0
      and not has_room(board, side, kerf))

  is_offcut = board.is_offcut or not board.holes.is_empty()
  is_offcut and board.pieces.is_empty() and not fits_among_holes(board, side, kerf)
}

// Slides the square down one column after another. This doesn't use a Space, which takes minutes to
// list the gaps among a few thousand scattered holes.
fn fits_among_holes(board: Board, side: Length, kerf: Offset) -> Bool {
  claim result == has_room(board, side, kerf)

  from_top = board.holes.sorted_by(hole => hole.y)
  var x = 0
  while x + side <= board.width {
    invariant every square: Rect { square.x >= x or not is_place(square, board, side, kerf) }

    (y, next_x) = slide_down(from_top, x, side, kerf)
    if y + side <= board.height {
      prove is_place(Rect { x, y, width: side, height: side }, board, side, kerf)
      return true
    }

    x = min(next_x, board.width)
  }

  false
}

// Returns the first y at which a square at this x is clear of the holes, and the next x at which it
// could be clear any higher up, since it has passed one of the holes that were in its way.
fn slide_down(from_top: [Rect], x: Offset, side: Length, kerf: Offset) -> (Int, Int) {
  proved require every j, hole in from_top {
    every i in 0..j { from_top[i].y <= hole.y }
  }

  claim result.0 >= 0 and result.1 > x
  claim every square: Rect {
    if square.width == side and square.height == side {
      (if square.x == x and square.y == result.0 { is_clear_of(from_top, square, kerf) })
        and (if x <= square.x < result.1 and square.y < result.0 {
          not is_clear_of(from_top, square, kerf)
        })
    }
  }

  var y = 0, next_x = Int.max_value()
  for at, hole in from_top {
    invariant every passed in from_top[..at] {
      x + side + kerf <= passed.x or passed.right() + kerf <= x or passed.bottom() + kerf <= y
    }

    if y + side + kerf <= hole.y { break }
    is_beside = x + side + kerf <= hole.x or hole.right() + kerf <= x
    if is_beside or hole.bottom() + kerf <= y { continue }
    y = hole.bottom() + kerf
    next_x = min(next_x, hole.right() + kerf)
  }

  (y, next_x)
}

spec fn has_room(board: Board, side: Length, kerf: Offset) -> Bool {
  any square: Rect { is_place(square, board, side, kerf) }
}

// It's a square of this size that's on the sheet, and a kerf from every hole.
spec fn is_place(square: Rect, board: Board, side: Length, kerf: Offset) -> Bool {
  square.width == side
    and square.height == side
    and Rect { x: 0, y: 0, width: board.width, height: board.height }.contains(square)
    and is_clear_of(board.holes, square, kerf)
}
