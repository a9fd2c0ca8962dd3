// Which offcuts are used up, and so go in the skip at the end of a shift.
import ./geometry { Length, Offset, Rect }
import ./workshop { Board, Name, Workshop }

pub data Discard { cutter: Name, board: Board }

// Takes the used-up offcuts out of the next shift's workshop, and returns them in the file's order.
pub fn discard_used_up(edit shop: Workshop, side: Length) -> List<Discard> {
  var discards = List<Discard>()
  for edit machine in shop.cutters {
    for board in replace(edit machine.sheets, []) {
      if can_go(board, side, shop.kerf) {
        discards.push(Discard { cutter: machine.name, board })
      } else {
        machine.sheets.push(board)
      }
    }
  }

  discards
}

// A piece that still awaits its credit or its inspection would be forgotten with its sheet.
fn can_go(board: Board, side: Length, kerf: Offset) -> Bool {
  is_offcut = board.is_offcut or not board.holes.is_empty()
  is_offcut and board.pieces.is_empty() and not fits_among_holes(board, side, kerf)
}

// Slides the square down one column after another. This doesn't use a Space, which takes minutes to
// list the gaps among a few thousand scattered holes.
fn fits_among_holes(board: Board, side: Length, kerf: Offset) -> Bool {
  from_top = board.holes.sorted_by(hole => hole.y)
  var x = 0
  while x + side <= board.width {
    (y, next_x) = slide_down(from_top, x, side, kerf)
    if y + side <= board.height { return true }
    x = min(next_x, board.width)
  }

  false
}

// Returns the first y at which a square at this x is clear of the holes, and the next x at which it
// could be clear any higher up, since it has passed one of the holes that were in its way.
fn slide_down(from_top: [Rect], x: Offset, side: Length, kerf: Offset) -> (Int, Int) {
  var y = 0, next_x = Int.max_value()
  for hole in from_top {
    if y + side + kerf <= hole.y { break }
    is_beside = x + side + kerf <= hole.x or hole.right() + kerf <= x
    if is_beside or hole.bottom() + kerf <= y { continue }
    y = hole.bottom() + kerf
    next_x = min(next_x, hole.right() + kerf)
  }

  (y, next_x)
}
