// Finds room for parts on a sheet. This only proposes places: Sheet.reserve has the last word.
import ./geometry { Length, Offset, Rect, are_apart }
import ./sheet { Sheet }

pub data Shape { width: Length, height: Length, can_turn: Bool }

// The free space on a sheet, as all of the largest rectangles that fit there. These may overlap.
pub type Space {
  pub readonly kerf: Offset,
  pub readonly gaps: List<Rect>,
  pub readonly obstacle_count: Int = 0,  // The holes, cuts and parts that the gaps lie around.
}

// Which way round a part is put, where it fits both ways.
type Turning = lying | standing | tightest

pub spec fn Space.has_room(self, rect: Rect) -> Bool { is_in_any(@gaps, rect) }

pub spec fn is_in_any(gaps: [Rect], rect: Rect) -> Bool {
  any gap in gaps { gap.contains(rect) }
}

pub fn Space.of(sheet: Sheet) -> Space {
  claim result.kerf == sheet.kerf
  claim result.obstacle_count == sheet.burned.size + sheet.reserved.size

  // No free place is overlooked.
  claim every rect: Rect {
    if sheet.is_free(rect) { result.has_room(rect) }
  }

  var space = Space { kerf: sheet.kerf, gaps: [sheet.bounds] }
  for rect in sheet.burned { space.occupy(rect) }
  for rect in sheet.reserved { space.occupy(rect) }
  space
}

pub fn Space.largest_gap(self) -> Rect? { @gaps.max_by(gap => gap.area()) }

// Takes room for all of the shapes, or for none. The result has a place for each, in their order.
// This is quick, but can miss a layout of several shapes, which Search.place_all would find.
pub fn Space.place_all(edit self, shapes: [Shape]) -> List<Rect>? {
  claim if result is none { self == old self }

  if shapes.any(shape => @best_place(shape, :tightest) is none) { return none }

  for turning in Turning.all {
    var trial = copy self
    places = trial.fill(shapes, turning) else continue
    self = trial
    return places
  }

  none
}

// Places the largest shapes first. If one doesn't fit, those before it stay.
fn Space.fill(edit self, shapes: [Shape], turning: Turning) -> List<Rect>? {
  largest_first =
    List.filled_by(shapes.size, at => at).sorted_by(at => -shapes[at].width * shapes[at].height)

  var places = List<(Int, Rect)>()
  for at in largest_first {
    place = try @best_place(shapes[at], turning)
    @occupy(place)
    places.push((at, place))
  }

  places.sorted_by(((at, _)) => at).map(((_, place)) => place)
}

// Packs toward the left edge, so that what remains is one large offcut.
fn Space.best_place(self, shape: Shape, turning: Turning) -> Rect? {
  var places = List<Rect>()
  for gap in @gaps {
    upright = Rect { ..gap, width: shape.width, height: shape.height }
    turned = Rect { ..gap, width: shape.height, height: shape.width }
    if gap.contains(upright) { places.push(upright) }
    if shape.can_turn and gap.contains(turned) { places.push(turned) }
  }

  places.min_by(place => {
    is_second_choice = match turning {
      :lying => place.width < place.height
      :standing => place.width > place.height
      :tightest => false
    }

    (is_second_choice, place.right(), place.y)
  })
}

pub fn Space.occupy(edit self, used: Rect) {
  claim @kerf == old @kerf and @obstacle_count == old @obstacle_count + 1
  claim every rect: Rect {
    if (old self).has_room(rect) and are_apart(rect, used, @kerf) { @has_room(rect) }
  }

  var kept = List<Rect>(), remains = List<Rect>()
  for at, gap in @gaps {
    invariant every rect: Rect {
      if is_in_any(@gaps[..at], rect) and are_apart(rect, used, @kerf) {
        is_in_any(kept, rect) or is_in_any(remains, rect)
      }
    }

    if are_apart(gap, used, @kerf) {
      kept.push(gap)
    } else {
      remains.extend(around(used, gap, @kerf))
    }
  }

  // With the largest first, a gap comes after any that contains it.
  largest_first = remains.sorted_by(rect => -rect.area())
  for at, gap in largest_first {
    invariant every rect: Rect {
      if @has_room(rect) and are_apart(rect, used, @kerf) {
        is_in_any(kept, rect) or is_in_any(largest_first[at..], rect)
      }
    }

    if not kept.any(larger => larger.contains(gap)) { kept.push(gap) }
  }

  @gaps = kept
  @obstacle_count += 1
}

// The parts of a gap that are left of, right of, above and below an area that reaches into it.
fn around(used: Rect, gap: Rect, kerf: Offset) -> List<Rect> {
  claim every rect: Rect {
    if gap.contains(rect) and are_apart(rect, used, kerf) { is_in_any(result, rect) }
  }

  left = used.x - kerf
  right = used.right() + kerf
  top = used.y - kerf
  bottom = used.bottom() + kerf

  var sides = List<Rect>()
  if left > gap.x { sides.push(Rect { ..gap, width: left - gap.x }) }
  if right < gap.right() {
    sides.push(Rect { ..gap, x: right, width: gap.right() - right })
  }

  if top > gap.y { sides.push(Rect { ..gap, height: top - gap.y }) }
  if bottom < gap.bottom() {
    sides.push(Rect { ..gap, y: bottom, height: gap.bottom() - bottom })
  }

  sides
}
