// Finds room for parts on a sheet.
import ./geometry { Length, Offset, Rect, are_apart }
import ./sheet { Sheet }

pub data Shape { width: Length, height: Length, can_turn: Bool }

// The free space on a sheet, as all of the largest rectangles that fit there. These may overlap.
pub type Space {
  pub readonly kerf: Offset,
  pub readonly gaps: List<Rect>,
  pub readonly obstacle_count: Int = 0,  // The holes, cuts and parts that the gaps lie around.
}

// Which way round a part is put, where it fits both ways.
type Turning = lying | standing | tightest

pub spec fn Space.has_room(self, rect: Rect) -> Bool { is_in_any(@gaps, rect) }

pub spec fn is_in_any(gaps: [Rect], rect: Rect) -> Bool {
  any gap in gaps { gap.contains(rect) }
}

// Each shape has a free place of its size, at least a kerf from the others.
pub spec fn is_layout(space: Space, shapes: [Shape], layout: [Rect]) -> Bool {
  layout.size == shapes.size
    and (every i in 0..layout.size {
      has_shape(layout[i], shapes[i]) and space.has_room(layout[i])
    })
    and are_all_apart(layout, space.kerf)
}

pub spec fn are_all_apart(places: [Rect], kerf: Offset) -> Bool {
  every i in 0..places.size {
    every j in 0..places.size { i == j or are_apart(places[i], places[j], kerf) }
  }
}

pub spec fn has_shape(rect: Rect, shape: Shape) -> Bool {
  (rect.width == shape.width and rect.height == shape.height)
    or (shape.can_turn and rect.width == shape.height and rect.height == shape.width)
}

// Whether this is what's left of `before` once these places are taken, no more and no less.
pub spec fn Space.is_rest_of(self, before: Space, places: [Rect]) -> Bool {
  @kerf == before.kerf
    and @obstacle_count == before.obstacle_count + places.size
    and every rect: Rect {
      @has_room(rect) == (before.has_room(rect) and is_clear_of(places, rect, @kerf))
    }
}

pub spec fn Space.is_within(self, larger: Space) -> Bool {
  @kerf == larger.kerf and every rect: Rect { not @has_room(rect) or larger.has_room(rect) }
}

pub spec fn is_clear_of(areas: [Rect], rect: Rect, kerf: Offset) -> Bool {
  every area in areas { are_apart(rect, area, kerf) }
}

// Whether this has every free place on the sheet, and no other.
pub spec fn Space.is_free_on(self, sheet: Sheet) -> Bool {
  @kerf == sheet.kerf
    and @obstacle_count == sheet.burned.size + sheet.reserved.size
    and every rect: Rect { @has_room(rect) == sheet.is_free(rect) }
}

pub fn Space.of(sheet: Sheet) -> Space {
  claim result.is_free_on(sheet)

  var space = Space { kerf: sheet.kerf, gaps: [sheet.bounds] }
  for rect in sheet.burned { space.occupy(rect) }
  for rect in sheet.reserved { space.occupy(rect) }
  space
}

pub fn Space.largest_gap(self) -> Rect? { @gaps.max_by(gap => gap.area()) }

// Takes room for all of the shapes, or for none. The result has a place for each, in their order.
// This is quick, but can miss a layout of several shapes, which Search.place_all would find.
pub fn Space.place_all(edit self, shapes: [Shape]) -> List<Rect>? {
  claim if result is none { identical(self, old self) }
  claim if result is some(places) {
    is_layout(old self, shapes, places) and @is_rest_of(old self, places)
  }

  if shapes.any(shape => @best_place(shape, :tightest) is none) { return none }

  for turning in Turning.all {
    var trial = copy self
    places = trial.fill(shapes, turning) else continue
    self = trial
    return places
  }

  none
}

// Takes just these places, if all of them are free.
pub fn Space.take_places(edit self, places: [Rect]) -> Bool {
  claim if not result { identical(self, old self) }
  claim if result {
    (every place in places { (old self).has_room(place) })
      and are_all_apart(places, @kerf)
      and @is_rest_of(old self, places)
  }

  var trial = copy self
  for at, place in places {
    invariant trial.is_rest_of(self, places[..at]) and are_all_apart(places[..at], @kerf)

    if not trial.gaps.any(gap => gap.contains(place)) { return false }
    trial.occupy(place)
  }

  self = trial
  true
}

// Places the largest shapes first. If one doesn't fit, those before it stay.
fn Space.fill(edit self, shapes: [Shape], turning: Turning) -> List<Rect>? {
  claim if result is some(places) {
    is_layout(old self, shapes, places) and @is_rest_of(old self, places)
  }

  order = order_by_area(shapes)
  var places = List<Rect>()
  for turn, at in order {
    invariant places.size == turn and @is_rest_of(old self, places)
    invariant every i in 0..turn {
      has_shape(places[i], shapes[order[i]]) and (old self).has_room(places[i])
    }

    invariant are_all_apart(places, @kerf)

    place = try @best_place(shapes[at], turning)
    @occupy(place)
    places.push(place)
  }

  restore_order(places, order)
}

fn order_by_area(shapes: [Shape]) -> List<Int> {
  claim is_order(result, shapes.size)

  List.filled_by(shapes.size, at => at).sorted_by(at => -shapes[at].width * shapes[at].height)
}

// Takes the places that were found for the shapes in this order, and puts each at its shape's
// index.
pub fn restore_order(places: [Rect], order: [Int]) -> List<Rect> {
  proved require is_order(order, places.size)
  claim result.size == places.size
  claim every turn, at in order { result[at] == places[turn] }
  claim every at in 0..result.size {
    any turn in 0..order.size { order[turn] == at and result[at] == places[turn] }
  }

  proof pigeonhole_in_range(order, at => at, 0, places.size)
  var restored = copy places
  for turn, at in order { restored[at] = places[turn] }

  restored
}

pub spec fn is_order(order: [Int], size: Int) -> Bool {
  order.size == size and order.all_distinct(at => at) and every at in order { 0 <= at < size }
}

// Packs toward the left edge, so that what remains is one large offcut.
fn Space.best_place(self, shape: Shape, turning: Turning) -> Rect? {
  claim if result is some(place) { has_shape(place, shape) and @has_room(place) }

  var places = List<Rect>()
  for gap in @gaps {
    upright = Rect { ..gap, width: shape.width, height: shape.height }
    turned = Rect { ..gap, width: shape.height, height: shape.width }
    if gap.contains(upright) { places.push(upright) }
    if shape.can_turn and gap.contains(turned) { places.push(turned) }
  }

  places.min_by(place => {
    is_second_choice = match turning {
      :lying => place.width < place.height
      :standing => place.width > place.height
      :tightest => false
    }

    (is_second_choice, place.right(), place.y)
  })
}

pub fn Space.occupy(edit self, used: Rect) {
  claim @kerf == old @kerf and @obstacle_count == old @obstacle_count + 1
  claim every rect: Rect {
    @has_room(rect) == ((old self).has_room(rect) and are_apart(rect, used, @kerf))
  }

  var kept = List<Rect>(), remains = List<Rect>()
  for at, gap in @gaps {
    invariant every rect: Rect {
      if is_in_any(@gaps[..at], rect) and are_apart(rect, used, @kerf) {
        is_in_any(kept, rect) or is_in_any(remains, rect)
      }
    }

    invariant every part in kept + remains { @has_room(part) and are_apart(part, used, @kerf) }

    if are_apart(gap, used, @kerf) {
      kept.push(gap)
    } else {
      remains.extend(around(used, gap, @kerf))
    }
  }

  // With the largest first, a gap comes after any that contains it.
  largest_first = remains.sorted_by(rect => -rect.area())
  for at, gap in largest_first {
    invariant every rect: Rect {
      if @has_room(rect) and are_apart(rect, used, @kerf) {
        is_in_any(kept, rect) or is_in_any(largest_first[at..], rect)
      }
    }

    if not kept.any(larger => larger.contains(gap)) { kept.push(gap) }
  }

  @gaps = kept
  @obstacle_count += 1
}

// The parts of a gap that are left of, right of, above and below an area that reaches into it.
fn around(used: Rect, gap: Rect, kerf: Offset) -> List<Rect> {
  claim every rect: Rect {
    if gap.contains(rect) and are_apart(rect, used, kerf) { is_in_any(result, rect) }
  }

  claim if not are_apart(gap, used, kerf) {
    every side in result { gap.contains(side) and are_apart(side, used, kerf) }
  }

  left = used.x - kerf
  right = used.right() + kerf
  top = used.y - kerf
  bottom = used.bottom() + kerf

  var sides = List<Rect>()
  if left > gap.x { sides.push(Rect { ..gap, width: left - gap.x }) }
  if right < gap.right() {
    sides.push(Rect { ..gap, x: right, width: gap.right() - right })
  }

  if top > gap.y { sides.push(Rect { ..gap, height: top - gap.y }) }
  if bottom < gap.bottom() {
    sides.push(Rect { ..gap, y: bottom, height: gap.bottom() - bottom })
  }

  sides
}
