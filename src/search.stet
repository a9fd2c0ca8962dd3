// Finds a layout for a few parts if there is one. Its time grows steeply with their number.
//
// In any layout, each part lies in one of the space's gaps, and of any two parts, one is left of or
// above the other. The search tries those choices, and keeps each part as far left and up as they
// allow. It only chooses for a pair of parts once they clash.
import ./geometry { Offset, Rect, are_apart }
import ./space { Shape, Space, has_shape, is_in_any, is_layout, is_order, restore_order }

// Up to these limits, a layout is never missed. Past them, the search could take too long.
const max_parts = 5
const max_obstacles = 5

pub type Search {
  // A set that fits nowhere is called for all day, so each search that fails is remembered.
  misfits: Set<Problem> = Set(),
}
  claim every problem in @misfits { not can_fit(problem.space, problem.shapes) }

// A place for each shape, and whether Space.place_all had missed this layout.
pub data Packing { places: List<Rect>, needed_search: Bool = false }

data Problem { space: Space, shapes: List<Shape> }

// A part's place so far, and the gap that it has to stay in.
data Slot { rect: Rect, gap: Rect }

// The part in the first slot is at least a kerf left of, or above, the one in the second.
data Relation { first: Int, side: Side, second: Int }
type Side = left_of | above

pub fn Search.new() -> Search { Search {} }

// Does what Space.place_all does, and searches if that finds no layout.
pub fn Search.place_all(edit self, edit space: Space, shapes: [Shape]) -> Packing? {
  claim terminates
  claim if shapes.size <= 5 and old space.obstacle_count <= 5 and can_fit(old space, shapes) {
    result is not none
  }

  claim if result is none { identical(space, old space) }
  claim if result is some(Packing { places, .. }) {
    is_layout(old space, shapes, places) and space.is_rest_of(old space, places)
  }

  if space.place_all(shapes) is some(places) { return Packing { places } }
  if shapes.size > max_parts or space.obstacle_count > max_obstacles { return none }

  // This is the usual reason, and it's too quick to find to be worth remembering.
  if shapes.any(shape => slots_for(shape, space.gaps).is_empty()) { return none }

  problem = Problem { space, shapes: copy shapes }
  if @misfits.has(problem) { return none }
  places = find_layout(space, shapes) else {
    @misfits.add(problem)
    return none
  }

  for place in places { space.occupy(place) }

  Packing { places, needed_search: true }
}

// The result has a place for each shape, in their order.
fn find_layout(space: Space, shapes: [Shape]) -> List<Rect>? {
  claim if can_fit(space, shapes) { result is not none }
  claim if result is some(places) { is_layout(space, shapes, places) }

  order = longest_first(shapes)
  in_order = order.map(at => shapes[at])
  prove every layout: List<Rect> {
    if is_layout(space, shapes, layout) { can_fit(space, in_order) }
  } by {
    fits_in_any_order(space, shapes, layout, order)
  }

  places = try complete(space, in_order, [], [])
  restore_order(places, order)
}

// Long and wide parts rule out the most, so the search starts with them.
fn longest_first(shapes: [Shape]) -> List<Int> {
  claim is_order(result, shapes.size)

  List.filled_by(shapes.size, at => at).sorted_by(at => -shapes[at].width - shapes[at].height)
}

// Finishes a layout in which the first shapes have these slots.
fn complete(space: Space, shapes: [Shape], slots: [Slot], relations: [Relation]) -> List<Rect>? {
  decreases (
    shapes.size - slots.size,
    unrelated_pairs(relations, slots.size),
    slots.sum(slot => slot.slack()),
  )
  claim terminates
  proved require slots.size <= shapes.size
  proved require every at, slot in slots { slot.suits(shapes[at], space.gaps) }
  claim if result is some(places) { is_layout(space, shapes, places) }
  claim every layout: List<Rect> {
    if is_layout(space, shapes, layout) and leads_to(slots, relations, layout, space.kerf) {
      result is not none
    }
  }

  // All relations are met before another is chosen, so they never form a circle, in which parts
  // would push each other across the sheet in small steps.
  for relation in relations {
    if relation.holds(slots[relation.first].rect, slots[relation.second].rect, space.kerf) {
      continue
    }

    var moved = copy slots
    moved[relation.second] =
      try slots[relation.second].pushed_past(slots[relation.first].rect, relation.side, space.kerf)
    return complete(space, shapes, moved, relations)
  }

  if first_clash(slots, space.kerf) is some((a, b)) {
    for relation in ways_apart(a, b) {
      proof relating_leaves_fewer(relations, relation, a, b, slots.size)
      if complete(space, shapes, slots, relations + [relation]) is some(places) { return places }
    }

    return none
  }

  shape = shapes.get(slots.size) else return slots.map(slot => slot.rect)
  for slot in slots_for(shape, space.gaps) {
    if complete(space, shapes, slots + [slot], relations) is some(places) { return places }
  }

  none
}

fn Relation.holds(self, first: Rect, second: Rect, kerf: Offset) -> Bool {
  match @side {
    :left_of => first.right() + kerf <= second.x
    :above => first.bottom() + kerf <= second.y
  }
}

// Returns none if that would push the part out of its gap.
fn Slot.pushed_past(self, other: Rect, side: Side, kerf: Offset) -> Slot? {
  rect = match side {
    :left_of => Rect { ..@rect, x: try Offset.of(other.right() + kerf) }
    :above => Rect { ..@rect, y: try Offset.of(other.bottom() + kerf) }
  }

  if @gap.contains(rect) { Slot { rect, gap: @gap } } else { none }
}

fn first_clash(slots: [Slot], kerf: Offset) -> (Int, Int)? {
  claim if result is some((a, b)) {
    0 <= a < b < slots.size and not are_apart(slots[a].rect, slots[b].rect, kerf)
  }

  claim if result is none {
    every b in 0..slots.size {
      every a in 0..b { are_apart(slots[a].rect, slots[b].rect, kerf) }
    }
  }

  for b in 0..slots.size {
    for a in 0..b {
      if not are_apart(slots[a].rect, slots[b].rect, kerf) { return (a, b) }
    }
  }

  none
}

fn ways_apart(a: Int, b: Int) -> [Relation; 4] {
  [
    Relation { first: a, side: :above, second: b },
    Relation { first: a, side: :left_of, second: b },
    Relation { first: b, side: :above, second: a },
    Relation { first: b, side: :left_of, second: a },
  ]
}

// The top left corner of each gap, with the shape each way round that fits there.
fn slots_for(shape: Shape, gaps: [Rect]) -> List<Slot> {
  claim every slot in result { slot.suits(shape, gaps) }
  claim every place: Rect {
    if has_shape(place, shape) and is_in_any(gaps, place) {
      any slot in result { slot.can_reach(place) }
    }
  }

  var slots = List<Slot>()
  for gap in gaps {
    upright = Rect { ..gap, width: shape.width, height: shape.height }
    turned = Rect { ..gap, width: shape.height, height: shape.width }
    if gap.contains(upright) { slots.push(Slot { rect: upright, gap }) }
    if shape.can_turn and turned != upright and gap.contains(turned) {
      slots.push(Slot { rect: turned, gap })
    }
  }

  slots
}

pub spec fn can_fit(space: Space, shapes: [Shape]) -> Bool {
  any layout: List<Rect> { is_layout(space, shapes, layout) }
}

spec fn Slot.suits(self, shape: Shape, gaps: [Rect]) -> Bool {
  has_shape(@rect, shape) and gaps.has(@gap) and @gap.contains(@rect)
}

// Whether pushing right and down, within its gap, can bring the part to this place.
spec fn Slot.can_reach(self, place: Rect) -> Bool {
  @rect.x <= place.x
    and @rect.y <= place.y
    and @rect.width == place.width
    and @rect.height == place.height
    and @gap.contains(place)
    and @gap.contains(@rect)
}

// Whether the choices so far leave this layout open.
spec fn leads_to(slots: [Slot], relations: [Relation], layout: [Rect], kerf: Offset) -> Bool {
  slots.size <= layout.size
    and (every i in 0..slots.size { slots[i].can_reach(layout[i]) })
    and (every r in relations {
      0 <= r.first < slots.size
        and 0 <= r.second < slots.size
        and r.holds(layout[r.first], layout[r.second], kerf)
    })
}

proof fn fits_in_any_order(space: Space, shapes: [Shape], layout: [Rect], order: [Int]) {
  require is_layout(space, shapes, layout), is_order(order, shapes.size)
  claim can_fit(space, order.map(at => shapes[at]))

  prove is_layout(space, order.map(at => shapes[at]), order.map(at => layout[at]))
}

// How far the part can still be pushed.
spec fn Slot.slack(self) -> Int {
  max(@gap.right() - @rect.x, 0) + max(@gap.bottom() - @rect.y, 0)
}

spec fn Relation.joins(self, a: Int, b: Int) -> Bool {
  (@first == a and @second == b) or (@first == b and @second == a)
}

spec fn are_related(relations: [Relation], a: Int, b: Int) -> Bool {
  any relation in relations { relation.joins(a, b) }
}

// How many of the first `count` slots have no relation to slot b.
spec fn unrelated_to(relations: [Relation], b: Int, count: Int) -> Int {
  claim result >= 0

  if count <= 0 { return 0 }
  unrelated_to(relations, b, count - 1) + if are_related(relations, count - 1, b) { 0 } else { 1 }
}

spec fn unrelated_pairs(relations: [Relation], size: Int) -> Int {
  claim result >= 0

  if size <= 0 { return 0 }
  unrelated_pairs(relations, size - 1) + unrelated_to(relations, size - 1, size - 1)
}

proof fn relating_leaves_fewer(relations: [Relation], added: Relation, a: Int, b: Int, size: Int) {
  require 0 <= a < b, added.joins(a, b), not are_related(relations, a, b)
  claim unrelated_pairs(relations + [added], size) + (if b < size { 1 } else { 0 })
    <= unrelated_pairs(relations, size)

  if size > 0 { relating_leaves_fewer(relations, added, a, b, size - 1) }
}
