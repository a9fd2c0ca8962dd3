// Finds a layout for a few parts if there is one. Its time grows steeply with their number.
//
// In any layout, each part lies in one of the space's gaps, and of any two parts, one is left of or
// above the other. The search tries those choices, and keeps each part as far left and up as they
// allow. It only chooses for a pair of parts once they clash.
import ./geometry { Offset, Rect, are_apart }
import ./space { Shape, Space }

// Up to these limits, a layout is never missed. Past them, the search could take too long.
const max_parts = 5
const max_obstacles = 5

pub type Search {
  // A set that fits nowhere is called for all day, so each search that fails is remembered.
  misfits: Set<Problem> = Set(),
  pub readonly find_count: Int = 0,  // How many layouts it found that Space.place_all missed.
}

data Problem { space: Space, shapes: List<Shape> }

// A part's place so far, and the gap that it has to stay in.
data Slot { rect: Rect, gap: Rect }

// The part in the first slot is at least a kerf left of, or above, the one in the second.
data Relation { first: Int, side: Side, second: Int }
type Side = left_of | above

pub fn Search.new() -> Search { Search {} }

// Does what Space.place_all does, and searches if that finds no layout.
pub fn Search.place_all(edit self, edit space: Space, shapes: [Shape]) -> List<Rect>? {
  if space.place_all(shapes) is some(places) { return places }
  if shapes.size > max_parts or space.obstacle_count > max_obstacles { return none }

  // This is the usual reason, and it's too quick to find to be worth remembering.
  if shapes.any(shape => slots_for(shape, space.gaps).is_empty()) { return none }

  problem = Problem { space, shapes: copy shapes }
  if @misfits.has(problem) { return none }
  places = find_layout(space, shapes) else {
    @misfits.add(problem)
    return none
  }

  @find_count += 1
  for place in places { space.occupy(place) }
  places
}

// The result has a place for each shape, in their order.
fn find_layout(space: Space, shapes: [Shape]) -> List<Rect>? {
  // Long and wide parts go first, since they rule out the most.
  order =
    List.filled_by(shapes.size, at => at).sorted_by(at => -shapes[at].width - shapes[at].height)
  places = try complete(space, order.map(at => shapes[at]), [], [])
  List.filled_by(shapes.size, at => places[order.find(at) else panic("each shape has a turn")])
}

// Finishes a layout in which the first shapes have these slots.
fn complete(space: Space, shapes: [Shape], slots: [Slot], relations: [Relation]) -> List<Rect>? {
  // This comes first, so that no pair is chosen for that the other relations already settle. A
  // circle of relations would have parts push each other across the sheet in small steps.
  for relation in relations {
    if relation.holds(slots[relation.first].rect, slots[relation.second].rect, space.kerf) {
      continue
    }

    var moved = copy slots
    moved[relation.second] =
      try slots[relation.second].pushed_past(slots[relation.first].rect, relation.side, space.kerf)
    return complete(space, shapes, moved, relations)
  }

  if first_clash(slots, space.kerf) is some((a, b)) {
    for relation in ways_apart(a, b) {
      if complete(space, shapes, slots, relations + [relation]) is some(places) { return places }
    }

    return none
  }

  shape = shapes.get(slots.size) else return slots.map(slot => slot.rect)
  for slot in slots_for(shape, space.gaps) {
    if complete(space, shapes, slots + [slot], relations) is some(places) { return places }
  }

  none
}

fn Relation.holds(self, first: Rect, second: Rect, kerf: Offset) -> Bool {
  match @side {
    :left_of => first.right() + kerf <= second.x
    :above => first.bottom() + kerf <= second.y
  }
}

// Returns none if that would push the part out of its gap.
fn Slot.pushed_past(self, other: Rect, side: Side, kerf: Offset) -> Slot? {
  rect = match side {
    :left_of => Rect { ..@rect, x: try Offset.of(other.right() + kerf) }
    :above => Rect { ..@rect, y: try Offset.of(other.bottom() + kerf) }
  }

  if @gap.contains(rect) { Slot { rect, gap: @gap } } else { none }
}

fn first_clash(slots: [Slot], kerf: Offset) -> (Int, Int)? {
  for b in 0..slots.size {
    for a in 0..b {
      if not are_apart(slots[a].rect, slots[b].rect, kerf) { return (a, b) }
    }
  }

  none
}

fn ways_apart(a: Int, b: Int) -> [Relation; 4] {
  [
    Relation { first: a, side: :above, second: b },
    Relation { first: a, side: :left_of, second: b },
    Relation { first: b, side: :above, second: a },
    Relation { first: b, side: :left_of, second: a },
  ]
}

// The top left corner of each gap, with the shape each way round that fits there.
fn slots_for(shape: Shape, gaps: [Rect]) -> List<Slot> {
  var slots = List<Slot>()
  for gap in gaps {
    upright = Rect { ..gap, width: shape.width, height: shape.height }
    turned = Rect { ..gap, width: shape.height, height: shape.width }
    if gap.contains(upright) { slots.push(Slot { rect: upright, gap }) }
    if shape.can_turn and turned != upright and gap.contains(turned) {
      slots.push(Slot { rect: turned, gap })
    }
  }

  slots
}
