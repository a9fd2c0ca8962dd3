// The room that a sheet keeps for the rest of a started set.
//
// A set's pieces only count if they all come from one sheet, so once it's stopped halfway, other
// work mustn't take the room that it still needs. That room isn't reserved. It's worked out again
// for each call, in three steps:
//
// 1. The desk lists the started sets outside the call (Desk.started_sets_outside).
// 2. The cutter picks those that wait for a home on its sheets (Cutter.waiting_sets).
// 3. Its rack makes a Room of each sheet, with a Rest for what the sheet lacks of each of those
//    sets and of the call's own (Rack.draft).
//
// The rest of a started set is then packed in a Room's whole space. Any other work is packed in its
// spare space, which is what's left once every Rest that fits has been packed.
import ./geometry { Rect }
import ./ids { GroupId, SheetId }
import ./search { Packing, Search, can_fit }
import ./space { Shape, Space, has_shape, is_layout }

// What a sheet lacks of a started set that has no home yet.
pub data Rest { group: GroupId, sheet: SheetId, shapes: List<Shape> }

// One sheet's free space while a layout is drafted.
pub type Room {
  pub readonly space: Space,
  pub readonly rests: List<Rest>,  // If they don't all fit, the first get room.
  spare: Space? = none,  // It's slow to work out, so that's left until other work needs a place.

  // Whether it took the full search to fit anything in here, or to find room for a rest.
  pub readonly needed_search: Bool = false,
}
  claim if @spare is some(spare) { not @rests.is_empty() and spare.is_within(@space) }

// What packing remembers from one call to the next.
pub type Packer { search: Search = Search(), kept_places: KeptPlaces = KeptPlaces {} }

// Where room has been kept for these shapes. Once other work lies around it, the sheet can be too
// busy to be searched again.
type KeptPlaces { by_shapes: Map<List<Shape>, Set<List<Rect>>> = Map() }
  claim every shapes, layouts in @by_shapes {
    every places in layouts {
      places.size == shapes.size and every at, place in places { has_shape(place, shapes[at]) }
    }
  }

pub fn Packer.new() -> Packer { Packer {} }

pub fn Room.new(take space: Space, take rests: List<Rest>) -> Room {
  claim identical(result.space, space) and result.rests == rests

  Room { space, rests }
}

// This has to come before `take_for_other`, and again after anything else that changes the room.
pub fn Room.work_out_spare(edit self, edit packer: Packer) {
  claim identical(@space, old @space) and @rests == old @rests

  if @rests.is_empty() or @spare is not none { return }

  var spare = copy @space
  for Rest { shapes, .. } in @rests {
    // Keeping room only ever takes space away.
    invariant spare.is_within(@space)

    packing = packer.pack_rest(edit spare, shapes, may_search: true) else continue
    packer.kept_places.by_shapes.get_or_insert(shapes, Set()).add(packing.places)
    if packing.needed_search { @needed_search = true }
  }

  @spare = spare
}

// The set has been placed, so no more room is kept for it.
pub fn Room.drop_rest_of(edit self, group: GroupId) {
  claim identical(@space, old @space)

  if not @rests.any(rest => rest.group == group) { return }
  @spare = none
  @rests.retain(rest => rest.group != group)
}

// The rest of a started set may go anywhere, even in the room that's kept for another.
pub fn Room.take_for_rest(
  edit self,
  shapes: List<Shape>,
  may_search: Bool,
  edit packer: Packer,
) -> List<Rect>? {
  claim @has_given(result, shapes, old self)
  claim if may_search and is_searched(old @space, shapes) { result is not none }

  packing = try packer.pack_rest(edit @space, shapes, may_search)
  @spare = none
  if packing.needed_search { @needed_search = true }
  packing.places
}

// Any other work has to stay out of the room that's kept.
pub fn Room.take_for_other(
  edit self,
  shapes: List<Shape>,
  may_search: Bool,
  edit packer: Packer,
) -> List<Rect>? {
  claim @has_given(result, shapes, old self)
  claim if may_search and @rests.is_empty() and is_searched(old @space, shapes) {
    result is not none
  }

  packing = if edit @spare is some(spare) {
    in_spare = try packer.pack(edit spare, shapes, may_search)
    for place in in_spare.places { @space.occupy(place) }
    in_spare
  } else {
    try packer.pack(edit @space, shapes, may_search)
  }

  if packing.needed_search { @needed_search = true }
  packing.places
}

fn Packer.pack(edit self, edit space: Space, shapes: [Shape], may_search: Bool) -> Packing? {
  if may_search { return @search.place_all(edit space, shapes) }
  Packing { places: try space.place_all(shapes) }
}

// A rest can also go where room was kept for it before, for as long as that's free.
fn Packer.pack_rest(
  edit self,
  edit space: Space,
  shapes: List<Shape>,
  may_search: Bool,
) -> Packing? {
  if @pack(edit space, shapes, may_search) is some(packing) { return packing }
  Packing { places: try @kept_places.take_again(edit space, shapes) }
}

fn KeptPlaces.take_again(self, edit space: Space, shapes: List<Shape>) -> List<Rect>? {
  claim if result is none { identical(space, old space) }
  claim if result is some(places) {
    is_layout(old space, shapes, places) and space.is_rest_of(old space, places)
  }

  for places in try @by_shapes.get(shapes) {
    invariant identical(space, old space)

    if space.take_places(places) { return places }
  }

  none
}

// It's the earlier room without these places, which are a layout of the shapes. If there are none,
// nothing has changed.
pub spec fn Room.has_given(self, taken: List<Rect>?, shapes: [Shape], earlier: Room) -> Bool {
  places = taken else return identical(self, earlier)
  @rests == earlier.rests
    and is_layout(earlier.space, shapes, places)
    and @space.is_rest_of(earlier.space, places)
}

pub spec fn is_searched(space: Space, shapes: [Shape]) -> Bool {
  shapes.size <= 5 and space.obstacle_count <= 5 and can_fit(space, shapes)
}
