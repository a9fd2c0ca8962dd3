// How a rack shares out a lot among its sheets.
part of rack

// A layout in the making.
type Draft {
  trials: List<Trial>,
  layout: Layout = Layout { placements: [], new_area: 0 },
  may_search: Bool = true,
  stock: ProofOnly<Map<SheetId, Stock>>,
}
  claim @trials.all_distinct(trial => trial.id)
  claim every trial in @trials {
    @stock.get(trial.id) is some(stock) and trial.shows(stock, @layout.placements)
  }

  claim can_reserve(@stock, @layout.placements)
  claim @layout.new_area == new_material(@stock, @layout.placements)

// A sheet as it would be if the layout so far were taken.
data Trial { id: SheetId, material: Text, area: Int, new_area: Int, room: Room }

// A layout if one was found, and whether the full search had any part in the try.
data Attempt { layout: Layout?, needed_search: Bool }

fn rests_of(needs: [Need]) -> List<Rest> {
  claim every rest in result {
    any need in needs { need.is_started_on(rest.sheet) }
  }

  var rests = List<Rest>()
  for need in needs {
    if need.is_cut() { continue }
    for Start { sheet, missing } in need.starts {
      rests.push(Rest { group: need.group, sheet, shapes: need.shapes_of(missing) })
    }
  }

  rests
}

fn Need.shapes_of(self, members: [Int]) -> List<Shape> { members.map(member => @shapes[member]) }

// An empty draft, on the sheets whose material is needed.
fn Rack.draft(edit self, needs: [Need], waiting: [Need]) -> Draft {
  claim identical(@stock, old @stock) and identical(result.stock, @stock)
  claim result.layout.placements.is_empty() and result.may_search
  claim every id, stock in @stock {
    if any need in needs { need.material == stock.material } { result.has_trial(id) }
  }

  claim every trial in result.trials {
    trial.room.rests.is_empty() or any need in needs + waiting { need.is_started_on(trial.id) }
  }

  rests = rests_of(needs) + rests_of(waiting)
  var trials = List<Trial>()
  for id, stock in @stock {
    invariant every trial in trials {
      trial.room.rests.is_empty() or any rest in rests { rest.sheet == trial.id }
    }

    invariant trials.all_distinct(trial => trial.id)
    invariant every trial in trials {
      not _rest.has(trial.id) and @stock.get(trial.id) is some(known) and trial.shows(known, [])
    }

    invariant every done, known in @stock {
      if not _rest.has(done) and any need in needs { need.material == known.material } {
        any trial in trials { trial.id == done }
      }
    }

    if not needs.any(need => need.material == stock.material) { continue }
    edit survey = @surveys.get_or_insert_by(id, () => Survey.of(stock.sheet))
    survey.catch_up()
    trials.push(Trial {
      id,
      material: stock.material,
      area: stock.sheet.bounds.area(),
      new_area: stock.new_area(),
      room: Room(survey.space, rests.filter(rest => rest.sheet == id)),
    })
  }

  Draft { trials, stock: proof_only(@stock) }
}

// One large sheet may be less material than several small ones, so both are tried.
fn cheapest_attempt(needs: [Need], draft: Draft, edit packer: Packer) -> Attempt {
  proved require draft.layout.placements.is_empty()
  claim if result.layout is some(layout) { layout.is_right_for(needs, draft.stock) }
  claim if needs is [need] {
    every id, stock in draft.stock {
      every places: List<Rect> {
        if draft.is_sure_of(need, id, places) { is_no_dearer(result.layout, need, id, stock) }
      }
    }
  }

  small_first = Draft { ..draft, trials: draft.trials.sorted_by(trial => trial.area) }
  large_first = Draft {
    ..draft,
    trials: draft.trials.sorted_by(trial => (-trial.new_area, trial.area)),
  }

  first = lay_out(needs, small_first, edit packer)
  second = lay_out(needs, large_first, edit packer)
  Attempt {
    layout: cheaper(first.layout, second.layout),
    needed_search: first.needed_search or second.needed_search,
  }
}

// A tie goes to the first.
fn cheaper(take first: Layout?, take second: Layout?) -> Layout? {
  claim result == first or result == second
  claim if first is some(layout) {
    result is some(chosen) and chosen.new_area <= layout.new_area
  }

  claim if second is some(layout) {
    result is some(chosen) and chosen.new_area <= layout.new_area
  }

  [first, second].filter_map(layout => layout).min_by(layout => layout.new_area)
}

fn lay_out(needs: [Need], take draft: Draft, edit packer: Packer) -> Attempt {
  proved require draft.layout.placements.is_empty()
  claim if result.layout is some(layout) { layout.is_right_for(needs, draft.stock) }
  claim if needs is [need] {
    every id, stock in draft.stock {
      every places: List<Rect> {
        if draft.is_sure_of(need, id, places) { is_no_dearer(result.layout, need, id, stock) }
      }
    }
  }

  for at, need in needs {
    invariant if at == 0 { identical(draft, old draft) }

    if not draft.place_need(need, edit packer) {
      return Attempt { layout: none, needed_search: draft.needed_search() }
    }
  }

  Attempt { layout: draft.layout, needed_search: draft.needed_search() }
}

fn Draft.needed_search(self) -> Bool { @trials.any(trial => trial.room.needed_search) }

fn Draft.place_need(edit self, need: Need, edit packer: Packer) -> Bool {
  claim identical(@stock, old @stock)
  claim if result { @has_placed(need, old self) }
  claim every id, stock in @stock {
    every places: List<Rect> {
      if (old self).is_sure_of(need, id, places) {
        result
          and if need.starts.is_empty() and cost_of(stock, id, []) == 0 { @layout.new_area == 0 }
      }
    }
  }

  if not @place_rest(need, edit packer) {
    @keep_room(edit packer)
    if not @place_whole(need, edit packer) { return false }
  }

  if not need.starts.is_empty() { @free_room_of(need.group) }
  true
}

fn Draft.keep_room(edit self, edit packer: Packer) {
  claim @has_plan_of(old self)
  claim every at, trial in @trials { trial.room.rests == (old @trials)[at].room.rests }

  for edit trial in @trials { trial.room.work_out_spare(edit packer) }
}

fn Draft.free_room_of(edit self, group: GroupId) {
  claim @has_plan_of(old self)

  for edit trial in @trials { trial.room.drop_rest_of(group) }
}

// Finishes the group on a sheet that it was started on.
fn Draft.place_rest(edit self, need: Need, edit packer: Packer) -> Bool {
  claim if result {
    @has_placed(need, old self)
  } else {
    identical(self, old self) and not need.is_cut()
  }

  claim every id: SheetId, places: List<Rect> {
    if need.is_started_on(id) and (old self).is_sure_of(need, id, places) { result }
  }

  claim not result or not need.starts.is_empty()

  if need.is_cut() { return true }

  starts = need.starts.sorted_by(start => start.missing.size)
  for tried, start in starts {
    invariant identical(self, old self)
    invariant every earlier in starts[..tried] {
      every places: List<Rect> {
        not @is_sure_to_place(earlier.sheet, need, earlier.missing, places)
      }
    }

    at = @trials.find_where(trial => trial.id == start.sheet) else continue
    if @place(at, need, start.missing, edit packer) { return true }
  }

  false
}

fn Draft.place_whole(edit self, need: Need, edit packer: Packer) -> Bool {
  proved require not need.is_cut()
  claim if result { @has_placed(need, old self) } else { identical(self, old self) }
  claim every id, stock in @stock {
    every places: List<Rect> {
      if not need.is_started_on(id) and (old self).is_sure_of(need, id, places) {
        result and if cost_of(stock, id, []) == 0 { @layout.new_area == 0 }
      }
    }
  }

  members = List.filled_by(need.shapes.size, member => member)
  for pass, is_new in [false, true] {
    invariant identical(self, old self)
    invariant every trial in @trials {
      if trial.can_begin(need) and pass > (if trial.new_area > 0 { 1 } else { 0 }) {
        every places: List<Rect> { not @is_sure_to_place(trial.id, need, members, places) }
      }
    }

    for at in 0..@trials.size {
      invariant identical(self, old self)
      invariant every trial in @trials[..at] {
        if trial.can_begin(need) and (trial.new_area > 0) == is_new {
          every places: List<Rect> { not @is_sure_to_place(trial.id, need, members, places) }
        }
      }

      if not @trials[at].can_begin(need) or (@trials[at].new_area > 0) != is_new { continue }
      if @place(at, need, members, edit packer) { return true }
    }
  }

  false
}

// A sheet that has pieces of the group only gets the rest, or those would be cut again.
fn Trial.can_begin(self, need: Need) -> Bool {
  @material == need.material and not need.is_started_on(@id)
}

// Puts all of these members on one trial's sheet, or none of them.
fn Draft.place(edit self, at: Int, need: Need, members: [Int], edit packer: Packer) -> Bool {
  claim identical(@stock, old @stock)
  claim if not result { identical(self, old self) }
  claim @layout.new_area <= old @layout.new_area + (old @trials)[at].new_area
  claim every places: List<Rect> {
    if (old self).is_sure_to_place((old @trials)[at].id, need, members, places) { result }
  }

  claim (old @layout.placements).is_prefix_of(@layout.placements)
  claim if result {
    added = @layout.placements[old @layout.placements.size..]
    added.size == members.size and every i, placement in added {
      placement.sheet == (old @trials)[at].id
        and placement.part == PartId { group: need.group, member: members[i] }
        and need.has_shape_of(placement)
    }
  }

  edit trial = @trials[at]
  shapes = need.shapes_of(members)
  taken = if need.is_started_on(trial.id) {
    trial.room.take_for_rest(shapes, @may_search, edit packer)
  } else {
    trial.room.take_for_other(shapes, @may_search, edit packer)
  }

  rects = taken else return false
  for i, member in members {
    invariant every j in 0..i {
      @layout.placements[old @layout.placements.size + j] == Placement {
        part: PartId { group: need.group, member: members[j] },
        sheet: trial.id,
        rect: rects[j],
      }
    }

    invariant trial.new_area == if i == 0 { (old @trials)[at].new_area } else { 0 }

    part = PartId { group: need.group, member }
    @layout.placements.push(Placement { part, sheet: trial.id, rect: rects[i] })
    @layout.new_area += replace(edit trial.new_area, 0)
  }

  true
}

// It has the same sheets and layout, whatever room it keeps.
spec fn Draft.has_plan_of(self, earlier: Draft) -> Bool {
  identical(self, Draft { ..earlier, trials: @trials })
    and @trials.size == earlier.trials.size
    and every at, trial in @trials { trial.id == earlier.trials[at].id }
}

// The layout has gained what the need asks for, and nothing else.
spec fn Draft.has_placed(self, need: Need, earlier: Draft) -> Bool {
  identical(@stock, earlier.stock)
    and earlier.layout.placements.is_prefix_of(@layout.placements)
    and need.is_met_by(@layout.placements)
    and every placement in @layout.placements[earlier.layout.placements.size..] {
      need.is_suited_by(placement, @stock)
    }
}

spec fn Trial.shows(self, stock: Stock, placements: [Placement]) -> Bool {
  sheet = stock.sheet
  @material == stock.material
    and @new_area == cost_of(stock, @id, placements)
    and @room.space.kerf == sheet.kerf
    and (if placements.is_empty() {
      @room.space.obstacle_count == sheet.burned.size + sheet.reserved.size
    })
    and every rect: Rect {
      @room.space.has_room(rect)
        == (sheet.is_free(rect) and every placement in placements {
          placement.sheet != @id or are_apart(rect, placement.rect, sheet.kerf)
        })
    }
}

spec fn Draft.has_trial(self, id: SheetId) -> Bool {
  any trial in @trials { trial.id == id }
}

spec fn Draft.will_search(self, id: SheetId, need: Need) -> Bool {
  @may_search and @layout.placements.is_empty() and any trial in @trials {
    trial.id == id and (need.is_started_on(id) or trial.room.rests.is_empty())
  }
}

spec fn Draft.is_sure_of(self, need: Need, id: SheetId, places: [Rect]) -> Bool {
  @will_search(id, need) and @stock.get(id) is some(stock) and need.plainly_fits(id, stock, places)
}

spec fn Draft.is_sure_to_place(
  self,
  id: SheetId,
  need: Need,
  members: [Int],
  places: [Rect],
) -> Bool {
  @will_search(id, need)
    and @stock.get(id) is some(stock)
    and need.has_room_for(members, stock.sheet, places)
}
