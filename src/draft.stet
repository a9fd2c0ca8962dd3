// How a rack shares out a lot among its sheets.
part of rack

// A layout in the making.
type Draft {
  trials: List<Trial>,
  layout: Layout = Layout { placements: [], new_area: 0 },
  may_search: Bool = true,
  stock: ProofOnly<Map<SheetId, Stock>>,
}
  claim @trials.all_distinct(trial => trial.id)
  claim every trial in @trials {
    @stock.get(trial.id) is some(stock) and trial.shows(stock, @layout.placements)
  }

  claim can_reserve(@stock, @layout.placements)
  claim @layout.new_area == new_material(@stock, @layout.placements)

// A sheet as it would be if the layout so far were taken.
data Trial { id: SheetId, material: Text, area: Int, new_area: Int, space: Space }

// An empty draft, on the sheets whose material is needed.
fn Rack.draft(edit self, needs: [Need]) -> Draft {
  claim identical(@stock, old @stock) and identical(result.stock, @stock)
  claim result.layout.placements.is_empty() and result.may_search
  claim every id, stock in @stock {
    if any need in needs { need.material == stock.material } { result.has_trial(id) }
  }

  var trials = List<Trial>()
  for id, stock in @stock {
    invariant trials.all_distinct(trial => trial.id)
    invariant every trial in trials {
      not _rest.has(trial.id) and @stock.get(trial.id) is some(known) and trial.shows(known, [])
    }

    invariant every done, known in @stock {
      if not _rest.has(done) and any need in needs { need.material == known.material } {
        any trial in trials { trial.id == done }
      }
    }

    if not needs.any(need => need.material == stock.material) { continue }
    edit survey = @surveys.get_or_insert_by(id, () => Survey.of(stock.sheet))
    survey.catch_up()
    trials.push(Trial {
      id,
      material: stock.material,
      area: stock.sheet.bounds.area(),
      new_area: stock.new_area(),
      space: survey.space,
    })
  }

  Draft { trials, stock: proof_only(@stock) }
}

// One large sheet may be less material than several small ones, so both are tried.
fn cheapest_layout(needs: [Need], draft: Draft, edit search: Search) -> Layout? {
  proved require draft.layout.placements.is_empty()
  claim if result is some(layout) { layout.is_right_for(needs, draft.stock) }
  claim if needs is [need] {
    every id, stock in draft.stock {
      every places: List<Rect> {
        if draft.is_sure_of(need, id, places) { is_no_dearer(result, need, id, stock) }
      }
    }
  }

  small_first = Draft { ..draft, trials: draft.trials.sorted_by(trial => trial.area) }
  large_first = Draft {
    ..draft,
    trials: draft.trials.sorted_by(trial => (-trial.new_area, trial.area)),
  }

  cheaper(lay_out(needs, small_first, edit search), lay_out(needs, large_first, edit search))
}

// A tie goes to the first.
fn cheaper(take first: Layout?, take second: Layout?) -> Layout? {
  claim result == first or result == second
  claim if first is some(layout) {
    result is some(chosen) and chosen.new_area <= layout.new_area
  }

  claim if second is some(layout) {
    result is some(chosen) and chosen.new_area <= layout.new_area
  }

  [first, second].filter_map(layout => layout).min_by(layout => layout.new_area)
}

fn lay_out(needs: [Need], take draft: Draft, edit search: Search) -> Layout? {
  proved require draft.layout.placements.is_empty()
  claim if result is some(layout) { layout.is_right_for(needs, draft.stock) }
  claim if needs is [need] {
    every id, stock in draft.stock {
      every places: List<Rect> {
        if draft.is_sure_of(need, id, places) { is_no_dearer(result, need, id, stock) }
      }
    }
  }

  for at, need in needs {
    invariant if at == 0 { identical(draft, old draft) }

    if not draft.place_need(need, edit search) { return none }
  }

  draft.layout
}

fn Draft.place_need(edit self, need: Need, edit search: Search) -> Bool {
  claim identical(@stock, old @stock)
  claim (old @layout.placements).is_prefix_of(@layout.placements)
  claim every placement in @layout.placements[old @layout.placements.size..] {
    need.is_suited_by(placement, @stock)
  }

  claim if result { need.is_met_by(@layout.placements) }
  claim every id, stock in @stock {
    every places: List<Rect> {
      if (old self).is_sure_of(need, id, places) {
        result
          and if need.starts.is_empty() and cost_of(stock, id, []) == 0 { @layout.new_area == 0 }
      }
    }
  }

  if need.starts.any(start => start.missing.is_empty()) { return true }

  starts = need.starts.sorted_by(start => start.missing.size)
  for tried, start in starts {
    invariant identical(self, old self)
    invariant every earlier in starts[..tried] {
      every places: List<Rect> {
        not @is_sure_to_place(earlier.sheet, need, earlier.missing, places)
      }
    }

    at = @trials.find_where(trial => trial.id == start.sheet) else continue
    if @place(at, need, start.missing, edit search) { return true }
  }

  members = List.filled_by(need.shapes.size, member => member)
  for pass, is_new in [false, true] {
    invariant identical(self, old self)
    invariant every trial in @trials {
      if trial.can_begin(need) and pass > (if trial.new_area > 0 { 1 } else { 0 }) {
        every places: List<Rect> { not @is_sure_to_place(trial.id, need, members, places) }
      }
    }

    for at in 0..@trials.size {
      invariant identical(self, old self)
      invariant every trial in @trials[..at] {
        if trial.can_begin(need) and (trial.new_area > 0) == is_new {
          every places: List<Rect> { not @is_sure_to_place(trial.id, need, members, places) }
        }
      }

      if not @trials[at].can_begin(need) or (@trials[at].new_area > 0) != is_new { continue }
      if @place(at, need, members, edit search) { return true }
    }
  }

  false
}

// A sheet that has pieces of the group only gets the rest, or those would be cut again.
fn Trial.can_begin(self, need: Need) -> Bool {
  @material == need.material and not need.is_started_on(@id)
}

// Puts all of these members on one trial's sheet, or none of them.
fn Draft.place(edit self, at: Int, need: Need, members: [Int], edit search: Search) -> Bool {
  claim identical(@stock, old @stock)
  claim if not result { identical(self, old self) }
  claim @layout.new_area <= old @layout.new_area + (old @trials)[at].new_area
  claim every places: List<Rect> {
    if (old self).is_sure_to_place((old @trials)[at].id, need, members, places) { result }
  }

  claim (old @layout.placements).is_prefix_of(@layout.placements)
  claim if result {
    added = @layout.placements[old @layout.placements.size..]
    added.size == members.size and every i, placement in added {
      placement.sheet == (old @trials)[at].id
        and placement.part == PartId { group: need.group, member: members[i] }
        and need.has_shape_of(placement)
    }
  }

  edit trial = @trials[at]
  shapes = members.map(member => need.shapes[member])
  found = if @may_search {
    search.place_all(edit trial.space, shapes)
  } else {
    trial.space.place_all(shapes)
  }

  rects = found else return false
  for i, member in members {
    invariant @layout.placements.size == old @layout.placements.size + i
    invariant every j in 0..i {
      @layout.placements[old @layout.placements.size + j] == Placement {
        part: PartId { group: need.group, member: members[j] },
        sheet: trial.id,
        rect: rects[j],
      }
    }

    invariant trial.new_area == if i == 0 { (old @trials)[at].new_area } else { 0 }

    part = PartId { group: need.group, member }
    @layout.placements.push(Placement { part, sheet: trial.id, rect: rects[i] })
    @layout.new_area += replace(edit trial.new_area, 0)
  }

  true
}

spec fn Trial.shows(self, stock: Stock, placements: [Placement]) -> Bool {
  sheet = stock.sheet
  @material == stock.material
    and @new_area == cost_of(stock, @id, placements)
    and @space.kerf == sheet.kerf
    and (if placements.is_empty() {
      @space.obstacle_count == sheet.burned.size + sheet.reserved.size
    })
    and every rect: Rect {
      @space.has_room(rect)
        == (sheet.is_free(rect) and every placement in placements {
          placement.sheet != @id or are_apart(rect, placement.rect, sheet.kerf)
        })
    }
}

spec fn Draft.has_trial(self, id: SheetId) -> Bool {
  any trial in @trials { trial.id == id }
}

spec fn Draft.will_search(self, id: SheetId) -> Bool {
  @may_search and @layout.placements.is_empty() and @has_trial(id)
}

spec fn Draft.is_sure_of(self, need: Need, id: SheetId, places: [Rect]) -> Bool {
  @will_search(id) and @stock.get(id) is some(stock) and need.plainly_fits(id, stock, places)
}

spec fn Draft.is_sure_to_place(
  self,
  id: SheetId,
  need: Need,
  members: [Int],
  places: [Rect],
) -> Bool {
  @will_search(id)
    and @stock.get(id) is some(stock)
    and need.has_room_for(members, stock.sheet, places)
}
