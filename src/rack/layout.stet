// What a rack is asked for, what it answers, and what makes an answer right.
part of rack

// A group that needs a home. Either all of it is cut from one sheet, or one start is finished.
pub data Need { group: GroupId, material: Text, shapes: List<Shape>, starts: List<Start> = [] }

pub data Placement { part: PartId, sheet: SheetId, rect: Rect }
pub data Layout { placements: List<Placement>, new_area: Int }

// The same need, once these pieces of its group count as cut too.
pub fn Need.counting(self, pieces: [Placement]) -> Need {
  claim result.group == @group and result.material == @material and result.shapes == @shapes
  claim if pieces.is_empty() { result == self }
  claim every sheet: SheetId {
    result.is_started_on(sheet)
      == (@is_started_on(sheet) or any piece in pieces { piece.sheet == sheet })
  }

  claim if not pieces.is_empty() {
    every start in result.starts {
      every member: Int {
        start.missing.has(member)
          == (0 <= member < @shapes.size
            and @lacks(start.sheet, member)
            and not any piece in pieces {
              piece.sheet == start.sheet and piece.part.member == member
            })
      }
    }
  }

  if pieces.is_empty() { return self }
  Need { ..self, starts: count_pieces(@starts, @shapes.size, pieces) }
}

// Whether some sheet lacks nothing of it.
fn Need.is_cut(self) -> Bool { @starts.any(start => start.missing.is_empty()) }

pub fn Need.is_started_on(self, sheet: SheetId) -> Bool {
  @starts.any(start => start.sheet == sheet)
}

// The group is started on this sheet, which lacks only other members.
pub spec fn Need.counts(self, sheet: SheetId, member: Int) -> Bool {
  @is_started_on(sheet) and every start in @starts {
    every other in start.missing {
      0 <= other < @shapes.size and (start.sheet != sheet or other != member)
    }
  }
}

pub spec fn Need.lacks(self, sheet: SheetId, member: Int) -> Bool {
  is_lacking(@starts, sheet, member)
}

// The layout gives the needs what they ask for, in free places, and says what that costs.
pub spec fn Layout.is_right_for(self, needs: [Need], stock: Map<SheetId, Stock>) -> Bool {
  can_reserve(stock, @placements)
    and @new_area == new_material(stock, @placements)
    and (every need in needs { need.is_met_by(@placements) })
    and every placement in @placements {
      any need in needs { need.is_suited_by(placement, stock) }
    }
}

// Each place is free, and a kerf from the others on its sheet.
pub spec fn can_reserve(stock: Map<SheetId, Stock>, placements: [Placement]) -> Bool {
  every i, placement in placements {
    stock.get(placement.sheet) is some(its)
      and its.sheet.is_free(placement.rect)
      and every j in 0..i {
        placements[j].sheet != placement.sheet
          or are_apart(placement.rect, placements[j].rect, its.sheet.kerf)
      }
  }
}

// The whole area of each untouched full sheet that these break into, counted once.
pub spec fn new_material(stock: Map<SheetId, Stock>, placements: [Placement]) -> Int {
  claim result >= 0

  last = placements.last() else return 0
  earlier = placements[..placements.size - 1]
  its = stock.get(last.sheet) else return new_material(stock, earlier)
  new_material(stock, earlier) + cost_of(its, last.sheet, earlier)
}

// What it costs to use this sheet after these placements.
spec fn cost_of(stock: Stock, id: SheetId, earlier: [Placement]) -> Int {
  sheet = stock.sheet
  is_new = not stock.is_offcut
    and sheet.burned.size + sheet.reserved.size == 0
    and every placement in earlier { placement.sheet != id }
  if is_new { sheet.bounds.width * sheet.bounds.height } else { 0 }
}

// One sheet gets the whole group, or all that it lacks of it.
pub spec fn Need.is_met_by(self, placements: [Placement]) -> Bool {
  (any start in @starts {
    every member in start.missing { has_part(placements, start.sheet, @group, member) }
  })
    or any sheet: SheetId {
      every member in 0..@shapes.size { has_part(placements, sheet, @group, member) }
    }
}

spec fn has_part(placements: [Placement], sheet: SheetId, group: GroupId, member: Int) -> Bool {
  any placement in placements {
    placement.sheet == sheet and placement.part.group == group and placement.part.member == member
  }
}

// The place is for a part that a started sheet lacks, or else it's on another sheet of the group's
// material. A group that one sheet has given all of gets no place.
pub spec fn Need.is_suited_by(self, placement: Placement, stock: Map<SheetId, Stock>) -> Bool {
  placement.part.group == @group
    and @has_shape_of(placement)
    and (every start in @starts { not start.missing.is_empty() })
    and if @is_started_on(placement.sheet) {
      any start in @starts {
        start.sheet == placement.sheet and start.missing.has(placement.part.member)
      }
    } else {
      stock.get(placement.sheet)?.material == @material
    }
}

// A part that counts as cut only gets a place with its set, on another sheet.
pub proof fn places_only_the_rest(placement: Placement, stock: Map<SheetId, Stock>) {
  claim every need: Need, sheet: SheetId {
    if need.is_suited_by(placement, stock) and need.counts(sheet, placement.part.member) {
      need.shapes.size > 1 and placement.sheet != sheet
    }
  }
}

spec fn Need.has_shape_of(self, placement: Placement) -> Bool {
  @shapes.get(placement.part.member) is some(shape) and has_shape(placement.rect, shape)
}

// These places show that the sheet has room for the whole group, or for what it lacks of it.
pub spec fn Need.plainly_fits(self, id: SheetId, stock: Stock, places: [Rect]) -> Bool {
  stock.material == @material
    and if @is_started_on(id) {
      any start in @starts {
        start.sheet == id and @has_room_for(start.missing, stock.sheet, places)
      }
    } else {
      @has_room_for(range_list(0, @shapes.size), stock.sheet, places)
    }
}

// No room on this sheet is kept from this group: either it was started there, or none of the others
// was.
pub spec fn Need.may_use_whole_sheet(self, id: SheetId, others: [Need]) -> Bool {
  @is_started_on(id) or every other in others { not other.is_started_on(id) }
}

// There are at most five members and five areas in their way, and each has a free place.
spec fn Need.has_room_for(self, members: [Int], sheet: Sheet, places: [Rect]) -> Bool {
  members.size <= 5
    and sheet.burned.size + sheet.reserved.size <= 5
    and places.size == members.size
    and are_all_apart(places, sheet.kerf)
    and every i, place in places {
      @shapes.get(members[i]) is some(shape) and has_shape(place, shape) and sheet.is_free(place)
    }
}

// There's a layout. If this sheet costs nothing and the group hasn't been started, nor does that.
pub spec fn is_no_dearer(found: Layout?, need: Need, id: SheetId, stock: Stock) -> Bool {
  found is some(layout)
    and if need.starts.is_empty() and cost_of(stock, id, []) == 0 { layout.new_area == 0 }
}
