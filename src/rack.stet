// A cutter's stock of sheets and offcuts, and the layouts that it can offer on them.
part rack/draft, rack/layout

import ./geometry { Rect, are_apart }
import ./ids { GroupId, PartId, SheetId }
import ./kept_room { Packer, Rest, Room }
import ./sheet { Sheet }
import ./space { Shape, Space, are_all_apart, has_shape, is_clear_of, is_layout }
import ./starts { Start, count_pieces, is_lacking }
import ./survey { Survey }

// A file's Board as its cutter has it: what it's made of, and the Sheet that tracks its use.
pub data Stock { material: Text, is_offcut: Bool, sheet: Sheet }

pub type Rack {
  pub readonly stock: Map<SheetId, Stock>,
  surveys: Map<SheetId, Survey> = Map(),
  packer: Packer = Packer(),
}
  // No survey is ever stale.
  claim every id, survey in @surveys {
    @stock.get(id) is some(stock) and survey.matches(stock.sheet)
  }

  // Its sheets stay the same ones, and only `burn` changes what's been cut from them.
  claim every method { @has_sheets_of(old self) }
  claim every method except [burn] { @has_cuts_of(old self) }

pub fn Rack.new(take stock: Map<SheetId, Stock>) -> Rack {
  claim identical(result.stock, stock)

  Rack { stock }
}

// The new material that it costs to put a part here.
fn Stock.new_area(self) -> Int {
  if not @is_offcut and @sheet.is_untouched() { @sheet.bounds.area() } else { 0 }
}

fn Need.area(self) -> i128 {
  claim never panics

  @shapes.sum(shape => i128(shape.width * shape.height))
}

// Started sets get their room first, since only one sheet can finish each, and then the largest.
pub fn in_placing_order(needs: [Need]) -> List<Need> {
  needs.sorted_by(need => (need.starts.is_empty(), -need.area()))
}

// Returns a layout of all the needs, or none if it finds none. Nothing is reserved yet. Each
// started set, whether it's one of the needs or is waiting for another call, has room kept for what
// its sheets lack. Only the rest of a started set may take that, as kept_room.stet explains.
pub fn Rack.plan(edit self, needs: [Need], waiting: [Need] = []) -> Layout? {
  claim identical(@stock, old @stock)
  claim if result is some(layout) { layout.is_right_for(needs, @stock) }

  // A small group that's called for by itself gets a layout if any sheet has room for it.
  claim if needs is [need] {
    every id, stock in @stock {
      every places: List<Rect> {
        if need.plainly_fits(id, stock, places) and need.may_use_whole_sheet(id, waiting) {
          is_no_dearer(result, need, id, stock)
        }
      }
    }
  }

  in_order = in_placing_order(needs)
  var draft = @draft(in_order, waiting)
  attempt = cheapest_attempt(in_order, draft, edit @packer)
  if not attempt.needed_search { return attempt.layout }

  // A set that the search fitted in may have taken room that the rest of the lot needed more.
  draft.may_search = false
  cheaper(attempt.layout, cheapest_attempt(in_order, draft, edit @packer).layout)
}

// Returns the groups that `plan` would find room for, if each were called for by itself.
pub fn Rack.takeable(edit self, needs: [Need], waiting: [Need] = []) -> List<GroupId> {
  claim identical(@stock, old @stock)
  claim every need in needs {
    if @has_plain_room_for(need, needs + waiting) { result.has(need.group) }
  }

  var empty = @draft(needs, waiting)
  empty.keep_room(edit @packer)
  var draft = copy empty, groups = List<GroupId>()
  for at, need in needs {
    invariant identical(draft, empty)
    invariant every done in needs[..at] {
      if @has_plain_room_for(done, needs + waiting) { groups.has(done.group) }
    }

    if draft.place_rest(need, edit @packer) or draft.place_whole(need, edit @packer) {
      groups.push(need.group)
      draft = copy empty
    }
  }

  groups
}

pub fn Rack.reserve_all(edit self, placements: [Placement]) {
  proved require can_reserve(@stock, placements)
  claim every id: SheetId, rect: Rect {
    @is_reserved(id, rect)
      == ((old self).is_reserved(id, rect)
        or any placement in placements { placement.is_at(id, rect) })
  }

  for at, placement in placements {
    invariant every id: SheetId, rect: Rect {
      @is_reserved(id, rect)
        == ((old self).is_reserved(id, rect)
          or any done in placements[..at] { done.is_at(id, rect) })
    }

    @reserve(placement)
  }
}

pub fn Rack.reserve(edit self, placement: Placement) {
  proved require @is_free(placement.sheet, placement.rect)
  claim every id: SheetId, rect: Rect {
    @is_reserved(id, rect) == ((old self).is_reserved(id, rect) or placement.is_at(id, rect))
  }

  if not @stock[placement.sheet].sheet.reserve(placement.rect) { panic("a layout uses free space") }
  if edit @surveys.get(placement.sheet) is some(survey) { survey.reserve(placement.rect) }
}

pub fn Rack.release(edit self, placement: Placement) {
  proved require @is_reserved(placement.sheet, placement.rect)
  claim every id: SheetId, rect: Rect {
    @is_reserved(id, rect) == ((old self).is_reserved(id, rect) and not placement.is_at(id, rect))
  }

  if not @stock[placement.sheet].sheet.release(placement.rect) { panic("a place is released once") }

  edit survey = @surveys.get(placement.sheet) else return
  if not survey.release(placement.rect) { _ = @surveys.swap_remove(placement.sheet) }
}

pub fn Rack.release_all(edit self) {
  claim every _, stock in @stock { stock.sheet.reserved.is_empty() }

  for _, edit stock in @stock { stock.sheet.release_all() }
  @surveys = Map()
}

pub fn Rack.burn(edit self, placement: Placement) {
  proved require @is_reserved(placement.sheet, placement.rect)
  claim every id: SheetId, rect: Rect {
    @is_reserved(id, rect) == ((old self).is_reserved(id, rect) and not placement.is_at(id, rect))
  }

  claim every id: SheetId, rect: Rect {
    @is_burned(id, rect) == ((old self).is_burned(id, rect) or placement.is_at(id, rect))
  }

  if not @stock[placement.sheet].sheet.burn(placement.rect) {
    panic("only a reserved place is cut")
  }
}

// The group is small, and fits one of the sheets that keep no room from it for these others.
pub spec fn Rack.has_plain_room_for(self, need: Need, others: [Need]) -> Bool {
  any id, stock in @stock {
    need.may_use_whole_sheet(id, others)
      and any places: List<Rect> { need.plainly_fits(id, stock, places) }
  }
}

pub spec fn Rack.is_free(self, id: SheetId, rect: Rect) -> Bool {
  @stock.get(id) is some(stock) and stock.sheet.is_free(rect)
}

pub spec fn Rack.is_reserved(self, id: SheetId, rect: Rect) -> Bool {
  @stock.get(id) is some(stock) and stock.sheet.reserved.has(rect)
}

pub spec fn Rack.is_burned(self, id: SheetId, rect: Rect) -> Bool {
  @stock.get(id) is some(stock) and stock.sheet.burned.has(rect)
}

// The area is on the sheet, and a kerf from all that may have been cut there.
pub spec fn Rack.is_uncut(self, id: SheetId, rect: Rect) -> Bool {
  @stock.get(id) is some(stock)
    and stock.sheet.bounds.contains(rect)
    and is_clear_of(stock.sheet.burned, rect, stock.sheet.kerf)
}

pub spec fn Rack.keeps_apart(self, a: Placement, b: Placement) -> Bool {
  a.sheet != b.sheet
    or (@stock.get(a.sheet) is some(stock) and are_apart(a.rect, b.rect, stock.sheet.kerf))
}

pub spec fn Rack.has_sheets_of(self, earlier: Rack) -> Bool {
  (every id, _ in earlier.stock { @stock.has(id) }) and every id, stock in @stock {
    earlier.stock.get(id) is some(was)
      and stock.material == was.material
      and stock.is_offcut == was.is_offcut
      and stock.sheet.bounds == was.sheet.bounds
      and stock.sheet.kerf == was.sheet.kerf
  }
}

pub spec fn Rack.has_cuts_of(self, earlier: Rack) -> Bool {
  @has_sheets_of(earlier)
    and every id, stock in @stock { stock.sheet.burned == earlier.stock.get(id)?.sheet.burned }
}

pub spec fn Placement.is_at(self, id: SheetId, rect: Rect) -> Bool {
  @sheet == id and @rect == rect
}
