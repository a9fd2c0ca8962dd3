// A cutter's stock of sheets and offcuts, and the layouts that it can offer on them.
part draft, layout

import ./geometry { Rect, are_apart }
import ./ids { GroupId, PartId, SheetId }
import ./search { Search }
import ./sheet { Sheet }
import ./space { Shape, Space, are_all_apart, has_shape, is_layout }
import ./survey { Survey }

pub data Stock { material: Text, is_offcut: Bool, sheet: Sheet }

pub type Rack {
  pub readonly stock: Map<SheetId, Stock>,
  surveys: Map<SheetId, Survey> = Map(),
  search: Search = Search(),
}
  // No survey is ever stale.
  claim every id, survey in @surveys {
    @stock.get(id) is some(stock) and survey.matches(stock.sheet)
  }

pub fn Rack.new(take stock: Map<SheetId, Stock>) -> Rack { Rack { stock } }

// The new material that it costs to put a part here.
fn Stock.new_area(self) -> Int {
  if not @is_offcut and @sheet.is_untouched() { @sheet.bounds.area() } else { 0 }
}

// Returns a layout of all the needs, or none if it finds none. Nothing is reserved yet.
pub fn Rack.plan(edit self, needs: [Need]) -> Layout? {
  claim identical(@stock, old @stock)
  claim if result is some(layout) { layout.is_right_for(needs, @stock) }

  // A small group that's called for by itself gets a layout if any sheet has room for it.
  claim if needs is [need] {
    every id, stock in @stock {
      every places: List<Rect> {
        if need.plainly_fits(id, stock, places) { is_no_dearer(result, need, id, stock) }
      }
    }
  }

  // Started sets go first, since only one sheet can finish each.
  in_order = needs.sorted_by(need => {
    (need.starts.is_empty(), -need.shapes.sum(shape => shape.width * shape.height))
  })

  var draft = @draft(needs)
  finds_before = @search.find_count
  layout = cheapest_layout(in_order, draft, edit @search)
  if @search.find_count == finds_before { return layout }

  // A set that the search fitted in may have taken room that the rest of the lot needed more.
  draft.may_search = false
  cheaper(layout, cheapest_layout(in_order, draft, edit @search))
}

pub fn Rack.reserve(edit self, placement: Placement) {
  if not @stock[placement.sheet].sheet.reserve(placement.rect) { panic("a layout uses free space") }
  if edit @surveys.get(placement.sheet) is some(survey) { survey.reserve(placement.rect) }
}

pub fn Rack.release(edit self, placement: Placement) {
  if not @stock[placement.sheet].sheet.release(placement.rect) { panic("a place is released once") }

  edit survey = @surveys.get(placement.sheet) else return
  if not survey.release(placement.rect) { _ = @surveys.swap_remove(placement.sheet) }
}

pub fn Rack.release_all(edit self) {
  for _, edit stock in @stock { stock.sheet.release_all() }
  @surveys = Map()
}

pub fn Rack.burn(edit self, placement: Placement) {
  if not @stock[placement.sheet].sheet.burn(placement.rect) {
    panic("only a reserved place is cut")
  }
}
