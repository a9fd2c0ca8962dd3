// A cutter's stock of sheets and offcuts, and the layouts that it can offer on them.
import ./geometry { Rect }
import ./ids { GroupId, PartId, SheetId }
import ./search { Search }
import ./sheet { Sheet }
import ./space { Shape, Space }
import ./survey { Survey }

pub data Stock { material: Text, is_offcut: Bool, sheet: Sheet }

pub type Rack {
  pub readonly stock: Map<SheetId, Stock>,
  surveys: Map<SheetId, Survey> = Map(),
  search: Search = Search(),
}
  // No survey is ever stale.
  claim every id, survey in @surveys {
    @stock.get(id) is some(stock) and survey.matches(stock.sheet)
  }

// A group that needs a home. Either all of it is cut from one sheet, or one start is finished.
pub data Need { group: GroupId, material: Text, shapes: List<Shape>, starts: List<Start> = [] }

// A sheet from which some of a set's members have been cut, and the members that it lacks.
pub data Start { sheet: SheetId, missing: List<Int> }

pub data Placement { part: PartId, sheet: SheetId, rect: Rect }
pub data Layout { placements: List<Placement>, new_area: Int }

pub fn Rack.new(take stock: Map<SheetId, Stock>) -> Rack { Rack { stock } }

// The new material that it costs to put a part here.
fn Stock.new_area(self) -> Int {
  if not @is_offcut and @sheet.is_untouched() { @sheet.bounds.area() } else { 0 }
}

// Returns a layout of all the needs, or none if it finds none. Nothing is reserved yet.
pub fn Rack.plan(edit self, needs: [Need]) -> Layout? {
  // Started sets go first, since only one sheet can finish each.
  in_order = needs.sorted_by(need => {
    (need.starts.is_empty(), -need.shapes.sum(shape => shape.width * shape.height))
  })

  var trials = @trials(needs)
  finds_before = @search.find_count
  layout = cheapest_layout(in_order, trials, edit @search)
  if @search.find_count == finds_before { return layout }

  // A set that the search fitted in may have taken room that the rest of the lot needed more.
  for edit trial in trials { trial.may_search = false }
  cheaper(layout, cheapest_layout(in_order, trials, edit @search))
}

// One for each sheet of a material that's needed.
fn Rack.trials(edit self, needs: [Need]) -> List<Trial> {
  claim identical(@stock, old @stock)
  claim every trial in result {
    @stock.get(trial.id) is some(stock) and trial.space.is_free_on(stock.sheet)
  }

  var trials = List<Trial>()
  for id, stock in @stock {
    if not needs.any(need => need.material == stock.material) { continue }
    edit survey = @surveys.get_or_insert_by(id, () => Survey.of(stock.sheet))
    survey.catch_up()
    trials.push(Trial {
      id,
      material: stock.material,
      area: stock.sheet.bounds.area(),
      new_area: stock.new_area(),
      space: survey.space,
    })
  }

  trials
}

// A sheet as it would be if the layout so far were taken.
data Trial {
  id: SheetId,
  material: Text,
  area: Int,
  new_area: Int,
  space: Space,
  may_search: Bool = true,
}

// One large sheet may be less material than several small ones, so both are tried.
fn cheapest_layout(needs: [Need], trials: [Trial], edit search: Search) -> Layout? {
  small_first = lay_out(needs, trials.sorted_by(trial => trial.area), edit search)
  large_first =
    lay_out(needs, trials.sorted_by(trial => (-trial.new_area, trial.area)), edit search)
  cheaper(small_first, large_first)
}

// A tie goes to the first.
fn cheaper(take first: Layout?, take second: Layout?) -> Layout? {
  [first, second].filter_map(layout => layout).min_by(layout => layout.new_area)
}

fn lay_out(needs: [Need], take trials: List<Trial>, edit search: Search) -> Layout? {
  var layout = Layout { placements: [], new_area: 0 }
  for need in needs {
    if not place_need(need, edit trials, edit layout, edit search) { return none }
  }

  layout
}

fn place_need(
  need: Need,
  edit trials: List<Trial>,
  edit layout: Layout,
  edit search: Search,
) -> Bool {
  for start in need.starts.sorted_by(start => start.missing.size) {
    edit trial = trials.first_where(trial => trial.id == start.sheet) else continue
    if trial.place(need, start.missing, edit layout, edit search) { return true }
  }

  members = List.filled_by(need.shapes.size, member => member)
  for is_new in [false, true] {
    for edit trial in trials {
      if trial.material != need.material or (trial.new_area > 0) != is_new { continue }
      if trial.place(need, members, edit layout, edit search) { return true }
    }
  }

  false
}

fn Trial.place(
  edit self,
  need: Need,
  members: [Int],
  edit layout: Layout,
  edit search: Search,
) -> Bool {
  shapes = members.map(member => need.shapes[member])
  found = if @may_search { search.place_all(edit @space, shapes) } else { @space.place_all(shapes) }
  rects = found else return false
  for at, member in members {
    part = PartId { group: need.group, member }
    layout.placements.push(Placement { part, sheet: @id, rect: rects[at] })
  }

  layout.new_area += replace(edit @new_area, 0)
  true
}

pub fn Rack.reserve(edit self, placement: Placement) {
  if not @stock[placement.sheet].sheet.reserve(placement.rect) { panic("a layout uses free space") }
  if edit @surveys.get(placement.sheet) is some(survey) { survey.reserve(placement.rect) }
}

pub fn Rack.release(edit self, placement: Placement) {
  if not @stock[placement.sheet].sheet.release(placement.rect) { panic("a place is released once") }

  edit survey = @surveys.get(placement.sheet) else return
  if not survey.release(placement.rect) { _ = @surveys.swap_remove(placement.sheet) }
}

pub fn Rack.release_all(edit self) {
  for _, edit stock in @stock { stock.sheet.release_all() }
  @surveys = Map()
}

pub fn Rack.burn(edit self, placement: Placement) {
  if not @stock[placement.sheet].sheet.burn(placement.rect) {
    panic("only a reserved place is cut")
  }
}
