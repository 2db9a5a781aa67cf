// The state of the interface, and what the user can do to it. It knows nothing about the screen.
import ./draft { Draft }
import ./geometry { Point }
import ./plan { Plan }
import ./report { Item }
import ./review { Review, Route }

pub type Zoom = Int where 0 <= it <= 6

pub type App {
  draft: Frozen<Draft>,
  pub readonly cursor: Point,
  pub readonly moves_finely: Bool = false,
  pub readonly zoom: Zoom = 0,
  pub readonly option: Size? = none,    // which option is shown in place of a forbidden lift
  pub readonly selected: Size? = none,  // in `items`
}

pub fn App.new(take sketch: Plan) -> App {
  App { cursor: sketch.deck.middle(), draft: Frozen.of(Draft.new(sketch)) }
}

pub fn App.plan(self) -> read Plan { @draft.plan }

pub fn App.review(self) -> read Review { @draft.review }

// Every change to the sketch goes through here.
fn App.change(edit self, take sketch: Plan) {
  @draft = Frozen.of(Draft.new(sketch))
  (@option, @selected) = (none, none)
}

// How far an arrow key moves the cursor.
pub fn App.stride(self) -> Int {
  if @moves_finely { 1 } else { 10 }
}

pub fn App.toggle_stride(edit self) { @moves_finely = not @moves_finely }

pub fn App.move_cursor(edit self, east: Int, north: Int) {
  @cursor = @plan().deck.nearest_point(@cursor.x + east * @stride(), @cursor.y + north * @stride())
}

pub fn App.zoom_by(edit self, levels: Int) {
  if Zoom.of(@zoom + levels) is some(zoom) { @zoom = zoom }
}

// Returns the route whose steps are shown.
pub fn App.route(self) -> read Route? {
  match @review() {
    :incomplete(_) => none
    :allowed(route) => route
    :forbidden(_, options) => options[try @option]
  }
}

// Returns the steps, or else the faults.
pub fn App.items(self) -> List<Item> {
  job = review.job_of(@plan()) else return []
  if @route() is some(route) { return report.step_items(job, route) }
  if @review() is :forbidden(troubles, _) { report.trouble_items(job, troubles) } else { [] }
}

// Returns the crane that the map and the status line are about.
pub fn App.shown_crane(self) -> Size {
  if @selected is some(index) { return @items()[index].crane }
  if @route() is some(route) { route.stages[0].crane } else { @plan().lifting_crane }
}

// Goes on to the next item or back to the one before, and takes the cursor there.
pub fn App.select_by(edit self, change: Int) {
  items = @items()
  if items.is_empty() { return }
  from = @selected else (if change > 0 { -1 } else { 0 })
  index = (from + change).floor_mod(items.size)
  (@selected, @cursor) = (index, items[index].at)
}

// After the last option comes the drawn path again.
pub fn App.next_option(edit self) {
  :forbidden(_, options) = @review() else return
  next = if @option is some(index) { index + 1 } else { 0 }
  @option = if next < options.size { next } else { none }
  @selected = none
}

pub fn App.next_crane(edit self) {
  sketch = @plan()
  if sketch.cranes.size < 2 { return }
  @change(Plan { ..sketch, lifting_crane: (sketch.lifting_crane + 1) % sketch.cranes.size })
}
