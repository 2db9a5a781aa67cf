// The state of the interface, and what the user can do to it. It knows nothing about the screen.
import ./draft { Draft }
import ./editing { Thing }
import ./entry { Shape, Subject }
import ./form { Form, Invalid }
import ./geometry { Point, Rect }
import ./plan { Plan }
import ./report { Item }
import ./review { Review, Route }

pub type Zoom = Int where 0 <= it <= 6

// Something that's been started at one place, and ends where the cursor is at Enter.
pub type Gesture = moving(Thing, from: Point) | outlining(Shape, from: Point)

// What a form asks for: a part of the sketch, the cursor's place, or a lift sheet's name.
pub type Topic = sketch(Subject) | place | sheet

// A form that's open.
pub data Question { form: Form, topic: Topic }

pub type Saving = nowhere | in_file | failing(Text)

// Something that would lose a sketch, and waits for a yes.
pub type Confirmation = quit | new_deck

pub type App {
  draft: Frozen<Draft>,
  past: List<Frozen<Draft>> = [],
  future: List<Frozen<Draft>> = [],
  pub readonly cursor: Point,
  pub readonly moves_finely: Bool = false,
  pub readonly zoom: Zoom = 0,
  pub readonly option: Size? = none,    // which option is shown in place of a forbidden lift
  pub readonly selected: Size? = none,  // in `items`
  pub readonly gesture: Gesture? = none,
  sheet_name: Text = "lift.txt",            // the one to offer
  pub readonly wanted_sheet: Text? = none,  // the name to write, until main has tried to
  pub question: Question? = none,
  pub saving: Saving,
  pub shows_help: Bool = false,
  pub confirming: Confirmation? = none,
  pub notice: Text = "",  // shown until the next key
}
  claim @draft.plan.deck.rect().has(@cursor)

// The sketch, its history and what's being looked at are all the same.
pub spec fn is_undisturbed(was: App, now: App) -> Bool {
  identical((was.draft, was.past, was.future), (now.draft, now.past, now.future))
    and (was.cursor, was.option, was.selected) == (now.cursor, now.option, now.selected)
}

pub fn App.new(take sketch: Plan, take saving: Saving) -> App {
  proved require plan.is_on_deck(sketch)

  App { cursor: sketch.deck.middle(), draft: Frozen.of(Draft.new(sketch)), saving }
}

pub fn App.plan(self) -> read Plan { @draft.plan }

pub fn App.review(self) -> read Review { @draft.review }

// Every change to the sketch goes through here.
fn App.change(edit self, take sketch: Plan) {
  proved require plan.is_on_deck(sketch)

  if sketch == @plan() { return }
  @past.push(@draft)
  @future.clear()
  @show(Frozen.of(Draft.new(sketch)))
}

// Whatever pointed into the last draft is dropped.
fn App.show(edit self, take draft: Frozen<Draft>) {
  (@option, @selected, @gesture) = (none, none, none)
  @cursor = draft.plan.deck.nearest_point(@cursor.x, @cursor.y)
  @draft = draft
}

pub fn App.would_lose_work(self) -> Bool { @saving is :nowhere and not @past.is_empty() }

pub fn App.undo(edit self) {
  earlier = @past.pop() else return @say("There's nothing to undo.")
  @future.push(@draft)
  @show(earlier)
}

pub fn App.redo(edit self) {
  later = @future.pop() else return @say("There's nothing to redo.")
  @past.push(@draft)
  @show(later)
}

fn App.say(edit self, notice: Str) { @notice = notice }

// How far an arrow key moves the cursor.
pub fn App.stride(self) -> Int {
  if @moves_finely { 1 } else { 10 }
}

pub fn App.toggle_stride(edit self) { @moves_finely = not @moves_finely }

pub fn App.move_cursor(edit self, east: Int, north: Int) {
  @cursor = @plan().deck.nearest_point(@cursor.x + east * @stride(), @cursor.y + north * @stride())
}

pub fn App.zoom_by(edit self, levels: Int) {
  if Zoom.of(@zoom + levels) is some(zoom) { @zoom = zoom }
}

// Returns the route whose steps are shown.
pub fn App.route(self) -> read Route? {
  // It's safe for the sketch as it is now, and it's the lift as drawn unless an option was chosen.
  claim if result is some(route) { review.is_route_for(@plan(), route) }
  claim if @option is none and result is some(route) {
    review.is_alone(@plan().lifting_crane, route)
  }

  match @review() {
    :incomplete(_) => none
    :allowed(route) => route
    :forbidden(_, options) => options[try @option]
  }
}

// Returns the steps, or else the faults.
pub fn App.items(self) -> List<Item> {
  job = review.job_of(@plan()) else return []
  if @route() is some(route) { return report.step_items(job, route) }
  report.fault_items(job, @review().faulty_stretches())
}

// Returns the crane that the map and the status line are about.
pub fn App.shown_crane(self) -> Size {
  if @selected is some(index) { return @items()[index].crane }
  if @route() is some(route) { route.stages[0].crane } else { @plan().lifting_crane }
}

// Goes on to the next item or back to the one before, and takes the cursor there.
pub fn App.select_by(edit self, change: Int) {
  items = @items()
  if items.is_empty() { return }
  from = @selected else (if change > 0 { -1 } else { 0 })
  index = (from + change).floor_mod(items.size)

  // An item's place is rounded from a float, so no proof says that it's on the deck.
  at = items[index].at
  (@selected, @cursor) = (index, @plan().deck.nearest_point(at.x, at.y))
}

// After the last option comes the drawn path again.
pub fn App.next_option(edit self) {
  :forbidden(_, options) = @review() else return
  next = if @option is some(index) { index + 1 } else { 0 }
  @option = if next < options.size { next } else { none }
  @selected = none
}

pub fn App.next_crane(edit self) {
  sketch = @plan()
  if sketch.cranes.size < 2 { return }
  @change(Plan { ..sketch, lifting_crane: (sketch.lifting_crane + 1) % sketch.cranes.size })
}

pub fn App.add_point(edit self) {
  if @plan().path.last() == @cursor { return @say("The path already ends here.") }
  @change(Plan { ..@plan(), path: @plan().path + [@cursor] })
}

pub fn App.add_turn(edit self) {
  @change(editing.with_turn(@plan(), @cursor) else return @say("The path has no leg to bend yet."))
}

pub fn App.remove_last_point(edit self) {
  if @plan().path.is_empty() { return @say("There's no path.") }
  @change(editing.without(@plan(), :point(@plan().path.size - 1)))
}

pub fn App.clear_path(edit self) {
  if @plan().path.is_empty() { return @say("There's no path.") }
  @change(Plan { ..@plan(), path: [] })
  @say("Cleared the path. Press u to undo.")
}

// A new deck is saved over the old one, and undo doesn't outlast the program, so this asks first.
pub fn App.ask_for_new_deck(edit self) {
  if @plan() == Plan {} { return @say("This deck is already empty.") }
  if @saving is :nowhere { @clear_deck() } else { @confirming = :new_deck }
}

pub fn App.clear_deck(edit self) {
  @change(Plan {})
  @say(
    if @saving is :nowhere {
      "This is a new deck. Press u to have the old one back."
    } else {
      "A new deck replaces the one in the file. Until you quit, u brings that back."
    }
  )
}

pub fn App.thing_at_cursor(self) -> Thing? { editing.thing_at(@plan(), @cursor) }

pub fn App.remove_thing(edit self) {
  thing = @thing_at_cursor() else return @say("There's nothing here to remove.")
  @say("Removed {editing.name(@plan(), thing)}. Press u to undo.")
  @change(editing.without(@plan(), thing))
}

pub fn App.start_moving(edit self) {
  thing = @thing_at_cursor() else return @say("There's nothing here to move.")
  @gesture = :moving(thing, @cursor)
}

pub fn App.start_outlining(edit self, shape: Shape) { @gesture = :outlining(shape, @cursor) }

pub fn App.finish_gesture(edit self) {
  gesture = @gesture else return
  match gesture {
    :moving(thing, from) => {
      sketch =
        editing.moved(@plan(), thing, from, @cursor) else return @say("It wouldn't be on the deck.")
      @change(sketch)
    }
    :outlining(shape, from) => @ask(:area(@plan().areas.size, shape, Rect.between(from, @cursor)))
  }

  @gesture = none
}

// Leaves a gesture, or else whatever was being looked at.
pub fn App.cancel(edit self) {
  if @gesture.take() is none { (@option, @selected) = (none, none) }
}

pub fn App.ask(edit self, subject: Subject) {
  @question = Question { form: entry.form_for(@plan(), subject), topic: :sketch(subject) }
}

pub fn App.ask_for_place(edit self) {
  @question = Question { form: entry.place_form(@cursor), topic: :place }
}

pub fn App.ask_for_sheet(edit self) {
  claim is_undisturbed(old self, self)

  if @items().is_empty() {
    return @say("There's nothing to write: no steps or faults are listed.")
  }

  @question = Question { form: entry.sheet_form(@sheet_name), topic: :sheet }
}

pub fn App.ask_for_crane(edit self) { @ask(:crane(@plan().cranes.size, @cursor)) }

pub fn App.ask_about_thing(edit self) {
  match @thing_at_cursor() {
    some(:crane(i)) => @ask(:crane(i, @plan().cranes[i].at))
    some(:area(i)) => @ask(:area(i, entry.shape_of(@plan().areas[i].kind), @plan().areas[i].rect))
    some(:point(_)) => @start_moving()
    none => @say("There's nothing here to edit.")
  }
}

// A form that has a mistake stays open, and says what it is.
pub fn App.submit(edit self) {
  claim if (old @question)?.topic is some(:sheet) { is_undisturbed(old self, self) }

  question = @question else return
  @apply(question) catch problem { @refuse(problem) }
}

fn App.apply(edit self, question: Question) {
  match question.topic {
    :sketch(subject) => @change(entry.applied(@plan(), subject, question.form))
    :place => @cursor = entry.read_place(question.form, @plan().deck)
    :sheet => {
      @wanted_sheet = question.form.text(:file_name)
      return  // The form stays open until the sheet is written.
    }
  }

  @question = none
}

fn App.refuse(edit self, take problem: Invalid) {
  if edit @question is some(open) { open.form.problem = problem }
}

pub fn App.sheet_written(edit self) {
  name = @wanted_sheet.take() else return
  @say("Wrote the lift sheet to {name}.")
  (@sheet_name, @question) = (name, none)
}

pub fn App.sheet_failed(edit self, reason: Str) {
  @wanted_sheet = none
  @refuse(Invalid { field: :file_name, message: "Can't write the sheet: {reason}." })
}
