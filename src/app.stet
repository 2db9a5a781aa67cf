// The state of the interface, and what the user can do to it. It knows nothing about the screen.
import ./geometry { Point }
import ./plan { Plan }

pub type Zoom = Int where 0 <= it <= 6

pub type App {
  pub readonly plan: Plan,
  pub readonly cursor: Point,
  pub readonly moves_finely: Bool = false,
  pub readonly zoom: Zoom = 0,
}

pub fn App.new(take plan: Plan) -> App { App { cursor: plan.deck.middle(), plan } }

// How far an arrow key moves the cursor.
pub fn App.stride(self) -> Int {
  if @moves_finely { 1 } else { 10 }
}

pub fn App.toggle_stride(edit self) { @moves_finely = not @moves_finely }

pub fn App.move_cursor(edit self, east: Int, north: Int) {
  @cursor = @plan.deck.nearest_point(@cursor.x + east * @stride(), @cursor.y + north * @stride())
}

pub fn App.zoom_by(edit self, levels: Int) {
  if Zoom.of(@zoom + levels) is some(zoom) { @zoom = zoom }
}
