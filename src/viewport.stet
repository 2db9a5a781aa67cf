// Where each place on the deck falls on the screen. A cell holds 2 by 4 Braille dots, which are
// about square, so the scale is the same both ways.
import ./geometry { Point }
import ./plan { Deck }

// `west` and `north` are the place at the top left dot, and `scale` is in decimetres to the dot.
pub type Viewport { west: F64, north: F64, pub readonly scale: F64 }

// At zoom 0 the whole deck fits. Each level doubles it, and keeps `focus` in view.
pub fn Viewport.new(deck: Deck, columns: Size, rows: Size, zoom: Int, focus: Point) -> Viewport {
  (across, down) = (F64(max(2 * columns - 1, 1)), F64(max(4 * rows - 1, 1)))
  scale = max(F64(deck.width) / across, F64(deck.depth) / down) / F64(2.pow(zoom))
  west = first_shown(focus.x, deck.width, across * scale)
  from_top = first_shown(deck.depth - focus.y, deck.depth, down * scale)
  Viewport { west, north: F64(deck.depth) - from_top, scale }
}

// Centres on `focus`, without scrolling past either end.
fn first_shown(focus: Int, total: Int, shown: F64) -> F64 {
  (F64(focus) - shown / 2.0).clamp(0.0, max(F64(total) - shown, 0.0))
}

pub fn Viewport.dot(self, x: F64, y: F64) -> (Int, Int) {
  (nearest_dot((x - @west) / @scale), nearest_dot((@north - y) / @scale))
}

pub fn Viewport.place(self, across: Int, down: Int) -> (F64, F64) {
  (@west + F64(across) * @scale, @north - F64(down) * @scale)
}

fn nearest_dot(position: F64) -> Int { position.round().to_int_clamped(-(1 << 30), 1 << 30) }

// Returns a column and a row, which may be off the screen.
pub fn Viewport.cell(self, x: Int, y: Int) -> (Int, Int) {
  (across, down) = @dot(F64(x), F64(y))
  (across.floor_div(2), down.floor_div(4))
}

test "the whole deck fits until it's zoomed" (deck: Deck, focus: Point) {
  viewport = Viewport.new(deck, 40, 15, 0, deck.nearest_point(focus.x, focus.y))
  (column, row) = viewport.cell(deck.width, 0)
  expect viewport.cell(0, deck.depth) == (0, 0)
  expect column < 40 and row < 15 and (column == 39 or row == 14)
}

test "the focus is in view at every zoom" (deck: Deck, wanted: Point) {
  focus = deck.nearest_point(wanted.x, wanted.y)
  (column, row) = Viewport.new(deck, 40, 15, each(0..=6), focus).cell(focus.x, focus.y)
  expect 0 <= column < 40 and 0 <= row < 15
}
