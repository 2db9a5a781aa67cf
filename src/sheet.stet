// A picture of the deck that's being drawn: filled rectangles and text.
import extra/tui { Frame, Style }
import ./geometry { Point, Rect }
import ./viewport { Viewport }

pub type Sheet { pub readonly frame: Frame, pub readonly viewport: Viewport }

pub fn Sheet.new(columns: Size, rows: Size, viewport: Viewport) -> Sheet {
  Sheet { frame: Frame.new((columns, rows)), viewport }
}

pub fn Sheet.put(edit self, column: Int, row: Int, text: Str, style: Style) {
  @frame.put(column, row, text, style)
}

// Centres the text on a place.
pub fn Sheet.mark(edit self, at: Point, text: Str, style: Style) {
  (column, row) = @viewport.cell(at.x, at.y)
  @put(column - (tui.display_width(text) - 1) / 2, row, text, style)
}

// Returns the left, top, right and bottom cells of the part of a rectangle that's in view.
fn Sheet.cells(self, rect: Rect) -> (Int, Int, Int, Int) {
  (left, top) = @viewport.cell(rect.west, rect.north)
  (right, bottom) = @viewport.cell(rect.east, rect.south)
  (max(left, 0), max(top, 0), min(right, @frame.columns - 1), min(bottom, @frame.rows - 1))
}

pub fn Sheet.fill(edit self, rect: Rect, glyph: Str, style: Style) {
  (left, top, right, bottom) = @cells(rect)
  if left > right { return }
  for row in top..=bottom { @put(left, row, glyph.repeat(right - left + 1), style) }
}

// Writes as much as fits in a rectangle's top row, or in its bottom row.
pub fn Sheet.caption(edit self, rect: Rect, text: Str, style: Style, is_at_bottom: Bool = false) {
  (left, top, right, bottom) = @cells(rect)
  if right - left < 2 or top > bottom or (is_at_bottom and top == bottom) { return }
  @put(left, if is_at_bottom { bottom } else { top }, tui.truncate(text, right - left + 1), style)
}
