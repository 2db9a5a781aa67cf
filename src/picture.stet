// A picture of the deck that's being drawn: filled rectangles, lines of Braille dots, and text.
import extra/tui { Frame, Style }
import ./geometry { Leg, Outline, Point, Rect }
import ./viewport { Viewport }

pub type Picture { pub readonly frame: Frame, pub readonly viewport: Viewport }

pub fn Picture.new(columns: Size, rows: Size, viewport: Viewport) -> Picture {
  Picture { frame: Frame.new((columns, rows)), viewport }
}

pub fn Picture.put(edit self, column: Int, row: Int, text: Str, style: Style) {
  @frame.put(column, row, text, style)
}

// Centres the text on a place.
pub fn Picture.mark(edit self, at: Point, text: Str, style: Style) {
  (column, row) = @viewport.cell(at.x, at.y)
  @put(column - (tui.display_width(text) - 1) / 2, row, text, style)
}

// Returns the left, top, right and bottom cells of the part of a rectangle that's in view.
fn Picture.cells(self, rect: Rect) -> (Int, Int, Int, Int) {
  (left, top) = @viewport.cell(rect.west, rect.north)
  (right, bottom) = @viewport.cell(rect.east, rect.south)
  (max(left, 0), max(top, 0), min(right, @frame.columns - 1), min(bottom, @frame.rows - 1))
}

pub fn Picture.fill(edit self, rect: Rect, glyph: Str, style: Style) {
  (left, top, right, bottom) = @cells(rect)
  if left > right { return }
  for row in top..=bottom { @put(left, row, glyph.repeat(right - left + 1), style) }
}

// Writes as much as fits in a rectangle's top row, or in its bottom row.
pub fn Picture.caption(edit self, rect: Rect, text: Str, style: Style, is_at_bottom: Bool = false) {
  (left, top, right, bottom) = @cells(rect)
  if right - left < 2 or top > bottom or (is_at_bottom and top == bottom) { return }
  @put(left, if is_at_bottom { bottom } else { top }, tui.truncate(text, right - left + 1), style)
}

// Returns the dots of a straight line, whether or not they're in view.
fn Picture.dots_along(self, leg: Leg) -> List<(Int, Int)> {
  from = @viewport.dot(F64(leg.from.x), F64(leg.from.y))
  to = @viewport.dot(F64(leg.to.x), F64(leg.to.y))
  count = max(max((to.0 - from.0).abs(), (to.1 - from.1).abs()), 1)
  List.filled_by(count + 1, i => {
    (
      from.0 + (2 * (to.0 - from.0) * i + count).floor_div(2 * count),
      from.1 + (2 * (to.1 - from.1) * i + count).floor_div(2 * count),
    )
  })
}

pub fn Picture.lines(edit self, legs: [Leg], style: Style) {
  @plot(legs.flat_map(leg => @dots_along(leg)), style)
}

// Writes a letter in each cell that the leg crosses.
pub fn Picture.letter_line(edit self, leg: Leg, letter: Str, style: Style) {
  for (across, down) in @dots_along(leg) {
    @put(across.floor_div(2), down.floor_div(4), letter, style)
  }
}

// Draws the part of an outline's edge that's within `bounds`.
pub fn Picture.outline(edit self, centre: Point, outline: Outline, bounds: Rect, style: Style) {
  (left, top) = @viewport.dot(F64(bounds.west), F64(bounds.north))
  (right, bottom) = @viewport.dot(F64(bounds.east), F64(bounds.south))
  var dots = List<(Int, Int)>()
  for down in max(top, 0)..=min(bottom, 4 * @frame.rows) {
    for across in max(left, 0)..=min(right, 2 * @frame.columns) {
      (x, y) = @viewport.place(across, down)
      east = max((x - F64(centre.x)).abs() - F64(outline.half_width), 0.0)
      north = max((y - F64(centre.y)).abs() - F64(outline.half_depth), 0.0)

      // A thin radius is widened to a dot, or the whole rectangle would be filled in.
      radius = max(F64(outline.radius), 0.6 * @viewport.scale)
      if ((east * east + north * north).sqrt() - radius).abs() <= @viewport.scale / 2.0 {
        dots.push((across, down))
      }
    }
  }

  @plot(dots, style)
}

// The bit for each dot of a Braille character, by its column and then its row.
const braille_bits: [[u32; 4]; 2] = [[0x01, 0x02, 0x04, 0x40], [0x08, 0x10, 0x20, 0x80]]
const blank_braille: u32 = 0x2800

fn Picture.plot(edit self, dots: [(Int, Int)], style: Style) {
  var patterns = Map<(Int, Int), u32>()
  for (across, down) in dots {
    if not (0 <= across < 2 * @frame.columns and 0 <= down < 4 * @frame.rows) { continue }
    patterns.get_or_insert((across / 2, down / 4), blank_braille) |= braille_bits[across % 2][down
      % 4]
  }

  for (column, row), pattern in patterns {
    @put(
      column,
      row,
      "{Char.of(pattern) else panic("every Braille pattern is a character")}",
      style,
    )
  }
}
