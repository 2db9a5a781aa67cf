// Draws the deck from above, with north at the top.
import extra/tui { Frame, Style }
import ./app { App }
import ./plan { Area, Deck, Kind, Plan }
import ./sheet { Sheet }
import ./units { metres }
import ./viewport { Viewport }

// The columns on the left that are kept for the scale.
const gutter = 4

const faint = Style { dim: true }

// Each kind has its own glyph, so the map can be read without colour.
table fill(kind: Kind) -> (Str, Style) {
  :equipment(_) => ("░", Style { color: :blue })
  :landing(_)   => ("·", Style { color: :green })
  :zone(_)      => ("/", Style { color: :magenta })
}

pub fn draw(edit frame: Frame, app: App) {
  if frame.columns <= gutter or frame.rows <= 1 { return }
  (columns, rows) = (frame.columns - gutter, frame.rows - 1)
  viewport = Viewport.new(app.plan().deck, columns, rows, app.zoom, app.cursor)
  var sheet = Sheet.new(columns, rows, viewport)
  draw_deck_edge(edit sheet, app.plan().deck)
  draw_areas(edit sheet, app.plan().areas)
  draw_cranes(edit sheet, app.plan())
  sheet.mark(app.cursor, "+", Style { reverse: true, bold: true })

  frame.put_frame(gutter, 0, sheet.frame)
  draw_scales(edit frame, viewport, app.plan().deck)
}

// Smaller areas go on top, so that none is hidden.
fn draw_areas(edit sheet: Sheet, areas: [Area]) {
  for area in areas.sorted_by(each_area => -each_area.rect.size()) {
    (glyph, style) = fill(area.kind)
    sheet.fill(area.rect, glyph, style)
    sheet.caption(area.rect, area.name, Style { ..style, bold: true })
    if area.top() is some(top) and top > 0 {
      sheet.caption(area.rect, "{metres(top)}m", style, is_at_bottom: true)
    }
  }
}

fn draw_cranes(edit sheet: Sheet, sketch: Plan) {
  for i, crane in sketch.cranes {
    style = Style { color: :yellow, bold: true, reverse: i == sketch.lifting_crane }
    sheet.fill(crane.pedestal(), "▓", Style { color: :yellow })
    sheet.mark(crane.at, "C{i + 1}", style)
  }
}

// Returns a round distance that leaves room between the scale's numbers.
fn grid_spacing(viewport: Viewport) -> Int {
  [10, 20, 50, 100, 200, 500, 1_000].first_where(spacing => F64(spacing) >= 10.0 * viewport.scale)
    else 2_000
}

fn draw_deck_edge(edit sheet: Sheet, deck: Deck) {
  (left, top) = sheet.viewport.cell(0, deck.depth)
  (right, bottom) = sheet.viewport.cell(deck.width, 0)
  for column in max(left, 0)..=min(right, sheet.frame.columns) {
    for row in [top, bottom] { sheet.put(column, row, "─", faint) }
  }

  for row in max(top, 0)..=min(bottom, sheet.frame.rows) {
    sides = if row == top { ("┌", "┐") } else if row == bottom { ("└", "┘") } else { ("│", "│") }
    sheet.put(left, row, sides.0, faint)
    sheet.put(right, row, sides.1, faint)
  }
}

fn draw_scales(edit frame: Frame, viewport: Viewport, deck: Deck) {
  spacing = grid_spacing(viewport)
  scale_row = min(viewport.cell(0, 0).1 + 1, frame.rows - 1)
  for mark in 0..=deck.width / spacing {
    number = "{mark * spacing / 10}"
    column = gutter + viewport.cell(mark * spacing, 0).0 - number.size / 2
    if column + number.size <= frame.columns { frame.put(column, scale_row, number, faint) }
  }

  for mark in 0..=deck.depth / spacing {
    row = viewport.cell(0, mark * spacing).1
    if row < scale_row {
      frame.put(0, row, "{mark * spacing / 10}".pad_start(gutter - 1), faint)
    }
  }
}
