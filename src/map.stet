// Draws the deck from above, with north at the top.
import extra/tui { Frame, Style }
import ./app { App }
import ./plan { Deck }
import ./viewport { Viewport }

// The columns on the left that are kept for the scale.
const gutter = 4

const faint = Style { dim: true }

pub fn draw(edit frame: Frame, app: App) {
  if frame.columns <= gutter or frame.rows <= 1 { return }
  var sheet = Frame.new((frame.columns - gutter, frame.rows - 1))
  viewport = Viewport.new(app.plan.deck, sheet.columns, sheet.rows, app.zoom, app.cursor)
  draw_deck_edge(edit sheet, viewport, app.plan.deck)

  (column, row) = viewport.cell(app.cursor.x, app.cursor.y)
  sheet.put(column, row, "+", Style { reverse: true, bold: true })

  frame.put_frame(gutter, 0, sheet)
  draw_scales(edit frame, viewport, app.plan.deck)
}

// Returns a round distance that leaves room between the scale's numbers.
fn grid_spacing(viewport: Viewport) -> Int {
  [10, 20, 50, 100, 200, 500, 1_000].first_where(spacing => F64(spacing) >= 10.0 * viewport.scale)
    else 2_000
}

fn draw_deck_edge(edit sheet: Frame, viewport: Viewport, deck: Deck) {
  (left, top) = viewport.cell(0, deck.depth)
  (right, bottom) = viewport.cell(deck.width, 0)
  for column in max(left, 0)..=min(right, sheet.columns) {
    for row in [top, bottom] { sheet.put(column, row, "─", faint) }
  }

  for row in max(top, 0)..=min(bottom, sheet.rows) {
    sides = if row == top { ("┌", "┐") } else if row == bottom { ("└", "┘") } else { ("│", "│") }
    sheet.put(left, row, sides.0, faint)
    sheet.put(right, row, sides.1, faint)
  }
}

fn draw_scales(edit frame: Frame, viewport: Viewport, deck: Deck) {
  spacing = grid_spacing(viewport)
  scale_row = min(viewport.cell(0, 0).1 + 1, frame.rows - 1)
  for mark in 0..=deck.width / spacing {
    number = "{mark * spacing / 10}"
    column = gutter + viewport.cell(mark * spacing, 0).0 - number.size / 2
    if column + number.size <= frame.columns { frame.put(column, scale_row, number, faint) }
  }

  for mark in 0..=deck.depth / spacing {
    row = viewport.cell(0, mark * spacing).1
    if row < scale_row {
      frame.put(0, row, "{mark * spacing / 10}".pad_start(gutter - 1), faint)
    }
  }
}
