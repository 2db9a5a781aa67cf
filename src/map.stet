// Draws the deck from above, with north at the top.
import extra/tui { Frame, Style }
import ./app { App }
import ./blame { FaultyStretch }
import ./editing { Thing }
import ./geometry { Leg, Outline, Point, Rect }
import ./plan { Area, Crane, Deck, Kind, Plan }
import ./report
import ./picture { Picture }
import ./review { Route }
import ./styles { faint }
import ./units { metres }
import ./viewport { Viewport }

// The columns on the left that are kept for the scale.
const gutter = 4

// Each kind has its own glyph, so the map can be read without colour.
table fill(kind: Kind) -> (Str, Style) {
  :equipment(_) => ("░", Style { color: :blue })
  :landing(_)   => ("·", Style { color: :green })
  :zone(_)      => ("/", Style { color: :magenta })
}

pub fn draw(edit frame: Frame, app: App) {
  if frame.columns <= gutter or frame.rows <= 1 { return }
  (columns, rows) = (frame.columns - gutter, frame.rows - 1)
  viewport = Viewport.new(app.plan().deck, columns, rows, app.zoom, app.cursor)
  var picture = Picture.new(columns, rows, viewport)
  draw_deck_edge(edit picture, app.plan().deck)
  draw_reach(edit picture, app)
  draw_areas(edit picture, app.plan().areas)
  draw_hook(edit picture, app)
  draw_path(edit picture, app)
  draw_cranes(edit picture, app)
  draw_gesture(edit picture, app)
  picture.mark(app.cursor, "+", Style { reverse: true, bold: true })

  frame.put_frame(gutter, 0, picture.frame)
  draw_scales(edit frame, viewport, app.plan().deck)
}

// Smaller areas go on top, so that none is hidden.
fn draw_areas(edit picture: Picture, areas: [Area]) {
  for area in areas.sorted_by(each_area => -each_area.rect.size()) {
    (glyph, style) = fill(area.kind)
    picture.fill(area.rect, glyph, style)
    picture.caption(area.rect, area.name, Style { ..style, bold: true })
    if area.top() is some(top) and top > 0 {
      picture.caption(area.rect, "{metres(top)}m", style, is_at_bottom: true)
    }
  }
}

// A faint ring is the end of the chart. Between the yellow ones, the crane can carry this load.
fn draw_reach(edit picture: Picture, app: App) {
  crane = app.plan().cranes.get(app.shown_crane()) else return
  deck = app.plan().deck.rect()
  picture.outline(crane.at, Outline { radius: crane.chart.max_radius() }, deck, faint)
  for radius in crane.chart.limits_for(app.plan().load?.gross_weight() else 0) {
    picture.outline(crane.at, Outline { radius }, deck, Style { color: :yellow, dim: true })
  }
}

// Shows the boom and the load's outline at the selected step or fault.
fn draw_hook(edit picture: Picture, app: App) {
  item = app.items()[app.selected else return]
  load = app.plan().load else return
  picture.lines([Leg { from: app.plan().cranes[item.crane].at, to: item.at }], Style {
    color: :yellow,
  })

  picture.outline(item.at, load.outline(), app.plan().deck.rect(), Style { bold: true })
}

fn draw_path(edit picture: Picture, app: App) {
  match app.route() {
    some(route) => draw_route(edit picture, app.plan().path, route)
    none => draw_faults(edit picture, app.plan().path, app.review().faulty_stretches())
  }
}

// Shows each crane's own way over the drawn path, which a handover may leave.
fn draw_route(edit picture: Picture, path: [Point], route: Route) {
  picture.lines(geometry.legs(path), faint)
  for i, stage in route.stages {
    picture.lines(geometry.legs(stage.path), Style {
      color: if i == 0 { :green } else { :cyan },
      bold: true,
    })
  }

  draw_numbers(edit picture, path, [])
  if route.handover is some(offer) {
    picture.mark(offer.spot, "◆", Style { color: :cyan, bold: true })
  }
}

// Shows a path that has no route. If the sketch is unfinished, it has no faults either.
fn draw_faults(edit picture: Picture, path: [Point], stretches: [FaultyStretch]) {
  picture.lines(geometry.legs(path), Style { bold: true })
  draw_stretches(edit picture, stretches)
  draw_numbers(edit picture, path, stretches)
  draw_unsupported_ends(edit picture, stretches)
}

// A long stretch goes underneath, so that it doesn't hide a short one.
fn draw_stretches(edit picture: Picture, stretches: [FaultyStretch]) {
  style = Style { color: :red, bold: true }
  for faulty in stretches.sorted_by(each_one => -each_one.stretch.length()) {
    picture.letter_line(faulty.stretch, report.letter(faulty.fault), style)
  }
}

// A point's number is red if one of the stretches begins or ends there.
fn draw_numbers(edit picture: Picture, path: [Point], stretches: [FaultyStretch]) {
  for i, point in path {
    is_at_fault =
      stretches.any(faulty => point == faulty.stretch.from or point == faulty.stretch.to)
    picture.mark(point, "{i + 1}", Style {
      color: if is_at_fault { :red } else { :usual },
      reverse: true,
    })
  }
}

// These go over the numbers, since each is at just one place, where a number would hide it.
fn draw_unsupported_ends(edit picture: Picture, stretches: [FaultyStretch]) {
  style = Style { color: :red, reverse: true }
  for faulty in stretches {
    if faulty.fault is :no_support(_) {
      picture.mark(faulty.stretch.from, report.letter(faulty.fault), style)
    }
  }
}

// Shows what Enter would do.
fn draw_gesture(edit picture: Picture, app: App) {
  style = Style { color: :cyan }
  match app.gesture {
    some(:outlining(_, from)) => picture.fill(Rect.between(from, app.cursor), "▒", style)
    some(:moving(thing, from)) => {
      sketch = editing.moved(app.plan(), thing, from, app.cursor) else return
      draw_moved(edit picture, sketch, thing, style)
    }
    none => {}
  }
}

fn draw_moved(edit picture: Picture, sketch: Plan, thing: Thing, style: Style) {
  match thing {
    :point(i) =>
      picture.lines(geometry.legs(sketch.path[max(i - 1, 0)..min(i + 2, sketch.path.size)]), style)
    :crane(i) => picture.fill(sketch.cranes[i].pedestal(), "▒", style)
    :area(i) => picture.fill(sketch.areas[i].rect, "▒", style)
  }
}

fn draw_cranes(edit picture: Picture, app: App) {
  numbers = crane_numbers(app.plan().cranes)
  for i, crane in app.plan().cranes {
    style = Style { color: :yellow, bold: true, reverse: i == app.shown_crane() }
    picture.fill(crane.pedestal(), "▓", Style { color: :yellow })
    picture.mark(crane.at, "C{numbers[i]}", style)
  }
}

// The steps go by name, so a crane is marked with the number in its name. Those that have none get
// the numbers that are left.
fn crane_numbers(cranes: [Crane]) -> List<Int> {
  named = cranes.map(crane => first_number_in(crane.name))
  var numbers = List<Int>(), spare = 1
  for own in named {
    while named.has(spare) or numbers.has(spare) { spare += 1 }
    numbers.push(own else spare)
  }

  numbers
}

const digits = ascii_set("0123456789")

fn first_number_in(name: [u8]) -> Int? {
  start = try name.find_in(digits)
  name[start..name.skip(start, digits)].parse_digits(10)
}

// Returns a round distance that leaves room between the scale's numbers.
fn grid_spacing(viewport: Viewport) -> Int {
  [10, 20, 50, 100, 200, 500, 1_000].first_where(spacing => F64(spacing) >= 10.0 * viewport.scale)
    else 2_000
}

fn draw_deck_edge(edit picture: Picture, deck: Deck) {
  (left, top) = picture.viewport.cell(0, deck.depth)
  (right, bottom) = picture.viewport.cell(deck.width, 0)
  for column in max(left, 0)..=min(right, picture.frame.columns) {
    for row in [top, bottom] { picture.put(column, row, "─", faint) }
  }

  for row in max(top, 0)..=min(bottom, picture.frame.rows) {
    sides = if row == top { ("┌", "┐") } else if row == bottom { ("└", "┘") } else { ("│", "│") }
    picture.put(left, row, sides.0, faint)
    picture.put(right, row, sides.1, faint)
  }
}

fn draw_scales(edit frame: Frame, viewport: Viewport, deck: Deck) {
  spacing = grid_spacing(viewport)
  scale_row = min(viewport.cell(0, 0).1 + 1, frame.rows - 1)
  for mark in 0..=deck.width / spacing {
    number = "{mark * spacing / 10}"
    column = gutter + viewport.cell(mark * spacing, 0).0 - number.size / 2
    if 0 <= column <= frame.columns - number.size { frame.put(column, scale_row, number, faint) }
  }

  for mark in 0..=deck.depth / spacing {
    row = viewport.cell(0, mark * spacing).1
    if row < scale_row {
      frame.put(0, row, "{mark * spacing / 10}".pad_start(gutter - 1), faint)
    }
  }
}
