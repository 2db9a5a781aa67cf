// Exact geometry on the deck. x runs east and y north from its south-west corner, in decimetres.
part geometry_proofs, geometry_places

import ./units { Distance, metres }

pub data Point { x: Distance, y: Distance }

pub fn Point.label(self) -> Text { "{metres(@x)} E {metres(@y)} N" }

pub fn Point.distance(self, other: Point) -> F64 { F64(squared_distance(self, other)).sqrt() }

fn squared_distance(a: Point, b: Point) -> Int {
  (a.x - b.x) * (a.x - b.x) + (a.y - b.y) * (a.y - b.y)
}

// Returns the square root, rounded up.
pub fn root_above(square: Int) -> Int {
  require square >= 0
  claim result >= 0 and result * result >= square
  claim result == 0 or (result - 1) * (result - 1) < square

  root = square.isqrt()
  if root * root == square { root } else { root + 1 }
}

// A straight part of the load's path.
pub data Leg { from: Point, to: Point }

pub fn Leg.at(point: Point) -> Leg { Leg { from: point, to: point } }

pub fn Leg.length(self) -> F64 { @from.distance(@to) }

pub fn legs(path: [Point]) -> List<Leg> {
  List.filled_by(max(path.size - 1, 0), i => Leg { from: path[i], to: path[i + 1] })
}

pub fn length(path: [Point]) -> F64 { legs(path).sum(leg => leg.length()) }

// The radii that a load passes through. A radius that isn't a whole number of decimetres is the
// span between its two neighbours, so rounding never favours the lift.
pub data Span { near: Int, far: Int } where near <= far

// Whether the place that's `part / whole` of the way along the leg is within `span` of `centre`.
// Everything is multiplied by `whole`, so that places between whole decimetres count too.
pub spec fn is_within(leg: Leg, part: Int, whole: Int, centre: Point, span: Span) -> Bool {
  east = (leg.from.x - centre.x) * whole + (leg.to.x - leg.from.x) * part
  north = (leg.from.y - centre.y) * whole + (leg.to.y - leg.from.y) * part
  span.near * span.near * whole * whole <= east * east + north * north
    and east * east + north * north <= span.far * span.far * whole * whole
}

// Returns how near and how far the leg is from `centre`, rounded outward. The nearest place may be
// in its middle.
pub fn Leg.span_from(self, centre: Point) -> Span {
  claim every part: Int, whole: Int {
    if 0 <= part <= whole { is_within(self, part, whole, centre, result) }
  }

  (east, north) = (@from.x - centre.x, @from.y - centre.y)
  (run, rise) = (@to.x - @from.x, @to.y - @from.y)
  (at_start, at_end) = (squared_distance(@from, centre), squared_distance(@to, centre))
  ahead = -(east * run + north * rise)
  squared_length = run * run + rise * rise
  aside = east * rise - north * run
  nearest = if ahead <= 0 {
    at_start
  } else if ahead >= squared_length {
    at_end
  } else {
    aside * aside / squared_length
  }

  span = Span { near: nearest.isqrt(), far: root_above(max(at_start, at_end)) }
  prove if 0 < ahead < squared_length {
    span.near * span.near * squared_length <= aside * aside
  } by {
    below_quotient(span.near * span.near, aside, squared_length)
  }

  prove every part: Int, whole: Int {
    if 0 <= part <= whole { is_within(self, part, whole, centre, span) }
  } by {
    no_nearer(east, north, run, rise, part, whole, span.near * span.near)
    no_farther(east, north, run, rise, part, whole, span.far * span.far)
  }

  span
}

// Returns the radii from `centre` of all the places that are within `distance` of the point.
pub fn Point.span_around(self, distance: Distance, centre: Point) -> Span {
  claim every east: Int, north: Int, whole: Int {
    if whole > 0 and norm(east, north) <= (distance * whole) * (distance * whole) {
      (result.near * whole) * (result.near * whole)
        <= norm((@x - centre.x) * whole + east, (@y - centre.y) * whole + north)
        <= (result.far * whole) * (result.far * whole)
    }
  } by {
    stays_around(@x - centre.x, @y - centre.y, east, north, whole, distance, result)
  }

  square = squared_distance(self, centre)
  Span { near: max(square.isqrt() - distance, 0), far: root_above(square) + distance }
}

pub data Rect { west: Distance, south: Distance, east: Distance, north: Distance }
  where west <= east and south <= north

pub fn Rect.between(a: Point, b: Point) -> Rect {
  Rect { west: min(a.x, b.x), south: min(a.y, b.y), east: max(a.x, b.x), north: max(a.y, b.y) }
}

pub fn Rect.middle(self) -> Point { Point { x: (@west + @east) / 2, y: (@south + @north) / 2 } }

pub fn Rect.size(self) -> Int { (@east - @west) * (@north - @south) }

pub fn Rect.has(self, point: Point) -> Bool {
  @west <= point.x <= @east and @south <= point.y <= @north
}

// A quick test that the leg is more than `distance` to one side of the rectangle.
pub fn Leg.is_well_off(self, rect: Rect, distance: Int) -> Bool {
  max(@from.x, @to.x) + distance < rect.west
    or min(@from.x, @to.x) - distance > rect.east
    or max(@from.y, @to.y) + distance < rect.south
    or min(@from.y, @to.y) - distance > rect.north
}

// What has to be kept free around a point, seen from above: a rectangle that's centred on it, and
// everything within `radius` of that. With no rectangle, it's a circle.
pub data Outline { half_width: Extent = 0, half_depth: Extent = 0, radius: Radius }

pub type Extent = Int where 0 <= it <= 2_000
pub type Radius = Int where 1 <= it <= 4_000

pub fn Outline.widened(self, extra: Int) -> Outline { Outline { ..self, radius: @radius + extra } }

// Whether an outline that's centred on (x / whole, y / whole) keeps off the rectangle. They may
// touch.
pub spec fn is_clear_at(x: Int, y: Int, whole: Int, outline: Outline, rect: Rect) -> Bool {
  across =
    beyond(x, (rect.west - outline.half_width) * whole, (rect.east + outline.half_width) * whole)
  along =
    beyond(y, (rect.south - outline.half_depth) * whole, (rect.north + outline.half_depth) * whole)
  across * across + along * along >= outline.radius * outline.radius * whole * whole
}

// The same for a square of this `width` around `centre`, wherever the deck ends. Everything is
// doubled, so that half of an odd width is exact.
pub spec fn is_clear_of_square_at(
  x: Int,
  y: Int,
  whole: Int,
  outline: Outline,
  centre: Point,
  width: Int,
) -> Bool {
  (to_side, to_end) =
    ((width + 2 * outline.half_width) * whole, (width + 2 * outline.half_depth) * whole)
  across = beyond(2 * x, 2 * centre.x * whole - to_side, 2 * centre.x * whole + to_side)
  along = beyond(2 * y, 2 * centre.y * whole - to_end, 2 * centre.y * whole + to_end)
  across * across + along * along >= 4 * outline.radius * outline.radius * whole * whole
}

spec fn beyond(position: Int, low: Int, high: Int) -> Int {
  if position < low { position - low } else if position > high { position - high } else { 0 }
}

// A place in a triangle is a weighted mean of its corners. As a spec type, this has no upper limit.
pub spec data Weights { i: Int, j: Int, k: Int }

pub spec fn is_clear_at_mean(
  a: Point,
  b: Point,
  c: Point,
  weights: Weights,
  outline: Outline,
  rect: Rect,
) -> Bool {
  (i, j, k) = (weights.i, weights.j, weights.k)
  if i >= 0 and j >= 0 and k >= 0 {
    is_clear_at(a.x * i + b.x * j + c.x * k, a.y * i + b.y * j + c.y * k, i + j + k, outline, rect)
  }
}

// Whether the outline keeps off the rectangle at every place in the triangle.
pub spec fn is_clear_all_over(a: Point, b: Point, c: Point, outline: Outline, rect: Rect) -> Bool {
  every weights: Weights { is_clear_at_mean(a, b, c, weights, outline, rect) }
}

pub spec fn is_clear_of_square(
  a: Point,
  b: Point,
  c: Point,
  outline: Outline,
  centre: Point,
  width: Int,
) -> Bool {
  every i: Int, j: Int, k: Int {
    if i >= 0 and j >= 0 and k >= 0 {
      is_clear_of_square_at(
        a.x * i + b.x * j + c.x * k,
        a.y * i + b.y * j + c.y * k,
        i + j + k,
        outline,
        centre,
        width,
      )
    }
  }
}

// Whether the rectangle holds all of the square that's on the largest deck.
pub spec fn covers_square(rect: Rect, centre: Point, width: Int) -> Bool {
  width >= 0
    and (rect.west == 0 or 2 * (centre.x - rect.west) >= width)
    and (rect.south == 0 or 2 * (centre.y - rect.south) >= width)
    and (rect.east == units.max_distance or 2 * (rect.east - centre.x) >= width)
    and (rect.north == units.max_distance or 2 * (rect.north - centre.y) >= width)
}

// Whether the outline keeps off the rectangle wherever it's centred in the triangle, which may be
// flat. It does if there's a direction in which they're far enough apart. Any direction is sound,
// and the shortest line between the two shapes always has one of those that are tried.
pub fn clears(a: Point, b: Point, c: Point, outline: Outline, rect: Rect) -> Bool {
  claim if result { is_clear_all_over(a, b, c, outline, rect) }

  for (x, y) in [(1, 0), (-1, 0), (0, 1), (0, -1)] {
    if is_apart(a, b, c, outline, rect, x, y) { return true }
  }

  for (from, to) in [(a, b), (b, c), (c, a)] {
    if is_apart(a, b, c, outline, rect, to.y - from.y, from.x - to.x) { return true }
    if is_apart(a, b, c, outline, rect, from.y - to.y, to.x - from.x) { return true }
    x = from.x - from.x.clamp(rect.west - outline.half_width, rect.east + outline.half_width)
    y = from.y - from.y.clamp(rect.south - outline.half_depth, rect.north + outline.half_depth)
    if is_apart(a, b, c, outline, rect, x, y) { return true }
  }

  false
}

// Whether the whole triangle is far enough past the rectangle, in the direction (x, y).
fn is_apart(a: Point, b: Point, c: Point, outline: Outline, rect: Rect, x: Int, y: Int) -> Bool {
  claim if result { is_clear_all_over(a, b, c, outline, rect) }

  edge_x = if x > 0 { rect.east + outline.half_width } else { rect.west - outline.half_width }
  edge_y = if y > 0 { rect.north + outline.half_depth } else { rect.south - outline.half_depth }
  gap = min(min(a.x * x + a.y * y, b.x * x + b.y * y), c.x * x + c.y * y)
    - (edge_x * x + edge_y * y)
  if gap <= 0 or gap * gap < outline.radius * outline.radius * (x * x + y * y) { return false }
  proof apart_is_clear(a, b, c, outline, rect, x, y, edge_x, edge_y, gap)
  true
}
