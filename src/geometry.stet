// Exact geometry on the deck. x runs east and y north from its south-west corner, in decimetres.
part geometry_proofs

import ./units { Distance, metres }

pub data Point { x: Distance, y: Distance }

pub fn Point.label(self) -> Text { "{metres(@x)} E {metres(@y)} N" }

pub fn Point.distance(self, other: Point) -> F64 { F64(squared_distance(self, other)).sqrt() }

fn squared_distance(a: Point, b: Point) -> Int {
  (a.x - b.x) * (a.x - b.x) + (a.y - b.y) * (a.y - b.y)
}

// Returns the square root, rounded up.
pub fn root_above(square: Int) -> Int {
  require square >= 0
  claim result >= 0 and result * result >= square

  root = square.isqrt()
  if root * root == square { root } else { root + 1 }
}

// A straight part of the load's path.
pub data Leg { from: Point, to: Point }

pub fn Leg.at(point: Point) -> Leg { Leg { from: point, to: point } }

pub fn Leg.length(self) -> F64 { @from.distance(@to) }

// The radii that a load passes through. A radius that isn't a whole number of decimetres is the
// span between its two neighbours, so rounding never favours the lift.
pub data Span { near: Int, far: Int } where near <= far

// Whether the place that's `part / whole` of the way along the leg is within `span` of `centre`.
// Everything is multiplied by `whole`, so that places between whole decimetres count too.
pub spec fn is_within(leg: Leg, part: Int, whole: Int, centre: Point, span: Span) -> Bool {
  east = (leg.from.x - centre.x) * whole + (leg.to.x - leg.from.x) * part
  north = (leg.from.y - centre.y) * whole + (leg.to.y - leg.from.y) * part
  span.near * span.near * whole * whole <= east * east + north * north
    and east * east + north * north <= span.far * span.far * whole * whole
}

// Returns how near and how far the leg is from `centre`, rounded outward. The nearest place may be
// in its middle.
pub fn Leg.span_from(self, centre: Point) -> Span {
  claim every part: Int, whole: Int {
    if 0 <= part <= whole { is_within(self, part, whole, centre, result) }
  }

  (east, north) = (@from.x - centre.x, @from.y - centre.y)
  (run, rise) = (@to.x - @from.x, @to.y - @from.y)
  (at_start, at_end) = (squared_distance(@from, centre), squared_distance(@to, centre))
  ahead = -(east * run + north * rise)
  squared_length = run * run + rise * rise
  aside = east * rise - north * run
  nearest = if ahead <= 0 {
    at_start
  } else if ahead >= squared_length {
    at_end
  } else {
    aside * aside / squared_length
  }

  span = Span { near: nearest.isqrt(), far: root_above(max(at_start, at_end)) }
  prove if 0 < ahead < squared_length {
    span.near * span.near * squared_length <= aside * aside
  } by {
    below_quotient(span.near * span.near, aside, squared_length)
  }

  prove every part: Int, whole: Int {
    if 0 <= part <= whole { is_within(self, part, whole, centre, span) }
  } by {
    no_nearer(east, north, run, rise, part, whole, span.near * span.near)
    no_farther(east, north, run, rise, part, whole, span.far * span.far)
  }

  span
}
