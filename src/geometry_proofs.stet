// The algebra behind geometry's claims. A leg starts at (x, y) from the centre, and moves by
// (run, rise).
part of geometry

spec fn norm(x: Int, y: Int) -> Int { x * x + y * y }

// No place on a leg is farther than both of its ends.
pub proof fn no_farther(x: Int, y: Int, run: Int, rise: Int, part: Int, whole: Int, limit: Int) {
  require 0 <= part <= whole, norm(x, y) <= limit, norm(x + run, y + rise) <= limit
  claim norm(x * whole + run * part, y * whole + rise * part) <= limit * whole * whole

  rest = whole - part
  prove norm(x * whole + run * part, y * whole + rise * part)
    == norm(x, y) * (whole * rest)
      + norm(x + run, y + rise) * (whole * part)
      - norm(run, rise) * (part * rest)
}

// The nearest place on a leg is one of its ends, or else the foot of the perpendicular.
proof fn no_nearer(x: Int, y: Int, run: Int, rise: Int, part: Int, whole: Int, limit: Int) {
  spec ahead = -(x * run + y * rise)
  spec aside = x * rise - y * run

  require 0 <= part <= whole
  require if ahead <= 0 {
    limit <= norm(x, y)
  } else if ahead >= norm(run, rise) {
    limit <= norm(x + run, y + rise)
  } else {
    limit * norm(run, rise) <= aside * aside
  }

  claim limit * whole * whole <= norm(x * whole + run * part, y * whole + rise * part)

  if ahead <= 0 {
    moving_away(x, y, run, rise, part, whole, limit)
  } else if ahead >= norm(run, rise) {
    moving_away(x + run, y + rise, -run, -rise, whole - part, whole, limit)
  } else {
    passing_by(x, y, run, rise, part, whole, limit)
  }
}

proof fn moving_away(x: Int, y: Int, run: Int, rise: Int, part: Int, whole: Int, limit: Int) {
  require 0 <= part <= whole, x * run + y * rise >= 0, limit <= norm(x, y)
  claim limit * whole * whole <= norm(x * whole + run * part, y * whole + rise * part)

  prove norm(x * whole + run * part, y * whole + rise * part)
    == norm(x, y) * (whole * whole)
      + 2 * (x * run + y * rise) * (whole * part)
      + norm(run * part, rise * part)
}

proof fn passing_by(x: Int, y: Int, run: Int, rise: Int, part: Int, whole: Int, limit: Int) {
  spec aside = x * rise - y * run

  require norm(run, rise) > 0, limit * norm(run, rise) <= aside * aside

  claim limit * whole * whole <= norm(x * whole + run * part, y * whole + rise * part)

  (east, north) = (x * whole + run * part, y * whole + rise * part)
  cauchy_schwarz(east, north, rise, -run)
  mul_monotonic(limit * norm(run, rise), aside * aside, whole * whole)
}

proof fn cauchy_schwarz(a: Int, b: Int, c: Int, d: Int) {
  claim (a * c + b * d) * (a * c + b * d) <= norm(a, b) * norm(c, d)

  prove norm(a, b) * norm(c, d) == norm(a * c + b * d, a * d - b * c)
}

// A move of (east, north) / whole changes the radius of (x, y) by no more than its own length.
proof fn stays_around(
  x: Int,
  y: Int,
  east: Int,
  north: Int,
  whole: Int,
  distance: Int,
  span: Span,
) {
  require whole > 0, distance >= 0, norm(east, north) <= (distance * whole) * (distance * whole)
  require span.near >= 0, span.far >= distance
  require span.near == 0 or (span.near + distance) * (span.near + distance) <= norm(x, y)
  require norm(x, y) <= (span.far - distance) * (span.far - distance)
  claim (span.near * whole) * (span.near * whole)
    <= norm(x * whole + east, y * whole + north)
    <= (span.far * whole) * (span.far * whole)

  mul_monotonic(norm(x, y), (span.far - distance) * (span.far - distance), whole * whole)
  triangle(x * whole, y * whole, east, north, (span.far - distance) * whole, distance * whole)
  if span.near > 0 {
    triangle(
      x * whole + east,
      y * whole + north,
      -east,
      -north,
      span.near * whole,
      distance * whole,
    )
  }
}

// Two moves that are no longer than `first` and `second` go no farther than those added up.
proof fn triangle(a: Int, b: Int, c: Int, d: Int, first: Int, second: Int) {
  require first >= 0, second >= 0, norm(c, d) <= second * second
  claim if norm(a, b) <= first * first {
    norm(a + c, b + d) <= norm(a, b) + 2 * first * second + second * second
  }

  if norm(a, b) <= first * first {
    cauchy_schwarz(a, b, c, d)
    root_grows(a * c + b * d, first * second)
  }
}

proof fn root_grows(a: Int, b: Int) {
  require b >= 0, a * a <= b * b
  claim a <= b
}

proof fn below_quotient(a: Int, root: Int, divisor: Int) {
  require divisor > 0, a <= root * root / divisor
  claim a * divisor <= root * root
}

// If each corner of the triangle is `gap` past the rectangle in one direction, so is all of it.
proof fn apart_is_clear(
  a: Point,
  b: Point,
  c: Point,
  outline: Outline,
  rect: Rect,
  x: Int,
  y: Int,
  edge_x: Int,
  edge_y: Int,
  gap: Int,
) {
  spec edge = edge_x * x + edge_y * y

  require edge_x
    == if x > 0 { rect.east + outline.half_width } else { rect.west - outline.half_width }
  require edge_y
    == if y > 0 { rect.north + outline.half_depth } else { rect.south - outline.half_depth }
  require a.x * x + a.y * y >= edge + gap,
    b.x * x + b.y * y >= edge + gap,
    c.x * x + c.y * y >= edge + gap
  require gap > 0, gap * gap >= outline.radius * outline.radius * norm(x, y)

  claim is_clear_all_over(a, b, c, outline, rect)

  prove every weights: Weights { is_clear_at_mean(a, b, c, weights, outline, rect) } by {
    (i, j, k) = (weights.i, weights.j, weights.k)
    past_is_clear(
      a.x * i + b.x * j + c.x * k,
      a.y * i + b.y * j + c.y * k,
      i + j + k,
      outline,
      rect,
      x,
      y,
      edge_x,
      edge_y,
      gap,
    )
  }
}

pub proof fn well_off_is_clear(leg: Leg, outline: Outline, rect: Rect, distance: Int) {
  require leg.is_well_off(rect, distance)
  require outline.half_width + outline.radius <= distance,
    outline.half_depth + outline.radius <= distance
  claim is_clear_all_over(leg.from, leg.to, leg.to, outline, rect)

  (west, east) = (rect.west - outline.half_width, rect.east + outline.half_width)
  (south, north) = (rect.south - outline.half_depth, rect.north + outline.half_depth)
  (a, b, gap) = (leg.from, leg.to, outline.radius)
  if max(a.x, b.x) + distance < rect.west {
    apart_is_clear(a, b, b, outline, rect, -1, 0, west, south, gap)
  } else if min(a.x, b.x) - distance > rect.east {
    apart_is_clear(a, b, b, outline, rect, 1, 0, east, south, gap)
  } else if max(a.y, b.y) + distance < rect.south {
    apart_is_clear(a, b, b, outline, rect, 0, -1, west, south, gap)
  } else {
    apart_is_clear(a, b, b, outline, rect, 0, 1, west, north, gap)
  }
}

proof fn past_is_clear(
  at_x: Int,
  at_y: Int,
  whole: Int,
  outline: Outline,
  rect: Rect,
  x: Int,
  y: Int,
  edge_x: Int,
  edge_y: Int,
  gap: Int,
) {
  spec west = rect.west - outline.half_width
  spec east = rect.east + outline.half_width
  spec south = rect.south - outline.half_depth
  spec north = rect.north + outline.half_depth

  require edge_x == if x > 0 { east } else { west }, edge_y == if y > 0 { north } else { south }
  require whole >= 0, gap > 0, norm(x, y) > 0
  require gap * gap >= outline.radius * outline.radius * norm(x, y)
  require at_x * x + at_y * y >= (edge_x * x + edge_y * y + gap) * whole

  claim is_clear_at(at_x, at_y, whole, outline, rect)

  // On each axis, the rectangle's nearest point is no farther in this direction than its edge.
  past_edge(at_x, west, east, whole, x, edge_x)
  past_edge(at_y, south, north, whole, y, edge_y)  // The same, from south to north.
  far_enough(
    beyond(at_x, west * whole, east * whole),
    beyond(at_y, south * whole, north * whole),
    x,
    y,
    gap,
    whole,
    outline.radius,
  )
}

proof fn past_edge(position: Int, low: Int, high: Int, whole: Int, direction: Int, edge: Int) {
  require low <= high, whole >= 0, edge == if direction > 0 { high } else { low }
  claim beyond(position, low * whole, high * whole) * direction
    >= (position - edge * whole) * direction
}

// A line is at least as long as it is in any one direction.
proof fn far_enough(across: Int, along: Int, x: Int, y: Int, gap: Int, whole: Int, radius: Int) {
  require whole >= 0, gap > 0, norm(x, y) > 0, gap * gap >= radius * radius * norm(x, y)
  require across * x + along * y >= gap * whole
  claim norm(across, along) >= radius * radius * whole * whole

  cauchy_schwarz(across, along, x, y)
  product_grows(gap * whole, gap * whole, across * x + along * y, across * x + along * y)
  mul_monotonic(radius * radius * norm(x, y), gap * gap, whole * whole)
}

// What keeps off the part of a square that's on the deck keeps off all of it.
pub proof fn clear_of_whole_square(
  a: Point,
  b: Point,
  c: Point,
  outline: Outline,
  rect: Rect,
  centre: Point,
  width: Int,
) {
  require covers_square(rect, centre, width)
  claim if is_clear_all_over(a, b, c, outline, rect) {
    is_clear_of_square(a, b, c, outline, centre, width)
  }

  prove every i: Int, j: Int, k: Int {
    if i >= 0 and j >= 0 and k >= 0 and is_clear_all_over(a, b, c, outline, rect) {
      is_clear_of_square_at(
        a.x * i + b.x * j + c.x * k,
        a.y * i + b.y * j + c.y * k,
        i + j + k,
        outline,
        centre,
        width,
      )
    }
  } by {
    prove is_clear_at_mean(a, b, c, Weights { i, j, k }, outline, rect)
    no_nearer_to_square(
      a.x * i + b.x * j + c.x * k,
      i + j + k,
      rect.west,
      rect.east,
      outline.half_width,
      centre.x,
      width,
    )
    no_nearer_to_square(
      a.y * i + b.y * j + c.y * k,
      i + j + k,
      rect.south,
      rect.north,
      outline.half_depth,
      centre.y,
      width,
    )
  }
}

// On one axis, a place on the deck is at least as far from the square as from what covers it.
proof fn no_nearer_to_square(
  position: Int,
  whole: Int,
  low: Int,
  high: Int,
  half: Int,
  centre: Int,
  width: Int,
) {
  spec to_cover = beyond(position, (low - half) * whole, (high + half) * whole)
  spec to_side = (width + 2 * half) * whole
  spec to_square = beyond(2 * position, 2 * centre * whole - to_side, 2 * centre * whole + to_side)

  require whole >= 0, half >= 0, width >= 0, low <= high
  require 0 <= position <= units.max_distance * whole
  require low == 0 or 2 * (centre - low) >= width
  require high == units.max_distance or 2 * (high - centre) >= width

  claim to_square * to_square >= 4 * to_cover * to_cover

  prove if to_cover < 0 { to_square <= 2 * to_cover }
  prove if to_cover > 0 { to_square >= 2 * to_cover }
}

pub proof fn inside_is_not_clear(a: Point, b: Point, c: Point, outline: Outline, rect: Rect) {
  claim if rect.has(c) { not is_clear_all_over(a, b, c, outline, rect) }

  prove if rect.has(c) {
    not is_clear_at_mean(a, b, c, Weights { i: 0, j: 0, k: 1 }, outline, rect)
  }
}
