// The algebra behind geometry's claims. A leg starts at (x, y) from the centre, and moves by
// (run, rise).
part of geometry

spec fn norm(x: Int, y: Int) -> Int { x * x + y * y }

// No place on a leg is farther than both of its ends.
proof fn no_farther(x: Int, y: Int, run: Int, rise: Int, part: Int, whole: Int, limit: Int) {
  require 0 <= part <= whole, norm(x, y) <= limit, norm(x + run, y + rise) <= limit
  claim norm(x * whole + run * part, y * whole + rise * part) <= limit * whole * whole

  rest = whole - part
  prove norm(x * whole + run * part, y * whole + rise * part)
    == norm(x, y) * (whole * rest)
      + norm(x + run, y + rise) * (whole * part)
      - norm(run, rise) * (part * rest)
  mul_monotonic(norm(x, y), limit, whole * rest)
  mul_monotonic(norm(x + run, y + rise), limit, whole * part)
  mul_nonnegative(norm(run, rise), part * rest)
}

// The nearest place on a leg is one of its ends, or else the foot of the perpendicular.
proof fn no_nearer(x: Int, y: Int, run: Int, rise: Int, part: Int, whole: Int, limit: Int) {
  spec ahead = -(x * run + y * rise)
  spec aside = x * rise - y * run

  require 0 <= part <= whole
  require if ahead <= 0 {
    limit <= norm(x, y)
  } else if ahead >= norm(run, rise) {
    limit <= norm(x + run, y + rise)
  } else {
    limit * norm(run, rise) <= aside * aside
  }

  claim limit * whole * whole <= norm(x * whole + run * part, y * whole + rise * part)

  if ahead <= 0 {
    moving_away(x, y, run, rise, part, whole, limit)
  } else if ahead >= norm(run, rise) {
    moving_away(x + run, y + rise, -run, -rise, whole - part, whole, limit)
  } else {
    passing_by(x, y, run, rise, part, whole, limit)
  }
}

proof fn moving_away(x: Int, y: Int, run: Int, rise: Int, part: Int, whole: Int, limit: Int) {
  require 0 <= part <= whole, x * run + y * rise >= 0, limit <= norm(x, y)
  claim limit * whole * whole <= norm(x * whole + run * part, y * whole + rise * part)

  prove norm(x * whole + run * part, y * whole + rise * part)
    == norm(x, y) * (whole * whole)
      + 2 * (x * run + y * rise) * (whole * part)
      + norm(run * part, rise * part)

  mul_monotonic(limit, norm(x, y), whole * whole)
  mul_nonnegative(x * run + y * rise, whole * part)
}

proof fn passing_by(x: Int, y: Int, run: Int, rise: Int, part: Int, whole: Int, limit: Int) {
  spec aside = x * rise - y * run

  require norm(run, rise) > 0, limit * norm(run, rise) <= aside * aside

  claim limit * whole * whole <= norm(x * whole + run * part, y * whole + rise * part)

  (east, north) = (x * whole + run * part, y * whole + rise * part)
  cauchy_schwarz(east, north, rise, -run)
  prove east * rise - north * run == aside * whole
  mul_monotonic(limit * norm(run, rise), aside * aside, whole * whole)
  cancel(limit * whole * whole, norm(east, north), norm(run, rise))
}

proof fn cauchy_schwarz(a: Int, b: Int, c: Int, d: Int) {
  claim (a * c + b * d) * (a * c + b * d) <= norm(a, b) * norm(c, d)

  prove norm(a, b) * norm(c, d) == norm(a * c + b * d, a * d - b * c)
}

proof fn cancel(a: Int, b: Int, factor: Int) {
  require factor > 0, a * factor <= b * factor
  claim a <= b
}

proof fn below_quotient(a: Int, root: Int, divisor: Int) {
  require divisor > 0, a <= root * root / divisor
  claim a * divisor <= root * root

  mul_monotonic(a, root * root / divisor, divisor)
}
