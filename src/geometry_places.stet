// Places that needn't be on whole decimetres, for claims about everywhere near a line.
part of geometry

// The place that's (east / whole, north / whole) from some origin.
pub spec data Place { east: Int, north: Int, whole: Int }

// Whether two places are at most `distance` apart.
pub spec fn is_near(a: Place, b: Place, distance: Int) -> Bool {
  a.whole > 0
    and b.whole > 0
    and distance >= 0
    and norm(a.east * b.whole - b.east * a.whole, a.north * b.whole - b.north * a.whole)
      <= (distance * a.whole * b.whole) * (distance * a.whole * b.whole)
}

// The place that's `part / whole` of the way from the origin to this one.
pub spec fn toward(place: Place, part: Int, whole: Int) -> Place {
  Place { east: place.east * part, north: place.north * part, whole: place.whole * whole }
}

// The mean of a leg's ends with the weights j and k, from `origin`.
pub spec fn along(origin: Point, leg: Leg, j: Int, k: Int) -> Place {
  Place {
    east: (leg.from.x - origin.x) * j + (leg.to.x - origin.x) * k,
    north: (leg.from.y - origin.y) * j + (leg.to.y - origin.y) * k,
    whole: j + k,
  }
}

// Whether an outline at the place would keep off the rectangle, if this were its radius.
pub spec fn keeps_off(
  origin: Point,
  place: Place,
  outline: Outline,
  radius: Int,
  rect: Rect,
) -> Bool {
  across = past(
    place.east,
    place.whole,
    rect.west - outline.half_width - origin.x,
    rect.east + outline.half_width - origin.x,
  )
  up = past(
    place.north,
    place.whole,
    rect.south - outline.half_depth - origin.y,
    rect.north + outline.half_depth - origin.y,
  )
  norm(across, up) >= (radius * place.whole) * (radius * place.whole)
}

spec fn past(position: Int, whole: Int, low: Int, high: Int) -> Int {
  beyond(position, low * whole, high * whole)
}

pub proof fn distances_add(a: Place, b: Place, c: Place, first: Int, second: Int) {
  require is_near(a, b, first), is_near(b, c, second)
  claim is_near(a, c, first + second)

  (x, y) = (a.east * b.whole - b.east * a.whole, a.north * b.whole - b.north * a.whole)
  (u, v) = (b.east * c.whole - c.east * b.whole, b.north * c.whole - c.north * b.whole)
  (east, north) = (a.east * c.whole - c.east * a.whole, a.north * c.whole - c.north * a.whole)
  (one, two) = (first * a.whole * b.whole, second * b.whole * c.whole)
  lengths_scale(x, y, one, c.whole)
  lengths_scale(u, v, two, a.whole)
  lengths_add(x * c.whole, y * c.whole, u * a.whole, v * a.whole, one * c.whole, two * a.whole)
  lengths_scale(east, north, (first + second) * a.whole * c.whole, b.whole)
}

proof fn lengths_scale(x: Int, y: Int, length: Int, factor: Int) {
  require factor > 0
  claim (norm(x, y) <= length * length)
    == (norm(x * factor, y * factor) <= (length * factor) * (length * factor))
  claim (norm(x, y) >= length * length)
    == (norm(x * factor, y * factor) >= (length * factor) * (length * factor))
}

proof fn lengths_add(x: Int, y: Int, u: Int, v: Int, first: Int, second: Int) {
  require first >= 0, second >= 0, norm(x, y) <= first * first, norm(u, v) <= second * second
  claim norm(x + u, y + v) <= (first + second) * (first + second)

  triangle(x, y, u, v, first, second)
}

pub proof fn shrinking_keeps_near(a: Place, b: Place, distance: Int, part: Int, whole: Int) {
  require is_near(a, b, distance), 0 <= part <= whole, whole > 0
  claim is_near(toward(a, part, whole), toward(b, part, whole), distance)

  (x, y) = (a.east * b.whole - b.east * a.whole, a.north * b.whole - b.north * a.whole)
  limit = distance * a.whole * b.whole
  lengths_shrink(x, y, limit, part, whole)
  lengths_scale(x * part, y * part, limit * whole, whole)
  (from, to) = (toward(a, part, whole), toward(b, part, whole))
  offset_is_near(from, to, distance, x * part * whole, y * part * whole, limit * whole * whole)
}

proof fn offset_is_near(a: Place, b: Place, distance: Int, x: Int, y: Int, limit: Int) {
  require a.whole > 0, b.whole > 0, distance >= 0
  require x == a.east * b.whole - b.east * a.whole, y == a.north * b.whole - b.north * a.whole
  require limit == distance * a.whole * b.whole, norm(x, y) <= limit * limit
  claim is_near(a, b, distance)
}

proof fn lengths_shrink(x: Int, y: Int, length: Int, part: Int, whole: Int) {
  require norm(x, y) <= length * length, 0 <= part <= whole
  claim norm(x * part, y * part) <= (length * whole) * (length * whole)

  mul_monotonic(norm(x, y), length * length, part * part)
}

pub proof fn same_is_near(a: Place, b: Place) {
  require a.whole > 0, b.whole > 0
  require a.east * b.whole == b.east * a.whole, a.north * b.whole == b.north * a.whole
  claim is_near(a, b, 0)
}

// A move takes no more from a gap than its own length.
pub proof fn near_keeps_off(
  origin: Point,
  a: Place,
  b: Place,
  distance: Int,
  outline: Outline,
  radius: Int,
  wider: Int,
  rect: Rect,
) {
  require is_near(a, b, distance), radius >= 0
  require radius + distance <= wider, keeps_off(origin, b, outline, wider, rect)
  claim keeps_off(origin, a, outline, radius, rect)

  (west, east) =
    (rect.west - outline.half_width - origin.x, rect.east + outline.half_width - origin.x)
  (south, north) =
    (rect.south - outline.half_depth - origin.y, rect.north + outline.half_depth - origin.y)
  product_grows(
    (radius + distance) * b.whole,
    (radius + distance) * b.whole,
    wider * b.whole,
    wider * b.whole,
  )
  past_moves(a.east, a.whole, b.east, b.whole, west, east)
  past_moves(a.north, a.whole, b.north, b.whole, south, north)
  stays_far(
    past(a.east, a.whole, west, east),
    past(a.north, a.whole, south, north),
    a.whole,
    past(b.east, b.whole, west, east),
    past(b.north, b.whole, south, north),
    b.whole,
    radius,
    distance,
  )
}

proof fn past_moves(a: Int, a_whole: Int, b: Int, b_whole: Int, low: Int, high: Int) {
  spec change = past(b, b_whole, low, high) * a_whole - past(a, a_whole, low, high) * b_whole
  spec move = b * a_whole - a * b_whole

  require a_whole > 0, b_whole > 0, low <= high

  claim change * change <= move * move

  beyond_scales(a, low * a_whole, high * a_whole, b_whole)
  beyond_scales(b, low * b_whole, high * b_whole, a_whole)
  beyond_moves(a * b_whole, b * a_whole, low * a_whole * b_whole, high * a_whole * b_whole)
}

proof fn beyond_scales(position: Int, low: Int, high: Int, factor: Int) {
  require factor > 0
  claim beyond(position * factor, low * factor, high * factor)
    == beyond(position, low, high) * factor
}

proof fn beyond_moves(a: Int, b: Int, low: Int, high: Int) {
  spec change = beyond(b, low, high) - beyond(a, low, high)

  require low <= high

  claim change * change <= (b - a) * (b - a)

  if a <= b {
    product_grows(change, change, b - a, b - a)
  } else {
    product_grows(-change, -change, a - b, a - b)
  }
}

proof fn stays_far(
  x: Int,
  y: Int,
  whole: Int,
  u: Int,
  v: Int,
  other: Int,
  radius: Int,
  distance: Int,
) {
  require whole > 0, other > 0, radius >= 0, distance >= 0
  require norm(u, v) >= ((radius + distance) * other) * ((radius + distance) * other)
  require norm(u * whole - x * other, v * whole - y * other)
    <= (distance * whole * other) * (distance * whole * other)
  claim norm(x, y) >= (radius * whole) * (radius * whole)

  lengths_scale(u, v, (radius + distance) * other, whole)
  lengths_scale(x, y, radius * whole, other)
  triangle(
    x * other,
    y * other,
    u * whole - x * other,
    v * whole - y * other,
    radius * whole * other,
    distance * whole * other,
  )
}

// What's clear all over a triangle is clear at each place between one corner and the far side.
pub proof fn fan_keeps_off(
  origin: Point,
  leg: Leg,
  j: Int,
  k: Int,
  part: Int,
  whole: Int,
  outline: Outline,
  rect: Rect,
) {
  require is_clear_all_over(origin, leg.from, leg.to, outline, rect)
  require j >= 0, k >= 0, 0 <= part <= whole
  claim keeps_off(
    origin,
    toward(along(origin, leg, j, k), part, whole),
    outline,
    outline.radius,
    rect,
  )

  mean_keeps_off(
    origin,
    origin,
    leg.from,
    leg.to,
    (j + k) * (whole - part),
    j * part,
    k * part,
    outline,
    rect,
  )
}

pub proof fn leg_keeps_off(origin: Point, leg: Leg, j: Int, k: Int, outline: Outline, rect: Rect) {
  require is_clear_all_over(leg.from, leg.to, leg.to, outline, rect), j >= 0, k >= 0
  claim keeps_off(origin, along(origin, leg, j, k), outline, outline.radius, rect)

  mean_keeps_off(origin, leg.from, leg.to, leg.to, j, k, 0, outline, rect)
}

proof fn mean_keeps_off(
  origin: Point,
  a: Point,
  b: Point,
  c: Point,
  i: Int,
  j: Int,
  k: Int,
  outline: Outline,
  rect: Rect,
) {
  spec x = a.x * i + b.x * j + c.x * k
  spec y = a.y * i + b.y * j + c.y * k
  spec whole = i + j + k

  require is_clear_all_over(a, b, c, outline, rect), i >= 0, j >= 0, k >= 0

  claim keeps_off(
    origin,
    Place { east: x - origin.x * whole, north: y - origin.y * whole, whole },
    outline,
    outline.radius,
    rect,
  )

  prove is_clear_at_mean(a, b, c, Weights { i, j, k }, outline, rect)
}

// An outline that keeps off the origin still does when it's farther out the same way.
pub proof fn farther_keeps_off(
  origin: Point,
  place: Place,
  part: Int,
  whole: Int,
  more: Int,
  more_whole: Int,
  outline: Outline,
  radius: Int,
  rect: Rect,
) {
  require rect.west == origin.x,
    rect.east == origin.x,
    rect.south == origin.y,
    rect.north == origin.y
  require part >= 0, part * more_whole <= more * whole
  require place.whole > 0, whole > 0, more_whole > 0, radius >= 0
  require keeps_off(origin, toward(place, part, whole), outline, radius, rect)
  claim keeps_off(origin, toward(place, more, more_whole), outline, radius, rect)

  // The two shares are put over one denominator.
  (less, greater, both) = (part * more_whole, more * whole, whole * more_whole)
  same_is_near(toward(place, less, both), toward(place, part, whole))

  // The same for the greater share.
  same_is_near(toward(place, more, more_whole), toward(place, greater, both))
  near_keeps_off(
    origin,
    toward(place, less, both),
    toward(place, part, whole),
    0,
    outline,
    radius,
    radius,
    rect,
  )
  past_grows(place.east, less, greater, place.whole * both, outline.half_width)
  past_grows(place.north, less, greater, place.whole * both, outline.half_depth)
  near_keeps_off(
    origin,
    toward(place, more, more_whole),
    toward(place, greater, both),
    0,
    outline,
    radius,
    radius,
    rect,
  )
}

proof fn past_grows(position: Int, part: Int, more: Int, whole: Int, half: Int) {
  spec before = past(position * part, whole, -half, half)
  spec after = past(position * more, whole, -half, half)

  require 0 <= part <= more, whole > 0, half >= 0

  claim before * before <= after * after
}

// Whether something `rise` above the place is within `length` of the origin.
pub spec fn is_within_sphere(place: Place, rise: Int, length: Int) -> Bool {
  norm(place.east, place.north) + (rise * place.whole) * (rise * place.whole)
    <= (length * place.whole) * (length * place.whole)
}

pub proof fn near_is_within_sphere(a: Place, b: Place, distance: Int, rise: Int, length: Int) {
  require is_near(a, b, distance), length >= 0, is_within_sphere(b, rise, length)
  claim is_within_sphere(a, rise, length + distance)

  (x, y) = (a.east * b.whole - b.east * a.whole, a.north * b.whole - b.north * a.whole)
  both = a.whole * b.whole
  sphere_grows(
    b.east * a.whole,
    b.north * a.whole,
    x,
    y,
    rise * both,
    length * both,
    distance * both,
  )
}

proof fn sphere_grows(x: Int, y: Int, u: Int, v: Int, z: Int, length: Int, distance: Int) {
  require length >= 0, distance >= 0
  require norm(x, y) + z * z <= length * length, norm(u, v) <= distance * distance
  claim norm(x + u, y + v) + z * z <= (length + distance) * (length + distance)

  triangle(x, y, u, v, length, distance)
}
