fn point(x: Distance, y: Distance) -> Point { Point { x, y } }

fn leg_between(from: (Distance, Distance), to: (Distance, Distance)) -> Leg {
  Leg { from: point(from.0, from.1), to: point(to.0, to.1) }
}

// The slow way to follow a leg: 2,001 places along it.
fn places_on(leg: Leg) -> List<(F64, F64)> {
  List.filled_by(2_001, i => {
    share = F64(i) / 2000.0
    (
      F64(leg.from.x) + share * F64(leg.to.x - leg.from.x),
      F64(leg.from.y) + share * F64(leg.to.y - leg.from.y),
    )
  })
}

test "a whole radius is exact, and any other is rounded both ways" {
  expect Leg.at(point(150, 200)).span_from(point(0, 0)) == Span { near: 250, far: 250 }
  expect Leg.at(point(1, 250)).span_from(point(0, 0)) == Span { near: 250, far: 251 }
}

test "a leg that passes the crane is nearest in its middle" {
  expect leg_between((60, 130), (140, 130)).span_from(point(100, 100)) == Span { near: 30, far: 50 }
}

test "the arithmetic holds across the largest deck" {
  diagonal = leg_between((0, 10_000), (10_000, 0))
  expect diagonal.span_from(point(0, 0)) == Span { near: 7_071, far: 10_000 }
}

test "a span is no wider than rounding needs" (from: (u8, u8), to: (u8, u8), centre: (u8, u8)) {
  leg = leg_between((from.0, from.1), (to.0, to.1))
  span = leg.span_from(point(centre.0, centre.1))
  radii = places_on(leg).map(((x, y)) => (x - F64(centre.0)).hypot(y - F64(centre.1)))
  expect radii.any(radius => radius < F64(span.near) + 1.1)
  expect radii.any(radius => radius > F64(span.far) - 1.0)
}

const block = Rect { west: 100, south: 100, east: 140, north: 120 }

fn passes(leg: Leg, outline: Outline) -> Bool { clears(leg.from, leg.to, leg.to, outline, block) }

test "an outline may touch a rectangle, but not overlap it" {
  outline = Outline { half_width: 30, half_depth: 10, radius: 5 }
  expect passes(leg_between((0, 135), (300, 135)), outline)
  expect not passes(leg_between((0, 134), (300, 134)), outline)
  expect passes(leg_between((65, 0), (65, 300)), outline)
  expect not passes(leg_between((66, 0), (66, 300)), outline)
}

test "a circle goes round a corner" {
  expect passes(Leg.at(point(170, 160)), Outline { radius: 50 })
  expect not passes(Leg.at(point(170, 160)), Outline { radius: 51 })
}

test "a triangle doesn't clear a rectangle that's wholly inside it" {
  expect not clears(point(0, 0), point(400, 0), point(0, 400), Outline { radius: 1 }, block)
}

test "the largest shapes don't overflow" {
  outline = Outline { half_width: 2_000, half_depth: 2_000, radius: 4_000 }
  corner = Rect.between(point(0, 0), point(0, 0))
  expect not clears(point(0, 10_000), point(10_000, 0), point(10_000, 10_000), outline, Rect {
    ..corner,
    east: 1_000,
  })

  expect clears(point(0, 10_000), point(10_000, 0), point(10_000, 10_000), outline, corner)
}

test "a leg is refused only if the outline really overlaps" (
  from: (u8, u8),
  to: (u8, u8),
  sizes: (u8, u8, u8),
) {
  leg = leg_between((from.0, from.1), (to.0, to.1))
  outline = Outline { half_width: sizes.0 / 8, half_depth: sizes.1 / 8, radius: sizes.2 / 4 + 1 }
  distances = places_on(leg).map(((x, y)) => {
    across = max((x - 120.0).abs() - 20.0 - F64(outline.half_width), 0.0)
    along = max((y - 110.0).abs() - 10.0 - F64(outline.half_depth), 0.0)
    across.hypot(along)
  })

  expect passes(leg, outline) or distances.any(distance => distance < F64(outline.radius) + 0.1)
}
