fn point(x: Distance, y: Distance) -> Point { Point { x, y } }

fn leg_between(from: (Distance, Distance), to: (Distance, Distance)) -> Leg {
  Leg { from: point(from.0, from.1), to: point(to.0, to.1) }
}

// The slow way to follow a leg: 2,001 places along it.
fn places_on(leg: Leg) -> List<(F64, F64)> {
  List.filled_by(2_001, i => {
    share = F64(i) / 2000.0
    (
      F64(leg.from.x) + share * F64(leg.to.x - leg.from.x),
      F64(leg.from.y) + share * F64(leg.to.y - leg.from.y),
    )
  })
}

test "a whole radius is exact, and any other is rounded both ways" {
  expect Leg.at(point(150, 200)).span_from(point(0, 0)) == Span { near: 250, far: 250 }
  expect Leg.at(point(1, 250)).span_from(point(0, 0)) == Span { near: 250, far: 251 }
}

test "a leg that passes the crane is nearest in its middle" {
  expect leg_between((60, 130), (140, 130)).span_from(point(100, 100)) == Span { near: 30, far: 50 }
}

test "the arithmetic holds across the largest deck" {
  diagonal = leg_between((0, 10_000), (10_000, 0))
  expect diagonal.span_from(point(0, 0)) == Span { near: 7_071, far: 10_000 }
}

test "a span is no wider than rounding needs" (from: (u8, u8), to: (u8, u8), centre: (u8, u8)) {
  leg = leg_between((from.0, from.1), (to.0, to.1))
  span = leg.span_from(point(centre.0, centre.1))
  radii = places_on(leg).map(((x, y)) => (x - F64(centre.0)).hypot(y - F64(centre.1)))
  expect radii.any(radius => radius < F64(span.near) + 1.1)
  expect radii.any(radius => radius > F64(span.far) - 1.0)
}
