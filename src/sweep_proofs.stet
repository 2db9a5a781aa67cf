// Why testing pieces of a leg is enough for the rules in sweep_rules.stet.
part of sweep

spec fn on_piece(piece: Piece, j: Int, k: Int) -> Place {
  Place {
    east: piece.from.east * j + piece.to.east * k,
    north: piece.from.north * j + piece.to.north * k,
    whole: (j + k) * piece.scale,
  }
}

spec fn is_by(sweep: Sweep, piece: Piece, position: Position) -> Bool {
  may_be_at(sweep, position, on_piece(piece, position.j, position.k))
}

// The hook's hazard only chooses between an X and an H, so nothing rests on it.
spec fn is_safe_at(
  sweep: Sweep,
  position: Position,
  share: Share,
  hazard: Hazard,
  height: Int,
) -> Bool {
  is_high(sweep.boom, position.place, share, height) or match hazard {
    :hook_over(_, _) => true
    :boom_over(rect, gap) => is_off(sweep, position, share, rect, gap)
    :boom_over_load(outline) => is_off_load(sweep, position, share, outline)
  }
}

spec fn is_safe_on(sweep: Sweep, piece: Piece, hazard: Hazard, height: Int) -> Bool {
  opaque
  every position: Position, share: Share {
    if is_by(sweep, piece, position) and is_on_boom(share) {
      is_safe_at(sweep, position, share, hazard, height)
    }
  }
}

proof fn safe_on_piece(
  sweep: Sweep,
  piece: Piece,
  hazard: Hazard,
  height: Int,
  position: Position,
  share: Share,
) {
  require is_safe_on(sweep, piece, hazard, height), is_by(sweep, piece, position), is_on_boom(share)
  claim is_safe_at(sweep, position, share, hazard, height)
}

proof fn whole_leg_is_safe(sweep: Sweep, hazard: Hazard, height: Int) {
  require height <= sweep.boom.foot or is_safe_on(sweep, sweep.whole_leg(), hazard, height)
  claim if hazard is :boom_over(rect, gap) { passes_over(sweep, rect, gap, height) }
  claim if hazard is :boom_over_load(outline) { passes_over_load(sweep, outline, height) }

  prove every position: Position, share: Share {
    if is_on_way(sweep, position) and is_on_boom(share) {
      is_safe_at(sweep, position, share, hazard, height)
    }
  }
}

spec fn are_halves(piece: Piece, first: Piece, second: Piece) -> Bool {
  (from, to) = (piece.from, piece.to)
  first.scale == 2 * piece.scale
    and second.scale == 2 * piece.scale
    and first.from.east == 2 * from.east
    and first.from.north == 2 * from.north
    and first.to.east == from.east + to.east
    and first.to.north == from.north + to.north
    and second.from == first.to
    and second.to.east == 2 * to.east
    and second.to.north == 2 * to.north
}

proof fn halves_cover(
  sweep: Sweep,
  piece: Piece,
  first: Piece,
  second: Piece,
  hazard: Hazard,
  height: Int,
) {
  require are_halves(piece, first, second)
  claim if is_safe_on(sweep, first, hazard, height) and is_safe_on(sweep, second, hazard, height) {
    is_safe_on(sweep, piece, hazard, height)
  } by {
    prove every position: Position, share: Share {
      if is_by(sweep, piece, position) and is_on_boom(share) {
        is_safe_at(sweep, position, share, hazard, height)
      }
    } by {
      (j, k) = (position.j, position.k)
      (half, within) = if j >= k {
        (first, Position { ..position, j: j - k, k: 2 * k })
      } else {
        (second, Position { ..position, j: 2 * j, k: k - j })
      }

      prove on_piece(half, within.j, within.k) == geometry.toward(on_piece(piece, j, k), 2, 2)
      safe_on_piece(sweep, half, hazard, height, within, share)
    }
  }
}

// The shorter boom rises this far at both ends of the piece, or else at the end of the chart.
spec fn is_least_rise(sweep: Sweep, piece: Piece, rise: Int) -> Bool {
  (shorter, last) = (sweep.boom.length - drift_allowance, sweep.chart.max_radius())
  room = shorter * shorter - rise * rise
  (from, to, scale) = (piece.from, piece.to, piece.scale)
  rise == 0
    or (rise > 0
      and shorter >= 0
      and (last * last <= room
        or (from.east * from.east + from.north * from.north <= room * scale * scale
          and to.east * to.east + to.north * to.north <= room * scale * scale)))
}

// Then the real boom rises that far, wherever the load may be.
proof fn tip_rises(sweep: Sweep, piece: Piece, rise: Int, position: Position) {
  require is_least_rise(sweep, piece, rise), rise > 0, is_by(sweep, piece, position)
  claim geometry.is_within_sphere(position.place, rise, sweep.boom.length)

  (shorter, last) = (sweep.boom.length - drift_allowance, sweep.chart.max_radius())
  (room, place) = (shorter * shorter - rise * rise, position.place)

  // If it rises that far at the end of the chart, there's nothing more to show.
  if last * last > room {
    (from, to, j, k) = (piece.from, piece.to, position.j, position.k)
    geometry.no_farther(
      from.east,
      from.north,
      to.east - from.east,
      to.north - from.north,
      k,
      j + k,
      room * piece.scale * piece.scale,
    )
    geometry.near_is_within_sphere(place, on_piece(piece, j, k), position.stray, rise, shorter)
  }
}

// The boom is straight, so each share of it rises by that share of the tip's rise.
proof fn share_is_high(boom: Boom, place: Place, rise: Int, share: Share, height: Int) {
  require geometry.is_within_sphere(place, rise, boom.length), place.whole > 0, is_on_boom(share)
  require (height - boom.foot) * share.whole <= rise * share.part
  claim is_high(boom, place, share, height)

  if height > boom.foot {
    (needed, risen) =
      ((height - boom.foot) * share.whole * place.whole, rise * share.part * place.whole)
    product_grows(needed, needed, risen, risen)
    squared_rise = (boom.length * place.whole) * (boom.length * place.whole)
      - (place.east * place.east + place.north * place.north)
    mul_monotonic(
      (rise * place.whole) * (rise * place.whole),
      squared_rise,
      share.part * share.part,
    )
  }
}

proof fn hook_is_held(sweep: Sweep, rise: Int, height: Int) {
  require is_least_rise(sweep, sweep.whole_leg(), rise),
    height + sweep.boom.drop <= sweep.boom.foot + rise
  claim holds_hook(sweep, height)

  tip = Share { part: 1, whole: 1 }
  prove every position: Position {
    if is_on_way(sweep, position) {
      is_high(sweep.boom, position.place, tip, height + sweep.boom.drop)
    }
  } by {
    if rise > 0 { tip_rises(sweep, sweep.whole_leg(), rise, position) }
  }
}

spec fn is_nearest(rounded: Int, dividend: Int, divisor: Int) -> Bool {
  -divisor <= 2 * (rounded * divisor - dividend) <= divisor
}

spec fn is_shrunk(sweep: Sweep, piece: Piece, part: Int, whole: Int, leg: Leg) -> Bool {
  (x, y, divisor) = (sweep.pivot.x, sweep.pivot.y, whole * piece.scale)
  is_nearest(leg.from.x - x, piece.from.east * part, divisor)
    and is_nearest(leg.from.y - y, piece.from.north * part, divisor)
    and is_nearest(leg.to.x - x, piece.to.east * part, divisor)
    and is_nearest(leg.to.y - y, piece.to.north * part, divisor)
}

// Rounding a shrunk piece's ends adds a decimetre at most to how far the load strays.
proof fn stays_near_shrunk(
  sweep: Sweep,
  piece: Piece,
  part: Int,
  whole: Int,
  leg: Leg,
  position: Position,
) {
  require is_shrunk(sweep, piece, part, whole, leg), 0 <= part <= whole, whole > 0, piece.scale > 0
  require is_by(sweep, piece, position)
  claim geometry.is_near(
    geometry.toward(position.place, part, whole),
    geometry.along(sweep.pivot, leg, position.j, position.k),
    position.stray + 1,
  )

  (j, k, divisor) = (position.j, position.k, whole * piece.scale)
  (exact, rounded) =
    (geometry.toward(on_piece(piece, j, k), part, whole), geometry.along(sweep.pivot, leg, j, k))

  // The rounded leg keeps near the exact one from west to east.
  mean_is_nearest(
    leg.from.x - sweep.pivot.x,
    piece.from.east * part,
    leg.to.x - sweep.pivot.x,
    piece.to.east * part,
    divisor,
    j,
    k,
  )

  // The same, from south to north.
  mean_is_nearest(
    leg.from.y - sweep.pivot.y,
    piece.from.north * part,
    leg.to.y - sweep.pivot.y,
    piece.to.north * part,
    divisor,
    j,
    k,
  )
  rounding_is_near(exact, rounded, divisor)
  geometry.shrinking_keeps_near(position.place, on_piece(piece, j, k), position.stray, part, whole)
  geometry.distances_add(
    geometry.toward(position.place, part, whole),
    exact,
    rounded,
    position.stray,
    1,
  )
}

proof fn mean_is_nearest(a: Int, exact_a: Int, b: Int, exact_b: Int, divisor: Int, j: Int, k: Int) {
  require is_nearest(a, exact_a, divisor), is_nearest(b, exact_b, divisor), j >= 0, k >= 0
  claim -divisor * (j + k)
    <= 2 * ((a * j + b * k) * divisor - (exact_a * j + exact_b * k))
    <= divisor * (j + k)
}

proof fn rounding_is_near(exact: Place, rounded: Place, divisor: Int) {
  spec east = exact.east - rounded.east * divisor
  spec north = exact.north - rounded.north * divisor

  require rounded.whole > 0, divisor > 0, exact.whole == rounded.whole * divisor
  require -exact.whole <= 2 * east <= exact.whole, -exact.whole <= 2 * north <= exact.whole

  claim geometry.is_near(exact, rounded, 1)

  prove 4 * east * east <= exact.whole * exact.whole
  prove 4 * north * north <= exact.whole * exact.whole
}

proof fn low_part_decides(
  sweep: Sweep,
  piece: Piece,
  rise: Int,
  needed: Int,
  low: Leg,
  wider: Outline,
  rect: Rect,
  gap: Length,
) {
  spec whole = max(rise, needed)
  spec height = sweep.boom.foot + needed

  require piece.scale > 0, needed > 0, is_shrunk(sweep, piece, needed, whole, low)
  require wider.half_width == 0, wider.half_depth == 0, wider.radius == gap + drift_allowance
  require geometry.is_clear_all_over(sweep.pivot, low.from, low.to, wider, rect)

  claim if is_least_rise(sweep, piece, rise) {
    is_safe_on(sweep, piece, :boom_over(rect, gap), height)
  } by {
    prove every position: Position, share: Share {
      if is_by(sweep, piece, position) and is_on_boom(share) {
        is_safe_at(sweep, position, share, :boom_over(rect, gap), height)
      }
    } by {
      if needed * share.whole <= rise * share.part {
        tip_rises(sweep, piece, rise, position)
        share_is_high(sweep.boom, position.place, rise, share, height)
      } else {
        stays_near_shrunk(sweep, piece, needed, whole, low, position)
        low_share_is_off(sweep, position, share, needed, whole, low, wider, rect, gap)
      }
    }
  }
}

// A share that's within the low part is `inner / outer` of the way along that.
proof fn low_share_is_off(
  sweep: Sweep,
  position: Position,
  share: Share,
  part: Int,
  whole: Int,
  low: Leg,
  wider: Outline,
  rect: Rect,
  gap: Length,
) {
  spec end = geometry.toward(position.place, part, whole)
  spec rounded = geometry.along(sweep.pivot, low, position.j, position.k)
  spec inner = share.part * whole
  spec outer = part * share.whole

  require is_on_boom(share), part > 0, whole > 0, inner <= outer, position.place.whole > 0
  require position.j >= 0, position.k >= 0, 0 <= position.stray <= 3
  require geometry.is_near(end, rounded, position.stray + 1)
  require wider.half_width == 0, wider.half_depth == 0, wider.radius == gap + drift_allowance
  require geometry.is_clear_all_over(sweep.pivot, low.from, low.to, wider, rect)

  claim is_off(sweep, position, share, rect, gap)

  (real, same) =
    (geometry.toward(position.place, share.part, share.whole), geometry.toward(end, inner, outer))
  tested = geometry.toward(rounded, inner, outer)
  geometry.same_is_near(real, same)
  geometry.shrinking_keeps_near(end, rounded, position.stray + 1, inner, outer)
  geometry.distances_add(real, same, tested, 0, position.stray + 1)
  geometry.fan_keeps_off(sweep.pivot, low, position.j, position.k, inner, outer, wider, rect)
  geometry.near_keeps_off(
    sweep.pivot,
    real,
    tested,
    position.stray + 1,
    wider,
    gap_left(gap, position),
    wider.radius,
    rect,
  )
}

proof fn high_part_decides(
  sweep: Sweep,
  piece: Piece,
  rise: Int,
  needed: Int,
  high: Leg,
  wider: Outline,
  outline: Outline,
) {
  spec height = sweep.boom.foot + needed
  spec point = Rect.between(sweep.pivot, sweep.pivot)

  require piece.scale > 0, 0 < needed < rise, is_shrunk(sweep, piece, rise - needed, rise, high)
  require wider.half_width == outline.half_width, wider.half_depth == outline.half_depth
  require wider.radius == outline.radius + drift_allowance
  require geometry.is_clear_all_over(high.from, high.to, high.to, wider, point)

  claim if is_least_rise(sweep, piece, rise) {
    is_safe_on(sweep, piece, :boom_over_load(outline), height)
  } by {
    prove every position: Position, share: Share {
      if is_by(sweep, piece, position) and is_on_boom(share) {
        is_safe_at(sweep, position, share, :boom_over_load(outline), height)
      }
    } by {
      if needed * share.whole <= rise * share.part {
        tip_rises(sweep, piece, rise, position)
        share_is_high(sweep.boom, position.place, rise, share, height)
      } else {
        stays_near_shrunk(sweep, piece, rise - needed, rise, high, position)
        geometry.leg_keeps_off(sweep.pivot, high, position.j, position.k, wider, point)
        (end, left) =
          (geometry.toward(position.place, rise - needed, rise), gap_left(outline.radius, position))
        geometry.near_keeps_off(
          sweep.pivot,
          end,
          geometry.along(sweep.pivot, high, position.j, position.k),
          position.stray + 1,
          wider,
          left,
          wider.radius,
          point,
        )
        geometry.farther_keeps_off(
          sweep.pivot,
          position.place,
          rise - needed,
          rise,
          share.whole - share.part,
          share.whole,
          outline,
          left,
          point,
        )
      }
    }
  }
}
