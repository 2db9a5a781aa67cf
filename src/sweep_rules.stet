// The rules for a sloping boom, in exact arithmetic. Places are measured from the pivot.
part of sweep

// The load is at `place`, which is within `stray` of the mean of the leg's ends with the weights j
// and k.
spec data Position { j: Int, k: Int, stray: Int, place: Place }

// The place on the boom that's `part / whole` of the way from its foot to its tip.
spec data Share { part: Int, whole: Int }

// The steps keep within 0.3 m of the leg, and don't go past the end of the chart.
spec fn may_be_at(sweep: Sweep, position: Position, on_line: Place) -> Bool {
  position.j >= 0
    and position.k >= 0
    and position.stray <= 3
    and geometry.is_near(position.place, on_line, position.stray)
    and geometry.is_within_sphere(position.place, 0, sweep.chart.max_radius())
}

spec fn is_on_way(sweep: Sweep, position: Position) -> Bool {
  may_be_at(sweep, position, geometry.along(sweep.pivot, sweep.leg, position.j, position.k))
}

// The side gap is kept in full for the first 0.2 m that the load strays.
spec fn gap_left(gap: Int, position: Position) -> Int { max(gap - max(position.stray - 2, 0), 0) }

// That share of the way to a tip that's at foot + √(length² − r²), the boom is at least this high.
spec fn is_high(boom: Boom, load: Place, share: Share, height: Int) -> Bool {
  needed = (height - boom.foot) * share.whole * load.whole
  squared_rise = (boom.length * load.whole) * (boom.length * load.whole)
    - (load.east * load.east + load.north * load.north)
  height <= boom.foot or needed * needed <= share.part * share.part * squared_rise
}

spec fn is_on_boom(share: Share) -> Bool { 0 <= share.part <= share.whole and share.whole > 0 }

pub spec fn is_in_chart(sweep: Sweep) -> Bool {
  span = sweep.leg.span_from(sweep.pivot)
  sweep.chart.min_radius() <= span.near and span.far <= sweep.chart.max_radius()
}

// The tip is the drop above this height, wherever the load may be.
pub spec fn holds_hook(sweep: Sweep, height: Int) -> Bool {
  opaque
  every position: Position {
    if is_on_way(sweep, position) {
      is_high(sweep.boom, position.place, Share { part: 1, whole: 1 }, height + sweep.boom.drop)
    }
  }
}

// Wherever the load may be, each place on the boom is this high, or keeps the gap from the
// rectangle.
pub spec fn passes_over(sweep: Sweep, rect: Rect, gap: Length, height: Int) -> Bool {
  opaque
  every position: Position, share: Share {
    if is_on_way(sweep, position) and is_on_boom(share) {
      is_high(sweep.boom, position.place, share, height)
        or is_off(sweep, position, share, rect, gap)
    }
  }
}

spec fn is_off(sweep: Sweep, position: Position, share: Share, rect: Rect, gap: Length) -> Bool {
  on_boom = geometry.toward(position.place, share.part, share.whole)
  geometry.keeps_off(sweep.pivot, on_boom, Outline { radius: gap }, gap_left(gap, position), rect)
}

// The same for the load's own outline, with its gap.
pub spec fn passes_over_load(sweep: Sweep, outline: Outline, height: Int) -> Bool {
  opaque
  every position: Position, share: Share {
    if is_on_way(sweep, position) and is_on_boom(share) {
      is_high(sweep.boom, position.place, share, height)
        or is_off_load(sweep, position, share, outline)
    }
  }
}

// This moves the place on the boom to the pivot, and the load along with it.
spec fn is_off_load(sweep: Sweep, position: Position, share: Share, outline: Outline) -> Bool {
  load = geometry.toward(position.place, share.whole - share.part, share.whole)
  point = Rect.between(sweep.pivot, sweep.pivot)
  geometry.keeps_off(sweep.pivot, load, outline, gap_left(outline.radius, position), point)
}
