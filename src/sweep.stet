// Follows a sloping boom along a leg.
//
// The boom is lowest where the load is farthest out, so a piece of the leg is tested as if it were
// that low all the way. A piece that fails is halved, until it's too short for that to matter.
part sweep_rules, sweep_proofs

import ./boom { Boom, drift_allowance }
import ./chart { Chart }
import ./geometry { Leg, Outline, Place, Point, Rect, Span }
import ./units { Length }

pub data Sweep { boom: Boom, pivot: Point, chart: read Chart, leg: Leg }

// Where the hook or the boom has to keep to some height.
pub type Hazard =
  | hook_over(Rect, Outline)      // wherever the load's outline is over the rectangle
  | boom_over(Rect, gap: Length)  // wherever the boom is within the gap of it
  | boom_over_load(Outline)       // wherever the boom is within the load's outline

// A place from the pivot, in parts of a decimetre.
type Offset { east: Int, north: Int }

// A part of the leg. There are `scale` parts to a decimetre, so that halving it is exact.
type Piece { from: Offset, to: Offset, scale: Int }

// Returns the lowest that the tip keeps the hook to, over the part of the leg that's in the chart.
// Returns none if no part is.
pub fn Sweep.hook_limit(self) -> Int? {
  claim if is_in_chart(self) { result is not none }
  claim every height: Int {
    if result is some(limit) and height <= limit { holds_hook(self, height) }
  } by {
    hook_is_held(self, @least_rise(@whole_leg()), height)
  }

  if @is_outside_chart(@leg.span_from(@pivot)) { return none }
  @boom.foot + @least_rise(@whole_leg()) - @boom.drop
}

// Whether the hook or the boom is below `height` at the hazard, anywhere that's in the chart.
pub fn Sweep.is_too_low(self, hazard: Hazard, height: Int) -> Bool {
  claim if is_in_chart(self) and not result {
    match hazard {
      :hook_over(_, _) => true
      :boom_over(rect, gap) => passes_over(self, rect, gap, height)
      :boom_over_load(outline) => passes_over_load(self, outline, height)
    }
  } by {
    whole_leg_is_safe(self, hazard, height)
  }

  if height <= @boom.foot and hazard is not :hook_over(_, _) { return false }
  @is_too_low_on(@whole_leg(), hazard, height)
}

// Returns how low the boom comes at a hazard, given that it's below `needed`.
pub fn Sweep.lowest(self, hazard: Hazard, needed: Int) -> Int {
  var kept = Int(@boom.foot), missed = needed
  while missed - kept > 1 {
    middle = (kept + missed) / 2
    if @is_too_low(hazard, middle) { missed = middle } else { kept = middle }
  }

  kept
}

fn Sweep.is_too_low_on(self, piece: Piece, hazard: Hazard, height: Int) -> Bool {
  require piece.scale > 0, height > @boom.foot or hazard is :hook_over(_, _)
  claim if is_in_chart(self) and not result { is_safe_on(self, piece, hazard, height) }

  if @is_high_enough(piece, @least_rise(piece), hazard, height) { return false }
  span = @shrunk(piece, 1, 1).span_from(@pivot)
  if @is_outside_chart(span) and not @is_inside_chart(@leg.span_from(@pivot)) { return false }
  if piece.is_short() { return true }

  // Halving can't help if it fails even with the tip as high as it gets.
  most_rise = @boom.rise(span.near * span.near)
  if @is_inside_chart(span) and not @is_high_enough(piece, most_rise, hazard, height) {
    return true
  }

  (first, second) = piece.halves()
  proof halves_cover(self, piece, first, second, hazard, height)
  @is_too_low_on(first, hazard, height) or @is_too_low_on(second, hazard, height)
}

// Tests the piece as if the tip were `rise` above the foot all along it.
fn Sweep.is_high_enough(self, piece: Piece, rise: Int, hazard: Hazard, height: Int) -> Bool {
  require piece.scale > 0, height > @boom.foot or hazard is :hook_over(_, _)
  claim if result and is_least_rise(self, piece, rise) { is_safe_on(self, piece, hazard, height) }

  needed = height - @boom.foot
  match hazard {
    :hook_over(rect, outline) => rise - @boom.drop >= needed or @misses(piece, rect, outline)
    :boom_over(rect, gap) => @passes_above(piece, rise, needed, rect, gap)
    :boom_over_load(outline) => @passes_above_load(piece, rise, needed, outline)
  }
}

// Whether the load's outline keeps off the rectangle, however the piece's ends were rounded.
fn Sweep.misses(self, piece: Piece, rect: Rect, outline: Outline) -> Bool {
  leg = @shrunk(piece, 1, 1)
  geometry.clears(leg.from, leg.to, leg.to, outline.widened(1), rect)
}

// The part of the boom that's less than `needed` above its foot sweeps a smaller copy of the whole
// boom's triangle, and that has to keep off the rectangle.
fn Sweep.passes_above(self, piece: Piece, rise: Int, needed: Int, rect: Rect, gap: Length) -> Bool {
  require piece.scale > 0, needed > 0
  claim if result and is_least_rise(self, piece, rise) {
    is_safe_on(self, piece, :boom_over(rect, gap), @boom.foot + needed)
  }

  low = @shrunk(piece, needed, max(rise, needed))
  outline = Outline { radius: gap + drift_allowance }
  if not geometry.clears(@pivot, low.from, low.to, outline, rect) { return false }
  proof low_part_decides(self, piece, rise, needed, low, outline, rect, gap)
  true
}

// The part of the boom that's high enough has to span the load's outline. That's so if the outline
// would keep off the pivot, were the load only that part's reach away from it.
fn Sweep.passes_above_load(self, piece: Piece, rise: Int, needed: Int, outline: Outline) -> Bool {
  require piece.scale > 0, needed > 0
  claim if result and is_least_rise(self, piece, rise) {
    is_safe_on(self, piece, :boom_over_load(outline), @boom.foot + needed)
  }

  if rise <= needed { return false }
  (high, wider) = (@shrunk(piece, rise - needed, rise), outline.widened(drift_allowance))
  if not geometry.clears(high.from, high.to, high.to, wider, Rect.between(@pivot, @pivot)) {
    return false
  }

  proof high_part_decides(self, piece, rise, needed, high, wider, outline)
  true
}

// Returns the tip's rise at the piece's farther end, or at the end of the chart if that's nearer.
fn Sweep.least_rise(self, piece: Piece) -> Int {
  require piece.scale > 0
  claim is_least_rise(self, piece, result)

  farthest = max(piece.from.squared_length(), piece.to.squared_length())
  last = @chart.max_radius()
  @boom.rise(min(farthest.ceil_div(piece.scale * piece.scale), last * last))
}

fn Sweep.is_inside_chart(self, span: Span) -> Bool {
  @chart.min_radius() <= span.near and span.far <= @chart.max_radius()
}

fn Sweep.is_outside_chart(self, span: Span) -> Bool {
  span.far < @chart.min_radius() or span.near > @chart.max_radius()
}

fn Sweep.whole_leg(self) -> Piece {
  Piece { from: @offset_of(@leg.from), to: @offset_of(@leg.to), scale: 1 }
}

fn Sweep.offset_of(self, point: Point) -> Offset {
  Offset { east: point.x - @pivot.x, north: point.y - @pivot.y }
}

// Returns the piece at `part / whole` of its distance from the pivot, to the nearest decimetre.
fn Sweep.shrunk(self, piece: Piece, part: Int, whole: Int) -> Leg {
  require piece.scale > 0, whole > 0
  claim is_shrunk(self, piece, part, whole, result)

  Leg {
    from: @point_at(piece.from, part, whole * piece.scale),
    to: @point_at(piece.to, part, whole * piece.scale),
  }
}

fn Sweep.point_at(self, offset: Offset, part: Int, whole: Int) -> Point {
  Point {
    x: @pivot.x + nearest(offset.east * part, whole),
    y: @pivot.y + nearest(offset.north * part, whole),
  }
}

fn nearest(dividend: Int, divisor: Int) -> Int { (2 * dividend + divisor).floor_div(2 * divisor) }

fn Offset.squared_length(self) -> Int { @east * @east + @north * @north }

// Whether it's a decimetre long at most.
fn Piece.is_short(self) -> Bool {
  run = Offset { east: @to.east - @from.east, north: @to.north - @from.north }
  run.squared_length() <= @scale * @scale
}

fn Piece.halves(self) -> (Piece, Piece) {
  from = Offset { east: 2 * @from.east, north: 2 * @from.north }
  middle = Offset { east: @from.east + @to.east, north: @from.north + @to.north }
  to = Offset { east: 2 * @to.east, north: 2 * @to.north }
  (Piece { from, to: middle, scale: 2 * @scale }, Piece { from: middle, to, scale: 2 * @scale })
}
