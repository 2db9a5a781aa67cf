// Follows a sloping boom along a leg.
//
// The boom is lowest where the load is farthest out, so a piece of the leg is tested as if it were
// that low all the way. A piece that fails is halved, until it's too short for that to matter.
import ./boom { Boom, caution }
import ./chart { Chart }
import ./geometry { Leg, Outline, Point, Rect }
import ./units { Length }

pub data Sweep { boom: Boom, pivot: Point, chart: read Chart, leg: Leg }

// What has to be at `height` or above, wherever an outline around it is over the rectangle.
type Hazard = hook_over(Rect, Outline, height: Int) | boom_over(Rect, Outline, height: Int)

// A place from the pivot, in parts of a decimetre.
type Offset { east: Int, north: Int }

// A part of the leg. There are `scale` parts to a decimetre, so that halving it is exact.
type Piece { from: Offset, to: Offset, scale: Int }

// Returns the lowest that the tip keeps the hook to, over the part of the leg that's in the chart.
// Returns none if no part is.
pub fn Sweep.hook_limit(self) -> Int? {
  if @is_outside_chart(@leg) { none } else { @hook_limit_on(@whole_leg()) }
}

// Whether the hook can't be at `height` somewhere that the outline is over the rectangle.
pub fn Sweep.is_hook_too_low_over(self, rect: Rect, outline: Outline, height: Int) -> Bool {
  @meets(:hook_over(rect, outline, height), @whole_leg())
}

// Whether the boom is below `height` somewhere that it's within `gap` of the rectangle.
pub fn Sweep.is_too_low_over(self, rect: Rect, gap: Length, height: Int) -> Bool {
  height > @boom.foot and @meets(:boom_over(rect, Outline { radius: gap }, height), @whole_leg())
}

// Returns how low the boom comes within `gap` of the rectangle, given that it's below `needed`.
pub fn Sweep.lowest_over(self, rect: Rect, gap: Length, needed: Int) -> Int {
  var kept = Int(@boom.foot), missed = needed
  while missed - kept > 1 {
    middle = (kept + missed) / 2
    if @is_too_low_over(rect, gap, middle) { missed = middle } else { kept = middle }
  }

  kept
}

fn Sweep.meets(self, hazard: Hazard, piece: Piece) -> Bool {
  if not @may_meet(hazard, piece) { return false }
  if @leaves_chart() and @is_outside_chart(@shrunk(piece, 1, 1)) { return false }
  if piece.is_short() { return true }
  (first, second) = piece.halves()
  @meets(hazard, first) or @meets(hazard, second)
}

fn Sweep.may_meet(self, hazard: Hazard, piece: Piece) -> Bool {
  match hazard {
    :hook_over(rect, outline, height) => {
      if @hook_limit_on(piece) >= height { return false }
      leg = @shrunk(piece, 1, 1)
      not geometry.clears(leg.from, leg.to, leg.to, outline.widened(1), rect)
    }
    :boom_over(rect, outline, height) => {
      // The part that's too low sweeps a smaller copy of the whole boom's triangle.
      (needed, rise) = (height - @boom.foot, @least_rise(piece))
      low = @shrunk(piece, needed, max(rise, needed))
      not geometry.clears(@pivot, low.from, low.to, outline.widened(caution), rect)
    }
  }
}

fn Sweep.hook_limit_on(self, piece: Piece) -> Int { @boom.foot + @least_rise(piece) - @boom.drop }

// Returns the tip's rise at the piece's farther end, or at the end of the chart if that's nearer.
fn Sweep.least_rise(self, piece: Piece) -> Int {
  farthest = max(piece.from.squared_length(), piece.to.squared_length())
  last = @chart.max_radius()
  @boom.rise(min(farthest.ceil_div(piece.scale * piece.scale), last * last))
}

fn Sweep.leaves_chart(self) -> Bool {
  span = @leg.span_from(@pivot)
  span.near < @chart.min_radius() or span.far > @chart.max_radius()
}

fn Sweep.is_outside_chart(self, leg: Leg) -> Bool {
  span = leg.span_from(@pivot)
  span.far < @chart.min_radius() or span.near > @chart.max_radius()
}

fn Sweep.whole_leg(self) -> Piece {
  Piece { from: @offset_of(@leg.from), to: @offset_of(@leg.to), scale: 1 }
}

fn Sweep.offset_of(self, point: Point) -> Offset {
  Offset { east: point.x - @pivot.x, north: point.y - @pivot.y }
}

// Returns the piece at `part / whole` of its distance from the pivot, to the nearest decimetre.
fn Sweep.shrunk(self, piece: Piece, part: Int, whole: Int) -> Leg {
  Leg {
    from: @point_at(piece.from, part, whole * piece.scale),
    to: @point_at(piece.to, part, whole * piece.scale),
  }
}

fn Sweep.point_at(self, offset: Offset, part: Int, whole: Int) -> Point {
  Point {
    x: @pivot.x + nearest(offset.east * part, whole),
    y: @pivot.y + nearest(offset.north * part, whole),
  }
}

fn nearest(dividend: Int, divisor: Int) -> Int { (2 * dividend + divisor).floor_div(2 * divisor) }

fn Offset.squared_length(self) -> Int { @east * @east + @north * @north }

// Whether it's a decimetre long at most.
fn Piece.is_short(self) -> Bool {
  run = Offset { east: @to.east - @from.east, north: @to.north - @from.north }
  run.squared_length() <= @scale * @scale
}

fn Piece.halves(self) -> (Piece, Piece) {
  from = Offset { east: 2 * @from.east, north: 2 * @from.north }
  middle = Offset { east: @from.east + @to.east, north: @from.north + @to.north }
  to = Offset { east: 2 * @to.east, north: 2 * @to.north }
  (Piece { from, to: middle, scale: 2 * @scale }, Piece { from: middle, to, scale: 2 * @scale })
}
