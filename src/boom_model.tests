// The rules for an entered boom with the load at one place, in floats. It's written from
// README.md's account of the boom, and shares none of the program's checks.
import ./geometry { Point, Rect }
import ./load { Load }
import ./plan { Crane }

// Something's place on the deck, by its middle and half of each side.
pub data Footprint { x: F64, y: F64, half_width: F64, half_depth: F64 }

pub fn footprint(rect: Rect) -> Footprint {
  Footprint {
    x: F64(rect.west + rect.east) / 2.0,
    y: F64(rect.south + rect.north) / 2.0,
    half_width: F64(rect.east - rect.west) / 2.0,
    half_depth: F64(rect.north - rect.south) / 2.0,
  }
}

// Returns the distance to a rectangle around (x, y), which is negative if they overlap.
pub fn Footprint.gap_to(self, x: F64, y: F64, half_width: F64 = 0.0, half_depth: F64 = 0.0) -> F64 {
  across = (x - @x).abs() - @half_width - half_width
  along = (y - @y).abs() - @half_depth - half_depth
  if across > 0.0 and along > 0.0 { across.hypot(along) } else { max(across, along) }
}

pub fn Footprint.gap_to_load(self, load: Load, x: F64, y: F64) -> F64 {
  (half_length, half_width) = (F64(load.length) / 2.0, F64(load.width) / 2.0)
  match load.facing {
    :any => @gap_to(x, y) - half_length.hypot(half_width)
    :east_west => @gap_to(x, y, half_length, half_width)
    :north_south => @gap_to(x, y, half_width, half_length)
  }
}

// A boom with its tip over (x, y), `rise` above its foot.
pub type Stance { pivot: Point, x: F64, y: F64, foot: F64, rise: F64, pub hook_limit: F64 }

// Returns none if the crane has no boom, or if that's too short once `shorter` is taken off it.
pub fn stance(crane: Crane, x: F64, y: F64, shorter: Int = 0) -> Stance? {
  boom = try crane.boom
  (length, radius) = (F64(boom.length - shorter), (x - F64(crane.at.x)).hypot(y - F64(crane.at.y)))
  if radius >= length { return none }
  (foot, rise) = (F64(boom.foot), (length * length - radius * radius).sqrt())
  hook_limit = min(foot + rise - F64(boom.drop), F64(crane.hook_height))
  Stance { pivot: crane.at, x, y, foot, rise, hook_limit }
}

// Whether the boom is below `height` anywhere within `side` of the footprint.
pub fn Stance.dips_near(self, thing: Footprint, side: F64, height: Int) -> Bool {
  @nearest_below(height, (x, y) => thing.gap_to(x, y)) < side
}

pub fn Stance.dips_near_load(self, load: Load, side: F64, height: Int) -> Bool {
  @nearest_below(height, (x, y) => {
    Footprint { x, y, half_width: 0.0, half_depth: 0.0 }.gap_to_load(load, @x, @y)
  }) < side
}

// Returns the least gap at any place on the boom that's below `height`. Along a line, the gap to a
// convex shape only falls and then rises, so thirds can be ruled out.
fn Stance.nearest_below(self, height: Int, gap: fn(F64, F64) -> F64) -> F64 {
  if F64(height) <= @foot { return F64.infinity() }
  var near = 0.0, far = min((F64(height) - @foot) / @rise, 1.0)
  for _ in 0..24 {
    (first, second) = ((2.0 * near + far) / 3.0, (near + 2.0 * far) / 3.0)
    if @gap_at(first, gap) <= @gap_at(second, gap) { far = second } else { near = first }
  }

  @gap_at(near, gap)
}

fn Stance.gap_at(self, share: F64, gap: fn(F64, F64) -> F64) -> F64 {
  (x, y) = (F64(@pivot.x), F64(@pivot.y))
  gap(x + share * (@x - x), y + share * (@y - y))
}
