// The crew's sketch.
import json { Json }
import ./boom { Boom }
import ./chart { Chart }
import ./geometry { Leg, Point, Rect }
import ./load { Load }
import ./sweep { Sweep }
import ./units { Distance, Height, Length }

pub const min_deck_side = 10

pub type DeckSide = Distance where it >= min_deck_side

pub data Deck { width: DeckSide = 600, depth: DeckSide = 400 }

pub data Crane {
  name: Text,
  at: Point,
  pedestal_width: Length,
  hook_height: Height,  // the highest that the hook can go
  chart: Chart,
  boom: Boom? = none,  // without one, it's taken to be level at `hook_height`
}
  where if boom is some(entered) { entered.length > chart.max_radius() },
    "the boom has to be longer than the chart's last radius"

pub type Kind = equipment(Height) | landing(Height) | zone(Zone)

pub data Zone { is_open_to_boom: Bool }

pub data Area { name: Text, rect: Rect, kind: Kind }

pub data Plan {
  deck: Deck = Deck {},
  cranes: List<Crane> = [],
  areas: List<Area> = [],
  load: Load? = none,
  path: List<Point> = [],
  lifting_crane: Size = 0,  // the crane that picks the load up, if there are any
} where lifting_crane < max(cranes.size, 1)

pub Plan is Json { is_saved = true }

pub fn Deck.rect(self) -> Rect { Rect { west: 0, south: 0, east: @width, north: @depth } }

pub fn Deck.middle(self) -> Point { Point { x: @width / 20 * 10, y: @depth / 20 * 10 } }

// Returns none if it's off the deck.
pub fn Deck.point(self, x: Int, y: Int) -> Point? {
  if 0 <= x <= @width and 0 <= y <= @depth { Point { x, y } } else { none }
}

pub fn Deck.nearest_point(self, x: Int, y: Int) -> Point {
  Point { x: x.clamp(0, @width), y: y.clamp(0, @depth) }
}

// Returns the pedestal's square, with half its width rounded up. Any part that's off the largest
// deck is left out. A load that would hit that part would hit the rest too, since the load's centre
// stays over the deck.
pub fn Crane.pedestal(self) -> Rect {
  claim geometry.covers_square(result, @at, @pedestal_width)

  half = @pedestal_width.ceil_div(2)
  Rect {
    west: max(@at.x - half, 0),
    south: max(@at.y - half, 0),
    east: min(@at.x + half, units.max_distance),
    north: min(@at.y + half, units.max_distance),
  }
}

// Returns none if no boom was entered.
pub fn Crane.sweep(self, leg: Leg) -> Sweep? {
  Sweep { boom: try @boom, pivot: @at, chart: @chart, leg }
}

// Returns the highest that the hook can be held all along a leg. A boom only counts in the chart.
pub fn Crane.hook_limit(self, leg: Leg) -> Int {
  if @sweep(leg)?.hook_limit() is some(limit) { min(limit, @hook_height) } else { @hook_height }
}

// Returns none for a zone, which no height clears.
pub fn Area.top(self) -> Height? {
  claim match @kind {
    :equipment(height) | :landing(height) => result == height
    :zone(_) => result is none
  }

  match @kind {
    :equipment(height) | :landing(height) => height
    :zone(_) => none
  }
}

// Nothing in the sketch is farther east or north than this.
pub spec fn is_within(sketch: Plan, east: Int, north: Int) -> Bool {
  (every point in sketch.path { point.x <= east and point.y <= north })
    and (every crane in sketch.cranes { crane.at.x <= east and crane.at.y <= north })
    and every area in sketch.areas { area.rect.east <= east and area.rect.north <= north }
}

// A file is refused unless this holds, so an edit that broke it would lose the sketch.
pub spec fn is_on_deck(sketch: Plan) -> Bool {
  is_within(sketch, sketch.deck.width, sketch.deck.depth)
}

// The steps say whose they are by the crane's name alone.
pub spec fn has_distinct_crane_names(sketch: Plan) -> Bool {
  every i in 0..sketch.cranes.size {
    every j in 0..i { sketch.cranes[i].name != sketch.cranes[j].name }
  }
}

// Returns how far east and north the deck has to reach to hold everything.
pub fn Plan.farthest_corner(self) -> Point {
  claim is_within(self, result.x, result.y)

  points = @path
    + @cranes.map(crane => crane.at)
    + @areas.map(area => Point { x: area.rect.east, y: area.rect.north })
  Point {
    x: points.map(point => point.x).max() else 0,
    y: points.map(point => point.y).max() else 0,
  }
}
