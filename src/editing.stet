// Changes to a sketch. Each returns a new one.
import ./geometry { Point, Rect }
import ./plan { Plan }

// The cursor points at whatever is this near, so that whole-metre moves can't miss anything.
const slack = 5

// Something on the deck, by its position in the sketch.
pub type Thing = point(Size) | crane(Size) | area(Size)

// A path point comes before a crane, and a crane before the smallest area. Of two that tie, the
// later is picked, since the map draws it on top.
pub fn thing_at(sketch: Plan, at: Point) -> Thing? {
  points = positions_near(sketch.path.map(point => Rect.between(point, point)), at)
  if points.min_by(i => (sketch.path[i].distance(at), -i)) is some(i) { return :point(i) }

  cranes = positions_near(sketch.cranes.map(crane => crane.pedestal()), at)
  if cranes.last() is some(i) { return :crane(i) }

  areas = positions_near(sketch.areas.map(area => area.rect), at)
  :area(try areas.min_by(i => (sketch.areas[i].rect.size(), -i)))
}

fn positions_near(rects: [Rect], at: Point) -> List<Size> {
  var found = List<Size>()
  for i, rect in rects {
    if is_near(rect, at) { found.push(i) }
  }

  found
}

fn is_near(rect: Rect, at: Point) -> Bool {
  rect.west - slack <= at.x <= rect.east + slack
    and rect.south - slack <= at.y <= rect.north + slack
}

pub fn name(sketch: Plan, thing: Thing) -> Text {
  match thing {
    :point(i) => "path point {i + 1}"
    :crane(i) => sketch.cranes[i].name
    :area(i) => sketch.areas[i].name
  }
}

pub fn without(sketch: Plan, thing: Thing) -> Plan {
  match thing {
    :point(i) => Plan { ..sketch, path: sketch.path[..i] + sketch.path[i + 1..] }
    :area(i) => Plan { ..sketch, areas: sketch.areas[..i] + sketch.areas[i + 1..] }
    :crane(i) => {
      chosen = sketch.lifting_crane
      lifting_crane = if chosen > i { chosen - 1 } else if chosen == i { 0 } else { chosen }
      Plan { ..sketch, cranes: sketch.cranes[..i] + sketch.cranes[i + 1..], lifting_crane }
    }
  }
}

// Moves a thing that was picked up at `from`. A path point or a crane goes exactly to `to`. Returns
// none if part of an area would leave the deck.
pub fn moved(take sketch: Plan, thing: Thing, from: Point, to: Point) -> Plan? {
  match thing {
    :point(i) => sketch.path[i] = to
    :crane(i) => sketch.cranes[i].at = to
    :area(i) => {
      rect = sketch.areas[i].rect
      (east, north) = (to.x - from.x, to.y - from.y)
      low = try sketch.deck.point(rect.west + east, rect.south + north)
      high = try sketch.deck.point(rect.east + east, rect.north + north)
      sketch.areas[i].rect = Rect.between(low, high)
    }
  }

  sketch
}

// Bends the leg that has the least detour to make. Returns none if there's no leg.
pub fn with_turn(take sketch: Plan, at: Point) -> Plan? {
  i = try geometry.legs(sketch.path)
    .find_min_by(leg => leg.from.distance(at) + at.distance(leg.to) - leg.length())
  sketch.path.insert(i + 1, at)
  sketch
}
