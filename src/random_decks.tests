// Makes up decks of two cranes and seven areas, with a load and a path.
import random
import ./boom { Boom }
import ./chart { Chart, Entry }
import ./geometry { Point, Rect }
import ./load { Facing, Load }
import ./plan { Area, Crane, Kind, Plan, Zone }

fn random_point(edit rng: random.Rng) -> Point { Point { x: rng.below(601), y: rng.below(401) } }

fn random_crane(edit rng: random.Rng, x: Int) -> Crane {
  var entries = List<Entry>(), radius = 20 + rng.below(30)
  for i in 0..4 {
    entries.push(Entry { radius, capacity: 14_000 - 2_500 * i + rng.below(5_000) })
    radius += 60 + rng.below(100)
  }

  at = Point { x, y: rng.below(401) }
  Crane {
    name: "Crane{x}",
    at,
    pedestal_width: 10 + rng.below(25),
    hook_height: 120 + rng.below(100),
    chart: Chart { entries },
  }
}

fn random_area(edit rng: random.Rng, kind: Kind, side: Int) -> Area {
  corner = random_point(edit rng)
  opposite = Point { x: corner.x + side + rng.below(50), y: corner.y + side + rng.below(50) }
  Area { name: "Area{corner.x}/{corner.y}", rect: Rect.between(corner, opposite), kind }
}

pub fn random_sketch(seed: Int) -> Plan {
  var rng = random.new(u64(seed)), areas = List<Area>()
  for _ in 0..3 {
    areas.push(random_area(edit rng, :landing(rng.below(30)), 60))
    areas.push(random_area(edit rng, :equipment(rng.below(180)), 0))
  }

  areas.push(random_area(edit rng, :zone(Zone { is_open_to_boom: rng.below(2) == 0 }), 0))
  load = Load {
    weight: 5_000 + rng.below(4_000),
    sling_weight: rng.below(2_000),
    length: 1 + rng.below(60),
    width: 1 + rng.below(20),
    height: 20,
    sling_height: 20,
    facing: Facing.all[rng.below(3)],
    side_gap: 3 + rng.below(8),
    under_gap: 1 + rng.below(12),
  }

  cranes: List<Crane> = [random_crane(edit rng, 120), random_crane(edit rng, 480)]
  path = List.filled_by(2 + rng.below(3), _ => random_point(edit rng))
  Plan { cranes, areas, load, path, lifting_crane: rng.below(2) }
}

// One end of the path is put in the first landing area: at its middle, or up to 2 m from there.
pub fn with_an_end_in_landing(seed: Int) -> Plan {
  var sketch = random_sketch(seed)
  middle = sketch.areas[0].rect.middle()
  end = if seed % 2 == 0 { 0 } else { sketch.path.size - 1 }
  sketch.path[end] = Point { x: middle.x + seed % 3 * 10, y: middle.y }
  sketch
}

// Adds things of 0.2 m to 10 m a side, anywhere in the list, at the path's ends and in the middle
// of each landing area. Each is level with what's there, so only some of them can bear the load.
pub fn with_overlaps(take sketch: Plan, seed: Int) -> Plan {
  var rng = random.new(u64(seed + 2_000_000))
  landings = sketch.areas.filter(area => area.kind is :landing(_)).map(area => area.rect.middle())
  for at in landings + [sketch.path[0], sketch.path[sketch.path.size - 1]] {
    top = sketch.areas.filter(area => area.rect.has(at)).filter_map(area => area.top()).max() else 0
    for _ in 0..rng.below(3) {
      (across, along) = (1 + rng.below(50), 1 + rng.below(50))
      rect = Rect.between(
        sketch.deck.nearest_point(at.x - across, at.y - along),
        sketch.deck.nearest_point(at.x + across, at.y + along),
      )

      kind: Kind = if rng.below(2) == 0 { :landing(top) } else { :equipment(top) }
      overlap = Area { name: "Overlap{sketch.areas.size}", rect, kind }
      sketch.areas.insert(rng.below(sketch.areas.size + 1), overlap)
    }
  }

  sketch
}

// Gives one of the cranes a boom, or both.
pub fn with_booms(take sketch: Plan, seed: Int) -> Plan {
  var rng = random.new(u64(seed + 1_000_000))
  for i in 0..2 {
    length = sketch.cranes[i].chart.max_radius() + 1 + rng.below(40)
    boom = Boom { length, foot: rng.below(100), drop: rng.below(30) }
    if seed % 5 != i { sketch.cranes[i].boom = boom }
  }

  sketch
}
