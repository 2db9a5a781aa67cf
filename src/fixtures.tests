// Small sketches for the tests. Lengths are in decimetres.
import ./boom { Boom }
import ./chart { Chart, Entry }
import ./geometry { Point, Rect }
import ./load { Load }
import ./plan { Area, Crane, Deck, Kind, Plan, Zone }
import ./units { Distance }

pub const deck = Deck { width: 10_000, depth: 10_000 }

pub const closed_zone: Kind = :zone(Zone { is_open_to_boom: false })
pub const open_zone: Kind = :zone(Zone { is_open_to_boom: true })

// With its gap, it takes a circle of radius 3 m. It hangs 5 m below the hook.
pub const crate = Load {
  weight: 7_700,
  sling_weight: 300,
  length: 40,
  width: 30,
  height: 20,
  sling_height: 30,
  facing: :any,
  side_gap: 5,
  under_gap: 10,
}

// It can carry the crate from 5 m to 20 m, reach to 30 m, and lift it over 14 m.
pub fn crane_at(x: Distance, y: Distance) -> Crane {
  entries: List<Entry> = [
    Entry { radius: 50, capacity: 20_000 },
    Entry { radius: 200, capacity: 8_000 },
    Entry { radius: 300, capacity: 4_000 },
  ]

  Crane {
    name: "Crane {x}",
    at: Point { x, y },
    pedestal_width: 20,
    hook_height: 200,
    chart: Chart { entries },
  }
}

pub fn named_area(
  name: Str,
  from: (Distance, Distance),
  to: (Distance, Distance),
  kind: Kind,
) -> Area {
  rect = Rect.between(Point { x: from.0, y: from.1 }, Point { x: to.0, y: to.1 })
  Area { name, rect, kind }
}

pub fn area(from: (Distance, Distance), to: (Distance, Distance), kind: Kind) -> Area {
  named_area("Area {from.0}", from, to, kind)
}

pub fn points(places: [(Distance, Distance)]) -> List<Point> {
  places.map(((x, y)) => Point { x, y })
}

// It can carry 10 t from 3 m to 35 m, with its hook up to 25 m.
pub fn long_crane(name: Str, x: Distance) -> Crane {
  entries: List<Entry> = [
    Entry { radius: 30, capacity: 10_000 },
    Entry { radius: 350, capacity: 10_000 },
  ]

  Crane { ..crane_at(x, 200), name, hook_height: 250, chart: Chart { entries } }
}

pub const held_crate = Load { ..crate, weight: 8_000, sling_weight: 0, facing: :east_west }

// On a deck of 80 by 40 m, the first of the cranes carries the held crate.
pub fn lift_by(cranes: [Crane], path: [(Distance, Distance)], areas: [Area] = []) -> Plan {
  Plan {
    deck: Deck { width: 800, depth: 400 },
    cranes,
    areas,
    load: held_crate,
    path: points(path),
  }
}

// A long crane at 5 E 20 N takes the load straight from 15 E 30 N.
pub fn lift_to(x: Distance, y: Distance, areas: [Area] = [], load: Load = held_crate) -> Plan {
  Plan { ..lift_by([long_crane("Crane 1", 50)], [(150, 300), (x, y)], areas), load }
}

// It can carry 10 t from 3 m to 28 m, with its hook up to 25 m, on a boom of 30 m from 10 m up.
pub fn boom_crane(name: Str, x: Distance) -> Crane {
  var crane = long_crane(name, x)
  crane.chart.entries[1].radius = 280
  Crane { ..crane, boom: Boom { length: 300, foot: 100, drop: 20 } }
}

// Such a crane stands at 5 E 20 N.
pub fn boom_lift(path: [(Distance, Distance)], areas: [Area] = []) -> Plan {
  lift_by([boom_crane("Crane 1", 50)], path, areas)
}

pub fn without_boom(take sketch: Plan, crane: Size = 0) -> Plan {
  sketch.cranes[crane].boom = none
  sketch
}

// Such a crane, with no boom entered, takes the load from 29 E 14 N to 29 E 26 N.
pub fn short_lift(areas: [Area] = []) -> Plan {
  without_boom(boom_lift([(290, 140), (290, 260)], areas))
}

// It takes a second one, at 55 E 20 N, to bring the load from 15 E 20 N to 45 E 20 N.
pub fn two_crane_lift(areas: [Area]) -> Plan {
  var sketch = Plan { ..short_lift(areas), path: points([(150, 200), (450, 200)]) }
  sketch.cranes.push(boom_crane("Crane 2", 550))
  without_boom(sketch, 1)
}

pub const laydown = named_area("Laydown", (250, 150), (350, 250), :landing(0))

// The release before booms wrote this.
pub const saved_before_booms = [
  `{"deck":{"width":800,"depth":400},"cranes":[{"name":"Crane 1","at":{"x":50,"y":200},`,
  `"pedestal_width":20,"hook_height":250,"chart":{"entries":[{"radius":30,"capacity":10000},`,
  `{"radius":280,"capacity":10000}]}}],"areas":[{"name":"Module","rect":{"west":90,`,
  `"south":190,"east":110,"north":210},"kind":{"equipment":120}}],"load":{"weight":8000,`,
  `"sling_weight":0,"length":40,"width":30,"height":20,"sling_height":30,"facing":"east_west",`,
  `"side_gap":5,"under_gap":10},"path":[{"x":290,"y":140},{"x":290,"y":260}],`,
  `"lifting_crane":0}`,
].join("")
