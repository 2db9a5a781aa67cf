// A deck to practise on. A pump has to go from the west end to the east, which takes two cranes.
import ./boom { Boom }
import ./chart { Chart, Entry }
import ./geometry { Point, Rect }
import ./load { Load }
import ./plan { Area, Crane, Deck, Kind, Plan, Zone }

pub const pump = Load {
  weight: 7_500,
  sling_weight: 300,
  length: 30,
  width: 16,
  height: 18,
  sling_height: 30,
  facing: :any,
  side_gap: 5,
  under_gap: 10,
}

const west_crane = Crane {
  name: "West crane",
  at: Point { x: 150, y: 20 },
  pedestal_width: 30,
  hook_height: 220,
  chart: Chart {
    entries: [
      Entry { radius: 50, capacity: 25_000 },
      Entry { radius: 120, capacity: 18_000 },
      Entry { radius: 180, capacity: 12_000 },
      Entry { radius: 240, capacity: 8_000 },
      Entry { radius: 300, capacity: 5_000 },
    ],
  },
  boom: Boom { length: 340, foot: 100 },
}

const east_crane = Crane {
  name: "East crane",
  at: Point { x: 460, y: 20 },
  pedestal_width: 30,
  hook_height: 250,
  chart: Chart {
    entries: [
      Entry { radius: 50, capacity: 30_000 },
      Entry { radius: 150, capacity: 16_000 },
      Entry { radius: 260, capacity: 9_000 },
      Entry { radius: 340, capacity: 6_000 },
    ],
  },
  boom: Boom { length: 380, foot: 120 },
}

fn area(name: Str, from: (u16, u16), to: (u16, u16), kind: Kind) -> Area {
  Area { name, rect: Rect { west: from.0, south: from.1, east: to.0, north: to.1 }, kind }
}

pub const sketch = Plan {
  deck: Deck { width: 600, depth: 400 },
  cranes: [west_crane, east_crane],
  areas: [
    area("Pump skid", (20, 130), (90, 190), :equipment(5)),
    area("Separator", (130, 140), (230, 200), :equipment(60)),
    area("Derrick", (240, 280), (350, 380), :equipment(450)),
    area("Pipe rack", (390, 120), (460, 240), :equipment(40)),
    area("Wellheads", (30, 270), (180, 370), :zone(Zone { is_open_to_boom: false })),
    area("Quarters", (420, 300), (580, 380), :zone(Zone { is_open_to_boom: false })),
    area("Mid laydown", (260, 90), (360, 190), :landing(0)),
    area("Workshop", (490, 130), (580, 230), :landing(0)),
  ],
  load: pump,
  path: [Point { x: 50, y: 160 }, Point { x: 180, y: 180 }, Point { x: 540, y: 180 }],
}
