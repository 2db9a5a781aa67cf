// The form for each thing that the crew enters, and what it does to the sketch. Weights, charts and
// the heights of hooks, loads and equipment have no defaults, so they can't be overlooked.
import unicode
import ./boom { Boom, usual_drop }
import ./chart { Chart }
import ./form {
  Field, Form, Invalid, chart_field, metres_field, optional_metres_field, tonnes_field,
}
import ./geometry { Point, Rect }
import ./load { Facing, Load, max_drift }
import ./plan { Area, Crane, Deck, Kind, Plan, Zone }
import ./units { max_distance, max_length, metres }

pub table Shape | title: Str {
  equipment     | "Equipment"
  landing       | "Landing area"
  zone          | "No-go zone"
}

// An index that's just past the end of its list means a new one.
pub type Subject =
  | deck
  | load
  | crane(index: Size, at: Point)
  | area(index: Size, shape: Shape, rect: Rect)

pub table shape_of(kind: Kind) -> Shape {
  :equipment(_) => :equipment
  :landing(_)   => :landing
  :zone(_)      => :zone
}

pub fn form_for(sketch: Plan, subject: Subject) -> Form {
  match subject {
    :deck => deck_form(sketch.deck)
    :load => load_form(sketch.load)
    :crane(index, at) => crane_form(sketch.cranes, index, at)
    :area(index, shape, rect) => area_form(sketch.areas, index, shape, rect)
  }
}

pub fn applied(take sketch: Plan, subject: Subject, filled: Form) -> Plan {
  claim if succeeds and plan.is_on_deck(old sketch) { plan.is_on_deck(result) }
  claim if succeeds and plan.has_distinct_crane_names(old sketch) {
    plan.has_distinct_crane_names(result)
  }

  match subject {
    :deck => sketch.deck = read_deck(filled, sketch)
    :load => sketch.load = read_load(filled)
    :crane(index, _) => {
      crane = read_crane(filled, sketch, index)
      if index < sketch.cranes.size {
        sketch.cranes[index] = crane
      } else {
        sketch.cranes.push(crane)
      }
    }
    :area(index, shape, _) => {
      area = read_area(filled, shape, sketch.deck)
      if index < sketch.areas.size { sketch.areas[index] = area } else { sketch.areas.push(area) }
    }
  }

  sketch
}

pub fn sheet_form(name: Str) -> Form {
  Form {
    title: "Write a lift sheet",
    hint: "It's relative to the folder where the program was started. "
      + "A file that's already there is replaced.",
    fields: [Field { name: :file_name, kept: name }],
  }
}

pub fn place_form(at: Point) -> Form { Form { title: "Go to", fields: place_fields(at) } }

fn place_fields(at: Point) -> List<Field> {
  [metres_field(:east, at.x), metres_field(:north, at.y)]
}

pub fn read_place(filled: Form, deck: Deck) -> Point {
  Point { x: filled.decimetres(:east, 0, deck.width), y: filled.decimetres(:north, 0, deck.depth) }
}

fn deck_form(deck: Deck) -> Form {
  Form {
    title: "Deck",
    fields: [metres_field(:east_west, deck.width), metres_field(:north_south, deck.depth)],
  }
}

// The deck can't shrink past anything that's on it.
fn read_deck(filled: Form, sketch: Plan) -> Deck {
  used = sketch.farthest_corner()
  Deck {
    width: filled.decimetres(:east_west, max(used.x, plan.min_deck_side), max_distance),
    depth: filled.decimetres(:north_south, max(used.y, plan.min_deck_side), max_distance),
  }
}

fn load_form(current: Load?) -> Form {
  Form {
    title: "Load",
    hint: "Count the hook block with the slings, if the chart doesn't.",
    fields: [
      tonnes_field(:weight, current?.weight),
      tonnes_field(:sling_weight, current?.sling_weight),
      metres_field(:length, current?.length),
      metres_field(:width, current?.width),
      metres_field(:height, current?.height),
      metres_field(:sling_height, current?.sling_height),
      Field {
        name: :facing,
        choices: Facing.all.map(facing => "{facing.title}"),
        choice: Int(current?.facing else :any),
      },
      metres_field(:side_gap, current?.side_gap else 5),
      metres_field(:under_gap, current?.under_gap else 10),
    ],
  }
}

fn read_load(filled: Form) -> Load {
  Load {
    weight: filled.weight(:weight),
    sling_weight: filled.weight(:sling_weight),
    length: filled.length(:length),
    width: filled.length(:width),
    height: filled.length(:height),
    sling_height: filled.height(:sling_height),
    facing: Facing.all[filled.choice(:facing)],
    side_gap: filled.decimetres(:side_gap, max_drift, max_length),
    under_gap: filled.length(:under_gap),
  }
}

fn is_same_name(a: Str, b: Str) -> Bool {
  claim if a == b { result }

  unicode.name_key(a) == unicode.name_key(b)
}

// Numbers a new thing. After a removal, the next number may be in use already.
fn free_name(title: Str, taken: [Text]) -> Text {
  var number = taken.size + 1
  while taken.any(name => is_same_name(name, "{title} {number}")) { number += 1 }
  "{title} {number}"
}

fn crane_form(cranes: [Crane], index: Size, at: Point) -> Form {
  current = cranes.get(index)
  fields: List<Field> = [
    Field {
      name: :name,
      kept: current?.name else free_name("Crane", cranes.map(crane => crane.name)),
    },
    chart_field(current?.chart),
    metres_field(:hook_height, current?.hook_height),
    metres_field(:pedestal, current?.pedestal_width else 30),
  ]

  hint = "The chart 5:20 15:8 30:3 means 20 t at 5 m, 8 t at 15 m and 3 t at 30 m. "
    + "The foot is measured from the deck, and the drop from the tip. "
    + "For no boom, type none as length and foot."
  Form { title: "Crane", hint, fields: fields + place_fields(at) + boom_fields(current?.boom) }
}

fn boom_fields(current: Boom?) -> List<Field> {
  [
    optional_metres_field(:boom_length, current?.length),
    optional_metres_field(:boom_foot, current?.foot),
    metres_field(:hook_drop, current?.drop else usual_drop),
  ]
}

fn read_crane(filled: Form, sketch: Plan, index: Size) -> Crane {
  name = filled.text(:name)
  for i, other in sketch.cranes {
    if i != index and is_same_name(other.name, name) {
      fail Invalid { field: :name, message: "Another crane has this name." }
    }
  }

  limits = filled.chart()
  Crane {
    name,
    chart: limits,
    hook_height: filled.height(:hook_height),
    pedestal_width: filled.length(:pedestal),
    at: read_place(filled, sketch.deck),
    boom: read_boom(filled, limits),
  }
}

fn read_boom(filled: Form, limits: Chart) -> Boom? {
  (lacks_length, lacks_foot) = (filled.is_left_out(:boom_length), filled.is_left_out(:boom_foot))
  if lacks_length and lacks_foot { return none }
  if lacks_length or lacks_foot {
    fail Invalid {
      field: if lacks_length { :boom_length } else { :boom_foot },
      message: "Give both the length and the foot, or none for both.",
    }
  }

  length = filled.decimetres(:boom_length, 1, max_distance)
  if length <= limits.max_radius() {
    fail Invalid {
      field: :boom_length,
      message: "It has to be longer than the chart's last radius, {metres(limits.max_radius())} m.",
    }
  }

  Boom { length, foot: filled.height(:boom_foot), drop: filled.height(:hook_drop) }
}

fn area_form(areas: [Area], index: Size, shape: Shape, rect: Rect) -> Form {
  current = areas.get(index)
  is_open = current?.kind is some(:zone(zone)) and zone.is_open_to_boom
  detail = match shape {
    :equipment => metres_field(:height, current?.top())
    :landing => metres_field(:height, current?.top() else 0)
    :zone => Field { name: :boom, choices: ["no", "yes"], choice: if is_open { 1 } else { 0 } }
  }

  Form {
    title: shape.title,
    hint: "East and North give its south-west corner.",
    fields: [
      Field {
        name: :name,
        kept: current?.name else free_name(shape.title, areas.map(area => area.name)),
      },
      detail,
      metres_field(:east, rect.west),
      metres_field(:north, rect.south),
      metres_field(:east_west, rect.east - rect.west),
      metres_field(:north_south, rect.north - rect.south),
    ],
  }
}

fn read_area(filled: Form, shape: Shape, deck: Deck) -> Area {
  kind: Kind = match shape {
    :equipment => :equipment(filled.height(:height))
    :landing => :landing(filled.height(:height))
    :zone => :zone(Zone { is_open_to_boom: filled.choice(:boom) == 1 })
  }

  corner = read_place(filled, deck)
  opposite = Point {
    x: corner.x + filled.decimetres(:east_west, 0, deck.width - corner.x),
    y: corner.y + filled.decimetres(:north_south, 0, deck.depth - corner.y),
  }

  Area { name: filled.text(:name), rect: Rect.between(corner, opposite), kind }
}
