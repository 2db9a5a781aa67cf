// A form's fields, and reading what's been typed into them.
import ./chart { Chart, Entry }
import ./units { Length, Metres, Tonnes, Weight, metres, tonnes }

pub table Name | label: Str {
  name         | "Name"
  east         | "East, m"
  north        | "North, m"
  east_west    | "Size east-west, m"
  north_south  | "Size north-south, m"
  height       | "Height, m"
  boom         | "Boom may pass over"
  chart        | "Chart, m:t m:t …"
  hook_height  | "Highest hook, m"
  pedestal     | "Pedestal width, m"
  boom_length  | "Boom length, m"
  boom_foot    | "Boom foot height, m"
  hook_drop    | "Least hook drop, m"
  weight       | "Weight, t"
  sling_weight | "Slings' weight, t"
  length       | "Length, m"
  width        | "Width, m"
  sling_height | "Slings' height, m"
  facing       | "Length points"
  side_gap     | "Gap at the side, m"
  under_gap    | "Gap underneath, m"
  file_name    | "File name"
}

// `kept` applies while nothing is typed, so that typing replaces it. If the field has `choices`, it
// takes no text.
pub data Field {
  name: Name,
  typed: Text = "",
  kept: Text = "",
  choices: List<Text> = [],
  choice: Size = 0,
}

pub data Invalid { field: Name, message: Text }

pub data Form { title: Text, hint: Text = "", fields: List<Field>, problem: Invalid? = none }

pub fn metres_field(name: Name, value: Int?) -> Field {
  Field { name, kept: value.map(decimetres => metres(decimetres)) else "" }
}

// A blank field keeps its value, so it takes a word to leave one out.
const no_value = "none"

pub fn optional_metres_field(name: Name, value: Int?) -> Field {
  if value is none { Field { name, kept: no_value } } else { metres_field(name, value) }
}

pub fn tonnes_field(name: Name, value: Int?) -> Field {
  Field { name, kept: value.map(kilograms => tonnes(kilograms)) else "" }
}

// A chart is long, so it's there to be edited.
pub fn chart_field(value: Chart?) -> Field {
  entries = value?.entries else []
  pairs =
    entries.map(entry => "{metres(entry.radius).without_trailing_zeros()}:{tonnes(entry.capacity)}")
  Field { name: :chart, typed: pairs.join(" ") }
}

fn Form.field(self, name: Name) -> read Field {
  @fields.first_where(field => field.name == name)
    else panic("a form has the fields that are read from it")
}

pub fn Form.choice(self, name: Name) -> Size { @field(name).choice }

pub fn Form.text(self, name: Name) -> Text {
  field = @field(name)
  text = if field.typed.is_blank() { field.kept[..] } else { field.typed.trim() }
  if text.is_empty() { fail Invalid { field: name, message: "This needs a value." } }
  text
}

pub fn Form.is_left_out(self, name: Name) -> Bool { @text(name).equals_no_case_ascii(no_value) }

pub fn Form.decimetres(self, name: Name, low: Int, high: Int) -> Int {
  claim if succeeds { low <= result <= high }

  read_metres(@text(name), low, high) else fail Invalid {
    field: name,
    message: "Type from {metres(low)} to {metres(high)} metres, with one decimal at most.",
  }
}

pub fn Form.length(self, name: Name) -> Length { @decimetres(name, 1, units.max_length) }

pub fn Form.height(self, name: Name) -> units.Height { @decimetres(name, 0, units.max_length) }

pub fn Form.weight(self, name: Name) -> Weight {
  read_tonnes(@text(name)) else fail Invalid {
    field: name,
    message: "Type from 0 to {tonnes(units.max_weight)} tonnes, with three decimals at most.",
  }
}

// The entries may be typed in any order.
pub fn Form.chart(self) -> Chart {
  var entries = List<Entry>()
  for word in @text(:chart).words() {
    entry = read_entry(word.trim_suffix(",")) else fail Invalid {
      field: :chart,
      message: "Can't read {word}. Type 12.5:8 for 8 t at 12.5 m, up to {metres(units.max_length)} m.",
    }

    if entries.any(other => other.radius == entry.radius) {
      fail Invalid { field: :chart, message: "{metres(entry.radius)} m is there twice." }
    }

    entries.push(entry)
  }

  if entries.size < 2 {
    fail Invalid {
      field: :chart,
      message: "A chart needs at least its nearest and farthest entries.",
    }
  }

  Chart { entries: entries.sorted_by(entry => entry.radius) }
}

fn read_entry(word: Str) -> Entry? {
  (radius, capacity) = word.cut(':')
  Entry {
    radius: try read_metres(radius, 1, units.max_length),
    capacity: try read_tonnes(try capacity),
  }
}

fn read_metres(text: Str, low: Int, high: Int) -> Int? {
  decimetres = (try Metres.read(text)).units
  if low <= decimetres <= high { decimetres } else { none }
}

fn read_tonnes(text: Str) -> Weight? { Weight.of((try Tonnes.read(text)).units) }
