// Reads the numbered steps as a crane's operator would, from their words alone. Lengths are in
// decimetres, and angles in tenths of a degree.
import ./report { Item }

// A change, and the reading that it's said to end at.
pub data Move { change: Int, to: Int }

pub type Order =
  | hook_on(bearing: Int, radius: Int, height: Int, surface: Text)
  | hoist(Move)
  | travel(swing: Move?, reach: Move?)
  | set_down(height: Int, surface: Text)

pub data Heading { crane: Text, tonnes: F64, tonnes_allowed: F64 }

fn tenths(word: Str) -> Int {
  (whole, some(tenth)) = word.trim_suffix(",").trim_suffix("°").cut('.') else panic("no decimal")
  expect tenth.size == 1
  "{whole}{tenth}".parse_digits(10) else panic("{word} isn't a number")
}

// Bearings run clockwise, so a swing to the right adds to them.
fn move(way: Str, amount: Str, to: Str) -> Move {
  expect tenths(amount) > 0
  match way {
    "right" | "out" | "up" => Move { change: tenths(amount), to: tenths(to) }
    "left" | "in" | "down" => Move { change: -tenths(amount), to: tenths(to) }
    else => panic("{way} isn't a direction")
  }
}

// A surface's name has to be one word, or "the deck".
pub fn order_in(item: Item) -> Order {
  text = item.lines.join(" ").replace("the deck", "deck")
  match text.words().list() {
    ["Hook", "on", "at", bearing, radius, "m", "out", "From", surface, "at", height, "m"] =>
      :hook_on(tenths(bearing), tenths(radius), tenths(height), surface)
    ["Hoist", way, amount, "m", "to", to, "m"] => :hoist(move(way, amount, to))
    ["Swing", way, amount, "to", to] => :travel(move(way, amount, to), none)
    ["Reach", way, amount, "m", "to", to, "m"] => :travel(none, move(way, amount, to))
    ["Swing", way, amount, "to", to, "and", "reach", along, distance, "m", "to", radius, "m"] =>
      :travel(move(way, amount, to), move(along, distance, radius))
    ["Hoist", "down", "to", height, "m", "Unhook", "on", surface] =>
      :set_down(tenths(height), surface)
    else => panic("can't follow: {text}")
  }
}

pub fn heading_in(item: Item) -> Heading {
  text = item.heading else panic("there's no heading")
  [crane, load, "t", "of", allowed, "t", "allowed"] =
    text.words().list() else panic("can't read: {text}")
  Heading {
    crane: crane.trim_suffix(":"),
    tonnes: load.to_float() else panic("it has no weight"),
    tonnes_allowed: allowed.to_float() else panic("it has no capacity"),
  }
}
