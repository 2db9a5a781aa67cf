// The crew's sketch.
import ./geometry { Point }
import ./units { Distance }

pub type DeckSide = Distance where it >= 10

pub data Deck { width: DeckSide = 600, depth: DeckSide = 400 }

pub data Plan { deck: Deck = Deck {} }

pub fn Deck.middle(self) -> Point { Point { x: @width / 20 * 10, y: @depth / 20 * 10 } }

pub fn Deck.nearest_point(self, x: Int, y: Int) -> Point {
  Point { x: x.clamp(0, @width), y: y.clamp(0, @depth) }
}
