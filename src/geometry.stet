// Exact geometry on the deck. x runs east and y north from its south-west corner, in decimetres.
import ./units { Distance, metres }

pub data Point { x: Distance, y: Distance }

pub fn Point.label(self) -> Text { "{metres(@x)} E {metres(@y)} N" }
