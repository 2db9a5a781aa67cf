import ./example
import ./fixtures { area, crane_at, points }

test "the cursor points at the smallest thing that's there" {
  crowded = Plan {
    ..example.sketch,
    areas: example.sketch.areas + [area((250, 290), (260, 300), :equipment(10))],
  }

  expect thing_at(crowded, Point { x: 54, y: 160 }) == :point(0)
  expect thing_at(crowded, Point { x: 70, y: 160 }) == :area(0)
  expect thing_at(crowded, Point { x: 460, y: 30 }) == :crane(1)
  expect thing_at(crowded, Point { x: 255, y: 295 }) == :area(8)
  expect thing_at(crowded, Point { x: 300, y: 30 }) is none
}

test "the same crane keeps the lift when another is removed" {
  three = Plan {
    ..example.sketch,
    cranes: example.sketch.cranes + [crane_at(300, 30)],
    lifting_crane: 1,
  }

  fewer = without(three, :crane(each(0, 2)))
  expect fewer.cranes[fewer.lifting_crane].name == "East crane"
  expect without(three, :crane(1)).lifting_crane == 0
}

test "an area moves as far as the cursor did, but not off the deck" {
  from = Point { x: 70, y: 160 }
  expect moved(example.sketch, :area(0), from, Point { x: 49, y: 160 }) is none
  shifted =
    moved(example.sketch, :area(0), from, Point { x: 50, y: 170 }) else panic("it was refused")
  expect shifted.areas[0].rect == Rect { west: 0, south: 140, east: 70, north: 200 }
}

test "a turn goes into the nearest leg" {
  expect with_turn(example.sketch, Point { x: 300, y: 100 })?.path
    == points([(50, 160), (180, 180), (300, 100), (540, 180)])
  expect with_turn(Plan {}, Point { x: 300, y: 100 }) is none
}
