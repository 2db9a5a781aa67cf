import ./boom { Boom }
import ./example
import ./fixtures {
  area, boom_lift, closed_zone, crane_at, crate, deck, held_crate, lift_to, named_area, points,
}
import ./load { Load }
import ./plan { Area, Crane }
import ./steps { Motion, Pose }
import ./units { Distance }

fn words_for(motion: Motion) -> List<Text> {
  (areas, cranes) = ([area((390, 90), (410, 110), :landing(25))], [crane_at(300, 100)])
  job = Job { deck, areas, cranes, crane_index: 0, load: crate }
  pose = Pose { bearing: 905, radius: 100 }
  step = Step { motion, leg: 0, at: Point { x: 400, y: 100 }, pose, height: 25 }
  stage = Stage {
    crane: 0,
    path: [step.at],
    steps: [step],
    capacity: 8_000,
    from: :area(0),
    onto: :area(0),
  }

  instructions(job, stage, step)
}

test words_for {
  :hook_on          => ["Hook on at 90.5°, 10.0 m out", "From Area 390 at 2.5 m"]
  :hoist(1)         => ["Hoist up 0.1 m to 2.5 m"]
  :hoist(-1)        => ["Hoist down 0.1 m to 2.5 m"]
  :travel(1, 0)     => ["Swing right 0.1° to 90.5°"]
  :travel(-1, 0)    => ["Swing left 0.1° to 90.5°"]
  :travel(0, 1)     => ["Reach out 0.1 m to 10.0 m"]
  :travel(0, -1)    => ["Reach in 0.1 m to 10.0 m"]
  :travel(123, -45) => ["Swing right 12.3° to 90.5°", "and reach in 4.5 m to 10.0 m"]
  :travel(-123, 45) => ["Swing left 12.3° to 90.5°", "and reach out 4.5 m to 10.0 m"]
  :set_down         => ["Hoist down to 2.5 m", "Unhook on Area 390"]
}

// A crane at 30 E 10 N carries the load east along 22 N, from 18 E to 42 E.
const lift_past = Plan {
  deck,
  cranes: [crane_at(300, 100)],
  load: crate,
  path: points([(180, 220), (420, 220)]),
}

// Returns each fault's letter and its first line.
fn faults_in(sketch: Plan) -> List<Text> {
  job = review.job_of(sketch) else panic("it's complete")
  :forbidden(stretches, _) = review.of(sketch) else return []
  fault_items(job, stretches).map(item => "{item.tag} {item.lines[0]}")
}

fn faults_with(obstacle: Area) -> List<Text> { faults_in(Plan { ..lift_past, areas: [obstacle] }) }

test "a fault of reach or weight gives the figure and the limit" {
  expect faults_in(Plan { ..lift_past, path: points([(300, 145), (300, 200)]) })
    == ["R Too near: 4.5 m, but the chart starts at 5.0 m."]
  expect faults_in(Plan { ..lift_past, path: points([(300, 200), (300, 420)]) }) == [
    "W Too heavy: 8 t with slings, but the chart allows 4 t.",
    "R Out of reach: 32.0 m, but the chart ends at 30.0 m.",
  ]
}

test "a fault of height says how high the hook would have to go" {
  expect faults_in(Plan { ..lift_past, load: Load { ..crate, height: 161 } })
    == ["H Too high: clearing the deck needs the hook at 20.1 m, but it stops at 20.0 m."]
  expect faults_with(area((290, 200), (310, 240), :equipment(141)))
    == ["X Too high: clearing Area 290 needs the hook at 20.1 m, but it stops at 20.0 m."]
}

test "a fault names what's in the way, and whether of the load or of the boom" {
  expect faults_with(area((290, 240), (310, 260), closed_zone))
    == ["X No-go zone: the load passes over Area 290."]
  expect faults_with(area((295, 150), (305, 160), closed_zone))
    == ["B No-go zone: the boom passes over Area 295."]
  expect faults_with(area((295, 150), (305, 160), :equipment(200))) == ["B The boom hits Area 295."]
  expect faults_with(area((140, 200), (160, 240), :equipment(20)))
    == ["X No room for the load to stand: Area 140 is in the way."]
  expect faults_in(Plan { ..lift_past, cranes: lift_past.cranes + [crane_at(310, 250)] })
    == ["X The load hits the pedestal of Crane 310."]
  expect faults_in(Plan { ..lift_past, cranes: lift_past.cranes + [crane_at(310, 160)] })
    == ["B The boom hits Crane 310."]
}

const plinth = named_area("Plinth", (180, 185), (220, 215), :equipment(10))
const off_the_plinth = "S No support at the set-down: the load would overhang Plinth."

test "a load isn't unhooked on a vent" {
  vent = named_area("Vent", (200, 200), (201, 201), :equipment(100))
  expect faults_in(lift_to(200, 200, [vent]))
    == ["S No support at the set-down: the load would overhang Vent."]
}

test "a load fits a plinth of its own size, the right way round" {
  expect faults_in(lift_to(200, 200, [plinth])) == []
  expect faults_in(lift_to(200, 200, [plinth], Load { ..held_crate, facing: :any })) == []
  expect faults_in(lift_to(200, 200, [plinth], Load { ..held_crate, facing: :north_south }))
    == [off_the_plinth]
  expect faults_in(lift_to(201, 200, [plinth])) == [off_the_plinth]
}

test "a base may overhang by 0.05 m, and no more" {
  longer = named_area("Plinth", (180, 185), (221, 215), :equipment(10))
  load = Load { ..held_crate, length: 41 }
  expect [199, 200, 201, 202].map(x => faults_in(lift_to(x, 200, [longer], load)))
    == [[off_the_plinth], [], [], [off_the_plinth]]
}

test "a load isn't hooked on or unhooked over the deck's edge, though it may fly there" {
  expect faults_in(lift_to(200, 385)) == []
  over = lift_to(200, 386)
  expect faults_in(over) == ["S No support at the set-down: the load would overhang the deck."]
  expect faults_in(Plan { ..over, path: over.path.reversed() })
    == ["S No support at the pick-up: the load would overhang the deck."]
  expect faults_in(Plan { ..over, path: points([(150, 300), (200, 400), (250, 300)]) }) == []
}

fn equipment(name: Str, from: (Distance, Distance), to: (Distance, Distance), top: Int) -> Area {
  named_area(name, from, to, :equipment(top))
}

fn lift_over_tank(top: Int) -> Plan {
  boom_lift([(320, 140), (320, 260)], [equipment("Tank", (310, 190), (330, 210), top)])
}

test "far out, the tip is too low to lift the load over what Highest hook would clear" {
  expect faults_in(lift_over_tank(160))
    == ["X Too high: clearing Tank needs the hook at 22.0 m, but it stops at 20.0 m."]
  expect faults_in(lift_over_tank(100)) == []
  expect faults_in(fixtures.without_boom(lift_over_tank(160))) == []
}

test "a fault that falls between two points still gives the hook's limit there" {
  expect faults_in(lift_over_tank(140))
    == ["X Too high: clearing Tank needs the hook at 20.0 m, but it stops at 19.9 m."]
}

const rack = equipment("Rack", (170, 290), (180, 310), 160)
const past_rack = boom_lift([(120, 300), (300, 300)], [rack])

test "a leg that's flown too high for its far end needs another point" {
  expect faults_in(past_rack) == [
    "H Too high: clearing Rack needs the hook at 22.0 m, but it stops at 20.5 m. Add another path point, to fly this part lower.",
  ]

  :forbidden([found], _) = review.of(past_rack) else panic("it hasn't one fault")
  expect found.stretch == Leg { from: Point { x: 293, y: 300 }, to: Point { x: 300, y: 300 } }

  split = Plan { ..past_rack, path: points([(120, 300), (220, 300), (300, 300)]) }
  :allowed(route) = review.of(split) else panic("it isn't allowed")
  hoists = route.stages[0].steps.filter(step => step.motion is :hoist(_))
  expect hoists.map(step => step.height) == [170, 10]
}

test "no point is suggested where the load couldn't clear the bare deck" {
  load = Load { ..held_crate, sling_height: 176 }
  expect faults_in(Plan { ..past_rack, load, areas: [] })
    == ["H Too high: clearing the deck needs the hook at 20.6 m, but it stops at 20.5 m."]
  expect faults_in(Plan { ..past_rack, load, areas: [Area { ..rack, kind: :equipment(10) }] })
    == ["H Too high: clearing Rack needs the hook at 21.6 m, but it stops at 20.5 m."]
  expect faults_in(Plan { ..past_rack, load: Load { ..load, sling_height: 175 }, areas: [] }) == []
}

test "a leg that has an X gets no H" {
  bay = area((230, 310), (240, 330), closed_zone)
  expect faults_in(Plan { ..past_rack, areas: [rack, bay] })
    == ["X No-go zone: the load passes over Area 230."]
}

test "Highest hook still applies under a tip that's higher" {
  expect faults_in(Plan { ..past_rack, areas: [Area { ..rack, kind: :equipment(191) }] })
    == ["X Too high: clearing Rack needs the hook at 25.1 m, but it stops at 25.0 m."]
}

fn lift_past_module(x: Distance, top: Int) -> Plan {
  boom_lift([(x, 140), (x, 260)], [equipment("Module", (90, 190), (110, 210), top)])
}

test "a boom is low near its foot, and lower when it reaches out" {
  expect faults_in(lift_past_module(290, 120))
    == ["B The boom hits Module: it comes down to 12.2 m, but needs 13.0 m."]
  expect faults_in(lift_past_module(290, 100)) == []
  expect faults_in(lift_past_module(170, 120)) == []
  expect faults_in(fixtures.without_boom(lift_past_module(290, 120))) == []
}

test "a raised landing area stops the boom as equipment does" {
  var sketch = lift_past_module(290, 120)
  sketch.areas[0].kind = :landing(120)
  expect faults_in(sketch) == faults_in(lift_past_module(290, 120))
}

test "a boom passes above Highest hook, but not over a closed zone or a pedestal" {
  var sketch =
    boom_lift([(230, 140), (230, 260)], [equipment("Stack", (150, 190), (170, 210), 180)])
  sketch.cranes[0].hook_height = 150
  expect faults_in(sketch) == []
  expect faults_in(fixtures.without_boom(sketch)) == ["B The boom hits Stack."]
  expect faults_in(Plan { ..sketch, areas: [], cranes: sketch.cranes + [crane_at(160, 200)] })
    == ["B The boom hits Crane 160."]
  sketch.areas[0].kind = closed_zone
  expect faults_in(sketch) == ["B No-go zone: the boom passes over Stack."]
  sketch.areas[0].kind = fixtures.open_zone
  expect faults_in(sketch) == []
}

test "a long load that's flown high would hit its own boom" {
  sketch = boom_lift([(150, 140), (150, 260)], [equipment("Tank", (140, 190), (160, 210), 180)])
  expect faults_in(sketch) == []

  long = Plan { ..sketch, load: Load { ..held_crate, length: 120 } }
  expect faults_in(long)
    == ["B The load would hit the boom, which comes down to 19.0 m, but needs 22.0 m."]
  expect faults_in(Plan { ..long, areas: [] }) == []
  expect faults_in(fixtures.without_boom(long)) == []
}

test "a tall load can hit the boom over the bare deck, though the hook can hold it" {
  var sketch = Plan {
    ..past_rack,
    load: Load { ..held_crate, sling_height: 0, height: 200 },
    areas: [],
  }

  sketch.cranes[0].boom = Boom { length: 300, foot: 100, drop: 0 }
  expect faults_in(sketch).all(fault => fault.starts_with("B The load would hit the boom"))
  expect not faults_in(sketch).is_empty()
}

test "the load isn't said to hit the boom at a height that an X rules out" {
  var sketch = lift_over_tank(0)
  sketch.load = Load { ..held_crate, height: 200 }
  expect faults_in(sketch)
    == ["X Too high: clearing Tank needs the hook at 24.0 m, but it stops at 20.0 m."]
}

test "outside the chart, R is enough" {
  beyond = equipment("Tank", (400, 190), (420, 210), 160)
  expect faults_in(boom_lift([(340, 200), (500, 200)], [beyond]))
    == ["R Out of reach: 45.0 m, but the chart ends at 28.0 m."]
  expect faults_in(lift_past_module(340, 120)).map(fault => fault[..1]) == ["R"]
  expect faults_in(boom_lift([(200, 200), (500, 200)], [Area { ..beyond, kind: :equipment(100) }]))
    == ["R Out of reach: 45.0 m, but the chart ends at 28.0 m."]
}

test "any boom, load and leg on the largest deck can be reviewed and put into words" (
  boom: Boom,
  load: Load,
  places: (Point, Point, Point, Point),
  top: units.Height,
) {
  if boom.length < 3 { return }
  var crane = Crane { ..fixtures.long_crane("Crane", 0), at: places.0, hook_height: 2_000 }
  crane.chart.entries[0].radius = 1
  crane.chart.entries[1].radius = min(boom.length - 1, units.max_length)
  crane.boom = boom
  thing = area((places.0.x, places.0.y), (places.1.x, places.1.y), :equipment(top))
  sketch = Plan { deck, cranes: [crane], areas: [thing], load, path: [places.2, places.3] }
  expect faults_in(sketch).is_empty() == (review.of(sketch) is :allowed(_))
}

test "a handover says how many drawn points it leaves out" {
  sketch = Plan { ..example.sketch, path: points([(50, 160), (300, 390), (540, 180)]) }
  :forbidden(_, options) = review.of(sketch) else panic("it isn't forbidden")
  expect options.map(route => summary(sketch, route))
    == ["West crane hands over to East crane at Mid laydown, leaving out 1 path point."]
}

test "the status line gives the lower capacity between two entries, and none off the chart" {
  crane = crane_at(0, 0)
  expect [(49, 0), (200, 0), (200, 1), (300, 1)].map(((x, y)) => reach(crane, Point { x, y })) == [
    "Crane 0: too near at 4.9 m",
    "Crane 0: 8 t at 20.0 m, hook 20.0 m",
    "Crane 0: 4 t at 20.1 m, hook 20.0 m",
    "Crane 0: too far at 30.1 m",
  ]
}
