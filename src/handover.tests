import ./chart { Entry }
import ./fixtures { area, closed_zone, crane_at, crate, deck, points }
import ./load { Facing }
import ./plan { Area, Crane }
import ./units { Distance }

// The cranes are at 20 E and 50 E on 10 N, and each can carry the crate out to 20 m.
const west_to_east: List<(Distance, Distance)> = [(150, 200), (550, 200)]

const between = area((310, 160), (390, 240), :landing(0))

fn offers_for(
  areas: [Area],
  path: [(Distance, Distance)] = west_to_east,
  load: Load = crate,
) -> List<Offer> {
  cranes = [crane_at(200, 100), crane_at(500, 100)]
  offers(Job { deck, areas, cranes, crane_index: 0, load }, points(path))
}

test "the load is handed over in the middle of an area that both cranes serve" {
  expect offers_for([between]) == [
    Offer {
      landing: 0,
      second_crane: 1,
      spot: Point { x: 350, y: 200 },
      way_in: points([(150, 200), (350, 200)]),
      way_out: points([(350, 200), (550, 200)]),
      skipped: 0,
    },
  ]
}

test "reaching an area isn't enough, if either crane can't carry the weight there" {
  expect offers_for([area((220, 160), (300, 240), :landing(0))]) == []
  expect offers_for([area((400, 160), (480, 240), :landing(0))]) == []
}

test "the slings count at a handover" {
  expect offers_for([between], load: Load { ..crate, sling_weight: 301 }) == []
}

test "either crane needs the margin on its near side too" {
  // The area has one spot, which is 15 m from each crane.
  areas = [area((323, 73), (377, 127), :landing(0))]
  weak = each(0, 1)
  for (radius, expected) in [(148, 1), (149, 0)] {
    var cranes: List<Crane> = [crane_at(200, 100), crane_at(500, 100)]
    cranes[weak].chart.entries[0].radius = radius
    job = Job { deck, areas, cranes, crane_index: 0, load: crate }
    expect offers(job, points([(360, 200), (340, 200)])).size == expected
  }
}

test "only a landing area will do, and the whole load has to fit on it" {
  expect offers_for([Area { ..between, kind: :equipment(0) }]) == []
  expect offers_for([area((323, 173), (377, 227), :landing(0))]).size == 1
  expect offers_for([area((323, 173), (376, 227), :landing(0))]) == []
}

test "a load that's held needs just its own size and the margin, the right way round" {
  along = area((328, 183), (372, 217), :landing(0))
  across = area((333, 178), (367, 222), :landing(0))
  for (facing, expected) in [(Facing.east_west, 0), (:north_south, 1)] {
    found = offers_for([along, across], load: Load { ..crate, facing })
    expect found.map(offer => offer.landing) == [expected]
  }
}

test "the check refuses an offer that's wrong in any one way" {
  areas = [
    between,
    area((324, 160), (390, 240), :landing(0)),
    area((310, 160), (390, 240), :equipment(0)),
  ]

  cranes = [crane_at(200, 100), crane_at(500, 100)]
  first = Job { deck, areas, cranes, crane_index: 0, load: crate }
  path = points(west_to_east)
  good = offers(first, path)[0]
  expect passes_check(first, path, good)

  for bad in [
    Offer { ..good, landing: 1 },
    Offer { ..good, landing: 2 },
    Offer { ..good, second_crane: 0 },
    Offer { ..good, skipped: 1 },
    Offer { ..good, way_in: points([(160, 200), (350, 200)]) },
    Offer { ..good, way_in: points([(150, 200), (250, 250), (350, 200)]) },
    Offer { ..good, way_out: points([(350, 200), (540, 200)]) },
  ] {
    expect not passes_check(first, path, bad)
  }

  covered = [between, area((310, 160), (390, 240), :equipment(10))]
  expect not passes_check(Job { ..first, areas: covered }, path, good)
}

test "the spot moves off the middle to where both cranes can carry the load" {
  [offer] = offers_for([area((310, 190), (390, 330), :landing(0))]) else panic("no offer")
  expect offer.spot == Point { x: 350, y: 229 }
}

test "the load isn't set down on equipment that's in the landing area" {
  expect offers_for([between, area((310, 160), (390, 240), :equipment(10))]) == []
  areas = [area((310, 100), (390, 240), :landing(0)), area((310, 160), (390, 240), :equipment(10))]
  expect offers_for(areas).map(offer => offer.spot) == points([(350, 129)])
}

test "there's no offer if either half of the lift is blocked" {
  x = each(250, 440)
  expect offers_for([between, area((x, 130), (x + 10, 400), closed_zone)]) == []
}

test "the drawn points are kept, unless neither crane can get to them" {
  [kept] =
    offers_for([between], [(150, 200), (250, 250), (450, 250), (550, 200)]) else panic("no offer")
  expect kept.way_in == points([(150, 200), (250, 250), (350, 200)])
  expect kept.way_out == points([(350, 200), (450, 250), (550, 200)]) and kept.skipped == 0

  [cut] = offers_for([between], [(150, 200), (350, 390), (550, 200)]) else panic("no offer")
  expect cut.way_in == points([(150, 200), (350, 200)]) and cut.skipped == 1
}

test "an area off the path is offered, after one that's on it" {
  aside = area((320, 100), (380, 160), :landing(0))
  expect offers_for([aside, between]).map(offer => offer.landing) == [1, 0]
}

// From just room for a square of spots up to 50 m.
type Side = Int where 58 <= it <= 500

test "a square of 0.5 m is found wherever it is, on an area of any size up to 50 m" (
  sides: (Side, Side),
  offset: (Side, Side),
) {
  // Equipment covers the area but for a hole. The crate and its gap fit 5 by 5 spots of that, which
  // is the fewest that such a square can hold.
  (east, north) = (400 + sides.0, 400 + sides.1)
  (x, y) = (427 + offset.0 % (sides.0 - 57), 427 + offset.1 % (sides.1 - 57))
  areas = [
    area((400, 400), (east, north), :landing(0)),
    area((300, 300), (x - 30, 1_000), :equipment(1)),
    area((x + 34, 300), (1_000, 1_000), :equipment(1)),
    area((300, 300), (1_000, y - 30), :equipment(1)),
    area((300, y + 34), (1_000, 1_000), :equipment(1)),
  ]

  var cranes: List<Crane> = [crane_at(400, 100), crane_at(900, 100)]
  for edit crane in cranes {
    crane.chart.entries[2] = Entry { radius: 1_000, capacity: 8_000 }
  }

  job = Job { deck, areas, cranes, crane_index: 0, load: crate }
  [offer] = offers(job, points([(50, 700), (1_250, 700)])) else panic("no offer")
  expect x <= offer.spot.x < x + 5 and y <= offer.spot.y < y + 5
}

test "an area's middle is tried first, whatever its size" {
  for side in 54..=1_200 by 7 {
    rect = Rect { west: 1, south: 2, east: 1 + side, north: 2 + 55 }
    expect spots(rect, crate).first() == rect.middle()
  }
}
