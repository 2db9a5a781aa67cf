import ./example

test "a load that can spin needs the circle that its corners sweep" {
  load = Load { ..example.pump, length: 40, width: 30, side_gap: 5 }
  expect load.outline() == Outline { radius: 30 }
}

test "a load that's held needs its own rectangle" {
  load = Load { ..example.pump, length: 61, width: 10, side_gap: 5, facing: :east_west }
  expect load.outline() == Outline { half_width: 31, half_depth: 5, radius: 5 }
  expect Load { ..load, facing: :north_south }.outline()
    == Outline { half_width: 5, half_depth: 31, radius: 5 }
}

test "every load has an outline" (load: Load) { expect load.outline().radius > 0 }
