import ./examples { person, stretch }

test "equipment gets through right up to its limits, and no further" {
  rider = person(:handcycle, 5)
  expect rider.barrier(Ground { ..stretch(1, slope: 15), width: 36 }) is none
  expect rider.barrier(Ground { ..stretch(1), width: 35 }) == :too_narrow
  expect rider.barrier(stretch(1, slope: 16)) == :too_steep
  expect rider.barrier(stretch(1, slope: -16)) == :too_steep
  expect rider.barrier(stretch(1, surface: :sand)) == :surface
  expect rider.barrier(Ground { ..stretch(1), has_steps: true }) == :steps
}

test "one steep pitch bars a path that is gentle on average" {
  ground = Ground { ..stretch(1, slope: 2), pitch: 20 }
  expect all_can_use([person(:on_foot, 3)], ground)
  expect not all_can_use([person(:on_foot, 3), person(:trail_wheelchair, 3)], ground)
}
