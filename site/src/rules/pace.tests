import ./examples { person, stretch, trail_of }
import ./trail { HelperSpot }

test "the slowest person going up isn't the slowest coming down" {
  pace = Pace([person(:on_foot, 3), person(:handcycle, 4)])
  trail = trail_of([stretch(1, slope: 4)])

  // The handcycle's 900 seconds double on the climb, and the walker's 1,200 lose 4% on the descent.
  expect pace.slowest(trail.leg_out(0)).equipment == :handcycle
  expect pace.seconds(trail.leg_out(0)) == 1800
  expect pace.slowest(trail.leg_back(0)).equipment == :on_foot
  expect pace.seconds(trail.leg_back(0)) == 1152
}

test "a steep descent is slower than a gentle one" {
  pace = Pace([person(:trail_wheelchair, 3)])
  trail = trail_of([stretch(1, slope: -6), stretch(1, slope: -12)])
  expect pace.seconds(trail.leg_out(0)) == 984
  expect pace.seconds(trail.leg_out(1)) == 1416
}

test "helpers take time in both directions" {
  pace = Pace([person(:on_foot, 2), person(:handcycle, 4)])
  var trail = trail_of([Ground { ..stretch(1), has_steps: true }])
  trail.legs[0].helper_spot = HelperSpot { note: "Gate", minutes: 5 }
  expect pace.seconds(trail.leg_out(0)) == (30 + 5 + 3) * 60
  expect pace.seconds(trail.leg_back(0)) == (30 + 5 + 3) * 60
}

test "each person who needs help adds 3 minutes, whatever stops them" {
  pace = Pace([person(:on_foot, 2), person(:handcycle, 4), person(:trail_wheelchair, 4)])
  trail = trail_of([
    Ground { ..stretch(1), width: 32 },
    Ground { ..stretch(1), pitch: 16 },
    Ground { ..stretch(1), width: 17, has_steps: true },
  ])
  expect [0, 1, 2].map(leg => pace.seconds(trail.leg_out(leg))) == [33 * 60, 36 * 60, 39 * 60]
}

test "what's learned revises the legs that have that surface" {
  pace = Pace(
    [person(:on_foot, 2)],
    samples: [Sample { surface: :paved, planned: 600, actual: 480 }],
    timings: [Timing { passage: trail_of([stretch(0.33)]).leg_out(0), seconds: 480 }],
  )

  trail = trail_of([stretch(1), stretch(1, surface: :gravel)])
  expect pace.seconds(trail.leg_out(0)) == 1620
  expect pace.seconds(trail.leg_out(1)) == 1980
}
