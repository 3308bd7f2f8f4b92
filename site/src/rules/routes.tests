import ./examples { as_planned, cutoff, person, stretch, trail_of }
import ./ground { Ground, Length }
import ./trail { Shortcut, Way }

fn ways_from_the_top(shortcuts: List<Shortcut>) -> List<Way> {
  readings = as_planned([person(:on_foot, 2), person(:handcycle, 4)])
  trail = trail_of([stretch(1), stretch(1), stretch(1)], shortcuts: shortcuts)
  way_home(trail, readings, 3).map(passage => passage.way)
}

const retraced: List<Way> = [:back(2), :back(1), :back(0)]

test "the way home has each leg's slope reversed" {
  trail = trail_of([stretch(1, slope: 8), stretch(1, slope: -3)])
  route = way_home(trail, as_planned([person(:on_foot, 2)]), 2)
  expect route.map(passage => passage.ground.slope) == [3, -8]
}

test "a shortcut is taken only if it's quicker" {
  expect ways_from_the_top([cutoff(3, 1, stretch(1.99))]) == [:shortcut(0), :back(0)]
  expect ways_from_the_top([cutoff(3, 1, stretch(2))]) == retraced
}

test "a shortcut that's closed, or that one person can't use, is passed over" {
  expect ways_from_the_top([cutoff(3, 0, Ground { ..stretch(0.1), width: 30 })]) == retraced
  expect ways_from_the_top([Shortcut { ..cutoff(3, 0, stretch(0.1)), is_closed: true }]) == retraced
}

test "a shortcut is passed over if it would skip a better one" {
  shortcuts: List<Shortcut> = [cutoff(3, 1, stretch(1.5)), cutoff(2, 0, stretch(0.5))]
  expect ways_from_the_top(shortcuts) == [:back(2), :shortcut(1)]
}

// Tries every route, however slowly.
fn least_seconds(trail: Trail, readings: Readings, from: Landmark) -> Int {
  if from == 0 { return 0 }
  var least = readings.seconds(trail.leg_back(from - 1)) + least_seconds(trail, readings, from - 1)
  for index in 0..trail.shortcuts.size {
    exit = trail.shortcut_home(index) else continue
    if exit.from == from {
      least = min(least, readings.seconds(exit) + least_seconds(trail, readings, exit.to))
    }
  }

  least
}

type End = Int where 0 <= it <= 4

test "no route home is quicker than the one that's found" (cuts: List<(End, End, Length)>) {
  readings = as_planned([person(:on_foot, 2), person(:handcycle, 4)])
  grounds = [stretch(5, slope: 9), stretch(8, slope: -4), stretch(3), stretch(9, slope: 2)]
  trail = trail_of(
    grounds,
    shortcuts: cuts.map(((from, to, length)) => cutoff(from, to, stretch(length))),
  )
  expect way_home(trail, readings, 4).sum(passage => readings.seconds(passage))
    == least_seconds(trail, readings, 4)
}
