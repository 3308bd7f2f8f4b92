import ./examples { cutoff, stretch, trail_of }

test "a shortcut that was entered uphill is taken downhill" {
  trail = trail_of([stretch(1), stretch(1)], shortcuts: [cutoff(0, 2, stretch(0.5, slope: 7))])
  expect trail.shortcut_home(0)
    == Passage { way: :shortcut(0), from: 2, to: 0, ground: stretch(0.5, slope: -7) }
}

test "a shortcut follows its landmarks when the legs change places" {
  var trail = trail_of([stretch(1), stretch(1), stretch(1)], shortcuts: [cutoff(3, 0, stretch(1))])
  trail.legs.swap(1, 2)
  expect trail.shortcut_home(0)?.from == 2
}

test "a shortcut that leads nowhere is no passage" {
  trail = trail_of([stretch(1)], shortcuts: [cutoff(1, each(1, 9), stretch(1))])
  expect trail.shortcut_home(0) is none
}

test "removing a leg removes just the shortcuts that touch its landmark" {
  shortcuts: List<Shortcut> = [
    cutoff(2, 0, stretch(1)), cutoff(3, 2, stretch(1)), cutoff(3, 1, stretch(1)),
  ]
  var trail = trail_of([stretch(1), stretch(1), stretch(1)], shortcuts: shortcuts)
  trail.remove_leg(2)
  expect trail.legs.map(leg => leg.id) == [1, 3]
  expect trail.shortcuts == [shortcuts[2]]
}
