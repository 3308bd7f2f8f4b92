import ./examples { stretch, trail_of }

test "a stop that another tab has changed, moved or removed isn't shortened" {
  var plan = Plan { trail: trail_of([stretch(1), stretch(1)]) }
  for edit leg in plan.trail.legs { leg.stop_minutes = 20 }
  seen = copy plan.trail.legs[1]
  match each("changed", "moved", "removed") {
    "changed" => plan.trail.legs[1].stop_minutes = 10
    "moved" => plan.trail.legs.reverse()
    else => plan.trail.remove_leg(seen.id)
  }

  before = copy plan
  plan.shorten_stop(2, seen, 14)
  expect plan == before
}
