import ./examples { climb }
import ./hike { Hike }

// Returns the situation at `now` on the example's climb, which has a stop of 15 minutes at L1.
fn after(events: [(Int, Event)], now: Int) -> Situation {
  var plan = Plan { trail: climb(0).trail, members: climb(0).pace.members }
  plan.trail.legs[0].stop_minutes = 15
  var hike = Hike { started: 0 }
  for (time, event) in events { hike.record(event, time) }
  situation(plan, hike.progress(now), now, 20_000) else panic("the hike fits the plan")
}

fn left_and_done(found: Situation) -> (Int, Int)? {
  current = try found.underway
  (current.seconds_left, current.percent_done)
}

const first_leg: (Int, Event) = (0, :set_off(:out(0)))

test "the group only gets farther while it's moving" {
  expect left_and_done(after([first_leg], 675)) == (2025, 25)
  expect left_and_done(after([first_leg, (675, :pause)], 5000)) == (2025, 25)
  expect left_and_done(after([first_leg, (675, :pause), (1000, :resume)], 1675)) == (1350, 50)
}

test "an overdue leg slows the forecast before it's ticked off" {
  found = after([first_leg], 4350)
  expect found.trip_to(2).stages.map(stage => stage.seconds) == [300, 4050, 2862, 2862]
}

test "a planned stop runs down while the group stays" {
  events: List<(Int, Event)> = [first_leg, (2700, :arrive(1, none))]
  expect after(events, 3000).stop_left == 600
  expect after(events, 4000).stop_left == 0
}

test "turning round halfway leaves half of the way down" {
  found = after([first_leg, (1350, :turn_round(50))], 1350)
  expect found.is_homeward and left_and_done(found) == (954, 50)
  expect found.trip_home().back_at == 1350 + 954
}

test "a clock that's set back loses none of the time on the move" {
  expect left_and_done(after([first_leg, (675, :pause), (100, :resume)], 200)) == (2025, 25)
}

test "there's no forecast for a group of nobody" {
  expect situation(Plan { trail: climb(0).trail }, Progress {}, 0, 20_000) is none
}
