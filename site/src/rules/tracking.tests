import ./examples {
  climb, hike_of, hike_out, logged, person, situation_at, stretch, tick, trail_of,
}
import ./hike { Hike }
import ./learning { percent_on }
import ./trail { Minutes }

// Returns the situation at `now` on the example's climb, which has a stop of 15 minutes at L1.
fn after(events: [(Int, Event)], now: Int) -> Situation {
  var plan = Plan { trail: climb(0).trail, members: climb(0).readings.members }
  plan.trail.legs[0].stop_minutes = 15
  situation_at(plan, logged(events), now)
}

fn left_and_done(found: Situation) -> (Int, Int)? {
  current = try found.underway
  (current.seconds_left, current.percent_done)
}

const first_leg: (Int, Event) = (0, :set_off(:out(0)))

test "the group only gets farther while it's moving" {
  expect left_and_done(after([first_leg], 675)) == (2025, 25)
  expect left_and_done(after([first_leg, (675, :pause)], 5000)) == (2025, 25)
  expect left_and_done(after([first_leg, (675, :pause), (1000, :resume)], 1675)) == (1350, 50)
}

test "an overdue leg slows the forecast before it's ticked off" {
  found = after([first_leg], 4350)
  expect found.trip_to(2).stages.map(stage => stage.seconds) == [300, 4050, 2862, 2862]
}

test "a planned stop runs down while the group stays" {
  events: List<(Int, Event)> = [first_leg, (2700, :arrive(1, none))]
  expect after(events, 3000).stop_left == 600
  expect after(events, 4000).stop_left == 0
}

test "turning round halfway leaves half of the way down" {
  found = after([first_leg, (1350, :turn_round(50, false))], 1350)
  expect found.is_homeward and left_and_done(found) == (954, 50)
  expect found.trip_home().back_at == 1350 + 954
}

test "a clock that's set back loses none of the time on the move" {
  expect left_and_done(after([first_leg, (675, :pause), (100, :resume)], 200)) == (2025, 25)
}

test "there's no forecast for a group of nobody" {
  expect situation(Plan { trail: climb(0).trail }, Progress {}, 0, 20_000) is none
}

// Each mile takes the handcycle 40 minutes up and 16 down, and the walker 30 up and 24 down.
fn mixed_plan() -> Plan {
  Plan {
    trail: trail_of(List.filled(5, stretch(1, slope: 4))),
    members: [person(:handcycle, 3), person(:on_foot, 2.4)],
  }
}

fn last_leg_up_and_down(plan: Plan, hike: Hike, later: Int = 0) -> (Int, Int) {
  readings = situation_at(plan, hike, hike.last_tick() + later).readings
  (readings.seconds(plan.trail.leg_out(4)), readings.seconds(plan.trail.leg_back(4)))
}

fn seconds_after_climbs(minutes: [Int]) -> (Int, Int) {
  last_leg_up_and_down(mixed_plan(), hike_out(mixed_plan(), minutes))
}

test seconds_after_climbs {
  [30]             => (1920, 1440)
  [27, 27, 27, 27] => (1800, 1296)
  [50]             => (2880, 1728)
  [24, 36]         => (1872, 1440)
  [30, 5]          => (1920, 1440)
}

test "someone who's added midway has a share of the legs so far" {
  var plan = Plan { ..mixed_plan(), members: [person(:handcycle, 3)] }
  hike = hike_out(plan, [30])

  // Their own times are 36 minutes up and 28.8 down, of which they've shown five sixths.
  plan.put_member(person(:on_foot, 2))
  expect last_leg_up_and_down(plan, hike) == (1920, 1440)
}

test "a gain is no longer counted on pavement once its leg turns out to be gravel" {
  var plan = mixed_plan()
  hike = hike_out(plan, [27])
  plan.trail.legs[0].ground.surface = :gravel
  expect last_leg_up_and_down(plan, hike) == (2400, 1440)
}

test "a part of a descent is timed from the walker's 24 minutes" {
  var hike = hike_out(mixed_plan(), [30])
  hike.record(:set_off(:out(1)), 1800)
  halfway = 1800 + 16 * 60
  expect situation_at(mixed_plan(), hike, halfway).trip_home().moving_seconds() == 720 + 1440
  hike.record(:turn_round(50, false), halfway)
  expect left_and_done(situation_at(mixed_plan(), hike, halfway)) == (720, 50)
}

test "a leg that's overdue for the group teaches slowness, though the walker has time left" {
  var hike = hike_out(mixed_plan(), [30])
  hike.record(:set_off(:back(0)), 1800)

  // At the group's 80% the descent takes 19.2 minutes, and 23 bring that up to 86%.
  expect last_leg_up_and_down(mixed_plan(), hike, later: 23 * 60) == (2064, 1440)
}

test "an overdue leg still counts once the group has turned round on it" {
  plan = mixed_plan()
  var hike = hike_out(plan, [40, 40])
  hike.record(:set_off(:out(2)), 80 * 60)

  // After 100 minutes on that leg the group is at 147%, so a descent takes 2,117 seconds.
  expect situation_at(plan, hike, 180 * 60).trip_home().moving_seconds() == 3 * 2117
  hike.record(:turn_round(100, false), 180 * 60)
  expect situation_at(plan, hike, 180 * 60).trip_home().moving_seconds() == 3 * 2117
  hike.record(:arrive(2, none), 215 * 60)
  expect situation_at(plan, hike, 215 * 60).trip_home().moving_seconds() == 2 * 2117
}

test "no stop is planned on passing a landmark on the way home" {
  events: List<(Int, Event)> = [
    first_leg,
    (2700, :arrive(1, none)),
    (2700, :set_off(:out(1))),
    (2970, :turn_round(10, false)),
    (3160, :arrive(1, none)),
  ]
  expect after(events, 3160).stop_left == 0
}

test "the later an overdue part of a leg is, the more is left, up to all of it" {
  events: List<(Int, Event)> = [first_leg, (1350, :turn_round(50, false))]

  // After 5,000 seconds the group is at 224%, so that half of the leg takes 2,137.
  (moved, left) = each((954, 0), (1000, 46), (1908, 954), (5000, 2137))
  expect left_and_done(after(events, 1350 + moved)) == (left, 100)
}

test "going back over part of a leg shows at least the slowness that all of it would" (
  minutes_up: Minutes,
  minutes_down: Minutes,
  has_arrived: Bool,
) {
  (plan, up, down) = (mixed_plan(), minutes_up * 60, minutes_down * 60)
  var hike = hike_of(plan, [(0, :go_on), (up, :turn_round)], started: 0)
  if has_arrived { tick(edit hike, plan, :reach, up + down) }

  whole = Sample { surface: :paved, planned: 1440, actual: down }
  climb_so_far: List<Sample> = if up > 2400 {
    [Sample { surface: :paved, planned: 2400, actual: up }]
  } else {
    []
  }

  readings = situation_at(plan, hike, up + down).readings
  for pace in [readings.as_ticked, readings.afresh] {
    expect pace.percent(:paved) >= percent_on(climb_so_far + [whole], :paved)
  }
}
