import random
import ./drawn { Mix, People, Terrain, any_plan }
import ./examples { climb, hike_out, situation_at }
import ./forecast { turning_back }

// Takes the seconds until the return by turning back, and by each landmark ahead.
fn sooner_landmark(back_at: Int, going_on: [Int]) -> Landmark? {
  sooner_way(climb(999), turning_back(back_at, going_on))?.turn
}

test sooner_landmark {
  600, []              => none
  600, [541, 600, 700] => none
  601, [600]           => 1
  600, [700, 540, 480] => 3
  600, [700, 480, 421] => 2
}

test "a group that can still go on isn't told of a sooner way" {
  expect sooner_way(climb(261), advise(climb(261))) is none
}

// Each landmark ahead has a short way down, which a stop may hide.
const stops_and_shortcuts = Mix {
  terrain: Terrain { length: (20, 20), slope: (0, 8) },
  stop_minutes: [(0, 0), (1, 1), (0, 11), (45, 45)],
  shortcut_ends: [((2, 2), (0, 1)), ((3, 3), (0, 1)), ((4, 4), (0, 1))],
  shortcut_terrain: Terrain { length: (1, 40) },
  people: People { rest_minutes: (1, 12), rest_every: (10, 39) },
}

// The model takes the stops out of the plan, as the leader could under "Trail", and reads the
// table.
test "a late group is told of the soonest way down, whatever stops were planned" (seed: u32) {
  var rng = random.new(seed)
  plan = any_plan(edit rng, stops_and_shortcuts)
  var stopless = copy plan, hike = hike_out(plan, List.filled(1 + rng.below(3), 7))
  for edit leg in stopless.trail.legs { leg.stop_minutes = 0 }
  if rng.below(2) == 0 {
    hike.record(:set_off(:out(hike.progress(0).landmark)), hike.last_tick())
  }

  now = hike.last_tick() + rng.below(400)
  situation = situation_at(plan, hike, now, deadline: now + rng.below(3000))
  forecast = advise(situation)
  var ways = copy forecast.options
  if forecast.trip.back_at + situation.margin > situation.deadline {
    ways += advise(situation_at(stopless, hike, now)).options
  }

  sooner = ways
    .map(way => (way.trip.back_at.ceil_div(60), way.turn))
    .filter(way => forecast.advice is :turn_back and way.0 < forecast.trip.back_at.ceil_div(60))
  told = sooner_way(situation, forecast)
  expect told.map(way => (way.trip.back_at.ceil_div(60), way.turn)) == sooner.min()
  if told is some(way) {
    in_table = forecast.options[way.turn - situation.landmark - 1].trip.back_at
    expect way.skips_stops == (way.trip.back_at.ceil_div(60) < in_table.ceil_div(60))
  }
}
