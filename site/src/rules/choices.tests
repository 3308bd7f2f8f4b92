import random
import ./agenda { agenda, has_rest_due }
import ./drawn { Mix, People, Terrain, any_ground, any_plan, one_of }
import ./examples { hike_of, hike_out, person, situation_at, stretch, tick, trail_of }
import ./forecast { advise, last_start_home, spare }
import ./ground { Surface }
import ./group { Equipment }
import ./hike { Hike }
import ./plan { Plan }
import ./sample

// Hikes at just the planned pace, and does what the guide says, asking it afresh after every step.
// Returns each return time that it gave, and then the time when the group got back.
fn estimates_on_the_way(plan: Plan, deadline: Int) -> List<Int> {
  var hike = Hike { started: 0 }, now = 0, estimates = List<Int>()
  loop {
    expect now <= deadline
    (progress, situation) = (hike.progress(now), situation_at(plan, hike, now, deadline: deadline))
    forecast = advise(situation)
    estimates.push(forecast.trip.back_at)
    lead = suggested(situation, forecast, progress.is_moving) else return estimates + [now]
    step = forecast.trip.schedule.ahead()[0]
    choice: Choice? = match step.activity {
      :arrive(_) => lead
      :move => if progress.is_moving { none } else { lead }
      else => if progress.is_moving { :pause } else { none }
    }

    if choice is some(chosen) { tick(edit hike, plan, chosen, now) } else { now += step.seconds }
  }
}

test "a group that keeps to its plan gets back just when it was first told" {
  set_time_limit(120s)
  deadline = 60 * each(50, 90, 150, 200, 230, 270, 400)
  estimates = estimates_on_the_way(sample.plan(), deadline)
  expect estimates.min() == estimates.max()
  expect estimates[0] + 20 * 60 <= deadline
}

test "a choice whose moment has passed isn't logged" {
  plan = Plan { trail: trail_of([stretch(1)]), members: [person(:on_foot, 2)] }
  situation = situation_at(plan, Hike { started: 0 }, 0)
  expect event_for(
    each(Choice.reach, :pause, :turn_round, :go_home(:back(0))),
    situation,
    Progress {},
    each(false, true),
  ) is none
}

// The walker needs a rest after 31 minutes, so it's nearly due on reaching L1 after 30.
fn lead_and_rest(seconds_moved: Int) -> (Choice?, Bool) {
  plan = Plan {
    trail: trail_of([stretch(1), stretch(1)]),
    members: [person(:on_foot, 2, rest_minutes: 5, rest_every: 31)],
  }

  situation = situation_at(plan, hike_of(plan, [(0, :go_on)], started: 0), seconds_moved)
  forecast = advise(situation)
  (suggested(situation, forecast, true), has_rest_due(forecast.trip, seconds_moved))
}

test lead_and_rest {
  1799 => (:reach, false)
  1800 => (:reach, true)
  1860 => (:pause, true)
}

const rough = Terrain { length: (1, 40), slope: (-12, 12), surfaces: Surface.all, width: (30, 59) }

const anything = Mix {
  terrain: rough,
  stop_minutes: [(0, 0), (0, 14)],
  has_gate: [true, false, false, false],
  shortcut_ends: [((2, 2), (0, 1)), ((3, 3), (0, 2)), ((4, 4), (0, 3))],
  shortcut_terrain: rough,
  group_sizes: [1, 2, 2, 2, 3, 3],
  people: People {
    equipment: Equipment.all,
    speed: (20, 39),
    rest_minutes: (1, 12),
    rest_every: (5, 54),
  },
  margin_minutes: (0, 29),
}

test "on any plan, a group that does as it's told gets back when it was first told" (seed: u32) {
  set_time_limit(120s)
  var rng = random.new(seed)
  plan = any_plan(edit rng, anything)
  deadline = 60 * (30 + rng.below(240))
  estimates = estimates_on_the_way(plan, deadline)
  expect estimates.min() == estimates.max()
  expect estimates[0] + plan.margin_minutes * 60 <= deadline
}

// The proofs say nothing of a forecast that panics, or of how two forecasts in a row compare.
test "a leader who ticks anything, at any time, is always shown a way home" (seed: u32) {
  set_time_limit(120s)
  var rng = random.new(seed)
  var plan = any_plan(edit rng, anything), hike = Hike { started: 0 }, now = 0
  for _ in 0..30 {
    now += [0, 1, rng.below(600), rng.below(3000)][rng.below(4)]
    match rng.below(12) {
      0 => _ = hike.undo(copy hike.entries)
      1 => plan.trail.legs[rng.below(4)].ground = any_ground(edit rng, rough)
      2 => plan.trail.shortcuts[rng.below(3)].is_closed = true
      else => {}
    }

    (progress, situation) = (hike.progress(now), situation_at(plan, hike, now, deadline: 9000))
    if progress.is_finished() { break }
    forecast = advise(situation)
    route = forecast.trip.stages.map(stage => stage.passage)
    expect (route.last()?.to else situation.landmark) == 0
    listed = agenda(forecast.trip, now).filter_map(item => {
      if item.happening is :travel(passage) { some(passage) } else { none }
    })

    expect listed
      == forecast.trip.stages.filter(stage => stage.seconds > 0).map(stage => stage.passage)

    choices = possible(situation, progress.is_moving)
    lead = suggested(situation, forecast, progress.is_moving) else choices[0]
    choice = if rng.below(2) == 0 { lead } else { one_of(edit rng, choices) }
    tick(edit hike, plan, choice, now, is_rest_due: has_rest_due(forecast.trip, now))

    // Only an arrival tells the guide anything about how far there is to go.
    if choice is :pause | :resume | :go_on | :turn_round {
      before = situation.trip_home().moving_seconds()
      after = situation_at(plan, hike, now).trip_home().moving_seconds()

      // Going back over none of a leg is given one second.
      is_false_start = choice is :turn_round and progress.moved == 0
      expect after == before + if is_false_start { 1 } else { 0 }
    }
  }
}

// Waiting is resting, but only a whole rest counts, so a later start can get home sooner.
test "until its time to start home, a group that does as it's told is on time" (seed: u32) {
  set_time_limit(120s)
  var rng = random.new(seed)
  plan = any_plan(edit rng, anything)
  hike = hike_out(plan, List.filled_by(1 + rng.below(4), _ => 1 + rng.below(20)))
  arrived = hike.last_tick()
  deadline = situation_at(plan, hike, arrived).trip_home().back_at
    + plan.margin_minutes * 60
    + rng.below(600)
    - 200
  start = last_start_home(situation_at(plan, hike, arrived, deadline: deadline)) else return
  for now in arrived..start + 1 by 47 {
    situation = situation_at(plan, hike, now, deadline: deadline)
    expect spare(situation, advise(situation).trip) >= 0
    expect last_start_home(situation) == start
  }
}

test "a correction after turning round leaves no less of a way home than one before" (seed: u32) {
  var rng = random.new(seed)
  (mistaken, corrected) = (any_plan(edit rng, anything), any_plan(edit rng, anything))
  var outward = hike_out(mistaken, List.filled_by(rng.below(4), _ => 1 + rng.below(20)))
  outward.record(:set_off(:out(outward.progress(0).landmark)), outward.last_tick())
  now = outward.last_tick() + rng.below(1500)
  [late, early] = [mistaken, corrected].map(plan => {
    var hike = copy outward
    tick(edit hike, plan, :turn_round, now)
    situation_at(corrected, hike, now).trip_home().moving_seconds()
  }) else panic("there are two plans")

  expect late >= early
}
