import random { Rng }
import ./choices { possible }
import ./drawn { Mix, People, Terrain, any_plan, one_of }
import ./examples { as_planned, climb, person, situation_at, stretch, tick, trail_of }
import ./forecast { advise }
import ./hike { Hike }
import ./plan { Plan }

// The landmark, the stop, its new minutes and the return.
type Terms = (Int, Int, Int, Int)

fn terms(situation: Situation) -> Terms? {
  found = try offer(situation, advise(situation))
  (Int(found.turn), Int(found.stop_at), Int(found.minutes), found.trip.back_at)
}

// The walker takes 45 minutes up to L1 and 31.8 down, and needs 10 in every hour.
fn with_stop_at_l1(minutes: Minutes, deadline_minutes: Int) -> Situation {
  var situation = climb(deadline_minutes)
  situation.trail.legs[0].stop_minutes = minutes
  situation
}

test "a stop that's cut too short to be a rest wins nothing" {
  expect terms(with_stop_at_l1(12, 87)) == (1, 1, 10, 5208)
  expect terms(with_stop_at_l1(12, 86)) is none
}

// There are 118 minutes on the move. With the stop as one walker's rest, the others come after 57,
// 89 and 117, and take 25 minutes. Without it, they come after 32, 59 and 91, and take 20.
test "a cut can win more than its own minutes, by moving the rests" {
  var situation = climb(142)
  situation.trail = trail_of([stretch(1), stretch(1.36)])
  situation.trail.legs[0].stop_minutes = 5
  situation.readings = as_planned([
    person(:on_foot, 2.4, rest_minutes: 10, rest_every: 60),
    person(:on_foot, 2.4, rest_minutes: 5, rest_every: 32),
  ])
  expect situation.trip_to(2).back_at == 148 * 60
  expect terms(situation) == (2, 1, 4, 142 * 60)
}

test "what's been spent at a stop can't be won back, and a part of a minute that's left can" {
  here = Situation { ..with_stop_at_l1(20, 0), landmark: 1, stop_left: 90 }
  leaving_now = Situation { ..here, stop_left: 0 }.trip_to(2).back_at
  expect terms(Situation { ..here, deadline: leaving_now + 30 }) == (2, 1, 19, leaving_now + 30)
  expect terms(Situation { ..here, deadline: leaving_now }) == (2, 1, 18, leaving_now)
  expect terms(Situation { ..here, deadline: leaving_now - 1 }) is none
}

// Rests are frequent, and about as long as the stops, so that a cut often moves them.
const close_rests = Mix {
  terrain: Terrain { length: (5, 34), slope: (0, 8) },
  stop_minutes: [(0, 0), (5, 5), (10, 10), (0, 24)],
  shortcut_ends: [((2, 4), (0, 1))],
  shortcut_terrain: Terrain { length: (10, 10) },
  group_sizes: [1, 2, 3, 4],
  people: People { rest_minutes: (1, 14), rest_every: (8, 32) },
  margin_minutes: (0, 0),
}

// Returns a hike that may have got anywhere, but has seldom turned for home, and the time.
fn any_hike(edit rng: Rng, plan: Plan) -> (Hike, Int) {
  var hike = Hike { started: 0 }, now = 0
  for _ in 0..rng.below(8) {
    choices = possible(situation_at(plan, hike, now), hike.progress(now).is_moving)
    onward = choices.filter(choice => choice is not :go_home(_) | :turn_round or rng.below(9) == 0)
    if onward.is_empty() { break }
    tick(edit hike, plan, one_of(edit rng, onward), now)

    // Often it's just as a leg is due, with none of it left.
    due = situation_at(plan, hike, now).underway?.seconds_left
    now += if due is some(seconds) and rng.below(2) == 0 { seconds } else { rng.below(500) }
  }

  (hike, now)
}

// A plain model of README.md's rule. It makes each edit that there is to the plan, and reads the
// table again. Returns each row that it finds, with the one that would be preferred first.
fn every_edit(plan: Plan, hike: Hike, now: Int) -> List<Terms> {
  var rows = List<Terms>()
  for index, leg in plan.trail.legs {
    for minutes in max(leg.stop_minutes - 15, 0)..leg.stop_minutes {
      var edited = plan
      edited.trail.legs[index].stop_minutes = minutes
      for option in advise(situation_at(edited, hike, now)).options {
        rows.push((option.turn, index + 1, minutes, option.trip.back_at))
      }
    }
  }

  rows.sorted_by(((turn, at, minutes, _)) => {
    (turn, -plan.trail.legs[at - 1].stop_minutes, -at, -minutes)
  })
}

test "the offer is the best that editing any one stop would give" (seed: u32) {
  set_time_limit(120s)
  var rng = random.new(seed)
  plan = any_plan(edit rng, close_rests)
  (hike, now) = any_hike(edit rng, plan)
  rows = every_edit(plan, hike, now)

  // It tries each deadline that some edit just meets, or just misses.
  for deadline in Set.of(rows.flat_map(row => [row.3, row.3 - 1]) + [now + 3600]) {
    situation = situation_at(plan, hike, now, deadline: deadline)
    advised = if advise(situation).advice is :go_on(turn) { turn } else { 0 }
    expect terms(situation)
      == rows.first_where(((turn, _, _, back)) => turn > advised and back <= deadline)
  }
}

test "a minute off a stop that can't move the rests wins that minute at most" (seed: u32) {
  set_time_limit(120s)
  var rng = random.new(seed)
  plan = any_plan(edit rng, close_rests)
  (hike, now) = any_hike(edit rng, plan)
  situation = situation_at(plan, hike, now)
  for option in advise(situation).options {
    for at in max(situation.landmark, 1)..=option.turn {
      var back = option.trip.back_at
      for off in 1..=15 {
        sooner = situation.with_shorter_stop(option.trip, at, off * 60).back_at
        expect may_move_rests(situation, option.trip, at, off) or back - sooner <= 60
        back = sooner
      }
    }
  }
}
