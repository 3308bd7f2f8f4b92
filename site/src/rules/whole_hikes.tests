// Plays drawn hikes, with corrections along the way, and compares the time that each leg is then
// given with a plain model of README.md's rule. The model keeps its own record of the ticks.
import random { Rng }
import ./drawn { People, Terrain, any_ground, anyone }
import ./effort { seconds_for }
import ./examples { cutoff, person, situation_at, tick, trail_of }
import ./ground { Length, Surface }
import ./group { Equipment, Member }
import ./hike { Hike }
import ./learning { Sample, percent_on }
import ./plan { Plan }
import ./trail { HelperSpot, Passage, Way }

// `removed` has each person who has left, with the legs that were ticked off by then.
data Model {
  plan: Plan,
  ticked: List<(Way, Sample)> = [],
  parts: List<(Way, Int)> = [],
  current: (Way, Int)? = none,
  removed: Map<Int, (Member, List<Way>)> = Map(),
}

fn Model.passage(self, way: Way) -> Passage { @plan.trail.passage(way) else panic("no such way") }

fn Model.with_helpers(self, member: Member, way: Way) -> Int {
  passage = @passage(way)
  helped = @plan.members.count(other => other.barrier(passage.ground) is not none)
  seconds_for(member, passage.ground) + 60 * (passage.helper_spot?.minutes else 0) + 180 * helped
}

fn Model.sample(self, way: Way, actual: Size) -> Sample {
  planned =
    @plan.members.map(member => @with_helpers(member, way)).max() else panic("nobody is hiking")
  Sample { surface: @passage(way).ground.surface, planned, actual }
}

// The samples after the ticked ones count only where they make for a longer time.
fn Model.by_samples(self, samples: [Sample], way: Way) -> Int {
  leg = @sample(way, 0)
  var percent = 0
  for count in @ticked.size..=samples.size {
    percent = max(percent, percent_on(samples[..count], leg.surface))
  }

  (leg.planned * percent).ceil_div(100)
}

fn Model.group_estimate(self, way: Way) -> Int {
  var samples = @ticked.map(((_, sample)) => sample)
  var unticked = copy @parts
  if @current is some(under_way) { unticked.push(under_way) }
  for (leg, moved) in unticked {
    if moved > @by_samples(samples, leg) { samples.push(@sample(leg, moved)) }
  }

  @by_samples(samples, way)
}

fn Model.shown_seconds(self, member: Member, way: Way) -> Int {
  var taken = 0, without_helpers = 0
  for (done, sample) in @ticked {
    if sample.actual * 3 < sample.planned { continue }
    if @passage(done).ground.surface != @passage(way).ground.surface { continue }
    taken += sample.actual
    without_helpers += seconds_for(member, @passage(done).ground)
  }

  if taken < without_helpers {
    (@with_helpers(member, way) * taken).ceil_div(without_helpers)
  } else {
    @with_helpers(member, way)
  }
}

fn Model.seconds(self, way: Way) -> Int {
  shown = @plan.members.map(member => @shown_seconds(member, way))
  (shown + [@group_estimate(way)]).max() else panic("nobody is hiking")
}

fn Model.is_set_by(self, member: Member, way: Way) -> Bool {
  if @seconds(way) == @group_estimate(way) {
    return @with_helpers(member, way) == @sample(way, 0).planned
  }

  @shown_seconds(member, way) == @seconds(way)
}

fn Model.second_reading(self) -> Model {
  ticked = @ticked.map(((way, sample)) => {
    var then = Model { plan: @plan }
    for id, (member, legs) in @removed {
      is_back = @plan.members.any(other => other.id == id)
      if legs.has(way) and not is_back { then.plan.members.push(member) }
    }

    (way, then.sample(way, sample.actual))
  })

  Model { ..self, ticked }
}

const ways: List<Way> = [:out(0), :out(1), :out(2), :back(2), :back(1), :back(0), :shortcut(0)]

fn compare(model: Model, hike: Hike, now: Int) {
  readings = situation_at(model.plan, hike, now).readings
  models = [model, model.second_reading()]
  for way in ways {
    seconds = readings.seconds(model.passage(way))
    expect seconds == models.map(reading => reading.seconds(way)).max()

    named = readings.slowest(model.passage(way))
    expect models.any(reading => reading.seconds(way) == seconds and reading.is_set_by(named, way))
  }

  // A surface's figure covers the time of each of its legs, and is no more than one of them needs.
  for surface in [Surface.paved, :gravel] {
    passages = ways.map(way => model.passage(way)).filter(it => it.ground.surface == surface)
    shown = readings.slower_over(passages)
    figure = passages.map(passage => shown.percent_of_plan(passage)).max() else continue
    legs =
      passages.map(passage => (model.sample(passage.way, 0).planned, readings.seconds(passage)))
    expect legs.all(((planned, seconds)) => (planned * figure).ceil_div(100) >= seconds)
    expect legs.any(((planned, seconds)) => planned * (figure - 1) < seconds * 100)
  }
}

// With only two surfaces, and paces that are close, a leg often bears on several people and legs.
const terrain = Terrain {
  length: (50, 50),
  slope: (-8, 8),
  surfaces: [:paved, :paved, :gravel],
  has_steps: [true, false, false, false, false],
}

const people = People { equipment: Equipment.all, speed: (20, 39) }

fn correct(edit model: Model, edit hike: Hike, edit rng: Rng) {
  edit plan = model.plan
  match rng.below(9) {
    0 | 1 => plan.put_member(anyone(edit rng, people))
    2 if plan.members.size > 1 => {
      member = plan.members.remove(0)
      hike.record_departure(member)
      model.removed[member.id] = (member, model.ticked.map(((way, _)) => way))
    }
    3 => plan.trail.legs[rng.below(3)].ground = any_ground(edit rng, terrain)
    4 => plan.trail.legs[rng.below(3)].helper_spot = HelperSpot { note: "Gate", minutes: 5 }
    5 => plan.trail.legs[rng.below(3)].ground.length = Length.units(10 + rng.below(150))
    6 => plan.trail.shortcuts[0].ground = any_ground(edit rng, terrain)
    else => {}
  }
}

fn play(edit rng: Rng, check: fn(Model, Hike, Int)) {
  grounds = List.filled_by(3, _ => any_ground(edit rng, terrain))
  trail = trail_of(grounds, shortcuts: [cutoff(2, 0, any_ground(edit rng, terrain))])
  var model = Model { plan: Plan { trail } }, hike = Hike { started: 0 }, now = 0
  for _ in 0..3 { model.plan.put_member(anyone(edit rng, people)) }

  route = if rng.below(2) == 0 { ways[..6].list() } else { ways[..4] + [Way.shortcut(0)] }
  turns_midway = rng.below(3) == 0
  for way in route {
    is_part = turns_midway and way == :back(2)
    moved = model.sample(way, 0).planned * (20 + rng.below(110)) / 100
    hike.record(if is_part { :turn_round(50, false) } else { :set_off(way) }, now)
    hike.record(:pause, now + moved / 2)
    hike.record(:resume, now + moved / 2 + 300)
    now += moved + 300
    model.current = (way, moved)
    check(model, hike, now)
    is_given_up = turns_midway and way == :out(2)
    if is_given_up or is_part { model.parts.push((way, moved)) }
    if is_given_up { continue }

    tick(edit hike, model.plan, :reach, now)
    model.current = none
    if not is_part { model.ticked.push((way, model.sample(way, moved))) }
    correct(edit model, edit hike, edit rng)
    check(model, hike, now)
  }
}

test "each leg takes the longest of the group's estimate and what each person has shown" (
  seed: u32,
) {
  set_time_limit(120s)
  var rng = random.new(seed)
  play(edit rng, compare)
}

// Returns the log that the same presses, at the same times, would have made on this plan.
fn replayed(hike: Hike, plan: Plan) -> Hike {
  var again = Hike { started: hike.started }
  for entry in hike.entries {
    if entry.event is :arrive(_, _) {
      tick(edit again, plan, :reach, entry.at)
    } else {
      again.record(entry.event, entry.at)
    }
  }

  again
}

test "a corrected plan gives no leg less time than if it had been right from the start" (
  seed: u32,
) {
  set_time_limit(120s)
  var rng = random.new(seed)
  play(edit rng, (model, hike, now) => {
    if not model.removed.is_empty() { return }
    corrected = situation_at(model.plan, hike, now).readings
    from_start = situation_at(model.plan, replayed(hike, model.plan), now).readings
    for way in ways {
      expect corrected.seconds(model.passage(way)) >= from_start.seconds(model.passage(way))
    }
  })
}
