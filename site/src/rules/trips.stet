// The rest of the day, from where the group is now to the trailhead, for each place to turn.
import ./readings { Readings }
import ./routes { is_barred, is_fit_way_back, leads, may_be_offered, way_home }
import ./schedule { Schedule, Step }
import ./trail { Landmark, Passage, Trail, retreat_from }

pub type Percent = Int where 0 <= it <= 100

// Nothing locates the group between landmarks, so these are judged by their time on the move.
pub data Underway { passage: Passage, seconds_left: Size, percent_done: Percent }

// All that a forecast goes by. Times are in seconds, and `landmark` is the last one reached.
pub data Situation {
  trail: Trail,
  readings: Readings,
  now: Int,
  deadline: Int,
  margin: Size,
  landmark: Landmark = 0,
  stop_left: Size = 0,
  underway: Underway? = none,
  is_homeward: Bool = false,
  past: List<Step> = [],
} where landmark <= trail.legs.size

// A passage with its time on the move, and the stop that follows it.
pub data Stage { passage: Passage, seconds: Size, stop: Size = 0 }

pub data Trip { stages: List<Stage>, schedule: Schedule, back_at: Int }

// A trip is timed from now, for the whole group, and as tired as they really are.
pub spec fn Situation.is_timed_fairly(self, trip: Trip) -> Bool {
  trip.back_at == @now + trip.schedule.ahead().sum(step => Int(step.seconds))
    and trip.schedule.members == @readings.members
    and trip.schedule.past() == @past
    and trip.schedule.moving_seconds() == trip.stages.sum(stage => Int(stage.seconds))
    and trip.schedule.stop_seconds() >= trip.stages.sum(stage => Int(stage.stop))
}

// Before anything else, the group stays this long where it is. Its only other stops are the
// stages'.
spec fn Situation.waits_first(self, trip: Trip, wait: Size) -> Bool {
  trip.schedule.stop_seconds() == wait + trip.stages.sum(stage => Int(stage.stop))
    and if wait > 0 {
      trip.schedule.ahead().first() == Step { activity: :stop(@landmark), seconds: wait }
    }
}

fn add_stage(edit schedule: Schedule, stage: Stage, later: Size) {
  claim schedule.members == old schedule.members and schedule.past() == old schedule.past()
  claim schedule.moving_seconds() == old schedule.moving_seconds() + stage.seconds
  claim schedule.stop_seconds() == old schedule.stop_seconds() + stage.stop
  claim (old schedule.ahead()).is_prefix_of(schedule.ahead())

  // On the way out the group may yet go farther, so its rests don't depend on where it turns.
  schedule.travel(stage.seconds, later: if stage.passage.way is :out(_) { none } else { later })
  schedule.note(Step { activity: :arrive(stage.passage.to) })
  schedule.note(Step { activity: :stop(stage.passage.to), seconds: stage.stop })
}

fn Situation.timed(self, wait: Size, stages: List<Stage>, rest: Step? = none) -> Trip {
  proved require if rest is some(step) { step.activity is :rest(_) }
  claim result.stages == stages and @is_timed_fairly(result)
  claim @waits_first(result, wait)

  var schedule = Schedule.after(@readings.members, @past)
  if wait > 0 {
    schedule.note(Step { activity: :stop(@landmark), seconds: wait })
  }

  if rest is some(step) { schedule.note(step) }
  var to_go = stages.sum(stage => Int(stage.seconds))
  for i, stage in stages {
    invariant schedule.moving_seconds() == stages[..i].sum(done => Int(done.seconds))
    invariant schedule.stop_seconds() == wait + stages[..i].sum(done => Int(done.stop))

    to_go -= stage.seconds
    add_stage(edit schedule, stage, to_go)
  }

  Trip { stages, back_at: @now + schedule.seconds(), schedule }
}

// A passage that's under way only takes the time that's left of it.
fn Situation.seconds_over(self, passage: Passage) -> Size {
  if @underway is some(current) and current.passage.way == passage.way {
    current.seconds_left
  } else {
    @readings.seconds(passage)
  }
}

fn Situation.stage_out(self, leg: Size) -> Stage {
  claim result.passage == @trail.leg_out(leg)
  claim result.passage.ground == @trail.legs[leg].ground
  claim result.stop == @trail.legs[leg].stop_minutes * 60
  claim if @underway is some(current) and current.passage.way == :out(leg) {
    result.seconds == current.seconds_left
  } else {
    result.seconds == @readings.seconds(result.passage)
  }

  passage = @trail.leg_out(leg)
  Stage { passage, seconds: @seconds_over(passage), stop: @trail.legs[leg].stop_minutes * 60 }
}

// The stages lead to the trailhead, by ways that the group can use. Each has its full time, and no
// planned stop.
spec fn Situation.is_whole_way_home(self, stages: [Stage], from: Int) -> Bool {
  leads(stages.map(stage => stage.passage), from, 0) and every stage in stages {
    is_fit_way_back(@trail, @readings.members, stage.passage)
      and stage.seconds == @readings.seconds(stage.passage)
      and stage.stop == 0
  }
}

fn Situation.stages_home(self, from: Landmark) -> List<Stage> {
  claim @is_whole_way_home(result, from)

  way_home(@trail, @readings, from)
    .map(passage => Stage { passage, seconds: @readings.seconds(passage) })
}

pub spec fn Situation.may_offer(self, stages: [Stage]) -> Bool {
  every stage in stages { may_be_offered(@trail, @readings.members, stage.passage.way) }
}

// Returns the trip that goes on as far as `turn`, and then home.
pub fn Situation.trip_to(self, turn: Landmark) -> Trip {
  require @landmark < turn <= @trail.legs.size
  claim @is_timed_fairly(result) and result.stages.size > turn - @landmark
  claim every leg in @landmark..turn { result.stages[leg - @landmark] == @stage_out(leg) }
  claim @is_whole_way_home(result.stages[turn - @landmark..], turn)
  claim @may_offer(result.stages)

  // It begins with what's left of the stop here, on top of the stops ahead.
  claim @waits_first(result, @stop_left)
  claim @has_planned_stops(result, turn)

  outward = List.filled_by(turn - @landmark, i => @stage_out(@landmark + i))
  @timed(@stop_left, outward + @stages_home(turn))
}

// Returns how much of the stop at a landmark is still to come, on a trip that goes at least that
// far.
pub fn Situation.stop_to_come(self, at: Landmark) -> Size {
  claim if at == @landmark { result == @stop_left }
  claim every leg in @landmark..@trail.legs.size {
    if at == leg + 1 { result == @trail.legs[leg].stop_minutes * 60 }
  }

  if at == @landmark { @stop_left } else { @trail.stop_at(at) * 60 }
}

// The trip has all that's to come of the stops, from here as far as `turn`.
pub spec fn Situation.has_planned_stops(self, trip: Trip, turn: Int) -> Bool {
  @is_timed_fairly(trip)
    and @waits_first(trip, @stop_left)
    and turn <= min(@trail.legs.size, @landmark + trip.stages.size)
    and every leg in @landmark..turn {
      trip.stages[leg - @landmark].stop == @trail.legs[leg].stop_minutes * 60
    }
}

// Returns a trip that goes on, with these seconds taken off what's to come of one of its stops. Its
// rests are planned afresh, since the shorter stop may no longer count as one.
pub fn Situation.with_shorter_stop(self, trip: Trip, at: Landmark, off: Size) -> Trip {
  require @landmark <= at <= @landmark + trip.stages.size
  spec shorter = max(@stop_to_come(at) - off, 0)
  claim @is_timed_fairly(result) and result.stages.size == trip.stages.size
  claim @waits_first(result, if at == @landmark { shorter } else { @stop_left })
  claim every i, stage in trip.stages {
    result.stages[i]
      == if @landmark + i + 1 == at { Stage { ..stage, stop: shorter } } else { stage }
  }

  claim if @may_offer(trip.stages) { @may_offer(result.stages) }

  // It wins no more than what's taken off, and the trip's rests.
  claim if @has_planned_stops(trip, at) {
    trip.back_at - result.back_at <= off + trip.rest_seconds()
  }

  left = max(@stop_to_come(at) - off, 0)
  if at == @landmark { return @timed(left, trip.stages) }
  var stages = trip.stages
  stages[at - @landmark - 1].stop = left
  @timed(@stop_left, stages)
}

// Returns the same trip with no planned stop, here or farther on. Its rests are planned afresh.
pub fn Situation.without_stops(self, trip: Trip) -> Trip {
  claim @is_timed_fairly(result) and result.schedule.stop_seconds() == 0
  claim result.stages == trip.stages.map(stage => Stage { ..stage, stop: 0 })
  claim result.back_at >= @now + trip.moving_seconds()
  claim if @may_offer(trip.stages) { @may_offer(result.stages) }

  @timed(0, trip.stages.map(stage => Stage { ..stage, stop: 0 }))
}

pub fn Situation.is_on_barred_shortcut(self) -> Bool {
  @underway is some(current) and is_barred(@trail, @readings.members, current.passage.way)
}

// The group has turned for home, and can carry on by the way that it took.
pub fn Situation.is_heading_home(self) -> Bool { @is_homeward and not @is_on_barred_shortcut() }

// Partway out along a leg, or along a shortcut that it can't use, the group goes back over the part
// that's done, with its slope reversed. That takes the same part of the whole time back, rounded
// up. On any other way, it carries on.
spec fn Situation.is_first_stage_home(self, stage: Stage, current: Underway) -> Bool {
  (way, back) = (current.passage.way, stage.passage)
  is_reversed = match way {
    :out(leg) => back.way == :back(leg) and is_fit_way_back(@trail, @readings.members, back)
    :shortcut(index) if not may_be_offered(@trail, @readings.members, way) => back.way
        == :retreat(index)
      and back.to == current.passage.from
      and back.ground == current.passage.ground.reversed()
    else => return stage == Stage { passage: current.passage, seconds: current.seconds_left }
  }

  hundredths = @readings.seconds(back) * current.percent_done
  is_reversed and hundredths <= stage.seconds * 100 < hundredths + 100 and stage.stop == 0
}

fn Situation.first_stage_home(self, current: Underway) -> Stage {
  claim @is_first_stage_home(result, current)

  way = current.passage.way
  passage = match way {
    :out(leg) => @trail.leg_back(leg)
    :shortcut(index) if is_barred(@trail, @readings.members, way) =>
      retreat_from(current.passage, index)
    else => return Stage { passage: current.passage, seconds: current.seconds_left }
  }

  Stage { passage, seconds: (@readings.seconds(passage) * current.percent_done).ceil_div(100) }
}

// Returns the trip that waits, and then goes straight home.
pub fn Situation.trip_home(self, wait: Size = 0) -> Trip {
  claim @is_timed_fairly(result)
  claim @waits_first(result, wait)
  claim @may_offer(result.stages)
  claim if @underway is some(current) { @is_first_stage_home(result.stages[0], current) }
  claim if @underway is none {
    @is_whole_way_home(result.stages, @landmark)
  } else {
    result.stages.size > 0 and @is_whole_way_home(result.stages[1..], result.stages[0].passage.to)
  }

  current = @underway else return @timed(wait, @stages_home(@landmark))
  first = @first_stage_home(current)
  @timed(wait, [first] + @stages_home(first.passage.to))
}

// Only a whole rest counts, so a group that has halted may get home sooner by finishing one first.
pub fn Situation.soonest_trip_home(self) -> Trip {
  claim @is_timed_fairly(result) and @waits_first(result, 0)
  claim result.stages == @trip_home().stages and result.back_at <= @trip_home().back_at

  var soonest = @trip_home()
  for rest in Schedule.after(@readings.members, @past).unfinished_rests() {
    rested = @timed(0, soonest.stages, rest: rest)
    if rested.back_at < soonest.back_at { soonest = rested }
  }

  soonest
}

// Returns how long it is until the trip first reaches a landmark.
pub fn Trip.seconds_to(self, landmark: Landmark) -> Int {
  steps = @schedule.ahead()
  arrival =
    steps.find_where(step => step.activity == :arrive(landmark)) else panic("it's not on this trip")
  steps[..arrival].sum(step => Int(step.seconds))
}

pub fn Trip.moving_seconds(self) -> Int { @stages.sum(stage => Int(stage.seconds)) }

pub fn Trip.stop_seconds(self) -> Int { @schedule.ahead().sum(step => step.stop_seconds()) }

pub fn Trip.rest_seconds(self) -> Int { @schedule.seconds() - @moving_seconds() - @stop_seconds() }

pub fn Situation.shortcuts_on(self, trip: Trip) -> List<Text> {
  trip.stages.filter_map(stage => @trail.shortcut_name(stage.passage.way))
}
