// Turns the plan and the hike so far into the situation that a forecast goes by.
import ./group { Member }
import ./hike { Departure, Event, Part, Progress, Ticked }
import ./learning { Sample }
import ./pace { Pace, Timing }
import ./plan { Plan }
import ./readings { Readings }
import ./trail { Passage, Trail }
import ./trips { Percent, Situation, Underway }

// A sample sets the time on the move beside the plan's time, and not beside what's been learned.
pub spec fn is_sample_of(sample: Sample, pace: Pace, passage: Passage, moved: Size) -> Bool {
  sample.surface == passage.ground.surface
    and sample.planned == pace.planned_seconds(passage)
    and sample.actual == moved
}

fn sample_of(pace: Pace, passage: Passage, moved: Size) -> Sample {
  claim is_sample_of(result, pace, passage, moved)

  Sample { surface: passage.ground.surface, planned: pace.planned_seconds(passage), actual: moved }
}

pub fn arrival(pace: Pace, passage: Passage, progress: Progress) -> Event {
  // Nobody knows just how long a part of a leg is, so it can't show a gain.
  if progress.percent_done_at_turn is not none { return :arrive(passage.to, none) }
  :arrive(passage.to, sample_of(pace, passage, progress.moved))
}

// The passage is looked up afresh, since it may have been corrected after it was ticked off.
fn timing_of(trail: Trail, ticked: Ticked) -> Timing? {
  if not ticked.sample.is_believable() { return none }
  Timing { passage: try trail.passage(ticked.way), seconds: ticked.sample.actual }
}

spec fn counted_timing(trail: Trail, ticked: Ticked) -> Timing? {
  if trail.passage(ticked.way) is some(passage)
      and 3 * ticked.sample.actual >= ticked.sample.planned {
    Timing { passage, seconds: ticked.sample.actual }
  } else {
    none
  }
}

fn pace_after(plan: Plan, ticked: [Ticked]) -> Pace {
  claim result.members == plan.members and result.samples == ticked.map(done => done.sample)

  // A share goes by each ticked way that took at least a third of its plan, and by nothing else.
  claim result.timings == ticked.filter_map(done => counted_timing(plan.trail, done))

  Pace(
    plan.members,
    samples: ticked.map(done => done.sample),
    timings: ticked.filter_map(done => timing_of(plan.trail, done)),
  )
}

// The pace gains a sample of this passage just if it's overdue, and is otherwise as it was.
spec fn counts_if_overdue(before: Pace, after: Pace, passage: Passage, moved: Size) -> Bool {
  if moved <= before.group_seconds(passage) { return after == before }
  after.members == before.members
    and after.timings == before.timings
    and after.samples.last() is some(added)
    and after.samples == before.samples + [added]
    and is_sample_of(added, before, passage, moved)
}

// A leg that's overdue is already known to be slow, so the forecast doesn't wait for its tick.
// That goes by the group's pace, even where someone's share gives the leg longer.
fn revised_pace(pace: Pace, passage: Passage, moved: Size) -> Pace {
  claim counts_if_overdue(pace, result, passage, moved)
  claim result.is_no_quicker_than(pace)

  if moved <= pace.group_seconds(passage) { return pace }
  pace.with_unfinished(sample_of(pace, passage, moved))
}

// Each part in turn counts if it's overdue.
spec fn counts_parts(first: Pace, after: Pace, trail: Trail, parts: [Part]) -> Bool {
  part = parts.last() else return after == first
  earlier = parts[..parts.size - 1]
  passage = trail.passage(part.way) else return counts_parts(first, after, trail, earlier)
  any before: Pace {
    counts_parts(first, before, trail, earlier)
      and counts_if_overdue(before, after, passage, part.moved)
  }
}

// A part of a leg is never ticked off, but it's overdue once the whole leg would be.
fn pace_so_far(plan: Plan, ticked: [Ticked], parts: [Part]) -> Pace {
  claim counts_parts(pace_after(plan, ticked), result, plan.trail, parts)
  claim result.is_no_quicker_than(pace_after(plan, ticked))

  var pace = pace_after(plan, ticked)
  spec first = pace
  for done, part in parts {
    invariant counts_parts(first, pace, plan.trail, parts[..done])
    invariant pace.is_no_quicker_than(first)

    pace = revised_pace(pace, plan.trail.passage(part.way) else continue, part.moved)
  }

  pace
}

// Returns today's group, and anyone who left it after the ticked leg that has this index.
fn group_on(index: Size, members: [Member], departures: [Departure]) -> List<Member> {
  claim members.is_prefix_of(result)
  claim if departures.is_empty() { result == members }
  claim every gone in departures {
    if index < gone.legs {
      any member in result { member.id == gone.member.id }
    }
  }

  claim every member in result[members.size..] {
    any gone in departures { index < gone.legs and gone.member == member }
  }

  left_since = departures.filter(
    gone => index < gone.legs and not members.any(member => member.id == gone.member.id)
  )
  members + left_since.map(gone => gone.member)
}

// Returns the ticked legs, each with the sample that the plan as it now stands would have given it.
fn ticked_afresh(plan: Plan, progress: Progress) -> List<Ticked> {
  claim result.size == progress.ticked.size
  claim every i, done in progress.ticked {
    result[i].way == done.way
      and if plan.trail.passage(done.way) is some(passage) {
        group = Pace(group_on(i, plan.members, progress.departures))
        is_sample_of(result[i].sample, group, passage, done.sample.actual)
      }
  }

  List.filled_by(progress.ticked.size, i => {
    done = progress.ticked[i]
    passage = plan.trail.passage(done.way) else return done
    group = Pace(group_on(i, plan.members, progress.departures))
    Ticked { ..done, sample: sample_of(group, passage, done.sample.actual) }
  })
}

fn readings_so_far(plan: Plan, progress: Progress) -> Readings {
  claim result.members == plan.members
  claim result.as_ticked == pace_so_far(plan, progress.ticked, progress.parts)
  claim result.afresh == pace_so_far(plan, ticked_afresh(plan, progress), progress.parts)

  Readings(
    pace_so_far(plan, progress.ticked, progress.parts),
    pace_so_far(plan, ticked_afresh(plan, progress), progress.parts),
  )
}

// Returns how much of its way the group has to cover. After turning round, that's the part that was
// ticked, or the part that its time comes to if a correction has since made that more.
fn percent_to_cover(trail: Trail, readings: Readings, progress: Progress) -> Percent {
  claim result >= (progress.percent_done_at_turn else 100)
  claim if progress.percent_done_at_turn is some(ticked)
      and progress.parts.last() is some(done)
      and trail.passage(done.way) is some(passage) {
    whole = readings.seconds(passage)
    (result == 100 or result * whole >= done.moved * 100)
      and (result == ticked or (result - 1) * whole < done.moved * 100)
  }

  ticked = progress.percent_done_at_turn else return 100
  done = progress.parts.last() else return ticked
  passage = trail.passage(done.way) else return ticked
  (done.moved * 100).ceil_div(readings.seconds(passage)).clamp(ticked, 100)
}

// A passage is due after its whole time, or after the part of that which there was to go back over.
// Once it's overdue, the later it is the more of it is taken to be left.
spec fn is_judged_by_time(
  current: Underway,
  readings: Readings,
  to_cover: Percent,
  moved: Size,
) -> Bool {
  due = if to_cover == 0 { 1 } else { (readings.seconds(current.passage) * to_cover).ceil_div(100) }
  if moved <= due {
    moved + current.seconds_left == due
      and current.percent_done == 100 - to_cover + (moved * to_cover).ceil_div(due)
  } else {
    current.seconds_left == min(moved - due, due) and current.percent_done == 100
  }
}

fn underway(readings: Readings, passage: Passage, to_cover: Percent, moved: Size) -> Underway {
  claim result.passage == passage and is_judged_by_time(result, readings, to_cover, moved)

  expected = max((readings.seconds(passage) * to_cover).ceil_div(100), 1)
  prove if moved <= expected { moved * to_cover <= expected * to_cover }
  prove if moved <= expected { (moved * to_cover).ceil_div(expected) <= to_cover }
  Underway {
    passage,
    seconds_left: min((expected - moved).abs(), expected),
    percent_done: min(100 - to_cover + (moved * to_cover).ceil_div(expected), 100),
  }
}

fn stop_left(trail: Trail, progress: Progress) -> Size {
  if progress.is_homeward or progress.landmark == 0 { return 0 }
  stayed = progress.steps.last()?.seconds else 0
  max(trail.legs[progress.landmark - 1].stop_minutes * 60 - stayed, 0)
}

pub spec fn fits(plan: Plan, progress: Progress) -> Bool {
  plan.members.size > 0
    and plan.trail.legs.size > 0
    and progress.landmark <= plan.trail.legs.size
    and if progress.way is some(way) { plan.trail.passage(way) is not none }
}

// It's none if the plan has no people or no legs, or if the log is of some other trail.
pub fn situation(plan: Plan, progress: Progress, now: Int, deadline: Int) -> Situation? {
  claim if result is some(found) {
    found.trail == plan.trail
      and found.readings.members == plan.members
      and found.past == progress.steps
      and found.now == now
      and found.deadline == deadline
      and found.margin == plan.margin_minutes * 60
      and found.landmark == progress.landmark
      and found.is_homeward == progress.is_homeward
  }

  claim (result is not none) == fits(plan, progress)

  // At a landmark on the way out, its planned stop runs down from the latest tick.
  claim if result is some(found) and progress.way is none {
    has_stop = progress.landmark > 0 and not progress.is_homeward
    planned = if has_stop { plan.trail.legs[progress.landmark - 1].stop_minutes * 60 } else { 0 }
    found.underway is none
      and found.stop_left == max(planned - (progress.steps.last()?.seconds else 0), 0)
      and found.readings == readings_so_far(plan, progress)
  }

  // Between landmarks, the group is on the way that it took, as the plan now has it.
  claim if result is some(found) and progress.way is some(way) {
    before = readings_so_far(plan, progress)
    to_cover = percent_to_cover(plan.trail, before, progress)
    found.underway is some(current)
      and plan.trail.passage(way) == current.passage
      and is_judged_by_time(current, found.readings, to_cover, progress.moved)
      and found.stop_left == 0
      and counts_if_overdue(
        before.as_ticked, found.readings.as_ticked, current.passage, progress.moved,
      )
      and counts_if_overdue(before.afresh, found.readings.afresh, current.passage, progress.moved)
  }

  // A leg that isn't ticked off may yet take any time, so it never makes another look quicker.
  claim if result is some(found) {
    found.readings.as_ticked.is_no_quicker_than(pace_after(plan, progress.ticked))
      and found.readings.afresh.is_no_quicker_than(pace_after(plan, ticked_afresh(plan, progress)))
  }

  // No part of a whole leg goes missing between what's done and what's left.
  claim if result is some(found)
      and found.underway is some(current)
      and progress.percent_done_at_turn is none {
    whole = found.readings.seconds(current.passage)
    whole * current.percent_done + 100 * current.seconds_left >= 100 * whole
  }

  if not plan.is_ready() or progress.landmark > plan.trail.legs.size { return none }
  halted = Situation {
    trail: plan.trail,
    readings: readings_so_far(plan, progress),
    now,
    deadline,
    margin: plan.margin_minutes * 60,
    landmark: progress.landmark,
    is_homeward: progress.is_homeward,
    past: progress.steps,
  }

  way = progress.way else return Situation { ..halted, stop_left: stop_left(plan.trail, progress) }
  passage = try plan.trail.passage(way)
  readings = Readings(
    revised_pace(halted.readings.as_ticked, passage, progress.moved),
    revised_pace(halted.readings.afresh, passage, progress.moved),
  )
  to_cover = percent_to_cover(plan.trail, halted.readings, progress)
  Situation { ..halted, readings, underway: underway(readings, passage, to_cover, progress.moved) }
}
