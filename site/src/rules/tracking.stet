// Turns the plan and the hike so far into the situation that a forecast goes by.
import ./hike { Event, Progress, Ticked }
import ./learning { Sample }
import ./pace { Pace, Timing }
import ./plan { Plan }
import ./trail { Passage, Trail }
import ./trips { Situation, Underway }

fn sample_of(pace: Pace, passage: Passage, moved: Int) -> Sample {
  Sample { surface: passage.ground.surface, planned: pace.planned_seconds(passage), actual: moved }
}

pub fn arrival(pace: Pace, passage: Passage, progress: Progress) -> Event {
  // Nobody knows just how long a part of a leg is, so it says nothing about the pace.
  if progress.share is not none { return :arrive(passage.to, none) }
  :arrive(passage.to, sample_of(pace, passage, progress.moved))
}

// The passage is looked up afresh, since it may have been corrected after it was ticked off.
fn timing_of(trail: Trail, ticked: Ticked) -> Timing? {
  if not ticked.sample.is_believable() { return none }
  Timing { passage: try trail.passage(ticked.way), seconds: ticked.sample.actual }
}

fn pace_after(plan: Plan, ticked: [Ticked]) -> Pace {
  Pace(
    plan.members,
    samples: ticked.map(done => done.sample),
    timings: ticked.filter_map(done => timing_of(plan.trail, done)),
  )
}

// A leg that's overdue is already known to be slow, so the forecast doesn't wait for its tick.
// That goes by the group's pace, even where someone's share gives the leg longer.
fn revised_pace(pace: Pace, passage: Passage, moved: Int) -> Pace {
  if moved <= pace.group_seconds(passage) { return pace }
  pace.with_sample(sample_of(pace, passage, moved))
}

// A leg that's given up is never ticked off, but turning round doesn't make the group any quicker.
fn pace_so_far(plan: Plan, progress: Progress) -> Pace {
  pace = pace_after(plan, progress.ticked)
  given_up = progress.given_up else return pace
  passage = plan.trail.passage(given_up.way) else return pace
  revised_pace(pace, passage, given_up.moved)
}

// Once a passage is overdue, the later it is the more of it is taken to be left.
fn underway(pace: Pace, passage: Passage, progress: Progress) -> Underway {
  share = progress.share else 100
  expected = max((pace.seconds(passage) * share).ceil_div(100), 1)
  Underway {
    passage,
    seconds_left: min((expected - progress.moved).abs(), expected),
    percent_done: min(100 - share + (progress.moved * share).ceil_div(expected), 100),
  }
}

fn stop_left(trail: Trail, progress: Progress) -> Size {
  if progress.is_homeward or progress.landmark == 0 { return 0 }
  stayed = progress.steps.last()?.seconds else 0
  max(trail.legs[progress.landmark - 1].stop_minutes * 60 - stayed, 0)
}

// It's none if the plan has no people or no legs, or if the log is of some other trail.
pub fn situation(plan: Plan, progress: Progress, now: Int, deadline: Int) -> Situation? {
  claim if result is some(found) {
    found.trail == plan.trail
      and found.pace.members == plan.members
      and found.past == progress.steps
      and found.now == now
      and found.deadline == deadline
      and found.margin == plan.margin_minutes * 60
  }

  if not plan.is_ready() or progress.landmark > plan.trail.legs.size { return none }
  halted = Situation {
    trail: plan.trail,
    pace: pace_so_far(plan, progress),
    now,
    deadline,
    margin: plan.margin_minutes * 60,
    landmark: progress.landmark,
    is_homeward: progress.is_homeward,
    past: progress.steps,
  }

  way = progress.way else return Situation { ..halted, stop_left: stop_left(plan.trail, progress) }
  passage = try plan.trail.passage(way)
  is_whole = progress.share is none
  pace = if is_whole { revised_pace(halted.pace, passage, progress.moved) } else { halted.pace }
  Situation { ..halted, pace, underway: underway(pace, passage, progress) }
}
