// What the page knows, and what follows from it.
import json { Json }
import storage
import time { TimeOfDay }
import extra/sortable { Move }
import ./double_taps
import ./local_time { on_day_of, seconds_now }
import ./rules/choices { Choice, event_for }
import ./rules/fixes { Fix, Outcome, Span, Timeline, minute_of }
import ./rules/forecast { advise }
import ./rules/group { Member }
import ./rules/hike { Entry, Hike, Progress }
import ./rules/plan { Plan }
import ./rules/sample
import ./rules/tracking
import ./rules/trail { Landmark, Leg, Minutes, Shortcut }

// A rehearsal is a hike that has a clock of its own, which only moves when it's told to.
data Outing { plan: Plan, hike: Hike? = none, rehearsal_clock: Int? = none }
Outing is Json

// This area survives a phone that kills the browser halfway up the trail.
live saved = storage.slot("turnaround", Outing { plan: sample.plan() }, area: :unsent)
var clock = seconds_now()

pub live is_unreadable = @saved.is_unreadable
pub live plan = @saved.value.plan
pub live hike = @saved.value.hike
pub live is_rehearsal = @saved.value.rehearsal_clock is not none

// Until a hike begins, the guide looks ahead from today's planned start.
live started = @hike?.started else on_day_of(@clock, @plan.start)

pub live now = if @hike is some(hike) {
  max(@saved.value.rehearsal_clock else @clock, hike.last_tick())
} else {
  @started
}

pub live progress = @hike?.progress(@now) else Progress {}
pub live situation = tracking.situation(@plan, @progress, @now, on_day_of(@started, @plan.deadline))
pub live forecast = @situation.map(found => advise(found))

fn read_clock() { @clock = seconds_now() }

task keep_time {
  loop {
    await sleep(10s)
    read_clock()
  }
}

// A phone stops timers while it's in a pocket, and mustn't wake showing old advice.
task catch_up {
  loop {
    await Window.wait_for(["visibilitychange", "focus"])
    read_clock()
  }
}

pub fn start_hike() {
  double_taps.guard(() => {
    read_clock()
    fresh = Hike { started: @clock }
    @saved.change(it => if it.hike is none { it.hike = fresh })
  })
}

pub fn start_rehearsal() {
  double_taps.guard(() => {
    read_clock()
    start = @started
    @saved.change(it => if it.hike is none {
      (it.hike, it.rehearsal_clock) = (Hike { started: start }, start)
    })
  })
}

pub fn skip_ahead(seconds: Size) {
  @saved.change(it => if edit it.rehearsal_clock is some(time) { time += seconds })
}

// `is_rest_due` is what the page was saying, though the rest may have ended since that was drawn.
pub fn choose(choice: Choice, is_rest_due: Bool) {
  double_taps.guard(() => {
    read_clock()
    happened = event_for(choice, @situation else return, @progress, is_rest_due) else return
    (seen, at) = (@hike, @now)

    // Another tab may have ticked something that this one hasn't heard of yet.
    @saved.change(it => if it.hike == seen and edit it.hike is some(log) {
      log.record(happened, at)
    })
  })
}

// Returns false if the ticks are no longer those that were `seen`.
pub fn undo_tick(seen: [Entry]) -> Bool {
  read_clock()
  @saved.change(it => if edit it.hike is some(log) { log.undo(seen) } else { false })
}

// A time that's entered for a tick is on the day that the hike started.
pub fn minute_at(of_day: TimeOfDay) -> Int { minute_of(on_day_of(@started, of_day)) }

pub fn timeline(entries: [Entry]) -> Timeline {
  day = Span {
    first: minute_at(TimeOfDay { hour: 0, minute: 0, second: 0, ms: 0 }),
    last: minute_at(TimeOfDay { hour: 23, minute: 59, second: 0, ms: 0 }),
  }

  Timeline { entries, day, now: @now }
}

pub fn fix_ticks(fix: Fix, seen: [Entry]) -> Outcome {
  read_clock()
  known = timeline(seen)
  @saved.change(it => {
    if edit it.hike is some(log) { fixes.apply(edit log, fix, known, it.plan) } else { :outdated }
  })
}

pub fn end_hike() { @saved.change(it => it = Outing { plan: it.plan }) }

pub fn set_start(start: TimeOfDay) { @saved.change(it => it.plan.start = start) }

pub fn set_deadline(deadline: TimeOfDay) { @saved.change(it => it.plan.deadline = deadline) }

pub fn set_margin(minutes: Minutes) { @saved.change(it => it.plan.margin_minutes = minutes) }

pub fn new_id() -> Int { 1 + Random.below(1 << 50) }

pub fn save_member(member: Member) { @saved.change(it => it.plan.put_member(member)) }

pub fn remove_member(id: Int) {
  @saved.change(it => {
    index = it.plan.members.find_where(other => other.id == id) else return
    member = it.plan.members.remove(index)
    if edit it.hike is some(log) { log.record_departure(member) }
  })
}

pub fn set_title(title: Str) { @saved.change(it => it.plan.title = title) }

pub fn save_leg(leg: Leg) { @saved.change(it => it.plan.put_leg(leg)) }

pub fn shorten_stop(at: Landmark, seen: Leg, minutes: Minutes) {
  double_taps.guard(() => {
    read_clock()
    @saved.change(it => it.plan.shorten_stop(at, seen, minutes))
  })
}

// A hike's log names legs and shortcuts by position, so none can go or move until it has ended.
pub fn remove_leg(id: Int) {
  @saved.change(it => if it.hike is none { it.plan.trail.remove_leg(id) })
}

pub fn move_leg(move: Move<Int>) {
  @saved.change(it => if it.hike is none { move.apply(edit it.plan.trail.legs, leg => leg.id) })
}

pub fn save_shortcut(shortcut: Shortcut) { @saved.change(it => it.plan.put_shortcut(shortcut)) }

pub fn remove_shortcut(id: Int) {
  @saved.change(it => if it.hike is none {
    it.plan.trail.shortcuts.retain(other => other.id != id)
  })
}

// Returns false during a hike, whose log would make no sense on another trail.
pub fn replace_plan(other: Plan) -> Bool {
  @saved.change(it => {
    if it.hike is none { it.plan = other }
    it.hike is none
  })
}
