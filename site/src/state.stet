// What the page knows, and what follows from it.
import json { Json }
import storage
import time { TimeOfDay }
import ./local_time { on_day_of, seconds_now }
import ./rules/pace { Pace }
import ./rules/plan { Plan }
import ./rules/sample
import ./rules/trail { Minutes }
import ./rules/trips { Situation }

data Outing { plan: Plan }
Outing is Json

live saved = storage.slot("turnaround", Outing { plan: sample.plan() }, area: :unsent)
var now = seconds_now()

pub live plan = @saved.value.plan

pub live situation: Situation? = if @plan.is_ready() {
  Situation {
    trail: @plan.trail,
    pace: Pace { members: @plan.members },
    now: on_day_of(@now, @plan.start),
    deadline: on_day_of(@now, @plan.deadline),
    margin: @plan.margin_minutes * 60,
  }
} else {
  none
}

pub fn set_start(start: TimeOfDay) { @saved.change(it => it.plan.start = start) }

pub fn set_deadline(deadline: TimeOfDay) { @saved.change(it => it.plan.deadline = deadline) }

pub fn set_margin(minutes: Minutes) { @saved.change(it => it.plan.margin_minutes = minutes) }
