// A plan as a file, to carry from a desk to a phone, or to keep for next year.
import json { Json }
import ./plan { Plan }
import ./trail { trailhead_id }

// Every part of a plan has a default, so without this wrapper any JSON would read as a blank plan.
data PlanFile { turnaround_plan: Plan }
PlanFile is Json { is_saved = true }

fn are_distinct(ids: [Int]) -> Bool { Set.of(ids).size == ids.size }

fn is_sound(plan: Plan) -> Bool {
  (legs, shortcuts) = (plan.trail.legs, plan.trail.shortcuts)
  for index in 0..shortcuts.size {
    if plan.trail.shortcut_home(index) is none { return false }
  }

  are_distinct(legs.map(leg => leg.id) + [trailhead_id])
    and are_distinct(shortcuts.map(shortcut => shortcut.id))
    and are_distinct(plan.members.map(member => member.id))
}

pub fn write_plan(plan: Plan) -> Text { json.encode(PlanFile { turnaround_plan: plan }) }

pub fn read_plan(text: Str) -> Plan? {
  plan = (try json.try_decode<PlanFile>(text)).turnaround_plan
  if is_sound(plan) { plan } else { none }
}
