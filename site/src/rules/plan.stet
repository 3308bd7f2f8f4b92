// All that the leader enters before the hike.
import json { Json }
import time { TimeOfDay }
import ./group { Member }
import ./trail { Landmark, Leg, Minutes, Shortcut, Trail }

pub data Plan {
  title: Text = "",
  trail: Trail = Trail {},
  members: List<Member> = [],
  start: TimeOfDay = TimeOfDay { hour: 7, minute: 30, second: 0, ms: 0 },
  deadline: TimeOfDay = TimeOfDay { hour: 12, minute: 0, second: 0, ms: 0 },
  margin_minutes: Minutes = 20,
}

pub Plan is Json

pub fn Plan.is_ready(self) -> Bool { not @members.is_empty() and not @trail.legs.is_empty() }

// Each of these replaces the entry that has the same id, or else adds one.
pub fn Plan.put_member(edit self, member: Member) {
  match @members.find_where(other => other.id == member.id) {
    some(index) => @members[index] = member
    none => @members.push(member)
  }
}

pub fn Plan.put_leg(edit self, leg: Leg) {
  match @trail.legs.find_where(other => other.id == leg.id) {
    some(index) => @trail.legs[index] = leg
    none => @trail.legs.push(leg)
  }
}

pub fn Plan.put_shortcut(edit self, shortcut: Shortcut) {
  match @trail.shortcuts.find_where(other => other.id == shortcut.id) {
    some(index) => @trail.shortcuts[index] = shortcut
    none => @trail.shortcuts.push(shortcut)
  }
}

// Another tab may have changed or moved the leg that was `seen`, and then it's left alone.
pub fn Plan.shorten_stop(edit self, at: Landmark, seen: Leg, minutes: Minutes) {
  claim self == Plan { ..old self, trail: Trail { ..old @trail, legs: @trail.legs } }
  claim @trail.legs.size == old @trail.legs.size and every i, leg in old @trail.legs {
    @trail.legs[i]
      == if i + 1 == at and leg == seen { Leg { ..leg, stop_minutes: minutes } } else { leg }
  }

  if @trail.legs.get(at - 1) == seen { @trail.legs[at - 1].stop_minutes = minutes }
}
