// Telling the limits that the leader entered for someone from the guesses for their equipment.
import ./ground { Surface }
import ./group { Equipment, Limits, Member }

spec fn is_within(limits: Limits, bounds: Limits) -> Bool {
  limits.steepest <= bounds.steepest
    and limits.width >= bounds.width
    and (if limits.takes_steps { bounds.takes_steps })
    and every surface in limits.surfaces { bounds.surfaces.has(surface) }
}

// Returns the stricter of each pair of limits.
pub fn stricter(one: Limits, other: Limits) -> Limits {
  claim is_within(result, one) and is_within(result, other)

  Limits {
    surfaces: one.surfaces.filter(surface => other.surfaces.has(surface)),
    steepest: min(one.steepest, other.steepest),
    width: max(one.width, other.width),
    takes_steps: one.takes_steps and other.takes_steps,
  }
}

fn latest<T: Equal + Copy>(kept: T, before: T, after: T) -> T {
  if after == before { kept } else { after }
}

// Returns the limits that were `kept`, apart from each that changed between `before` and `after`.
pub fn with_changes(kept: Limits, before: Limits, after: Limits) -> Limits {
  claim result.width == if after.width == before.width { kept.width } else { after.width }
  claim result.steepest
    == if after.steepest == before.steepest { kept.steepest } else { after.steepest }
  claim result.takes_steps
    == if after.takes_steps == before.takes_steps { kept.takes_steps } else { after.takes_steps }
  claim every surface: Surface {
    is_changed = after.surfaces.has(surface) != before.surfaces.has(surface)
    result.surfaces.has(surface) == (if is_changed { after } else { kept }).surfaces.has(surface)
  }

  Limits {
    surfaces: Surface.all.filter(
      it => latest(kept.surfaces.has(it), before.surfaces.has(it), after.surfaces.has(it))
    ),
    steepest: latest(kept.steepest, before.steepest, after.steepest),
    width: latest(kept.width, before.width, after.width),
    takes_steps: latest(kept.takes_steps, before.takes_steps, after.takes_steps),
  }
}

// `limits` has each limit as the leader last entered it. Their last edit was for `equipment`, and
// left the form with `edited`, which may be looser than its guesses.
pub data Entered { limits: Limits, equipment: Equipment, edited: Limits }

// An older version kept no record, so whatever differs from the guess counts as entered too.
pub fn entered_for(member: Member) -> Entered {
  equipment = member.equipment
  var entered = Entered { limits: member.entered, equipment, edited: equipment.usual_limits() }
  entered.note(equipment, member.limits)
  entered
}

// Other equipment gets its own guesses, except where the leader put in something stricter.
pub fn Entered.limits_for(self, equipment: Equipment) -> Limits {
  claim is_within(result, @limits)
  claim if equipment != @equipment { is_within(result, equipment.usual_limits()) }

  stricter(if equipment == @equipment { @edited } else { equipment.usual_limits() }, @limits)
}

// Takes in what the form shows for this equipment. Arrow keys choose each option that they pass, so
// limits that were only suggested don't replace those that were entered.
pub fn Entered.note(edit self, equipment: Equipment, shown: Limits) {
  spec suggested = old @limits_for(equipment)
  claim @limits == with_changes(old @limits, suggested, shown)

  // Whatever is chosen next, each limit that has just been changed is at least as strict as that.
  claim every next: Equipment {
    limits = @limits_for(next)
    (shown.width == suggested.width or limits.width >= shown.width)
      and (shown.steepest == suggested.steepest or limits.steepest <= shown.steepest)
      and (if suggested.takes_steps and not shown.takes_steps { not limits.takes_steps })
      and every surface in suggested.surfaces {
        shown.surfaces.has(surface) or not limits.surfaces.has(surface)
      }
  }

  before = @limits_for(equipment)
  @limits = with_changes(@limits, before, shown)
  if shown != before { (@equipment, @edited) = (equipment, shown) }
}
