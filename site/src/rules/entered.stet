// Telling the limits that the leader entered for someone from the guesses for their equipment.
//
// A person's `limits` mix the two, and can't show an entry that this equipment's guess covers. So
// their `entered_limits` keep each entry, for when other equipment is chosen, and are `no_limits`
// wherever nothing was entered.
import ./ground { Surface }
import ./group { Equipment, Limits, Member, no_limits }

spec fn is_within(limits: Limits, bounds: Limits) -> Bool {
  limits.steepest <= bounds.steepest
    and limits.width >= bounds.width
    and (if limits.takes_steps { bounds.takes_steps })
    and every surface in limits.surfaces { bounds.surfaces.has(surface) }
}

// Returns the stricter of each pair of limits.
fn stricter(one: Limits, other: Limits) -> Limits {
  claim is_within(result, one) and is_within(result, other)

  Limits {
    surfaces: one.surfaces.filter(surface => other.surfaces.has(surface)),
    steepest: min(one.steepest, other.steepest),
    width: max(one.width, other.width),
    takes_steps: one.takes_steps and other.takes_steps,
  }
}

fn latest<T: Equal + Copy>(kept: T, before: T, after: T) -> T {
  if after == before { kept } else { after }
}

// Returns the limits that were `kept`, apart from each that changed between `before` and `after`.
fn with_changes(kept: Limits, before: Limits, after: Limits) -> Limits {
  claim result.width == if after.width == before.width { kept.width } else { after.width }
  claim result.steepest
    == if after.steepest == before.steepest { kept.steepest } else { after.steepest }
  claim result.takes_steps
    == if after.takes_steps == before.takes_steps { kept.takes_steps } else { after.takes_steps }
  claim every surface: Surface {
    is_changed = after.surfaces.has(surface) != before.surfaces.has(surface)
    result.surfaces.has(surface) == (if is_changed { after } else { kept }).surfaces.has(surface)
  }

  Limits {
    surfaces: Surface.all.filter(
      it => latest(kept.surfaces.has(it), before.surfaces.has(it), after.surfaces.has(it))
    ),
    steepest: latest(kept.steepest, before.steepest, after.steepest),
    width: latest(kept.width, before.width, after.width),
    takes_steps: latest(kept.takes_steps, before.takes_steps, after.takes_steps),
  }
}

// What the form showed after the leader's last change to a limit, and for which equipment. It may
// be looser than that equipment's guesses.
data LastEdit { equipment: Equipment, shown: Limits }

// What a person's form has to remember about their limits, from when it's opened until it's saved.
pub type LimitsEditor { entered_on_opening: Limits, entered_limits: Limits, last_edit: LastEdit }

fn unedited(entered_limits: Limits, equipment: Equipment) -> LimitsEditor {
  last_edit = LastEdit { equipment, shown: equipment.usual_limits() }
  LimitsEditor { entered_on_opening: entered_limits, entered_limits, last_edit }
}

pub const first_equipment = Equipment.trail_wheelchair

// Opens on a saved person, or on a new one. An older version kept no entered limits, so whatever
// differs from the guess counts as entered too.
pub fn LimitsEditor.new(saved: Member?) -> LimitsEditor {
  member = saved else return unedited(no_limits, first_equipment)
  var editor = unedited(member.entered_limits, member.equipment)
  editor.note(member.equipment, member.limits)
  LimitsEditor { ..editor, entered_on_opening: editor.entered_limits }
}

// Other equipment gets its own guesses, except where the leader put in something stricter.
pub fn LimitsEditor.suggested_for(self, equipment: Equipment) -> Limits {
  claim is_within(result, @entered_limits)
  claim if equipment != @last_edit.equipment { is_within(result, equipment.usual_limits()) }

  guesses = if equipment == @last_edit.equipment {
    @last_edit.shown
  } else {
    equipment.usual_limits()
  }

  stricter(guesses, @entered_limits)
}

// Takes in what the form shows for this equipment. Arrow keys choose each option that they pass, so
// limits that were only suggested don't replace those that were entered.
pub fn LimitsEditor.note(edit self, equipment: Equipment, shown: Limits) {
  spec suggested = old @suggested_for(equipment)
  claim @entered_limits == with_changes(old @entered_limits, suggested, shown)

  // Whatever is chosen next, each limit that has just been changed is at least as strict as that.
  claim every next: Equipment {
    limits = @suggested_for(next)
    (shown.width == suggested.width or limits.width >= shown.width)
      and (shown.steepest == suggested.steepest or limits.steepest <= shown.steepest)
      and (if suggested.takes_steps and not shown.takes_steps { not limits.takes_steps })
      and every surface in suggested.surfaces {
        shown.surfaces.has(surface) or not limits.surfaces.has(surface)
      }
  }

  before = @suggested_for(equipment)
  @entered_limits = with_changes(@entered_limits, before, shown)
  if shown != before { @last_edit = LastEdit { equipment, shown } }
}

// Returns the person to save, from the form as it was `submitted`. Another tab may have entered a
// limit since it was opened, so this form's entries are laid over those that are `saved` now.
pub fn LimitsEditor.to_save(self, submitted: Member, saved: Member?) -> Member {
  claim is_within(result.limits, submitted.limits)
    and is_within(result.limits, result.entered_limits)
  claim result
    == Member { ..submitted, limits: result.limits, entered_limits: result.entered_limits }

  entered_limits =
    with_changes(LimitsEditor(saved).entered_limits, @entered_on_opening, @entered_limits)
  Member { ..submitted, limits: stricter(submitted.limits, entered_limits), entered_limits }
}
