import editing { Draft }
import widgets/dialog
import ../rules/entered { Entered, entered_for, stricter, with_changes }
import ../rules/ground { Surface }
import ../rules/group { Equipment, Limits, Member, no_limits }
import ../state
import ./field { Field }

const blank = Entered {
  limits: no_limits,
  equipment: :trail_wheelchair,
  edited: Equipment.trail_wheelchair.usual_limits(),
}

fn start_blank(edit draft: Draft<Member?>, id: Int) {
  draft.id.set(id)
  draft.equipment.set(blank.equipment)
  draft.limits.set(blank.edited)
}

// Edits the person who has this id, or adds one if nobody has.
pub view PersonForm(id: Int, on.close) {
  live saved: Member? = state.plan.members.first_where(member => member.id == id)

  // allow(unchecked-edit): Only another tab can change it, and the draft takes that in at once.
  var draft = Draft.of(@saved).preset((edit new) => if @saved is none { start_blank(edit new, id) })
  live on_record = @saved.map(entered_for) else blank
  var on_opening = @on_record.limits
  var own = @on_record
  live chosen = @draft.equipment.value() else panic("some equipment is always chosen")

  // A field that's empty, or makes no sense, leaves its limit as it was.
  fn note_edits() {
    before = @own.limits_for(@chosen)
    @own.note(@chosen, Limits {
      surfaces: @draft.limits.surfaces.value() else before.surfaces,
      steepest: @draft.limits.steepest.value() else before.steepest,
      width: @draft.limits.width.value() else before.width,
      takes_steps: @draft.limits.takes_steps.value() else before.takes_steps,
    })
  }

  fn choose(equipment: Equipment) {
    note_edits()
    @draft.equipment.set(equipment)
    @draft.limits.set(@own.limits_for(equipment))
  }

  // A limit that another tab has entered meanwhile is kept too.
  fn save(member: Member) {
    note_edits()
    both = with_changes(@on_record.limits, @on_opening, @own.limits)
    state.save_member(Member { ..member, limits: stricter(member.limits, both), entered: both })
    on.close()
  }

  <dialog.AlertDialog class="editor" aria-label="Person" on.close={on.close()}>
    <form edits={edit @draft} key={id} on.change={note_edits()} on.submit={save(form)}>
      <h2>
        if @saved is none { "A new person" } else { "Edit this person" }
      </h2>
      <div class="fields">
        <Field label="Name"><input autofocus value={edit @draft.name}/></Field>
        <Field label="Equipment">
          <select value={@chosen} on.change={choose(value)}>
            for equipment in Equipment.all {
              <option value={equipment.name}>{equipment.label}</option>
            }
          </select>
        </Field>
      </div>
      <div class="fields">
        <Field label="Level pace (mph)">
          <input inputmode="decimal" value={edit @draft.speed}/>
        </Field>
        <Field label="Rests for (min)">
          <input inputmode="numeric" value={edit @draft.rest_minutes}/>
        </Field>
        <Field label="After every (min)">
          <input inputmode="numeric" value={edit @draft.rest_every}/>
        </Field>
      </div>
      <LimitFields limits={edit @draft.limits}/>
      <footer>
        <button type="button" on.click={on.close()}>"Cancel"</button>
        <button class="primary">"Save"</button>
      </footer>
    </form>
  </dialog.AlertDialog>
}

view LimitFields(edit limits: Draft<Limits>) {
  <hgroup>
    <h3>"Without helpers"</h3>
    <p>"These start as guesses for the equipment, so check them with its owner."</p>
  </hgroup>
  <div class="fields">
    <Field label="Width needed (in)"><input inputmode="numeric" value={edit @limits.width}/></Field>
    <Field label="Steepest slope (%)">
      <input inputmode="numeric" value={edit @limits.steepest}/>
    </Field>
  </div>
  <fieldset class="fields">
    <legend>"Can use"</legend>
    for surface in Surface.all {
      <label>
        <input type="checkbox" value={surface.name} checked={edit @limits.surfaces}/>{surface.label}
      </label>
    }
    <label><input type="checkbox" checked={edit @limits.takes_steps}/>"Steps"</label>
  </fieldset>
}
