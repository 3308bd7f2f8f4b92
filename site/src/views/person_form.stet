import editing { Draft }
import widgets/dialog
import ../rules/entered { LimitsEditor, first_equipment }
import ../rules/ground { Surface }
import ../rules/group { Equipment, Limits, Member }
import ../state
import ./field { Field }

fn start_blank(edit draft: Draft<Member?>, id: Int) {
  draft.id.set(id)
  draft.equipment.set(first_equipment)
  draft.limits.set(first_equipment.usual_limits())
}

// Edits the person who has this id, or adds one if nobody has.
pub view PersonForm(id: Int, on.close) {
  live saved: Member? = state.plan.members.first_where(member => member.id == id)

  // allow(unchecked-edit): Only another tab can change it, and the draft takes that in at once.
  var draft = Draft.of(@saved).preset((edit new) => if @saved is none { start_blank(edit new, id) })
  var editor = LimitsEditor(@saved)
  live chosen = @draft.equipment.value() else panic("some equipment is always chosen")

  // A field that's empty, or makes no sense, leaves its limit as it was.
  fn note_edits() {
    suggested = @editor.suggested_for(@chosen)
    @editor.note(@chosen, Limits {
      surfaces: @draft.limits.surfaces.value() else suggested.surfaces,
      steepest: @draft.limits.steepest.value() else suggested.steepest,
      width: @draft.limits.width.value() else suggested.width,
      takes_steps: @draft.limits.takes_steps.value() else suggested.takes_steps,
    })
  }

  fn choose(equipment: Equipment) {
    note_edits()
    @draft.equipment.set(equipment)
    @draft.limits.set(@editor.suggested_for(equipment))
  }

  fn save(member: Member) {
    note_edits()
    state.save_member(@editor.to_save(member, @saved))
    on.close()
  }

  <dialog.AlertDialog class="editor" aria-label="Person" on.close={on.close()}>
    <form edits={edit @draft} key={id} on.change={note_edits()} on.submit={save(form)}>
      <h2>
        if @saved is none { "A new person" } else { "Edit this person" }
      </h2>
      <div class="fields">
        <Field label="Name"><input autofocus value={edit @draft.name}/></Field>
        <Field label="Equipment">
          <select value={@chosen} on.change={choose(value)}>
            for equipment in Equipment.all {
              <option value={equipment.name}>{equipment.label}</option>
            }
          </select>
        </Field>
      </div>
      <div class="fields">
        <Field label="Level pace (mph)">
          <input inputmode="decimal" value={edit @draft.speed}/>
        </Field>
        <Field label="Rests for (min)">
          <input inputmode="numeric" value={edit @draft.rest_minutes}/>
        </Field>
        <Field label="After every (min)">
          <input inputmode="numeric" value={edit @draft.rest_every}/>
        </Field>
      </div>
      <LimitFields limits={edit @draft.limits}/>
      <footer>
        <button type="button" on.click={on.close()}>"Cancel"</button>
        <button class="primary">"Save"</button>
      </footer>
    </form>
  </dialog.AlertDialog>
}

view LimitFields(edit limits: Draft<Limits>) {
  <hgroup>
    <h3>"Without helpers"</h3>
    <p>"These start as guesses for the equipment, so check them with its owner."</p>
  </hgroup>
  <div class="fields">
    <Field label="Width needed (in)"><input inputmode="numeric" value={edit @limits.width}/></Field>
    <Field label="Steepest slope (%)">
      <input inputmode="numeric" value={edit @limits.steepest}/>
    </Field>
  </div>
  <fieldset class="fields">
    <legend>"Can use"</legend>
    for surface in Surface.all {
      <label>
        <input type="checkbox" value={surface.name} checked={edit @limits.surfaces}/>{surface.label}
      </label>
    }
    <label><input type="checkbox" checked={edit @limits.takes_steps}/>"Steps"</label>
  </fieldset>
}
