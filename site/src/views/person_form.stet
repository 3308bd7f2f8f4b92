import editing { Draft }
import widgets/dialog
import ../rules/ground { Surface }
import ../rules/group { Entered, Equipment, Limits, Member }
import ../state
import ./field { Field }

fn start_blank(edit draft: Draft<Member?>, id: Int) {
  draft.id.set(id)
  draft.equipment.set(:trail_wheelchair)
  draft.limits.set(Equipment.trail_wheelchair.usual_limits())
}

// Edits the person who has this id, or adds one if nobody has.
pub view PersonForm(id: Int, on.close) {
  live saved: Member? = state.plan.members.first_where(member => member.id == id)

  // allow(unchecked-edit): Only another tab can change it, and the draft takes that in at once.
  var draft = Draft.of(@saved).preset((edit new) => if @saved is none { start_blank(edit new, id) })
  var entered: Entered? =
    @saved.map(member => Entered { equipment: member.equipment, limits: member.limits })
  live chosen = @draft.equipment.value() else panic("some equipment is always chosen")

  fn save(member: Member) {
    state.save_member(member)
    on.close()
  }

  // Arrow keys choose each option that they pass, so limits that were only suggested don't replace
  // those that were entered.
  fn choose(equipment: Equipment) {
    before = @chosen
    if @draft.limits.value() is some(limits) and @entered?.limits_for(before) != limits {
      @entered = Entered { equipment: before, limits }
    }

    @draft.equipment.set(equipment)
    @draft.limits.set(@entered?.limits_for(equipment) else equipment.usual_limits())
  }

  <dialog.AlertDialog class="editor" aria-label="Person" on.close={on.close()}>
    <form edits={edit @draft} key={id} on.submit={save(form)}>
      <h2>
        if @saved is none { "A new person" } else { "Edit this person" }
      </h2>
      <div class="fields">
        <Field label="Name"><input autofocus value={edit @draft.name}/></Field>
        <Field label="Equipment">
          <select value={@chosen} on.change={choose(value)}>
            for equipment in Equipment.all {
              <option value={equipment.name}>{equipment.label}</option>
            }
          </select>
        </Field>
      </div>
      <div class="fields">
        <Field label="Level pace (mph)">
          <input inputmode="decimal" value={edit @draft.speed}/>
        </Field>
        <Field label="Rests for (min)">
          <input inputmode="numeric" value={edit @draft.rest_minutes}/>
        </Field>
        <Field label="After every (min)">
          <input inputmode="numeric" value={edit @draft.rest_every}/>
        </Field>
      </div>
      <LimitFields limits={edit @draft.limits}/>
      <footer>
        <button type="button" on.click={on.close()}>"Cancel"</button>
        <button class="primary">"Save"</button>
      </footer>
    </form>
  </dialog.AlertDialog>
}

view LimitFields(edit limits: Draft<Limits>) {
  <hgroup>
    <h3>"Without helpers"</h3>
    <p>"These start as guesses for the equipment, so check them with its owner."</p>
  </hgroup>
  <div class="fields">
    <Field label="Width needed (in)"><input inputmode="numeric" value={edit @limits.width}/></Field>
    <Field label="Steepest slope (%)">
      <input inputmode="numeric" value={edit @limits.steepest}/>
    </Field>
  </div>
  <fieldset class="fields">
    <legend>"Can use"</legend>
    for surface in Surface.all {
      <label>
        <input type="checkbox" value={surface.name} checked={edit @limits.surfaces}/>{surface.label}
      </label>
    }
    <label><input type="checkbox" checked={edit @limits.takes_steps}/>"Steps"</label>
  </fieldset>
}
