import editing { Draft }
import widgets/dialog
import ../rules/trail { Leg }
import ../state
import ./field { Field }
import ./ground_fields { GroundFields }

// A trail tends to go on as it was, so a new leg starts with the last one's surface and width.
fn start_blank(edit draft: Draft<Leg?>, id: Int, legs: [Leg]) {
  draft.id.set(id)
  last = legs.last() else return
  draft.ground.surface.set(last.ground.surface)
  draft.ground.width.set(last.ground.width)
}

// Edits the leg that has this id, or adds one if none has.
pub view LegForm(id: Int, on.close) {
  live legs = state.plan.trail.legs
  live saved: Leg? = @legs.first_where(leg => leg.id == id)

  // allow(unchecked-edit): Only another tab can change it, and the draft takes that in at once.
  var draft =
    Draft.of(@saved).preset((edit new) => if @saved is none { start_blank(edit new, id, @legs) })

  fn save(leg: Leg) {
    state.save_leg(leg)
    on.close()
  }

  <dialog.AlertDialog class="editor" aria-label="Leg" on.close={on.close()}>
    <form edits={edit @draft} key={id} on.submit={save(form)}>
      <h2>
        if @saved is none { "A new leg" } else { "Edit this leg" }
      </h2>
      <div class="fields">
        <Field label="Landmark at its end"><input autofocus value={edit @draft.landmark}/></Field>
        <Field label="Stop there (min)">
          <input inputmode="numeric" value={edit @draft.stop_minutes}/>
        </Field>
      </div>
      <GroundFields ground={edit @draft.ground}/>
      <label>
        <input type="checkbox" checked={edit @draft.helper_spot}/>"It has a spot that needs helpers"
      </label>
      if @draft.helper_spot.is_on() {
        <div class="fields">
          <Field label="What helpers do"><input value={edit @draft.helper_spot.note}/></Field>
          <Field label="Minutes each way">
            <input inputmode="numeric" value={edit @draft.helper_spot.minutes}/>
          </Field>
        </div>
      }
      <footer>
        <button type="button" on.click={on.close()}>"Cancel"</button>
        <button class="primary">"Save"</button>
      </footer>
    </form>
  </dialog.AlertDialog>
}
