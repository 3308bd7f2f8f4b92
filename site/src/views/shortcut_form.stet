import calls
import editing { Draft }
import widgets/dialog
import ../rules/trail { Shortcut, trailhead_id }
import ../state
import ./field { Field }
import ./ground_fields { GroundFields }

// Edits the shortcut that has this id, or adds one if none has. Nothing about a new one's ground
// is guessed, since that decides who can use it.
pub view ShortcutForm(id: Int, on.close) {
  live saved: Shortcut? = state.plan.trail.shortcuts.first_where(shortcut => shortcut.id == id)

  // allow(unchecked-edit): Only another tab can change it, and the draft takes that in at once.
  var draft = Draft.of(@saved).preset((edit new) => new.id.set(id))

  fn save(shortcut: Shortcut) {
    if shortcut.from_id == shortcut.to_id { fail calls.invalid("Choose two different landmarks.") }
    state.save_shortcut(shortcut)
    on.close()
  }

  <dialog.AlertDialog class="editor" aria-label="Shortcut" on.close={on.close()}>
    <form edits={edit @draft} key={id} on.submit={save(form)}>
      <h2>
        if @saved is none { "A new shortcut" } else { "Edit this shortcut" }
      </h2>
      <div class="fields">
        <Field label="Name"><input autofocus value={edit @draft.name}/></Field>
        <LandmarkField label="From" id={edit @draft.from_id}/>
        <LandmarkField label="To" id={edit @draft.to_id}/>
      </div>
      <GroundFields ground={edit @draft.ground}/>
      <label><input type="checkbox" checked={edit @draft.is_closed}/>"It’s closed"</label>
      <footer>
        <button type="button" on.click={on.close()}>"Cancel"</button>
        <button class="primary">"Save"</button>
      </footer>
    </form>
  </dialog.AlertDialog>
}

view LandmarkField(label: Str, edit id: Draft<Int>) {
  <Field label={label}>
    <select value={edit @id}>
      <option value="{trailhead_id}">"Trailhead"</option>
      for leg in state.plan.trail.legs { <option value="{leg.id}">{leg.landmark}</option> }
    </select>
  </Field>
}
