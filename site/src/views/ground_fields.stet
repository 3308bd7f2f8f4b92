import editing { Draft }
import ../rules/ground { Ground, Surface }
import ./field { Field }

pub view GroundFields(edit ground: Draft<Ground>) {
  <div class="fields">
    <Field label="Length (miles)"><input inputmode="decimal" value={edit @ground.length}/></Field>
    // A phone's number pad may have no minus sign, so this field gets the whole keyboard.
    <Field label="Average slope (%)">
      <input placeholder="-4 is downhill" value={edit @ground.slope}/>
    </Field>
    <Field label="Surface">
      <select value={edit @ground.surface}>
        for surface in Surface.all { <option value={surface.name}>{surface.label}</option> }
      </select>
    </Field>
    <Field label="Narrowest (in)"><input inputmode="numeric" value={edit @ground.width}/></Field>
    <Field label="Steepest pitch (%)">
      <input inputmode="numeric" placeholder="If it’s steeper" value={edit @ground.pitch}/>
    </Field>
  </div>
  <label><input type="checkbox" checked={edit @ground.has_steps}/>"It has steps or ledges"</label>
}
