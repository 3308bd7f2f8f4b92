// The list of shortcuts, which says whether each can be offered to this group.
import icons { Icon }
import ../rules/trail { Passage, Shortcut }
import ../state
import ../words
import ./entry_buttons { EntryButtons }
import ./shortcut_form { ShortcutForm }

pub view Shortcuts() {
  var editing: Int? = none
  live trail = state.plan.trail

  <section class="panel cuts" tabindex="-1">
    <header>
      <hgroup>
        <h2>"Shortcuts home"</h2><p>"One is offered only if everyone’s equipment can use it."</p>
      </hgroup>
      <button disabled={@trail.legs.is_empty()} on.click={@editing = state.new_id()}>
        <Icon name={icons.plus}/>"Add a shortcut"
      </button>
    </header>
    if @trail.shortcuts.is_empty() {
      <p class="empty">"With none, you’ll come back the way you went."</p>
    }
    for index, shortcut in @trail.shortcuts {
      passage = @trail.shortcut_home(index) else continue
      <ShortcutRow shortcut={shortcut} passage={passage} on.edit={@editing = shortcut.id}/>
    }
  </section>
  if @editing is some(id) { <ShortcutForm id={id} on.close={@editing = none}/> }
}

view ShortcutRow(shortcut: Shortcut, passage: Passage, on.edit) {
  trail = state.plan.trail
  barred = words.barred(shortcut.ground, state.plan.members)

  <div class="entry" data-surface={shortcut.ground.surface.name}>
    <div class="about">
      <strong>{shortcut.name}</strong>
      <span>"{trail.name_of(passage.from)} to {trail.name_of(passage.to)}"</span>
      <small class="muted">{words.ground(passage.ground)}</small>
      if shortcut.is_closed {
        <small class="danger">"Not offered, since it’s closed."</small>
      } else if barred.is_empty() {
        <small class="success">"Everyone can use it."</small>
      } else {
        <small class="danger">"Not offered. It won’t do for {words.listed(barred)}."</small>
      }
    </div>
    <EntryButtons
      name={shortcut.name}
      can_remove={state.hike is none}
      on.edit={on.edit()}
      on.remove={state.remove_shortcut(shortcut.id)}
    />
  </div>
}
