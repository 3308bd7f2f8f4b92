// The screen that lists the group.
import avatar { Avatar }
import icons { Icon }
import ../rules/group { Limits, Member }
import ../state
import ../words
import ./entry_buttons { EntryButtons }
import ./person_form { PersonForm }

pub view People() {
  var editing: Int? = none

  <section class="panel" tabindex="-1">
    <header>
      <hgroup>
        <h2>"Who’s coming"</h2>
        <p>
          "Each leg is timed for whoever is slowest on it, and everyone stops when anyone rests."
        </p>
      </hgroup>
      <button class="primary" on.click={@editing = state.new_id()}>
        <Icon name={icons.plus}/>"Add a person"
      </button>
    </header>
    if state.plan.members.is_empty() { <p class="empty">"Nobody is in the group yet."</p> }
    <ul class="people">
      for member in state.plan.members { <Person member={member} on.edit={@editing = member.id}/> }
    </ul>
  </section>
  if @editing is some(id) { <PersonForm id={id} on.close={@editing = none}/> }
}

view Person(member: Member, on.edit) {
  <li>
    <div class="who">
      <Avatar name={member.name}/>
      <div class="name">
        <h3>{member.name}</h3><small class="muted">{member.equipment.label}</small>
      </div>
      <EntryButtons
        name={member.name}
        consequence="Their pace, rests and equipment will no longer be counted."
        on.edit={on.edit()}
        on.remove={state.remove_member(member.id)}
      />
    </div>
    <dl>
      <dt>"Pace"</dt>
      <dd>"{member.speed} mph on level pavement"</dd>
      <dt>"Rests"</dt>
      <dd>"{words.minutes(member.rest_minutes)} after every {words.minutes(member.rest_every)}"</dd>
      <dt>"Needs"</dt>
      <dd>{needs(member.limits)}</dd>
      <dt>"Can use"</dt>
      <dd class="surfaces">
        for surface in member.limits.surfaces {
          <span class="badge">
            <i class="swatch" data-surface={surface.name}></i>{surface.label}
          </span>
        }
        if member.limits.surfaces.is_empty() { "No surface without help" }
      </dd>
    </dl>
  </li>
}

fn needs(limits: Limits) -> Text {
  steps = if limits.takes_steps { "" } else { ", no steps" }
  "{limits.width} in of width, slopes up to {limits.steepest}%{steps}"
}
