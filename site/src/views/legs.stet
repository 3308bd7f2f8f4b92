// The list of the trail's legs, on the way out.
import icons { Icon }
import extra/sortable { Sortable }
import ../rules/ground { Miles }
import ../rules/trail { Leg }
import ../state
import ../words
import ./entry_buttons { EntryButtons }
import ./leg_form { LegForm }

fn summary(legs: [Leg]) -> Text {
  miles = Miles.units(legs.sum(leg => leg.ground.length.units))
  climb = legs.sum(leg => max(leg.ground.feet_gained(), 0))
  "{miles} mi from the trailhead, with {climb.with_commas()} ft of climbing"
}

pub view Legs() {
  var editing: Int? = none
  live legs = state.plan.trail.legs

  <section class="panel legs" tabindex="-1">
    <header>
      <hgroup><h2>"The way out"</h2><p>{summary(@legs)}</p></hgroup>
      <button class="primary" on.click={@editing = state.new_id()}>
        <Icon name={icons.plus}/>"Add a leg"
      </button>
    </header>
    <label>
      "Trail’s name" <input value={state.plan.title} on.input={state.set_title(value)}/>
    </label>
    if @legs.is_empty() {
      <p class="empty">"Add a leg for each landmark, starting from the trailhead."</p>
    } else if state.hike is none {
      <Sortable
        items={@legs}
        id={leg => leg.id}
        name={leg => leg.landmark}
        label="Legs"
        by_handle_only={true}
        on.move={state.move_leg(value)}
      >
        view row(leg) { <LegRow leg={leg} on.edit={@editing = leg.id}/> }
      </Sortable>
    } else {
      <p class="alert">"Until the hike ends, legs can be corrected but not moved or removed."</p>
      for leg in @legs { <LegRow leg={leg} on.edit={@editing = leg.id}/> }
    }
  </section>
  if @editing is some(id) { <LegForm id={id} on.close={@editing = none}/> }
}

view LegRow(leg: Leg, on.edit) {
  <div class="entry" data-surface={leg.ground.surface.name}>
    if state.plan.trail.landmark_with(leg.id) is some(number) {
      <span class="pin">"{number}"</span>
    }
    <div class="about">
      <strong>{leg.landmark}</strong>
      <small class="muted">
        {words.ground(leg.ground)}
        if leg.stop_minutes > 0 { " · stop for {words.minutes(leg.stop_minutes)}" }
      </small>
      if words.helper_jobs(leg.helper_spot, leg.ground, state.plan.members) is some(jobs) {
        <small class="helpers" data-topic="helpers"><Icon name={icons.hand_helping}/>{jobs}</small>
      }
    </div>
    <EntryButtons
      name={leg.landmark}
      consequence="Any shortcut that starts or ends there goes too."
      can_remove={state.hike is none}
      on.edit={on.edit()}
      on.remove={state.remove_leg(leg.id)}
    />
  </div>
}
