// The controls for a hike as a whole.
import icons { Icon }
import widgets/dialog
import ../local_time { clock_time }
import ../rules/hike { Hike }
import ../rules/trips { Trip }
import ../state
import ../voice

fn end_hike() {
  detail = "Its ticks, and the pace that it has learned, will be cleared. The plan stays."
  if state.progress.is_finished()
      or await dialog.confirm(
        "End this hike?",
        detail: detail,
        accept: "End it",
        is_destructive: true,
      ) {
    state.end_hike()
  }
}

pub view HikeBar(hike: Hike, trip: Trip) {
  <div class="hike-bar">
    if state.is_rehearsal { <RehearsalClock trip={trip}/> }
    <div class="row end">
      <button class="ghost" aria-pressed={voice.is_on} on.click={voice.toggle()}>
        <Icon name={icons.volume_2}/>"Speak"
      </button>
      <button class="ghost" disabled={hike.entries.is_empty()} on.click={state.undo_tick()}>
        <Icon name={icons.undo}/>"Undo last tick"
      </button>
      <button class="ghost" on.click={await end_hike()}><Icon name={icons.x}/>"End hike"</button>
    </div>
  </div>
}

view RehearsalClock(trip: Trip) {
  <div class="row">
    <span class="badge warning">"Rehearsal"</span>
    if trip.schedule.ahead().first_where(step => step.seconds > 0) is some(next) {
      <span class="muted wide-only">"Move the clock yourself:"</span>
      <button on.click={state.skip_ahead(next.seconds)}>
        <Icon name={icons.fast_forward}/>"Skip to {clock_time(state.now + next.seconds)}"
      </button>
      <button on.click={state.skip_ahead(5 * 60)}>"Add 5 min"</button>
    }
  </div>
}
