// The controls for a hike as a whole.
import icons { Icon }
import widgets/dialog
import widgets/toasts
import ../double_taps
import ../local_time { clock_time }
import ../rules/hike { Entry, Hike }
import ../rules/trips { Trip }
import ../state
import ../voice
import ../words
import ./fix_ticks

pub action end_hike() {
  skip if running

  detail = "Its ticks, and the pace that it has learned, will be cleared. The plan stays."
  is_sure = state.progress.is_finished()
    or await dialog.confirm(
      "End this hike?",
      detail: detail,
      accept: "End it",
      is_destructive: true,
    )

  // If nothing was asked, this still keeps the same press from starting another hike.
  double_taps.guard_after_dialog()
  if is_sure { state.end_hike() }
}

action ask_to_undo(ticks: List<Entry>) {
  skip if running

  last = ticks.last() else return
  question = "Undo {words.tick(last.event, state.plan.trail)} at {clock_time(last.at)}?"
  detail = "That time will be lost. Ticking it again takes the time then, until you change it under “Fix ticks”."
  is_sure = await dialog.confirm(question, detail: detail, accept: "Undo it", is_destructive: true)
  double_taps.guard_after_dialog()
  if is_sure and not state.undo_tick(ticks) {
    toasts.show("The ticks have changed in another tab, so nothing was undone.", kind: :warning)
  }
}

pub view HikeBar(hike: Hike, trip: Trip) {
  <div class="hike-bar">
    if state.is_rehearsal { <RehearsalClock trip={trip}/> }
    <div class="row end">
      <button class="ghost" aria-pressed={voice.is_on} on.click={voice.toggle()}>
        <Icon name={icons.volume_2}/>"Speak"
      </button>
      <button class="ghost" on.click={fix_ticks.open()}>
        <Icon name={icons.pencil}/>"Fix ticks"
      </button>
      <button class="ghost" disabled={hike.entries.is_empty()} on.click={ask_to_undo(hike.entries)}>
        <Icon name={icons.undo}/>"Undo tick"
      </button>
      <button class="ghost" on.click={end_hike()}><Icon name={icons.x}/>"End hike"</button>
    </div>
  </div>
}

// Returns how long the group should go on moving or resting, which is 0 if a tick is due.
fn seconds_to_next_tick(trip: Trip, is_moving: Bool) -> Size {
  next = trip.schedule.ahead().first() else return 0
  if (next.activity is :move) == is_moving { next.seconds } else { 0 }
}

view RehearsalClock(trip: Trip) {
  live seconds = seconds_to_next_tick(trip, state.progress.is_moving)

  <div class="row">
    <span class="badge warning">"Rehearsal"</span>
    <button class="repeatable" on.click={state.skip_ahead(5 * 60)}>"+5 min"</button>
    <button disabled={@seconds == 0} on.click={state.skip_ahead(@seconds)}>
      <Icon name={icons.fast_forward}/>"Skip to next tick"
    </button>
    <span class="muted wide-only">"The clock only moves when you move it."</span>
  </div>
}
