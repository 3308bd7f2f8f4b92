// The controls for a hike as a whole.
import icons { Icon }
import widgets/dialog
import ../rules/hike { Hike }
import ../state

fn end_hike() {
  detail = "Its ticks, and the pace that it has learned, will be cleared. The plan stays."
  if state.progress.is_finished()
      or await dialog.confirm(
        "End this hike?",
        detail: detail,
        accept: "End it",
        is_destructive: true,
      ) {
    state.end_hike()
  }
}

pub view HikeBar(hike: Hike) {
  <div class="hike-bar">
    <div class="row end">
      <button class="ghost" disabled={hike.entries.is_empty()} on.click={state.undo_tick()}>
        <Icon name={icons.undo}/>"Undo last tick"
      </button>
      <button class="ghost" on.click={await end_hike()}><Icon name={icons.x}/>"End hike"</button>
    </div>
  </div>
}
