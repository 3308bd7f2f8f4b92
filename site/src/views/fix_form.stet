// Asks for the times of one change to the ticks.
import calls
import time { TimeOfDay }
import widgets/dialog
import widgets/toasts
import ../local_time { clock_time, time_of_day }
import ../rules/fixes { Fix, Span, minute_of }
import ../rules/hike { Entry }
import ../state
import ./field { Field }

pub type Kind = retime(index: Size)

// `seen` has the ticks as they were when the leader began it.
pub data Change { title: Text, kind: Kind, seen: List<Entry> }

// Returns false if the fix is refused for its times.
fn submit(fix: Fix, seen: [Entry]) -> Bool {
  outcome = state.fix_ticks(fix, seen)
  if outcome == :outdated {
    toasts.show("The ticks have changed in another tab, so nothing was saved.", kind: :warning)
  }

  outcome != :refused
}

fn span_text(span: Span) -> Text {
  first = clock_time(span.first * 60)
  if span.first == span.last { first } else { "{first} to {clock_time(span.last * 60)}" }
}

fn times_that_would_do(change: Change) -> Text {
  timeline = state.timeline(change.seen)
  room = match change.kind {
    :retime(index) => timeline.room_for(index)
  }

  if room.first > room.last { return "No time on the day that the hike started would do." }
  "{span_text(room)} would do."
}

fn Change.time_shown(self) -> TimeOfDay? {
  match @kind {
    :retime(index) => time_of_day(@seen[index].at)
  }
}

// It's none if a time is missing.
fn Change.fix(self, time: TimeOfDay?) -> Fix? {
  minute = state.minute_at(try time)
  match @kind {
    // A tick that was made after midnight stays on its own day if it's saved as it's shown.
    :retime(index) if time == @time_shown() => :retime(index, minute_of(@seen[index].at))
    :retime(index) => :retime(index, minute)
  }
}

pub view FixForm(change: Change, on.close) {
  var time = change.time_shown()

  fn save() {
    fix = change.fix(@time) else fail calls.invalid("Enter a time. {times_that_would_do(change)}")
    if not submit(fix, change.seen) {
      fail calls.invalid("That doesn’t fit. {times_that_would_do(change)}")
    }

    on.close()
  }

  <dialog.Sheet side={:bottom} class="thumb-sheet" aria-label={change.title} on.close={on.close()}>
    <form on.submit={save()}>
      <h2>{change.title}</h2>
      <Field label="Time"><input type="time" value={edit @time}/></Field>
      <footer>
        <button type="button" on.click={on.close()}>"Cancel"</button>
        <button class="primary">"Save"</button>
      </footer>
    </form>
  </dialog.Sheet>
}
