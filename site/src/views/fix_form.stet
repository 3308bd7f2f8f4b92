// Asks for the times of one change to the ticks, or for a yes to removing a rest.
import calls
import time { TimeOfDay }
import widgets/dialog
import widgets/toasts
import ../local_time { clock_time, time_of_day }
import ../rules/fixes { Fix, Span, minute_of }
import ../rules/hike { Entry }
import ../state
import ./field { Field }

pub type Kind = retime(index: Size) | add_rest | add_resume(index: Size) | remove_rest(index: Size)

// `seen` has the ticks as they were when the leader began it.
pub data Change { title: Text, kind: Kind, seen: List<Entry> }

fn span_text(span: Span) -> Text {
  first = clock_time(span.first * 60)
  if span.first == span.last { first } else { "{first} to {clock_time(span.last * 60)}" }
}

fn times_that_would_do(change: Change) -> Text {
  timeline = state.timeline(change.seen)
  spans: List<Span> = match change.kind {
    :retime(index) => [timeline.room_for(index)]
    :add_resume(index) => [timeline.room_after(index)]
    :add_rest => timeline.spells()
    :remove_rest(_) => []
  }

  open = spans.filter(span => span.first <= span.last)
  if open.is_empty() { return "No time on the day that the hike started would do." }
  "{open.map(span_text).join(", or ")} would do."
}

fn refusal(change: Change, is_filled_in: Bool) -> Text {
  reason = match (change.kind, is_filled_in) {
    (:add_rest, false) => "Enter both times."
    (:add_rest, true) => "A rest has to end after it starts, and lie within one spell of moving."
    (_, false) => "Enter a time."
    (_, true) => "That doesn’t fit."
  }

  "{reason} {times_that_would_do(change)}"
}

fn Change.time_shown(self) -> TimeOfDay? {
  :retime(index) = @kind else return none
  time_of_day(@seen[index].at)
}

// It's none if a time is missing. Only a rest has an end.
fn Change.fix(self, time: TimeOfDay?, end: TimeOfDay?) -> Fix? {
  match @kind {
    // A tick that was made after midnight stays on its own day if it's saved as it's shown.
    :retime(index) if time == @time_shown() => :retime(index, minute_of(@seen[index].at))
    :retime(index) => :retime(index, state.minute_at(try time))
    :add_resume(index) => :add_resume(index, state.minute_at(try time))
    :add_rest => :add_rest(state.minute_at(try time), state.minute_at(try end))
    :remove_rest(index) => :remove_rest(index)
  }
}

pub view FixForm(change: Change, on.close) {
  var time = change.time_shown()
  var end: TimeOfDay? = none

  fn save() {
    fix = change.fix(@time, @end) else fail calls.invalid(refusal(change, false))
    match state.fix_ticks(fix, change.seen) {
      :saved => {}
      :refused => fail calls.invalid(refusal(change, true))
      :outdated =>
        toasts.show("The ticks have changed in another tab, so nothing was saved.", kind: :warning)
    }

    on.close()
  }

  <dialog.Sheet side={:bottom} class="thumb-sheet" aria-label={change.title} on.close={on.close()}>
    <form on.submit={save()}>
      <h2>{change.title}</h2>
      match change.kind {
        :retime(_) | :add_resume(_) => <Field label="Time">
          <input type="time" value={edit @time}/>
        </Field>
        :add_rest => {
          <Field label="Start"><input type="time" value={edit @time}/></Field>
          <Field label="End"><input type="time" value={edit @end}/></Field>
        }
        :remove_rest(_) => <p>"That time will count as moving."</p>
      }
      <footer>
        <button type="button" on.click={on.close()}>"Cancel"</button>
        if change.kind is :remove_rest(_) {
          <button class="danger">"Remove it"</button>
        } else {
          <button class="primary">"Save"</button>
        }
      </footer>
    </form>
  </dialog.Sheet>
}
