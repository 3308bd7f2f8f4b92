// The list of ticks, from which the leader puts them right.
import icons { Icon }
import widgets/dialog
import ../double_taps
import ../local_time { clock_time }
import ../rules/fixes { lacks_resume, suggests_missed_tick }
import ../rules/hike { Entry }
import ../state
import ../words
import ./fix_form { Change, FixForm, Kind }

var is_open = false

pub fn open() { @is_open = true }

fn close() {
  @is_open = false
  double_taps.guard_after_dialog()
}

pub view Reminder(ticks: [Entry]) {
  <div role="status">
    if suggests_missed_tick(ticks) {
      <div class="reminder">
        <p>"Did you miss a tick?"</p>
        <button on.click={open()}><Icon name={icons.pencil}/>"Check the ticks"</button>
      </div>
    }
  </div>
}

// This is drawn outside the Guide, so that a change that's under way still gets its notice if
// another tab ends the hike.
pub view FixTicks() {
  var change: Change? = none
  live ticks: List<Entry> = state.hike?.entries else []

  if @is_open {
    <dialog.Sheet side={:bottom} class="thumb-sheet" aria-label="Fix ticks" on.close={close()}>
      <div class="ticks">
        <hgroup>
          <h2>"Fix ticks"</h2>
          <p>"Tap a tick to change its time. If you forgot one, tick it first."</p>
        </hgroup>
        <div class="scroller">
          if @ticks.is_empty() { <p class="empty">"Nothing has been ticked yet."</p> }
          <ol>
            for i, _ in @ticks key i {
              <Tick ticks={@ticks} index={i} on.begin={@change = value}/>
            }
          </ol>
        </div>
        <footer>
          <button
            disabled={@ticks.is_empty()}
            on.click={@change = Change { title: "Add a rest", kind: :add_rest, seen: @ticks }}
          >
            "Add a rest"
          </button>
          <button class="primary" autofocus on.click={close()}>"Done"</button>
        </footer>
      </div>
    </dialog.Sheet>
  }
  if @change is some(begun) { <FixForm change={begun} on.close={@change = none}/> }
}

view Tick(ticks: List<Entry>, index: Size, on.begin: Change) {
  entry = ticks.get(index) else return
  name = words.capitalized(words.tick(entry.event, state.plan.trail))

  <li>
    <button
      class="plain tick"
      on.click={on.begin(Change { title: name, kind: :retime(index), seen: ticks })}
    >
      <time>{clock_time(entry.at)}</time>
      <span class="name">{name}</span>
      if entry.mark is some(mark) {
        <span class="badge warning">{words.capitalized(mark.name)}</span>
      }
      <Icon name={icons.pencil}/>
    </button>
    if entry.event is :pause or lacks_resume(ticks, index) {
      <RestButtons ticks={ticks} index={index} on.begin={on.begin(value)}/>
    }
  </li>
}

view RestButtons(ticks: List<Entry>, index: Size, on.begin: Change) {
  fn begin(title: Str, kind: Kind) { on.begin(Change { title, kind, seen: ticks }) }

  <div class="rest-buttons">
    if lacks_resume(ticks, index) {
      <button class="add-resume" on.click={begin("Moving on again", :add_resume(index))}>
        "Add “Move on again”"
      </button>
    }
    if ticks.get(index)?.event is some(:pause) {
      <button
        class="remove-rest"
        on.click={begin("Remove the rest at {clock_time(ticks[index].at)}?", :remove_rest(index))}
      >
        "Remove rest"
      </button>
    }
  </div>
}
