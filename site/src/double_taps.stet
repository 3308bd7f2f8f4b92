// Two guards keep a double tap from counting twice. One goes by where a press lands, and covers
// every button. The other goes by time alone, and covers the presses that would be costly to
// repeat.
import browser

const double_tap_time = 700ms

// How far apart the halves of a double tap may land, in pixels.
const finger_reach = 45.0
const mouse_reach = 10.0

// Quick presses each count on fields, and on a button that's marked for it.
const repeatable = "label, .repeatable"

data Press { ms: F64, x: F64, y: F64, is_repeatable: Bool }

var last_counted: Press? = none
var is_second_half = false

// This goes by when a press was made, since a slow update can hold one back for longer than that.
pub fn note_press(lift: PointerEvent) {
  target = browser.event_of(lift.handle)?.target?.as<Element>()
  press = Press {
    ms: lift.time_stamp,
    x: lift.client_x,
    y: lift.client_y,
    is_repeatable: target?.closest(repeatable) is not none,
  }

  reach = if lift.touch or lift.pen { finger_reach } else { mouse_reach }
  @is_second_half = @last_counted is some(first)
    and press.ms - first.ms <= F64(double_tap_time.ms())
    and max((press.x - first.x).abs(), (press.y - first.y).abs()) <= reach
    and not (press.is_repeatable and first.is_repeatable)
  if not @is_second_half { @last_counted = press }
}

// The first guard. A press can put any button under the finger, so the second half of a double tap
// is dropped before it reaches one. Stet does that too, but only for half a second. A click that a
// key makes has no count, and follows no press.
task drop_second_halves {
  document.on_click(
    click => if @is_second_half and click.detail > 0 {
      @is_second_half = false
      click.prevent_default()
      click.stop_immediate_propagation()
    },
    capture: true,
  )
  await until false
}

action hold_off() {
  restart if running

  await sleep(double_tap_time)
}

// The second guard. It makes a change unless another has just been made, even by a key, or far from
// this press.
pub fn guard(change: fn()) {
  if hold_off.running { return }
  hold_off()
  change()
}

// Call this as a dialog over the Guide closes. A second press or key that was meant for its answer
// would otherwise tick whatever lies beneath.
pub fn guard_after_dialog() { hold_off() }
