// Says the advice and the announcements aloud, for a leader whose hands are busy.
import browser
import ./announcements { announcements }
import ./state
import ./verdicts { Verdict }

pub port Speaker {
  say(text: Str)
}

pub data BrowserSpeaker {}

pub BrowserSpeaker is Speaker {
  fn say(self, text: Str) {
    if window.supports("speechSynthesis") {
      window.speech_synthesis.speak(SpeechSynthesisUtterance(text))
    }
  }
}

pub var is_on = false
var screen_hold: WakeLockSentinel? = none

live is_guiding = @is_on and state.hike is not none and not state.progress.is_finished()

live verdict: Verdict? = if state.situation is some(situation)
    and state.forecast is some(forecast) {
  verdicts.during_hike(situation, forecast)
} else {
  none
}

live lines: List<Text> = if state.situation is some(situation)
    and state.forecast is some(forecast)
    and @verdict is some(verdict) {
  var found: List<Text> = [verdict.headline]
  if verdict.sooner_way is some(way) { found.push(way) }
  found + announcements(situation, forecast.trip, state.progress.is_moving).map(it => it.text)
} else {
  []
}

pub fn toggle() { @is_on = not @is_on }

task speak {
  run while @is_guiding

  var said = List<Text>(), ways_said = Set<Text>()
  loop {
    for line in @lines {
      if not said.has(line) and not ways_said.has(line) { Speaker.say(line) }
    }

    said = @lines
    if @verdict?.sooner_way is some(way) { _ = ways_said.add(way) }
    plan = state.plan
    await until @lines != said

    // A deadline that's half typed can change the advice for a moment, which isn't worth saying.
    await sleep(3s)

    // A way that's only seconds sooner comes and goes as the minutes are rounded, so it's news
    // again only under another headline or plan.
    if @lines.first() != said.first() or state.plan != plan { ways_said.clear() }
  }
}

// A page can't speak once the screen has locked. The browser drops this hold whenever the page is
// hidden, and may refuse it, as on a low battery.
task keep_screen_on {
  restart on @is_guiding

  if @screen_hold is some(hold) {
    await hold.release() catch _ {}
  }

  while @is_guiding {
    if Window.is_visible() and window.supports("WakeLock") {
      @screen_hold = some(await navigator.wake_lock.request()) catch _ { none }
    }

    await Window.wait_for(["visibilitychange"])
  }
}
