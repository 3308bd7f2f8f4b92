import test_tabs { wait }
import ./pages {
  advice, change_time, enter, long_plan, long_plan_with_shortcut, open_after, open_next_morning,
  plain, plan_with_shortcut, press, press_each, shown, simple_plan, start_at_eight,
}

data SilentSpeaker {}

SilentSpeaker is Speaker {
  fn say(self, _text: Str) {}
}

fn said() -> List<Text> { Speaker.say.calls.map(call => plain(call.args.text)) }

test "each piece of news is said once, on any screen" with test_tabs, Speaker = SilentSpeaker {} {
  set_time_limit(120s)
  var plan = simple_plan()
  plan.members[1].rest_every = 10
  tab = start_at_eight(plan)
  tab.click("Speak")
  press(tab, "Set off for Pond", then: 1m)
  tab.click("Group")
  wait(11m)
  tab.click("Guide")
  press(tab, "Stop for a rest", then: 2m)
  enter(tab, "Be down by", "09:00")
  wait(3s)
  tab.click("Speak")
  press(tab, "Turn around", then: 1m)
  expect said() == [
    "Go on as far as Hut",
    "A rest is coming at 8:10 AM, for Wen.",
    "Stop for a rest now: 1 min for Wen.",
    "Rest until 8:13 AM, for Wen.",
    "No more rest is due for now.",
    "Turn back now",
  ]
}

test "the browser's own voice can be turned on and off" with test_tabs {
  set_time_limit(120s)
  tab = start_at_eight(simple_plan())
  press(tab, "Speak", then: 1m)
  expect tab.attribute("Speak", "aria-pressed") == "true"
  press(tab, "Speak", then: 1m)
  expect advice(tab)[0] == "8:02 AM · At Trailhead"
}

test "a sooner way is said once, until the advice changes"
    with test_tabs, Speaker = SilentSpeaker {} {
  set_time_limit(120s)
  tab = open_after(long_plan_with_shortcut(), [40, 40, 40, 40], then_minutes: 25)
  press_each(tab, ["Speak", "+5 min", "+5 min", "Go on against advice", "+5 min"], then: 1m)

  late: List<Text> = ["Turn back now", "There’s a sooner way by L5."]
  expect said() == late
  for deadline in ["13:00", "12:25"] {
    enter(tab, "Be down by", deadline)
    wait(5s)
  }

  expect said() == late + ["Go on as far as L5"] + late
}

test "a sooner way that skips a stop is said like any other"
    with test_tabs, Speaker = SilentSpeaker {} {
  var plan = long_plan_with_shortcut()
  plan.trail.legs[4].stop_minutes = 45
  press(open_after(plan, [40, 40, 40, 40], then_minutes: 25), "Speak", then: 1m)
  expect said() == ["Turn back now", "There’s a sooner way by L5."]
}

test "a way that's seconds sooner isn't said again each minute"
    with test_tabs, Speaker = SilentSpeaker {} {
  set_time_limit(120s)

  // From the Pond it's 24 minutes back, or 4 up to the Hut and 19.5 down from there.
  var plan = plan_with_shortcut()
  plan.trail.legs[1].ground.length = 0.1
  plan.trail.shortcuts[0].ground.length = 0.78
  tab = open_next_morning(plan)
  tab.click("Speak")
  var is_shown = List<Bool>()
  for _ in 0..6 {
    wait(30s)
    is_shown.push(advice(tab)[2].contains("sooner way"))
  }

  expect is_shown == [true, false, true, false, true, false]
  expect said() == ["Turn back now", "There’s a sooner way by Hut."]
}

test "what follows from a fixed tick is said, and the reminder isn't"
    with test_tabs, Speaker = SilentSpeaker {} {
  set_time_limit(120s)
  var plan = long_plan()
  plan.trail.legs[1].stop_minutes = 20
  tab = open_after(plan, [40, 5], then_minutes: 50)
  press(tab, "Speak", then: 1m)
  expect tab.is_visible("Did you miss a tick?")
  change_time(tab, 4, "09:20")
  wait(5s)
  expect said() == ["Go on as far as L3", "Planned stop at L2, until 9:40 AM."]
}

test "the offer of a shorter stop isn't said" with test_tabs, Speaker = SilentSpeaker {} {
  set_time_limit(120s)
  var plan = long_plan()
  plan.trail.legs[1].stop_minutes = 20
  tab = open_after(plan, [40, 55])
  press_each(tab, ["Speak", "+5 min"], then: 1m)
  expect shown(tab, ".offer p").size == 1
  expect said() == ["Turn back here", "Planned stop at L2, until 9:55 AM."]
}
