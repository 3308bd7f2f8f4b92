import test_tabs { wait }
import ./pages { advice, enter, simple_plan, start_at_eight, tick }

data SilentSpeaker {}

SilentSpeaker is Speaker {
  fn say(self, _text: Str) {}
}

test "each piece of news is said once, on any screen" with test_tabs, Speaker = SilentSpeaker {} {
  set_time_limit(120s)
  var plan = simple_plan()
  plan.members[1].rest_every = 10
  tab = start_at_eight(plan)
  tab.click("Speak")
  tick(tab, "Set off for Pond")
  tab.click("Group")
  wait(11m)
  tab.click("Guide")
  tick(tab, "Stop for a rest", then_minutes: 2)
  enter(tab, "Be down by", "09:00")
  wait(3s)
  tab.click("Speak")
  tick(tab, "Turn around")
  expect Speaker.say.calls.map(call => call.args.text.replace("\u{202f}", " ")) == [
    "Go on as far as Hut",
    "A rest is coming at 8:10 AM, for Wen.",
    "Stop for a rest now: 1 min for Wen.",
    "Rest until 8:13 AM, for Wen.",
    "No more rest is due for now.",
    "Turn back now",
  ]
}

test "the browser's own voice can be turned on and off" with test_tabs {
  set_time_limit(120s)
  tab = start_at_eight(simple_plan())
  tick(tab, "Speak")
  expect tab.attribute("Speak", "aria-pressed") == "true"
  tick(tab, "Speak")
  expect advice(tab)[0] == "8:02 AM · At Trailhead"
}
