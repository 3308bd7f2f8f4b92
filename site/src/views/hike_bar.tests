import test_tabs { BrowserTab, open_tab, wait }
import ../pages {
  advice, long_plan, open_after, open_ticked, open_with, partway_to_l2, plain, plan_with_shortcut,
  press, press_each, shown, simple_plan, skip_minutes, start_at_eight,
}

with test_tabs

test "a rehearsal begins at the planned start, and its clock only moves when it's told to" {
  set_time_limit(120s)
  tab = open_with(simple_plan())
  press(tab, "Rehearse it first", then: 1m)
  press(tab, "Set off for Pond", then: 1m)
  expect advice(tab)[0] == "8:00 AM · On the way to Pond"
  skip_minutes(tab, 5)
  tab.click("Skip to next tick")
  expect tab.is_disabled("Skip to next tick")
  press(tab, "We’ve reached Pond", then: 1m)
  tab.reload()
  expect advice(tab)[0] == "8:40 AM · At Pond" and tab.is_visible("Rehearsal")
}

test "the hike after a rehearsal goes by the real clock" {
  tab = open_with(simple_plan())
  press(tab, "Rehearse it first", then: 1m)
  tab.click("End hike")
  tab.click("End it")
  wait(1s)
  tab.click("Start the hike now")
  wait(2m)
  expect advice(tab)[0] == "7:03 AM · At Trailhead" and not tab.is_visible("Rehearsal")
}

test "ending a hike early has to be confirmed" {
  set_time_limit(120s)
  tab = start_at_eight(simple_plan())
  tab.click("End hike")
  tab.click("Cancel")
  expect tab.is_visible("Set off for Pond")
  tab.click("End hike")
  tab.click("End it")
  expect tab.is_visible("Start the hike now")
}

test "a hike that got down late says so, and is ended without a question" {
  var plan = long_plan()
  (plan.deadline.hour, plan.deadline.minute) = (9, 30)
  tab = open_ticked(plan, [
    ("08:00", :go_on), ("08:40", :reach), ("09:10", :go_home(:back(0))), ("09:36", :reach),
  ])
  expect advice(tab)
    == ["Farthest landmark: L1", "Everyone’s down", "Back at 9:36 AM, 6 min after the deadline."]
  tab.click("End hike")
  expect shown(tab, "dialog h2") == [] and advice(tab)[1] == "L1 is within reach"
}

test "a hike can still be ended once everyone has been removed" {
  set_time_limit(120s)
  tab = open_after(long_plan(), [40])
  press_each(tab, ["Group", "Remove Hal", "Remove", "Remove Wen", "Remove", "Guide"])

  expect shown(tab, ".not-ready h2") == ["There’s nothing to time yet"]
  expect shown(tab, ".not-ready button") == ["Enter the group", "End hike"]
  press(tab, "End hike")
  expect shown(tab, "dialog h2") == ["End this hike?"]
  tab.click("End it")
  expect shown(tab, ".not-ready button") == ["Enter the group"]
}

test "midnight doesn't bring a new deadline" {
  var plan = simple_plan()
  (plan.start.hour, plan.start.minute) = (23, 58)
  tab = open_with(plan)
  tab.click("Rehearse it first")
  skip_minutes(tab, 5)
  expect advice(tab)[..2] == ["12:03 AM · At Trailhead", "No landmark is within reach"]
}

fn is_asking(tab: BrowserTab, question: Str) -> Bool { plain(tab.screen()).contains(question) }

test "undoing a tick asks first, and declining changes nothing" {
  set_time_limit(120s)
  tab = partway_to_l2()
  tab.click("Undo tick")
  expect is_asking(tab, "Undo setting off for L2 at 8:40 AM?")
  expect is_asking(tab, "Ticking it again takes the time then, until you change it")
  tab.click("Cancel")
  expect advice(tab) == [
    "9:15 AM · On the way to L2",
    "Go on as far as L3",
    "Back at 11:12 AM, with 53 min to spare.",
  ]
  for button in ["Undo tick", "Undo it"] { tab.click(button) }
  expect advice(tab)
    == ["9:15 AM · At L1", "Go on as far as L3", "Back at 11:47 AM, with 18 min to spare."]
}

test "nothing is undone if another tab has changed the ticks since the question" {
  set_time_limit(120s)
  (buttons, place) = each<(List<Text>, Text)>(
    (["Stop for a rest"], "Resting before L2"),
    (["Undo tick", "Undo it"], "At L1"),
    (["Undo tick", "Undo it", "Set off for L2"], "On the way to L2"),
  )
  (tab, other) = (partway_to_l2(), open_tab("/"))
  tab.click("Undo tick")
  press_each(other, buttons)
  tab.click("Undo it")
  expect advice(tab)[0] == "9:15 AM · {place}"
  expect tab.is_visible("The ticks have changed in another tab, so nothing was undone.")
}

test "each kind of tick is named, and undone in turn" {
  set_time_limit(120s)
  tab = open_after(plan_with_shortcut(), [40, 40])
  (buttons, names) = each<(List<Text>, List<Text>)>(
    (["Set off for Peak", "Turn around"], ["turning around", "setting off for Peak"]),
    (["Head back to Pond"], ["heading back to Pond", "reaching Hut"]),
    (
      ["Head home by Cutoff", "Stop for a rest", "Move on again"],
      ["moving on again", "stopping for a rest", "heading home by Cutoff"],
    ),
  )
  press_each(tab, buttons)
  for name in names {
    tab.click("Undo tick")
    expect is_asking(tab, "Undo {name} at 9:20 AM?")
    tab.click("Undo it")
  }
}
