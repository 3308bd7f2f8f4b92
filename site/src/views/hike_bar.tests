import test_tabs { wait }
import ../pages { advice, open_with, simple_plan, tick }

with test_tabs

test "a rehearsal begins at the planned start, and its clock only moves when it's told to" {
  set_time_limit(120s)
  tab = open_with(simple_plan())
  tick(tab, "Rehearse it first")
  tick(tab, "Set off for Pond")
  expect advice(tab)[0] == "8:00 AM · On the way to Pond"
  tab.click("+5 min")
  tab.click("Skip to next tick")
  expect tab.is_disabled("Skip to next tick")
  tick(tab, "We’ve reached Pond")
  tab.reload()
  expect advice(tab)[0] == "8:40 AM · At Pond" and tab.is_visible("Rehearsal")
}

test "the hike after a rehearsal goes by the real clock" {
  tab = open_with(simple_plan())
  tick(tab, "Rehearse it first")
  tab.click("End hike")
  tab.click("End it")
  tab.click("Start the hike now")
  wait(2m)
  expect advice(tab)[0] == "7:03 AM · At Trailhead" and not tab.is_visible("Rehearsal")
}

test "midnight doesn't bring a new deadline" {
  var plan = simple_plan()
  (plan.start.hour, plan.start.minute) = (23, 58)
  tab = open_with(plan)
  tab.click("Rehearse it first")
  tab.click("+5 min")
  expect advice(tab)[..2] == ["12:03 AM · At Trailhead", "No landmark is within reach"]
}
