import test_tabs { css, wait }
import ../pages {
  advice, enter, open_after, plan_with_shortcut, press, press_each, shown, simple_plan,
  skip_minutes, start_at_eight,
}

with test_tabs

test "a hike that goes to plan turns at the hut, and gets down" {
  set_time_limit(120s)
  tab = start_at_eight(simple_plan())
  expect advice(tab) == [
    "8:00 AM · At Trailhead",
    "Go on as far as Hut",
    "Back at 10:28 AM, with 1 h 12 min to spare.",
  ]
  press(tab, "Set off for Pond", then: 40m)
  press(tab, "We’ve reached Pond", then: 1m)
  press(tab, "Set off for Hut", then: 20m)
  press(tab, "Stop for a rest", then: 10m)
  expect advice(tab) == [
    "9:11 AM · Resting before Hut",
    "Go on as far as Hut",
    "Back at 10:29 AM, with 1 h 11 min to spare.",
  ]
  expect (tab.attribute(css(".scene .group"), "style") else "").contains("left: 49.5%")
  press(tab, "Move on again", then: 20m)
  press(tab, "We’ve reached Hut", then: 1m)
  expect advice(tab) == [
    "9:32 AM · At Hut",
    "Turn back here",
    "Start home by 10:52 AM. Back at 10:30 AM, with 1 h 10 min to spare.",
  ]
  expect shown(tab, ".choices button") == ["Head back to Pond", "Go on against advice"]
  press(tab, "Head back to Pond", then: 24m)
  press(tab, "We’ve reached Pond", then: 1m)
  expect advice(tab)[1] == "Heading home, on time"
  press(tab, "Head back to Trailhead", then: 24m)
  press(tab, "We’ve reached Trailhead", then: 5m)
  expect advice(tab) == [
    "Farthest landmark: Hut",
    "Everyone’s down",
    "Back at 10:21 AM, 1 h 39 min before the deadline.",
  ]
  expect shown(tab, ".mark.main .name") == ["Hut"]
  tab.click("End hike")
  expect advice(tab)[1] == "Hut is within reach"
}

test "a slow leg eats the spare time, and lingering then moves the turnaround" {
  set_time_limit(120s)
  tab = start_at_eight(simple_plan())
  press(tab, "Set off for Pond", then: 60m)
  press(tab, "We’ve reached Pond", then: 1m)

  // Legs now take 140% of their plan, which is 56 minutes up and 33.6 down.
  expect advice(tab)[2] == "Back at 11:34 AM, with 6 min to spare."
  wait(15m)
  expect advice(tab)[1] == "Go on as far as Hut"
  wait(1m)
  expect advice(tab) == [
    "9:17 AM · At Pond",
    "Turn back here",
    "Start home by 11:06 AM. Back at 9:51 AM, with 1 h 49 min to spare.",
  ]
  press(tab, "Go on against advice", then: 1m)
  expect advice(tab)[1] == "Turn back now" and shown(tab, ".lead") == ["Turn around"]
}

test "an early storm turns the group round in the middle of a leg" {
  set_time_limit(120s)
  tab = start_at_eight(simple_plan())
  press(tab, "Set off for Pond", then: 10m)
  enter(tab, "Be down by", "09:00")
  expect advice(tab)[1..]
    == ["Turn back now", "Pond is out of reach. Back at 8:16 AM, with 24 min to spare."]
  press(tab, "Turn around", then: 1m)
  enter(tab, "Be down by", "08:30")
  expect advice(tab)[1..]
    == ["Heading home, running late", "Back at 8:16 AM, 6 min into your margin."]
  enter(tab, "Be down by", "08:12")
  expect advice(tab)[2] == "Back at 8:16 AM, 4 min after the deadline."
}

test "a group that's late on a slow leg isn't put on time by turning round" {
  set_time_limit(120s)
  tab = start_at_eight(simple_plan())
  press(tab, "Set off for Pond", then: 90m)
  enter(tab, "Be down by", "10:15")

  // Legs now take twice their plan, which is 48 minutes down, and Hal is owed a rest of 10.
  late = "Back at 10:28 AM, 13 min after the deadline."
  expect advice(tab)[1..] == ["Turn back now", "Pond is out of reach. {late}"]
  tab.click("Turn around")
  expect advice(tab)[1..] == ["Heading home, running late", late]
}

test "a hike that starts after the deadline is never told to set off" {
  set_time_limit(120s)
  tab = start_at_eight(simple_plan())
  enter(tab, "Be down by", "07:00")
  expect advice(tab)[1] == "No landmark is within reach" and tab.count(css(".lead")) == 0
}

test "the group can go home by a shortcut, or keep to the trail" {
  set_time_limit(120s)
  tab = start_at_eight(plan_with_shortcut())
  press_each(
    tab,
    ["Set off for Pond", "We’ve reached Pond", "Set off for Hut", "We’ve reached Hut"],
    then: 1m,
  )

  expect shown(tab, ".choices button")
    == ["Set off for Peak", "Head home by Cutoff", "Head back to Pond"]
  press(tab, "Head home by Cutoff", then: 1m)
  expect advice(tab)[2] == "Back at 8:29 AM by Cutoff, with 3 h 11 min to spare."
  expect shown(tab, ".choices button") == ["We’ve reached Trailhead", "Stop for a rest"]
}

test "a group that's ready before its time to start home is told to finish its rest" {
  set_time_limit(120s)
  var plan = simple_plan()
  plan.members[0].rest_minutes = 30
  (plan.deadline.hour, plan.deadline.minute) = (9, 55)
  tab = open_after(plan, [40])
  on_time: List<Text> = [
    "Turn back here",
    "Start home by 9:11 AM. Back at 9:34 AM, with 1 min to spare.",
  ]
  expect advice(tab)[1..] == on_time

  // If they left at 9:05, Hal would need the whole 30 minutes again on the way down.
  skip_minutes(tab, 25)
  expect advice(tab)[1..] == on_time
  expect shown(tab, ".callouts p") == ["Rest until 9:10 AM, for Hal."]
}
