import test_tabs { css, open_blank_tab, wait }
import ../pages {
  advice, correct_pace, enter, long_plan, open_after, plan_with_shortcut, press, press_each, shown,
  simple_plan, skip_minutes, start_at_eight,
}
import ../rules/examples { stretch, trail_of }

with test_tabs

test "a hike that goes to plan turns at the hut, and gets down" {
  set_time_limit(120s)
  tab = start_at_eight(simple_plan())
  expect advice(tab) == [
    "8:00 AM · At Trailhead",
    "Go on as far as Hut",
    "Back at 10:28 AM, with 1 h 12 min to spare.",
  ]
  press(tab, "Set off for Pond", then: 40m)
  press(tab, "We’ve reached Pond", then: 1m)
  press(tab, "Set off for Hut", then: 20m)
  press(tab, "Stop for a rest", then: 10m)
  expect advice(tab) == [
    "9:11 AM · Resting before Hut",
    "Go on as far as Hut",
    "Back at 10:29 AM, with 1 h 11 min to spare.",
  ]
  expect (tab.attribute(css(".scene .group"), "style") else "").contains("left: 49.5%")
  press(tab, "Move on again", then: 20m)
  press(tab, "We’ve reached Hut", then: 1m)
  expect advice(tab) == [
    "9:32 AM · At Hut",
    "Turn back here",
    "Start home by 10:52 AM. Back at 10:30 AM, with 1 h 10 min to spare.",
  ]
  expect shown(tab, ".choices button") == ["Head back to Pond", "Go on against advice"]
  press(tab, "Head back to Pond", then: 24m)
  press(tab, "We’ve reached Pond", then: 1m)
  expect advice(tab)[1] == "Heading home, on time"
  press(tab, "Head back to Trailhead", then: 24m)
  press(tab, "We’ve reached Trailhead", then: 5m)
  expect advice(tab) == [
    "Farthest landmark: Hut",
    "Everyone’s down",
    "Back at 10:21 AM, 1 h 39 min before the deadline.",
  ]
  expect shown(tab, ".mark.main .name") == ["Hut"]
  tab.click("End hike")
  expect advice(tab)[1] == "Hut is within reach"
}

test "a slow leg eats the spare time, and lingering then moves the turnaround" {
  set_time_limit(120s)
  tab = start_at_eight(simple_plan())
  press(tab, "Set off for Pond", then: 60m)
  press(tab, "We’ve reached Pond", then: 1m)

  // Legs now take 140% of their plan, which is 56 minutes up and 33.6 down.
  expect advice(tab)[2] == "Back at 11:34 AM, with 6 min to spare."
  wait(15m)
  expect advice(tab)[1] == "Go on as far as Hut"
  wait(1m)
  expect advice(tab) == [
    "9:17 AM · At Pond",
    "Turn back here",
    "Start home by 11:06 AM. Back at 9:51 AM, with 1 h 49 min to spare.",
  ]
  press(tab, "Go on against advice", then: 1m)
  expect advice(tab)[1] == "Turn back now" and shown(tab, ".lead") == ["Turn around"]
}

test "an early storm turns the group round in the middle of a leg" {
  set_time_limit(120s)
  tab = start_at_eight(simple_plan())
  press(tab, "Set off for Pond", then: 10m)
  enter(tab, "Be down by", "09:00")
  expect advice(tab)[1..]
    == ["Turn back now", "Pond is out of reach. Back at 8:16 AM, with 24 min to spare."]
  press(tab, "Turn around", then: 1m)
  enter(tab, "Be down by", "08:30")
  expect advice(tab)[1..]
    == ["Heading home, running late", "Back at 8:16 AM, 6 min into your margin."]
  enter(tab, "Be down by", "08:12")
  expect advice(tab)[2] == "Back at 8:16 AM, 4 min after the deadline."
}

test "a group that's late on a slow leg isn't put on time by turning round" {
  set_time_limit(120s)
  tab = start_at_eight(simple_plan())
  press(tab, "Set off for Pond", then: 90m)
  enter(tab, "Be down by", "10:15")

  // Legs now take twice their plan, which is 48 minutes down, and Hal is owed a rest of 10.
  late = "Back at 10:28 AM, 13 min after the deadline."
  expect advice(tab)[1..] == ["Turn back now", "Pond is out of reach. {late}"]
  tab.click("Turn around")
  expect advice(tab)[1..] == ["Heading home, running late", late]
}

test "a hike that starts after the deadline is never told to set off" {
  set_time_limit(120s)
  tab = start_at_eight(simple_plan())
  enter(tab, "Be down by", "07:00")
  expect advice(tab)[1] == "No landmark is within reach" and tab.count(css(".lead")) == 0
}

test "the group can go home by a shortcut, or keep to the trail" {
  set_time_limit(120s)
  tab = start_at_eight(plan_with_shortcut())
  press_each(
    tab,
    ["Set off for Pond", "We’ve reached Pond", "Set off for Hut", "We’ve reached Hut"],
    then: 1m,
  )

  expect shown(tab, ".choices button")
    == ["Set off for Peak", "Head home by Cutoff", "Head back to Pond"]
  press(tab, "Head home by Cutoff", then: 1m)
  expect advice(tab)[2] == "Back at 8:29 AM by Cutoff, with 3 h 11 min to spare."
  expect shown(tab, ".choices button") == ["We’ve reached Trailhead", "Stop for a rest"]
}

test "a double tap ticks once, a wrong tick can be undone, and a reload loses nothing" {
  set_time_limit(120s)
  tab = start_at_eight(simple_plan())
  tab.double_click("Set off for Pond")
  wait(10m)
  press(tab, "We’ve reached Pond", then: 1m)
  tab.click("Undo tick")
  press(tab, "Undo it", then: 1m)
  tab.reload()
  expect advice(tab) == [
    "8:12 AM · On the way to Pond",
    "Go on as far as Hut",
    "Back at 10:28 AM, with 1 h 12 min to spare.",
  ]
}

test "ending a hike early has to be confirmed" {
  set_time_limit(120s)
  tab = start_at_eight(simple_plan())
  tab.click("End hike")
  tab.click("Cancel")
  expect tab.is_visible("Set off for Pond")
  tab.click("End hike")
  tab.click("End it")
  expect tab.is_visible("Start the hike now")
}

test "two tabs keep one log" {
  set_time_limit(120s)
  tab = start_at_eight(simple_plan())
  other = open_blank_tab()
  other.visit("/")
  tab.click("Set off for Pond")
  other.click("Stop for a rest")
  expect advice(tab)[0] == "8:00 AM · Resting before Pond"
}

test "Hal's good climbs don't speed up Wen's descent" {
  tab = open_after(long_plan(), [30, 30, 30, 30])
  expect advice(tab) == [
    "10:00 AM · At L4",
    "Turn back here",
    "Start home by 10:29 AM. Back at 11:36 AM, with 29 min to spare.",
  ]
  expect shown(tab, ".landmarks .back") == ["12:31 PM"]
}

test "Wen is counted on for her own gain, and not for Hal's greater one" {
  tab = open_after(long_plan(), [27, 27, 27, 27])
  expect advice(tab)[1..]
    == ["Turn back here", "Start home by 10:38 AM. Back at 11:15 AM, with 50 min to spare."]
  expect shown(tab, ".landmarks .back") == ["12:06 PM"]
  expect shown(tab, ".landmarks .badge") == ["1 min short"]
}

fn advice_after(minutes: [Int]) -> List<Text> { advice(open_after(long_plan(), minutes))[1..] }

test "Hal's gain still counts on the climbs" {
  expect advice_after([30]) == ["Go on as far as L4", "Back at 11:42 AM, with 23 min to spare."]
}

test "a slow leg slows everyone" {
  expect advice_after([50]) == ["Go on as far as L3", "Back at 11:53 AM, with 12 min to spare."]
}

test "a gain on one leg is lost on a slower one" {
  expect advice_after([24, 36]) == ["Go on as far as L4", "Back at 11:39 AM, with 26 min to spare."]
}

test "a leg that was ticked off far too soon is nobody's gain" {
  expect advice_after([30, 5]) == ["Go on as far as L4", "Back at 11:15 AM, with 50 min to spare."]
}

test "a gain isn't counted again once the pace has been corrected to match it" {
  set_time_limit(120s)
  var plan = long_plan()
  plan.members.retain(member => member.name == "Wen")
  tab = open_after(plan, [24, 24])
  expect advice(tab)[1..] == ["Go on as far as L5", "Back at 11:43 AM, with 22 min to spare."]
  correct_pace(tab, "Wen", "3")
  expect advice(tab)[1..] == ["Go on as far as L5", "Back at 11:36 AM, with 29 min to spare."]
}

test "a group that's ready before its time to start home is told to finish its rest" {
  set_time_limit(120s)
  var plan = simple_plan()
  plan.members[0].rest_minutes = 30
  (plan.deadline.hour, plan.deadline.minute) = (9, 55)
  tab = open_after(plan, [40])
  on_time: List<Text> = [
    "Turn back here",
    "Start home by 9:11 AM. Back at 9:34 AM, with 1 min to spare.",
  ]
  expect advice(tab)[1..] == on_time

  // If they left at 9:05, Hal would need the whole 30 minutes again on the way down.
  skip_minutes(tab, 25)
  expect advice(tab)[1..] == on_time
  expect shown(tab, ".callouts p") == ["Rest until 9:10 AM, for Hal."]
}

test "a landmark doesn't come within reach because a leg has become overdue" {
  set_time_limit(120s)
  var plan = long_plan()
  plan.trail = trail_of([
    stretch(1, surface: :boardwalk),
    stretch(2),
    stretch(0.96),
    stretch(3, surface: :gravel),
  ])
  (plan.deadline.hour, plan.deadline.minute) = (17, 50)
  tab = open_after(plan, [75, 50])
  press(tab, "Set off for L3")
  expect advice(tab)[1] == "Go on as far as L3"

  // This leg is due after 29.8 minutes, and is less late than the two before it were together.
  skip_minutes(tab, 30)
  expect advice(tab)[1] == "Go on as far as L3"
  expect shown(tab, ".learned [data-surface=gravel] .figure") == ["59% more time"]
}

test "a group that crawls back over part of a leg isn't expected to speed up afterward" {
  set_time_limit(120s)
  tab = open_after(long_plan(), [40, 40])
  press(tab, "Set off for L3")
  skip_minutes(tab, 30)
  press(tab, "Turn around")

  // The whole descent should take 24 minutes, and three quarters of it take 80, which is 150% in
  // all.
  skip_minutes(tab, 80)
  tab.click("We’ve reached L2")
  expect advice(tab)[1..]
    == ["Heading home, running late", "Back at 12:22 PM, 17 min into your margin."]
}
