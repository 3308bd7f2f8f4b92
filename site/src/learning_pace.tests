// How the legs so far change the advice.
import test_tabs
import ./pages { advice, long_plan, open_after, open_with, press, shown, skip_minutes }
import ./rules/examples { stretch, trail_of }

with test_tabs

test "Hal's good climbs don't speed up Wen's descent" {
  tab = open_after(long_plan(), [30, 30, 30, 30])
  expect advice(tab) == [
    "10:00 AM · At L4",
    "Turn back here",
    "Start home by 10:29 AM. Back at 11:36 AM, with 29 min to spare.",
  ]
  expect shown(tab, ".landmarks .back") == ["12:31 PM"]
}

test "Wen is counted on for her own gain, and not for Hal's greater one" {
  tab = open_after(long_plan(), [27, 27, 27, 27])
  expect advice(tab)[1..]
    == ["Turn back here", "Start home by 10:38 AM. Back at 11:15 AM, with 50 min to spare."]
  expect shown(tab, ".landmarks .back") == ["12:06 PM"]
  expect shown(tab, ".landmarks .badge") == ["1 min short"]
}

fn advice_after(minutes: [Int]) -> List<Text> { advice(open_after(long_plan(), minutes))[1..] }

test "Hal's gain still counts on the climbs" {
  expect advice_after([30]) == ["Go on as far as L4", "Back at 11:42 AM, with 23 min to spare."]
}

test "a slow leg slows everyone" {
  expect advice_after([50]) == ["Go on as far as L3", "Back at 11:53 AM, with 12 min to spare."]
}

test "a gain on one leg is lost on a slower one" {
  expect advice_after([24, 36]) == ["Go on as far as L4", "Back at 11:39 AM, with 26 min to spare."]
}

test "a leg that was ticked off far too soon is nobody's gain" {
  expect advice_after([30, 5]) == ["Go on as far as L4", "Back at 11:15 AM, with 50 min to spare."]
}

test "a landmark doesn't come within reach because a leg has become overdue" {
  set_time_limit(120s)
  var plan = long_plan()
  plan.trail = trail_of([
    stretch(1, surface: :boardwalk),
    stretch(2),
    stretch(0.96),
    stretch(3, surface: :gravel),
  ])
  (plan.deadline.hour, plan.deadline.minute) = (17, 50)
  tab = open_after(plan, [75, 50])
  press(tab, "Set off for L3")
  expect advice(tab)[1] == "Go on as far as L3"

  // This leg is due after 29.8 minutes, and is less late than the two before it were together.
  skip_minutes(tab, 30)
  expect advice(tab)[1] == "Go on as far as L3"
  expect shown(tab, ".learned [data-surface=gravel] .figure") == ["59% more time"]
}

test "a group that crawls back over part of a leg isn't expected to speed up afterward" {
  set_time_limit(120s)
  tab = open_after(long_plan(), [40, 40])
  press(tab, "Set off for L3")
  skip_minutes(tab, 30)
  press(tab, "Turn around")

  // The whole descent should take 24 minutes, and three quarters of it take 80, which is 150% in
  // all.
  skip_minutes(tab, 80)
  tab.click("We’ve reached L2")
  expect advice(tab)[1..]
    == ["Heading home, running late", "Back at 12:22 PM, 17 min into your margin."]
}

test "once Hal has gained on Wen, it's her pace that's named on a gentler climb" {
  var plan = long_plan()
  plan.trail.legs[1].ground.slope = 2
  expect shown(open_with(plan), ".landmarks .slowest")[1] == "Hal"

  // Hal's 30 minutes for that leg become 24, and Wen still needs her 27.5.
  tab = open_after(plan, [30])
  expect shown(tab, ".landmarks .slowest") == ["Wen", "Hal", "Hal", "Hal"]
  expect shown(tab, ".itinerary .facts")[..2]
    == ["1.00 mi · 2% up · pavement · Wen’s pace", "1.00 mi · 4% up · pavement · Hal’s pace"]
}
