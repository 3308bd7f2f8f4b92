// What the page shows once the plan has been put right during a hike.
import test_tabs { BrowserTab }
import ./pages { advice, correct_leg, correct_pace, long_plan, open_after, shown }
import ./rules/ground { Length }
import ./rules/group { Speed }

with test_tabs

fn after_first_mile(entered: Length, minutes: Int) -> BrowserTab {
  var plan = long_plan()
  plan.trail.legs[0].ground.length = entered
  tab = open_after(plan, [minutes])
  correct_leg(tab, "L1", "Length (miles)", "1")
  tab
}

test "a leg that was entered as too long shows its slowness once it's corrected" {
  set_time_limit(120s)
  tab = after_first_mile(1.5, 60)

  // A climb now takes 56 minutes, and a descent 33.6.
  expect advice(tab)[1..] == ["Go on as far as L2", "Back at 11:04 AM, with 1 h 1 min to spare."]
  expect shown(tab, ".landmarks .back")[..2] == ["11:04 AM", "12:33 PM"]
  expect shown(tab, ".learned dd") == ["40% more time", "Timed on 1 leg"]
  expect shown(tab, ".learned small") == ["1 h moving, against 1 h planned"]
}

test "a leg that seemed too quick to learn from counts once it's corrected" {
  set_time_limit(120s)
  tab = after_first_mile(10, 50)
  expect advice(tab)[1..] == ["Go on as far as L3", "Back at 11:53 AM, with 12 min to spare."]
  expect shown(tab, ".learned dd") == ["20% more time", "Timed on 1 leg"]
  expect shown(tab, ".learned small") == ["Too quick to learn from"]
}

test "a leg that was entered as gravel shows its slowness once it's corrected to paved" {
  set_time_limit(120s)
  var plan = long_plan()
  plan.trail.legs[0].ground.surface = :gravel
  tab = open_after(plan, [56])
  correct_leg(tab, "L1", "Surface", "Paved")
  expect advice(tab)[1..] == ["Go on as far as L2", "Back at 10:53 AM, with 1 h 12 min to spare."]
  expect shown(tab, ".landmarks .back")[..2] == ["10:53 AM", "12:17 PM"]
}

fn advice_for_wen(entered: Speed, minutes: Int, corrected: Str) -> List<Text> {
  var plan = long_plan()
  plan.members.retain(member => member.name == "Wen")
  plan.members[0].speed = entered
  tab = open_after(plan, [minutes, minutes])
  correct_pace(tab, "Wen", corrected)
  advice(tab)[1..]
}

test "a pace that's corrected upward isn't counted on by someone who hasn't kept it" {
  set_time_limit(120s)
  expect advice_for_wen(2, 36, "2.4")
    == ["Go on as far as L3", "Back at 11:13 AM, with 52 min to spare."]
}

test "a pace that's changed downward counts in full" {
  set_time_limit(120s)
  expect advice_for_wen(2.4, 30, "2")
    == ["Go on as far as L3", "Back at 11:03 AM, with 1 h 2 min to spare."]
}

test "a gain isn't counted again once the pace has been corrected to match it" {
  set_time_limit(120s)
  var plan = long_plan()
  plan.members.retain(member => member.name == "Wen")
  tab = open_after(plan, [24, 24])
  expect advice(tab)[1..] == ["Go on as far as L5", "Back at 11:43 AM, with 22 min to spare."]
  correct_pace(tab, "Wen", "3")
  expect advice(tab)[1..] == ["Go on as far as L5", "Back at 11:36 AM, with 29 min to spare."]
}

test "sending the slowest person home doesn't make the others look slow" {
  set_time_limit(120s)
  tab = open_after(long_plan(), [40, 40])
  for button in ["Group", "Remove Hal", "Remove", "Guide"] { tab.click(button) }
  as_planned: List<Text> = ["Go on as far as L4", "Back at 11:56 AM, with 9 min to spare."]
  expect advice(tab)[1..] == as_planned
  tab.reload()
  expect advice(tab)[1..] == as_planned
  expect shown(tab, ".learned dd") == ["As planned", "Timed on 2 legs"]
}

test "each surface's words come from the reading that sets its figure" {
  set_time_limit(120s)
  var plan = long_plan()
  plan.trail.legs[0].ground.surface = :gravel
  plan.trail.legs[4].ground.surface = :gravel
  tab = open_after(plan, [56])
  correct_leg(tab, "L1", "Surface", "Paved")
  expect shown(tab, ".learned dd")
    == ["32% more time", "Timed on 1 leg", "32% more time", "Guessed from the others"]
}

test "the person who's named as slowest sets the time that's used" {
  set_time_limit(120s)
  var plan = long_plan()
  plan.trail.legs[1].ground.length = 10
  plan.trail.legs[2].ground.slope = 2
  tab = open_after(plan, [30, 60])
  expect shown(tab, ".landmarks .slowest")[0] == "Wen"
  expect shown(tab, ".learned dd") == ["As planned", "Timed on 1 leg", "Limited by Wen’s pace"]

  // Hal's 30 minutes for the gentle climb had become 24, and are now 33.6, against Wen's 27.5.
  correct_leg(tab, "L2", "Length (miles)", "1")
  expect shown(tab, ".landmarks .slowest")[0] == "Hal"
  expect shown(tab, ".learned dd") == ["12% more time", "Timed on 2 legs"]
}
