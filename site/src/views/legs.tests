import test_tabs { css }
import ../pages {
  advice, long_plan, open_after, open_with, plan_with_shortcut, press, press_each, shown,
  simple_plan, skip_minutes, start_at_eight,
}

with test_tabs

test "a leg that's entered is listed, and timed both ways" {
  var plan = simple_plan()
  plan.trail.legs.clear()
  tab = open_with(plan)
  tab.click("Enter the trail")
  tab.click("Add a leg")
  tab.type("Landmark at its end", "Falls")
  tab.type("Stop there (min)", "7")
  tab.type("Length (miles)", "0.5")
  tab.type("Average slope (%)", "-4")
  tab.type("Surface", "Paved")
  tab.type("Narrowest (in)", "30")
  tab.click("It has a spot that needs helpers")
  press(tab, "Save")
  expect tab.is_visible("Say what the helpers should do.")
  tab.type("What helpers do", "Watch the edge.")
  tab.type("Minutes each way", "2")
  tab.click("Save")
  expect shown(tab, ".legs .about > *") == [
    "Falls",
    "0.50 mi · 4% down · pavement · stop for 7 min",
    "Watch the edge. Help Hal (too narrow).",
  ]

  // That's 12 minutes down, 20 up, 5 of help each way and the stop.
  tab.click("Guide")
  expect advice(tab)[2] == "Back at 8:49 AM, with 2 h 51 min to spare."
}

test "a new leg starts with the last one's surface and width, and a new shortcut with neither" {
  set_time_limit(120s)
  var plan = long_plan()
  (plan.trail.legs[4].ground.surface, plan.trail.legs[4].ground.width) = (:gravel, 48)
  tab = open_with(plan)
  ground = ["Surface", "Narrowest (in)", "Length (miles)", "Average slope (%)"]
  press_each(tab, ["Trail", "Add a leg"])
  expect ground.map(field => tab.value(field)) == ["gravel", "48", "", ""]
  expect tab.value("Stop there (min)") == "0"
  press(tab, "Cancel")
  expect shown(tab, ".legs strong").size == 5
  tab.click("Add a shortcut")
  expect ground.map(field => tab.value(field)) == ["", "", "", ""]
}

test "legs can be put in a new order, and removed" {
  tab = open_with(plan_with_shortcut())
  tab.click("Trail")
  expect shown(tab, ".legs hgroup p") == ["3.00 mi from the trailhead, with 633 ft of climbing"]
  tab.press_in(css(".legs li:last-child button:not(.icon)"), "space")
  tab.press("up")
  tab.press("space")
  expect shown(tab, ".legs strong") == ["Pond", "Peak", "Hut"]
  tab.click("Remove Hut")
  tab.click("Remove")
  expect shown(tab, ".legs strong") == ["Pond", "Peak"]
}

test "on a hike, a leg can be corrected but not removed" {
  set_time_limit(120s)
  tab = start_at_eight(simple_plan())
  press(tab, "Set off for Pond", then: 1m)
  tab.click("Trail")
  expect not tab.is_visible("Remove Hut")
  tab.click("Edit Pond")
  tab.type("Length (miles)", "0.5")
  tab.click("Save")
  tab.click("Guide")
  expect advice(tab)[1..] == ["Go on as far as Peak", "Back at 11:00 AM, with 40 min to spare."]
}

test "a leg that's corrected after turning round on it still has all the way back" {
  set_time_limit(120s)
  var plan = simple_plan()
  plan.trail.legs[0].ground.length = 10
  tab = open_after(plan, [])
  press(tab, "Go on against advice")
  skip_minutes(tab, 30)
  for button in ["Turn around", "Trail", "Edit Pond"] { tab.click(button) }
  tab.type("Length (miles)", "1")
  for button in ["Save", "Guide"] { tab.click(button) }

  // In 30 minutes they climbed three quarters of a mile, which takes 18 to come down.
  expect advice(tab)[2] == "Back at 8:48 AM, with 2 h 52 min to spare."
}
