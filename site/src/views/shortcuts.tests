import test_tabs { css, open_tab }
import ../pages {
  advice, long_plan_with_shortcut, open_after, open_with, plan_with_shortcut, press, press_each,
  shown, simple_plan, start_at_eight,
}

with test_tabs

test "a shortcut that's entered uphill is listed and timed downhill" {
  tab = open_with(simple_plan())
  tab.click("Trail")
  tab.click("Add a shortcut")
  tab.type("Name", "Road")
  tab.type("From", "Trailhead")
  tab.type("To", "Trailhead")
  tab.type("Length (miles)", "2")
  tab.type("Average slope (%)", "6")
  tab.type("Surface", "Paved")
  tab.type("Narrowest (in)", "96")
  tab.click("Save")
  expect tab.is_visible("Choose two different landmarks.")
  tab.type("To", "Peak")
  tab.click("Save")
  expect shown(tab, ".cuts .about > *")
    == ["Road", "Peak to Trailhead", "2.00 mi · 6% down · pavement", "Everyone can use it."]

  // That's 120 minutes up, 47 down and two rests.
  tab.click("Guide")
  expect advice(tab)[2] == "Back at 11:07 AM by Road, with 33 min to spare."
}

test "a shortcut that isn't offered says why" {
  tab = open_tab("/")
  expect tab.screen().contains("Mine Road") and not tab.screen().contains("Goat Steps")
  tab.click("Trail")
  expect shown(tab, ".cuts strong") == ["Mine Road", "Goat Steps"]
  expect shown(tab, ".cuts .danger")
    == ["Not offered. It won’t do for Maya (steps), Theo (steps) and Ruth (steps)."]
}

test "a shortcut is removed only after a yes, and stays removed" {
  set_time_limit(120s)
  tab = open_with(long_plan_with_shortcut())
  before = advice(tab)
  expect before[1] == "L5 is within reach" and before[2].starts_with("Back at 11:45 AM by Cutoff,")
  press_each(tab, ["Trail", "Remove Cutoff", "Cancel", "Guide"])
  expect advice(tab) == before
  press_each(tab, ["Trail", "Remove Cutoff", "Remove"])
  expect tab.is_visible("With none, you’ll come back the way you went.")
  tab.click("Guide")
  for _ in 0..2 {
    expect advice(tab)[1..] == ["L3 is within reach", "Back at 11:12 AM, with 53 min to spare."]
    tab.reload()
  }
}

test "closing a shortcut during the hike moves the turnaround" {
  set_time_limit(120s)
  tab = start_at_eight(plan_with_shortcut())
  expect advice(tab)[1] == "Go on as far as Peak"
  for button in ["Trail", "Edit Cutoff", "It’s closed", "Save", "Guide"] { tab.click(button) }
  expect advice(tab)[1] == "Go on as far as Hut"
}

test "a shortcut is withdrawn for each thing that's entered against it" {
  set_time_limit(120s)
  (field, entry, barred) = each(
    ("Narrowest (in)", "35", "Hal (too narrow)"),
    ("Steepest pitch (%)", "16", "Hal (too steep)"),
    ("Surface", "Rocky", "Hal (rocks)"),
    ("It has steps or ledges", "", "Hal (steps)"),
  )
  tab = open_with(plan_with_shortcut())
  for button in ["Trail", "Edit Cutoff"] { tab.click(button) }
  if entry.is_empty() { tab.click(field) } else { tab.type(field, entry) }
  tab.click("Save")
  expect shown(tab, ".cuts .danger") == ["Not offered. It won’t do for {barred}."]
  tab.click("Guide")
  expect advice(tab)[1..] == ["Hut is within reach", "Back at 10:28 AM, with 1 h 12 min to spare."]
}

test "a group is turned back from a shortcut that it finds it can't use" {
  set_time_limit(120s)
  tab = open_after(plan_with_shortcut(), [40, 40])
  press(tab, "Head home by Cutoff")
  found = each("It’s closed", "It has steps or ledges")
  for button in ["+5 min", "Trail", "Edit Cutoff", found, "Save", "Guide"] { tab.click(button) }

  // That's the rest that Hal is owed, 5 minutes back to the Hut and 48 down. With steps, the part
  // that's done is rounded up.
  back = if found == "It’s closed" {
    "10:28 AM, with 1 h 12 min"
  } else {
    "10:29 AM, with 1 h 11 min"
  }

  sentence = "Back at {back} to spare."
  expect advice(tab)[1..] == ["Turn back now", "Cutoff can’t be used. {sentence}"]
  expect shown(tab, ".lead") == ["Turn around"]
  expect not tab.has_text(css(".callouts"), "before Trailhead")
  press(tab, "Turn around")
  expect advice(tab) == ["9:25 AM · On the way to Hut", "Heading home, on time", sentence]
  for button in ["+5 min", "We’ve reached Hut"] { tab.click(button) }
  expect shown(tab, ".choices button") == ["Head back to Pond"]
  expect shown(tab, ".callouts p") == ["Rest until 9:40 AM, for Hal."]
}
