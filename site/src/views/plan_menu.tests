import test_tabs { BrowserTab, css, open_tab }
import ../pages { advice, open_with, press_each, shown, simple_plan, wheelchair_plan }
import ../rules/examples { stretch }

with test_tabs

fn open_file(tab: BrowserTab, contents: [u8]) {
  tab.click("Plan")
  tab.click("Open a plan")
  tab.add_file("plan.json", "application/json", contents)
  tab.drop_files(css(".drop-zone"), ["plan.json"])
}

test "a plan that was saved to a file comes back after a fresh start" {
  set_time_limit(120s)
  tab = open_with(simple_plan())
  for button in ["Plan", "Save the plan to a file", "Plan", "New trail and group", "Go ahead"] {
    tab.click(button)
  }

  expect shown(tab, ".not-ready button") == ["Enter the trail", "Enter the group"]
  file = tab.downloads()[0]
  expect file.name == "Test Hill.json"
  open_file(tab, file.body)
  expect advice(tab)[2] == "Back at 10:28 AM, with 1 h 12 min to spare."
}

test "a plan's file keeps a limit that was entered, though the equipment's guess covers it" {
  set_time_limit(120s)
  var plan = wheelchair_plan(stretch(0.5, surface: :rocky))
  plan.deadline.minute = 45
  tab = open_with(plan)
  expect advice(tab)[1] == "L5 is within reach"
  expect advice(tab)[2].starts_with("Back at 10:48 AM by Cutoff,")
  for button in ["Group", "Edit Hal", "Rocky"] { tab.click(button) }
  tab.type("Equipment", "Handcycle")
  press_each(tab, ["Save", "Trail"])
  tab.type("Trail’s name", "")
  press_each(tab, ["Plan", "Save the plan to a file", "Plan", "New trail and group", "Go ahead"])

  file = tab.downloads()[0]
  expect file.name == "Hike.json"
  open_file(tab, file.body)
  press_each(tab, ["Group", "Edit Hal"])
  tab.type("Equipment", "Trail wheelchair")
  expect not tab.is_checked("Rocky") and tab.value("Width needed (in)") == "32"
  press_each(tab, ["Save", "Guide"])
  expect advice(tab)[1] == "L4 is within reach" and advice(tab)[2].starts_with("Back at 11:36 AM,")
}

test "a file that isn't a plan changes nothing" {
  tab = open_with(simple_plan())
  open_file(tab, `{}`)
  expect tab.is_visible("That isn’t a plan from this page, so nothing has changed.")
  tab.click("Cancel")
  expect advice(tab)[1] == "Hut is within reach"
}

test "a new trail can keep the group" {
  tab = open_with(simple_plan())
  for button in ["Plan", "New trail, same group", "Go ahead"] { tab.click(button) }
  expect shown(tab, ".not-ready button") == ["Enter the trail"]
}

test "the plan can't be replaced once a hike has begun, even in another tab" {
  set_time_limit(120s)
  tab = open_with(simple_plan())
  tab.click("Plan")
  tab.click("Load the sample")
  open_tab("/").click("Start the hike now")
  tab.click("Go ahead")
  expect tab.is_visible("Test Hill")
  tab.click("Plan")
  expect tab.is_disabled("Load the sample")
  for button in ["End the hike, to change plans", "End it", "Plan"] { tab.click(button) }
  expect tab.is_enabled("Load the sample")
}

test "the sample isn't passed off as a saved plan that can't be read" {
  tab = open_tab("/")
  tab.store(:unsent, "turnaround", "damaged")
  expect tab.has_text(css(".alert"), "couldn’t be read")
}
