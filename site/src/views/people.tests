import test_tabs { css }
import ../pages { advice, open_with, plan_with_shortcut, shown, simple_plan }

with test_tabs

test "a slower person who joins sets the pace on the way down" {
  tab = open_with(simple_plan())
  tab.click("Group")
  tab.click("Add a person")
  tab.type("Name", "Ida")
  tab.type("Equipment", "Rolling walker")
  tab.type("Level pace (mph)", "2")
  tab.type("Rests for (min)", "5")
  tab.type("After every (min)", "60")
  tab.click("Gravel")
  tab.click("Save")
  expect shown(tab, ".people h3") == ["Hal", "Wen", "Ida"]
  expect shown(tab, ".people li:last-child dd:not(.surfaces)") == [
    "2.0 mph on level pavement",
    "5 min after every 1 h",
    "28 in of width, slopes up to 10%, no steps",
  ]
  expect shown(tab, ".people li:last-child .badge") == ["Paved", "Boardwalk", "Packed dirt"]

  // Ida takes 39.6 minutes up a leg, which is just ahead of Hal, and 30 down.
  tab.click("Guide")
  expect advice(tab)[2] == "Back at 10:40 AM, with 1 h to spare."
}

test "a shortcut is withdrawn when someone's equipment turns out to be too wide" {
  tab = open_with(plan_with_shortcut())
  expect tab.has_text(css("main"), "Cutoff")
  tab.click("Group")
  tab.click("Edit Hal")
  tab.type("Width needed (in)", "61")
  tab.click("Save")
  expect shown(tab, ".people h3") == ["Hal", "Wen"]
  tab.click("Guide")
  expect advice(tab)[1] == "Hut is within reach" and not tab.has_text(css("main"), "Cutoff")
}

test "with everyone removed, there's no advice" {
  tab = open_with(simple_plan())
  tab.click("Group")
  for name in ["Hal", "Wen"] {
    tab.click("Remove {name}")
    tab.click("Remove")
  }

  tab.click("Guide")
  expect advice(tab).is_empty()
  tab.click("Enter the group")
  expect tab.is_visible("Nobody is in the group yet.")
}
