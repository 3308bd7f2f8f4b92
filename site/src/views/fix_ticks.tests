import test_tabs { BrowserTab, css, open_tab, wait }
import ../pages {
  advice, change_time, correct_leg, listed_ticks, long_plan, open_after, open_next_morning,
  open_ticked, press, press_each, press_in_row, shown, skip_minutes, start_at_eight,
}

with test_tabs

const reminder = "Did you miss a tick?"
const outdated = "The ticks have changed in another tab, so nothing was saved."

test "a setting off that was forgotten is put back to its time, and stays there" {
  set_time_limit(120s)
  tab = open_ticked(long_plan(), [
    ("08:00", :go_on), ("08:40", :reach), ("09:40", :go_on), ("09:40", :reach),
  ])
  expect shown(tab, ".landmarks .back")[0] == "11:32 AM" and tab.is_visible(reminder)
  change_time(tab, 3, "08:40")
  for _ in 0..2 {
    expect shown(tab, ".landmarks .back")[0] == "11:58 AM" and not tab.is_visible(reminder)
    expect shown(tab, ".learned .figure") == ["23% more time"]
    expect shown(tab, ".learned small")[1] == "1 h moving, against 40 min planned"
    expect listed_ticks(tab) == [
      "8:00 AM · Setting off for L1",
      "8:40 AM · Reaching L1",
      "8:40 AM · Setting off for L2 · Changed",
      "9:40 AM · Reaching L2",
    ]
    tab.reload()
  }
}

test "an arrival that was ticked late starts its stop sooner, and is undone by its new time" {
  set_time_limit(120s)
  var plan = long_plan()
  plan.trail.legs[1].stop_minutes = 20
  tab = open_after(plan, [40, 55])
  expect advice(tab)[1] == "Turn back here"
  change_time(tab, 4, "09:20")
  expect advice(tab)[1..] == ["Go on as far as L3", "Back at 11:32 AM, with 33 min to spare."]
  expect shown(tab, ".callouts p") == ["Planned stop at L2, until 9:40 AM."]
  expect shown(tab, ".learned strong") == ["L1, 8:40 AM", "L2, 9:20 AM"]
  tab.click("Undo tick")
  expect shown(tab, "dialog h2") == ["Undo reaching L2 at 9:20 AM?"]
}

test "a turn is judged afresh, and may be farther or nearer" {
  set_time_limit(120s)
  tab = open_ticked(long_plan(), [
    ("08:00", :go_on), ("08:40", :reach), ("09:00", :go_on), ("09:10", :turn_round),
  ])
  expect advice(tab)[2].starts_with("Back at 9:40 AM")
  change_time(tab, 3, "08:40")
  expect advice(tab)[2].starts_with("Back at 9:52 AM")
  change_time(tab, 4, "09:00")
  expect advice(tab)[2].starts_with("Back at 9:36 AM")
}

test "a corrected leg keeps what was planned when it was ticked off" {
  set_time_limit(120s)
  var plan = long_plan()
  plan.trail.legs[0].ground.length = 1.5
  tab = open_after(plan, [60])
  correct_leg(tab, "L1", "Length (miles)", "1")
  expect advice(tab)[1..] == ["Go on as far as L2", "Back at 11:04 AM, with 1 h 1 min to spare."]
  change_time(tab, 2, "08:50")
  expect advice(tab)[1..] == ["Go on as far as L3", "Back at 12:03 PM, with 2 min to spare."]
  expect shown(tab, ".learned small") == ["50 min moving, against 1 h planned"]
}

test "someone who was removed counts for the same legs" {
  set_time_limit(120s)
  tab = open_after(long_plan(), [40, 50])
  for button in ["Group", "Remove Hal", "Remove", "Guide"] { tab.click(button) }
  expect shown(tab, ".landmarks .back")[0] == "11:25 AM"
  change_time(tab, 4, "09:20")
  expect shown(tab, ".landmarks .back")[0] == "11:12 AM"
  expect shown(tab, ".learned .figure") == ["As planned"]
}

test "the first tick may go before the start, and a time that doesn't fit is refused" {
  set_time_limit(120s)
  tab = open_ticked(long_plan(), [("08:50", :go_on), ("08:50", :reach)])
  expect shown(tab, ".landmarks .back")[1] == "11:22 AM"
  change_time(tab, 1, "08:00")
  tab.click("Fix ticks")
  press_in_row(tab, 2)
  for (clock, reason) in [
    ("07:59", "That doesn’t fit."), ("", "Enter a time."), ("08:51", "That doesn’t fit."),
  ] {
    tab.type("Time", clock)
    press(tab, "Save")
    expect shown(tab, "dialog [role=alert]") == ["{reason} 8:00 AM to 8:50 AM would do."]
  }

  press_each(tab, ["Cancel", "Done"])
  expect shown(tab, ".landmarks .back")[1] == "11:53 AM"
  expect listed_ticks(tab) == ["8:00 AM · Setting off for L1 · Changed", "8:50 AM · Reaching L1"]
}

test "minutes are compared as they're shown" {
  set_time_limit(120s)
  tab = open_ticked(long_plan(), [("08:00", :go_on), ("08:40:30", :reach), ("08:45", :go_on)])
  change_time(tab, 3, "08:40")
  change_time(tab, 2, "08:40")
  expect listed_ticks(tab)[1..]
    == ["8:40 AM · Reaching L1", "8:40 AM · Setting off for L2 · Changed"]

  // At 9:20 the second leg has taken 39.5 minutes, and the first still has its 40.5.
  skip_minutes(tab, 35)
  wait(1s)
  tab.click("We’ve reached L2")
  expect tab.stored(:unsent, "turnaround")?.contains(`"actual":2370`) == true
  expect shown(tab, ".learned small")[0] == "41 min moving, against 40 min planned"
}

test "nothing is saved if another tab has changed the ticks since the change was begun" {
  set_time_limit(120s)
  tab = open_ticked(long_plan(), [("08:00", :go_on), ("08:40:30", :reach), ("08:45", :go_on)])
  other = open_tab("/")
  tab.click("Fix ticks")
  press_in_row(tab, 3)
  tab.type("Time", "08:41")
  for button in each<List<Text>>(["Stop for a rest"], ["End hike", "End it"]) {
    other.click(button)
  }

  before = tab.stored(:unsent, "turnaround")
  press(tab, "Save")
  expect tab.is_visible(outdated) and tab.stored(:unsent, "turnaround") == before
}

test "a tick can go up to now by the real clock, and no later" {
  set_time_limit(120s)
  tab = start_at_eight(long_plan())
  press(tab, "Set off for L1", then: 10m)
  tab.click("Fix ticks")
  press_in_row(tab, 1)
  tab.type("Time", "08:11")
  press(tab, "Save")
  expect shown(tab, "dialog [role=alert]") == ["That doesn’t fit. 12:00 AM to 8:10 AM would do."]
  wait(1m)
  press_each(tab, ["Save", "Done"])
  expect listed_ticks(tab) == ["8:11 AM · Setting off for L1 · Changed"]
}

test "a tick that was made the next day can be saved as it is, or put on the hike's own day" {
  set_time_limit(120s)
  tab = open_next_morning(long_plan())
  press_each(tab, ["Head back to Trailhead", "We’ve reached Trailhead"], then: 1m)
  change_time(tab, 4, "07:01")
  expect listed_ticks(tab)[3] == "7:01 AM · Reaching Trailhead"
  tab.click("Fix ticks")
  press_in_row(tab, 4)
  tab.type("Time", "09:10")
  press(tab, "Save")
  expect shown(tab, "dialog [role=alert]")
    == ["That doesn’t fit. No time on the day that the hike started would do."]
  press_each(tab, ["Cancel", "Done"])
  change_time(tab, 3, "08:45")
  change_time(tab, 4, "09:10")
  expect advice(tab)[1..] == ["Everyone’s down", "Back at 9:10 AM, 3 h 15 min before the deadline."]
}

fn enter_rest(tab: BrowserTab, start: Str, end: Str) {
  tab.type("Start", start)
  tab.type("End", end)
  press(tab, "Save")
}

fn remove_rest(tab: BrowserTab, row: Int) {
  tab.click("Fix ticks")
  press_in_row(tab, row, button: ".remove-rest")
  press_each(tab, ["Remove it", "Done"])
}

test "a rest that wasn't ticked is added within one spell of moving, and can be removed" {
  set_time_limit(120s)
  var plan = long_plan()
  (plan.members[0].rest_minutes, plan.members[0].rest_every) = (10, 60)
  tab = open_after(plan, [40, 50])
  first_advice = advice(tab)
  expect first_advice[1] == "Turn back here"
  expect shown(tab, ".callouts p") == ["Rest until 9:40 AM, for Hal."]
  for button in ["Fix ticks", "Add a rest"] { tab.click(button) }
  misfit = "A rest has to end after it starts, and lie within one spell of moving."
  for (start, end, reason) in [
    ("08:35", "08:45", misfit),
    ("09:00", "", "Enter both times."),
    ("09:10", "09:00", misfit),
  ] {
    enter_rest(tab, start, end)
    expect shown(tab, "dialog [role=alert]")
      == ["{reason} 8:00 AM to 8:40 AM, or 8:40 AM to 9:30 AM would do."]
  }

  enter_rest(tab, "09:00", "09:10")
  tab.click("Done")
  expect advice(tab)[1..] == ["Go on as far as L3", "Back at 11:42 AM, with 23 min to spare."]
  expect shown(tab, ".callouts p") == [] and shown(tab, ".learned .figure") == ["As planned"]
  expect listed_ticks(tab)[2..] == [
    "8:40 AM · Setting off for L2",
    "9:00 AM · Stopping for a rest · Added",
    "9:10 AM · Moving on again · Added",
    "9:30 AM · Reaching L2",
  ]
  remove_rest(tab, 4)
  expect advice(tab) == first_advice and listed_ticks(tab).size == 4
  expect shown(tab, ".callouts p") == ["Rest until 9:40 AM, for Hal."]
}

test "a rest gets its missing \"Move on again\", and the two are removed together" {
  set_time_limit(120s)
  tab = open_ticked(long_plan(), [("08:00", :go_on), ("08:30", :pause), ("08:55", :reach)])
  expect shown(tab, ".landmarks .back")[1] == "11:11 AM" and tab.is_visible(reminder)
  tab.click("Check the ticks")
  tab.click("Add “Move on again”")
  tab.type("Time", "08:56")
  press(tab, "Save")
  expect shown(tab, "dialog [role=alert]") == ["That doesn’t fit. 8:30 AM to 8:55 AM would do."]
  tab.type("Time", "08:35")
  press(tab, "Save")
  expect not tab.is_visible("Add “Move on again”")
  press_each(tab, ["Remove rest", "Cancel", "Done"])
  expect shown(tab, ".landmarks .back")[1] == "11:58 AM" and not tab.is_visible(reminder)
  expect listed_ticks(tab)[2] == "8:35 AM · Moving on again · Added"
  remove_rest(tab, 2)
  expect advice(tab)[1..] == ["Go on as far as L2", "Back at 10:50 AM, with 1 h 15 min to spare."]
}

test "a rest on the way that the group is on becomes its last tick, for Undo too" {
  set_time_limit(120s)
  tab = open_after(long_plan(), [40])
  press(tab, "Head back to Trailhead")
  for button in ["+5 min", "+5 min", "Fix ticks", "Add a rest"] { tab.click(button) }
  enter_rest(tab, "08:44", "08:50")
  tab.click("Done")
  expect advice(tab)[0] == "8:50 AM · On the way to Trailhead"
  expect advice(tab)[2].starts_with("Back at 9:10 AM")
  tab.click("Undo tick")
  expect shown(tab, "dialog h2") == ["Undo moving on again at 8:50 AM?"]
}

test "no rest is removed if another tab has changed the ticks since the question" {
  set_time_limit(120s)
  tab = open_ticked(long_plan(), [("08:00", :go_on), ("08:30", :pause)])
  tab.resize(360, 740)
  for button in ["Fix ticks", "Remove rest"] { tab.click(button) }
  open_tab("/").click("Move on again")
  press(tab, "Remove it")

  // The notice doesn't cover the list's buttons.
  notice = tab.bounding_box(css(".toast"))
  expect notice.y + notice.height < tab.bounding_box("Done").y
  tab.click("Done")
  expect tab.is_visible(outdated) and listed_ticks(tab).size == 3
}

test "on a phone, the latest ticks are in reach, and each control is large enough for a thumb" {
  set_time_limit(120s)
  var plan = long_plan()
  plan.trail.legs[4].landmark = "Lake" + "o".repeat(60)
  tab = open_after(plan, [40, 40, 40, 40])
  tab.resize(360, 740)
  press_each(tab, ["Go on against advice", "Stop for a rest"])
  tab.click(css(".choices button", text: "We’ve reached {plan.trail.legs[4].landmark}"))
  for button in ["Fix ticks", "Check the ticks"] { expect tab.bounding_box(button).height >= 44 }
  tab.click("Fix ticks")
  wait(1s)
  expect not tab.overflows_horizontally(css(".scroller"))
  for target in [
    css(".ticks li:last-child .tick"),
    css(".add-resume"),
    css(".remove-rest"),
    css(".ticks footer .primary"),
  ] {
    box = tab.bounding_box(target)
    expect box.height >= 44 and box.y >= 370 and box.y + box.height <= 740
  }
}

test "on a phone, each change is answered with a large button at the foot of the screen" {
  set_time_limit(120s)
  (button, reply) = each(("Add a rest", "Save"), ("Remove rest", "Remove it"))
  tab = open_ticked(long_plan(), [("08:00", :go_on), ("08:30", :pause)])
  tab.resize(360, 740)
  press_each(tab, ["Fix ticks", button])
  box = tab.bounding_box(reply)
  expect box.height >= 44 and box.y >= 640 and box.y + box.height <= 740
}

test "a thumb that's drawn down a long list scrolls it, and doesn't push it away" {
  set_time_limit(120s)
  tab = open_after(long_plan(), List.filled(5, 20))
  tab.resize(360, 640)
  press(tab, "Fix ticks")
  (first, scroller) = (css(".ticks li:first-child"), css(".scroller"))
  expect tab.bounding_box(first).y < tab.bounding_box(scroller).y
  tab.finger_down(scroller, 100, 20)
  tab.finger_move(scroller, 100, 380)
  tab.finger_up()
  wait(1s)
  expect tab.bounding_box(first).y >= tab.bounding_box(scroller).y - 1
}
