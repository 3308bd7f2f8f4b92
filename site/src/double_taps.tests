// Presses that come too quickly, at one spot or anywhere else.
import random { Rng }
import test_tabs { BrowserTab, css, open_tab, wait }
import ./pages {
  advice, listed_ticks, long_plan, offered, open_after, open_ticked, open_with, partway_to_l2,
  press, press_each, shown, simple_plan, start_at_eight,
}
import ./rules/plan { Plan }

with test_tabs

data Spot { x: F64, y: F64 }

fn middle_of(tab: BrowserTab, target: Str) -> Spot {
  box = tab.bounding_box(target)
  Spot { x: box.x + box.width / 2, y: box.y + box.height / 2 }
}

// Returns a selector for all that can be pressed just now.
fn front(tab: BrowserTab) -> Text {
  if tab.count(css("dialog")) > 0 { "dialog:last-of-type" } else { "html" }
}

// A spot is measured from the corner of the window, wherever the page has been scrolled to.
fn press_at(tab: BrowserTab, spot: Spot, by_finger: Bool) {
  page = css(front(tab))
  corner = tab.bounding_box(page)
  if by_finger {
    tab.finger_down(page, spot.x - corner.x, spot.y - corner.y)
    tab.finger_up()
  } else {
    tab.point_at(page, spot.x - corner.x, spot.y - corner.y)
    tab.pointer_down()
    tab.pointer_up()
  }
}

fn double_tap(tab: BrowserTab, spot: Spot, by_finger: Bool = true) {
  press_at(tab, spot, by_finger)
  wait(550ms)
  press_at(tab, spot, by_finger)
  wait(1s)
}

// The lunch at L2 is too long for the group to get as far as L4, so a shorter one is offered.
fn plan_with_offer() -> Plan {
  var plan = long_plan()
  (plan.trail.legs[1].stop_minutes, plan.deadline.minute) = (20, 50)
  plan
}

// The group is on its way to L2.
fn asked_to_end(width: Int, height: Int) -> BrowserTab {
  tab = open_ticked(plan_with_offer(), [("08:00", :go_on), ("08:40", :reach), ("08:40", :go_on)])
  tab.resize(width, height)
  press(tab, "End hike")
  tab
}

test "a double tap ticks once, a wrong tick can be undone, and a reload loses nothing" {
  set_time_limit(120s)
  tab = start_at_eight(simple_plan())
  tab.double_click("Set off for Pond")
  wait(10m)
  press(tab, "We’ve reached Pond", then: 1m)
  tab.click("Undo tick")
  press(tab, "Undo it", then: 1m)
  tab.reload()
  expect advice(tab) == [
    "8:12 AM · On the way to Pond",
    "Go on as far as Hut",
    "Back at 10:28 AM, with 1 h 12 min to spare.",
  ]
}

test "a double tap on Cancel ticks nothing" {
  set_time_limit(120s)
  tab = asked_to_end(360, 740)
  double_tap(tab, middle_of(tab, "Cancel"), by_finger: each(true, false))
  expect advice(tab)[0] == "8:40 AM · On the way to L2" and listed_ticks(tab).size == 3
}

test "a double tap on End it doesn't shorten the saved lunch" {
  set_time_limit(120s)
  tab = asked_to_end(390, 844)
  double_tap(tab, middle_of(tab, "End it"), by_finger: each(true, false))
  expect tab.is_visible("Start the hike now")
  tab.click("Trail")
  expect shown(tab, ".legs small")[1].ends_with("stop for 20 min")
}

test "a double tap on a bin doesn't answer its question" {
  set_time_limit(120s)
  tab = open_tab("/")
  tab.resize(390, 844)
  press_each(tab, ["Trail", "Remove Aspen Grove"])
  answer = middle_of(tab, "Remove")
  press(tab, "Cancel")
  tab.scroll_by(css(".legs h2"), 0, middle_of(tab, "Remove Aspen Grove").y - answer.y)
  wait(1s)
  double_tap(tab, middle_of(tab, "Remove Aspen Grove"))
  expect shown(tab, "dialog h2") == ["Remove Aspen Grove?"]
}

test "a double tap on the last arrival doesn't end the hike" {
  set_time_limit(120s)
  tab = start_at_eight(long_plan())
  tab.resize(412, 915)
  press_each(tab, ["Set off for L1", "We’ve reached L1", "Head back to Trailhead"], then: 1m)

  arrival = "We’ve reached Trailhead"
  tab.scroll_by(css(".advice"), 0, middle_of(tab, arrival).y - 105)
  wait(1s)
  double_tap(tab, Spot { ..middle_of(tab, arrival), x: 350 })
  expect advice(tab)[1] == "Everyone’s down"
}

test "quick presses of +5 min each count, and so does a quick press of another button" {
  set_time_limit(120s)
  tab = open_ticked(long_plan(), [("08:00", :go_on)])
  tab.resize(360, 740)
  spot = middle_of(tab, "+5 min")
  for _ in 0..3 { press_at(tab, spot, true) }
  press_at(tab, middle_of(tab, "Stop for a rest"), true)
  expect advice(tab)[0] == "8:15 AM · Resting before L1"
}

test "a finger that slips still makes a double tap, and its next press counts after 0.7 seconds" {
  set_time_limit(120s)
  tab = open_ticked(long_plan(), [("08:00", :go_on)])
  tab.resize(360, 740)
  spot = middle_of(tab, "Speak")
  press_at(tab, Spot { ..spot, x: spot.x - 20 }, true)
  for (gap, is_on) in [(690ms, "true"), (20ms, "false")] {
    wait(gap)
    press_at(tab, Spot { ..spot, x: spot.x + 20 }, true)
    expect tab.attribute("Speak", "aria-pressed") == is_on
  }
}

test "a double tap on a leg's handle lifts the leg, and puts it back where it was" {
  set_time_limit(120s)
  tab = open_with(long_plan())
  press(tab, "Trail")
  before = all_there_is(tab).1
  double_tap(tab, middle_of(tab, "Move L2"))
  expect tab.attribute("Move L2", "aria-pressed") != "true" and all_there_is(tab).1 == before
}

// Returns a spot on any button that's in sight, apart from the two kinds that have their own tests.
fn any_button(tab: BrowserTab, height: Int, edit rng: Rng) -> Spot? {
  in_front = if tab.count(css("[role=menu]")) > 0 { "[role=menu]" } else { front(tab) }
  five_minutes = if tab.is_visible("+5 min") { some(tab.bounding_box("+5 min")) } else { none }
  boxes = tab.bounding_boxes(css("{in_front} button:enabled:not([aria-label^=Move])"))
    .filter(box => box.y >= 0 and box.y + box.height <= F64(height) and box != five_minutes)

  if boxes.is_empty() { return none }
  box = boxes[rng.below(boxes.size)]
  Spot {
    x: box.x + box.width * (0.2 + 0.6 * rng.float()),
    y: box.y + box.height * (0.2 + 0.6 * rng.float()),
  }
}

fn all_there_is(tab: BrowserTab) -> (Text, Text?, Int) {
  (tab.screen(), tab.stored(:unsent, "turnaround"), tab.count(css("[aria-pressed=true], :checked")))
}

test "wherever a double tap lands, its second half changes nothing" {
  set_time_limit(120s)
  var rng = random.new(each(0..8))
  (width, height) = [(360, 740), (390, 844), (1000, 700)][rng.below(3)]
  (tab, by_finger) = (asked_to_end(width, height), width < 1000)
  for _ in 0..16 {
    // A long form's buttons may be below the screen.
    spot = any_button(tab, height, edit rng) else {
      tab.press("escape")
      continue
    }

    press_at(tab, spot, by_finger)
    wait([100ms, 550ms, 690ms][rng.below(3)])
    once = all_there_is(tab)
    press_at(tab, spot, by_finger)
    expect all_there_is(tab) == once
    wait(1s)
  }
}

// The tests from here on press by key or far apart, where only the second guard can help.

test "a key ticks nothing within 0.7 seconds of a tick, and one that's refused doesn't add to that" {
  set_time_limit(120s)
  tab = open_after(long_plan(), [40])
  tab.press_in("Set off for L2", "enter")
  wait(550ms)
  tab.press_in("We’ve reached L2", "enter")
  expect advice(tab)[0] == "8:40 AM · On the way to L2"
  wait(200ms)
  tab.press_in("Stop for a rest", "enter")
  expect advice(tab)[0] == "8:40 AM · Resting before L2" and listed_ticks(tab).size == 4
}

test "a double tap on either answer doesn't tick the button that's under it" {
  set_time_limit(120s)
  (question, answer, under, place) = each(
    ("Undo tick", "Cancel", "We’ve reached L2", "On the way to L2"),
    ("Undo tick", "Undo it", "Set off for L2", "At L1"),
    ("End hike", "Cancel", "We’ve reached L2", "On the way to L2"),
  )
  tab = partway_to_l2()
  for button in [question, answer, under] { tab.click(button) }
  expect advice(tab)[0] == "9:15 AM · {place}"
}

test "a double tap on Done doesn't tick the button that's under it" {
  set_time_limit(120s)
  tab = start_at_eight(long_plan())
  tab.click("Fix ticks")
  expect tab.is_visible("Nothing has been ticked yet.")
  for button in ["Done", "Set off for L1"] { tab.click(button) }
  expect advice(tab)[0] == "8:00 AM · At Trailhead"
}

// L5 is a few steps beyond L4, so one offer is followed by another.
test "a double tap shortens only once, and ticks nothing" {
  set_time_limit(120s)
  var plan = plan_with_offer()
  plan.trail.legs[4].ground.length = 0.1
  tab = open_after(plan, [40])
  for button in ["Shorten the stop", each("Shorten the stop", "Set off for L2")] {
    tab.click(button)
  }

  expect advice(tab)[..2] == ["8:40 AM · At L1", "Go on as far as L4"]
  expect offered(tab) == "L5 is within reach if the stop at L2 is cut to 7 min. Back at 12:30 PM."
  wait(1s)
  tab.click("Shorten the stop")
  expect advice(tab)[1] == "Go on as far as L5"
}

test "a double tap on a tick doesn't shorten the stop" {
  tab = open_after(plan_with_offer(), [40])
  for button in ["Set off for L2", "Shorten the stop"] { tab.click(button) }
  expect advice(tab)[0] == "8:40 AM · On the way to L2"
  expect offered(tab) == "L4 is within reach if the stop at L2 is cut to 14 min. Back at 12:30 PM."
}

test "ending a finished hike doesn't start another" {
  tab = open_ticked(long_plan(), [("08:00", :go_on), ("08:10", :turn_round), ("08:16", :reach)])
  for button in ["End hike", "Start the hike now"] { tab.press_in(button, "enter") }
  expect tab.is_visible("Start the hike now")
}
