// Turning for home in the middle of a rest.
import random
import test_tabs { BrowserTab, wait }
import ./pages {
  advice, change_time, enter, listed_ticks, long_plan, open_saved, open_ticked, press, press_each,
  press_in_row, shown, start_at_eight,
}
import ./rules/choices { Choice }
import ./rules/examples { cutoff, stretch }

with test_tabs

// Hal has been resting since 9:00, and needs 10 minutes. The deadline has just become 10:10.
fn resting_for(minutes: Int) -> BrowserTab {
  var plan = long_plan()
  (plan.members[0].rest_minutes, plan.members[0].rest_every) = (10, 60)
  tab = open_ticked(
    plan,
    [("08:00", :go_on), ("08:40", :reach), ("08:40", :go_on), ("09:00", :pause)],
    then_minutes: minutes,
  )
  enter(tab, "Be down by", "10:10")
  tab
}

const on_time: List<Text> = ["Heading home, on time", "Back at 9:46 AM, with 4 min to spare."]

test "turning around leaves a rest running, until the group moves on" {
  set_time_limit(120s)
  tab = resting_for(9)
  expect advice(tab)[1] == "Turn back now"
  press(tab, "Turn around")
  for _ in 0..2 {
    expect advice(tab) == ["9:09 AM · Resting before L1"] + on_time
    expect shown(tab, ".callouts p") == ["Rest until 9:10 AM, for Hal."]
    tab.reload()
  }

  press_each(tab, ["Skip to next tick", "Move on again"])
  expect advice(tab) == ["9:10 AM · On the way to L1"] + on_time
  expect shown(tab, ".callouts p") == []
}

test "turning around once the rest is over sets the group moving" {
  set_time_limit(120s)
  tab = resting_for(10)
  press(tab, "Turn around")
  expect advice(tab) == ["9:10 AM · On the way to L1"] + on_time
}

test "a turn goes by what the page says, though the rest has ended since that was drawn" {
  set_time_limit(120s)
  var plan = long_plan()
  plan.members[0].rest_every = 5
  tab = start_at_eight(plan)
  press(tab, "Set off for L1", then: 5m)
  wait(3s)
  press(tab, "Stop for a rest", then: 1m)
  expect shown(tab, ".callouts p") == ["Rest until 8:07 AM, for Hal."]
  tab.click("Turn around")
  expect advice(tab)[0] == "8:06 AM · Resting before Trailhead"
}

test "a turn in a rest is one tick, which can be undone or given another time" {
  set_time_limit(120s)
  tab = resting_for(9)
  press(tab, "Turn around")
  change_time(tab, 5, "09:04")
  expect advice(tab) == ["9:09 AM · Resting before L1"] + on_time
  press(tab, "Undo tick")
  expect shown(tab, "dialog h2") == ["Undo turning around at 9:04 AM?"]
  tab.click("Undo it")
  expect advice(tab)[..2] == ["9:09 AM · Resting before L2", "Turn back now"]
}

test "a rest with a turn in it gets its missing \"Move on again\", and is removed without the turn" {
  set_time_limit(120s)
  tab = resting_for(9)
  press_each(tab, ["Turn around", "+5 min", "+5 min", "We’ve reached L1", "Check the ticks"])

  expect shown(tab, ".rest-buttons button") == ["Remove rest", "Add “Move on again”"]
  press_in_row(tab, 5, button: ".add-resume")
  tab.type("Time", "09:10")
  press_each(tab, ["Save", "Done"])
  expect advice(tab)[2].starts_with("Back at 9:43 AM") and listed_ticks(tab).size == 7
  press_each(tab, ["Fix ticks", "Remove rest", "Remove it", "Done"])
  expect listed_ticks(tab)[3..] == ["9:09 AM · Turning around", "9:19 AM · Reaching L1"]
  expect shown(tab, ".callouts p") == ["Rest until 9:29 AM, for Hal."]
}

test "a turn ends a halt just if no rest is called for, and never costs the return that was given" {
  set_time_limit(120s)
  var rng = random.new(each(0..16)), plan = long_plan()
  for edit member in plan.members {
    (member.rest_minutes, member.rest_every) = (2 + rng.below(12), 45 + rng.below(40))
  }

  (plan.deadline.hour, plan.deadline.minute) = (9 + rng.below(3), rng.below(60))
  halt = "09:{rng.below(15).zero_pad(2)}"
  ticks: List<(Text, Choice)> = [
    ("08:00", :go_on),
    ("08:40", :reach),
    ("08:40", :go_on),
    (halt, :pause),
  ]
  tab = open_ticked(plan, ticks, then_minutes: rng.below(12))
  (before, calls) = (advice(tab), shown(tab, ".callouts p"))
  tab.click("Turn around")
  is_resting = calls.any(call => call.starts_with("Rest until"))
  expect advice(tab)[0].ends_with(if is_resting { "Resting before L1" } else { "On the way to L1" })
  if before[1] == "Turn back now" { expect before[2] == "L2 is out of reach. {advice(tab)[2]}" }
}

// The group has been resting since 9:00, on a shortcut home that's found to be closed at 9:04.
fn resting_on_closed_shortcut() -> BrowserTab {
  var plan = long_plan()
  (plan.members[0].rest_minutes, plan.members[0].rest_every) = (10, 60)
  plan.trail.shortcuts = [cutoff(1, 0, stretch(0.9))]
  tab = open_ticked(
    plan,
    [("08:00", :go_on), ("08:40", :reach), ("08:40", :go_home(:shortcut(0))), ("09:00", :pause)],
    then_minutes: 4,
  )
  for button in ["Trail", "Edit Cutoff", "It’s closed", "Save", "Guide"] { tab.click(button) }
  tab
}

const by_the_trail = "Back at 9:55 AM, with 2 h 10 min to spare."

fn expect_rest_then_retreat(tab: BrowserTab) {
  expect advice(tab) == ["9:04 AM · Resting before L1", "Heading home, on time", by_the_trail]
  expect shown(tab, ".callouts p") == ["Rest until 9:10 AM, for Hal."]
  press_each(tab, ["Skip to next tick", "Move on again"])
  expect advice(tab) == ["9:10 AM · On the way to L1", "Heading home, on time", by_the_trail]
  expect shown(tab, ".callouts p") == []
}

test "turning back from a closed shortcut leaves a rest running" {
  set_time_limit(120s)
  tab = resting_on_closed_shortcut()
  expect advice(tab)[1..] == ["Turn back now", "Cutoff can’t be used. {by_the_trail}"]
  press(tab, "Turn around")
  expect_rest_then_retreat(tab)
}

// The page saved this just after the turn above, on 2027-01-08.
const saved_after_turn: Str = embed "golden/turn_in_rest.json"

test "a turn in a rest that an earlier version saved still leaves the rest running" {
  set_time_limit(120s)
  expect_rest_then_retreat(open_saved(saved_after_turn))
}
