import test_tabs { BrowserTab, css, wait }
import time { TimeOfDay }
import ../pages {
  advice, change_time, correct_leg, enter, long_plan, offered, open_after, open_ticked, open_with,
  press, shown, skip_minutes, start_at_eight,
}
import ../rules/examples { cutoff, stretch }
import ../rules/plan { Plan }
import ../rules/trail { Minutes }

with test_tabs

// The five miles, with these stops from L1 on. Each mile takes 40 minutes up and 24 down.
fn plan_with(stops: [Minutes], deadline: Str) -> Plan {
  var plan = long_plan()
  for i, minutes in stops { plan.trail.legs[i].stop_minutes = minutes }
  plan.deadline = TimeOfDay.parse(deadline) else panic("that's not a time")
  plan
}

fn headline(tab: BrowserTab) -> Text { advice(tab)[1] }

fn at_l2_at_9_35() -> BrowserTab { open_after(plan_with([0, 20], "12:25"), [40, 55]) }

fn saved(tab: BrowserTab) -> Text { tab.stored(:unsent, "turnaround") else panic("it was saved") }

const shorten = "Shorten the stop"
const lunch_of_14 = "L4 is within reach if the stop at L2 is cut to 14 min. Back at 12:30 PM."
const lunch_of_18 = "L3 is within reach if the stop at L2 is cut to 18 min. Back at 12:05 PM."

test "a shorter lunch is offered, while the advice and the table go by the planned one" {
  tab = open_with(plan_with([0, 20], "12:50"))
  expect offered(tab) == lunch_of_14
  expect advice(tab)[1..] == ["L3 is within reach", "Back at 11:32 AM, with 58 min to spare."]
  expect shown(tab, ".landmarks .badge")[2..4] == ["58 min to spare", "6 min short"]
  expect shown(tab, ".choices button") == ["Start the hike now", "Rehearse it first"]
}

test "at most 15 minutes come off, and a stop with none left is skipped" {
  set_time_limit(120s)
  tab = open_with(plan_with([0, 20], "12:41"))
  expect offered(tab) == "L4 is within reach if the stop at L2 is cut to 5 min. Back at 12:21 PM."
  enter(tab, "Be down by", "12:40")
  expect offered(tab) is none
  enter(tab, "Be down by", "12:36")
  correct_leg(tab, "L2", "Stop there (min)", "10")
  expect offered(tab) == "L4 is within reach if the stop at L2 is skipped. Back at 12:16 PM."
  enter(tab, "Be down by", "12:35")
  expect offered(tab) is none
}

test "the longest stop on the way is cut, and on a tie the farthest" {
  expect offered(open_with(plan_with([10, 20, 0, 20, 30], "13:20")))
    == "L4 is within reach if the stop at L4 is cut to 14 min. Back at 1:00 PM."
}

test "two stops are never cut together" {
  tab = open_with(plan_with([5, 5], "12:40"))
  expect shown(tab, ".landmarks .badge")[3] == "6 min short" and offered(tab) is none
}

test "the stop where the group stands is offered, until its minutes have been spent" {
  set_time_limit(120s)
  tab = at_l2_at_9_35()
  expect headline(tab) == "Turn back here" and offered(tab) == lunch_of_18
  expect shown(tab, ".choices button") == ["Head back to L1", "Go on against advice"]
  skip_minutes(tab, 15)
  expect advice(tab)[0] == "9:50 AM · At L2" and offered(tab) == lunch_of_18
  skip_minutes(tab, 5)
  expect offered(tab) is none
}

test "the offer goes on turning for home, on leaving the stop, or when it's no longer needed" {
  set_time_limit(120s)
  tab = at_l2_at_9_35()
  match each("Head back to L1", "Go on against advice", "Fix ticks") {
    "Fix ticks" => change_time(tab, 4, "09:20")
    button => press(tab, button)
  }

  expect offered(tab) is none
}

test "a stop ahead is cut by more as a rest goes on" {
  set_time_limit(120s)
  tab = open_ticked(plan_with([0, 0, 45], "12:25"), [
    ("08:00", :go_on), ("08:40", :reach), ("08:40", :go_on), ("09:20", :reach), ("09:20", :go_on),
    ("09:30", :pause),
  ])
  skip_minutes(tab, 10)
  expect headline(tab) == "Turn back now"
  expect offered(tab) == "L3 is within reach if the stop at L3 is cut to 43 min. Back at 12:05 PM."
  skip_minutes(tab, 5)
  expect offered(tab) == "L3 is within reach if the stop at L3 is cut to 38 min. Back at 12:05 PM."
}

test "a landmark with a shortcut is offered though a nearer one is too far" {
  var plan = plan_with([0, 30], "12:25")
  plan.trail.shortcuts = [cutoff(5, 0, stretch(1))]
  tab = open_with(plan)
  expect headline(tab) == "L3 is within reach"
  expect shown(tab, ".landmarks .badge")[3] == "41 min short"
  expect offered(tab) == "L5 is within reach if the stop at L2 is cut to 20 min. Back at 12:05 PM."
}

test "there's an offer where no landmark is within reach" {
  tab = open_with(plan_with([20], "09:40"))
  expect headline(tab) == "No landmark is within reach"
  expect offered(tab) == "L1 is within reach if the stop at L1 is cut to 16 min. Back at 9:20 AM."
}

test "a stop of over an hour is worded as it is under Trail" {
  expect offered(open_with(plan_with([75], "10:29")))
    == "L1 is within reach if the stop at L1 is cut to 1 h 5 min. Back at 10:09 AM."
}

test "the button shortens the stop under Trail, and that's kept" {
  set_time_limit(120s)
  tab = open_with(plan_with([0, 20], "12:50"))
  tab.click(shorten)
  for _ in 0..2 {
    expect advice(tab)[1..] == ["L4 is within reach", "Back at 12:30 PM, with 0 min to spare."]
    expect offered(tab) is none
    tab.click("Trail")
    expect shown(tab, ".legs small")[1] == "1.00 mi · 4% up · pavement · stop for 14 min"
    tab.reload()
  }
}

test "in a rehearsal, the button saves just what editing the stop would" {
  set_time_limit(120s)
  tab = at_l2_at_9_35()
  correct_leg(tab, "L2", "Stop there (min)", "18")
  by_hand = saved(tab)
  correct_leg(tab, "L2", "Stop there (min)", "20")
  expect saved(tab) != by_hand
  tab.click(shorten)
  expect saved(tab) == by_hand
  expect headline(tab) == "Go on as far as L3"
  expect shown(tab, ".callouts p") == ["Planned stop at L2, until 9:53 AM."]
}

test "on a real hike, the offer follows the clock, and the button sets the minutes that it shows" {
  set_time_limit(120s)
  tab = start_at_eight(plan_with([0, 20], "12:50"))
  expect offered(tab) == lunch_of_14
  wait(2m)
  expect offered(tab) == "L4 is within reach if the stop at L2 is cut to 12 min. Back at 12:30 PM."

  // These seconds use up the offer's last minute, so another is offered.
  wait(5s)
  tab.click(shorten)
  expect offered(tab) == "L4 is within reach if the stop at L2 is cut to 11 min. Back at 12:30 PM."
  tab.click("Trail")
  expect shown(tab, ".legs small")[1].ends_with("stop for 12 min")
}

test "on a phone, the button suits a thumb, and the offer doesn't move the tick buttons" {
  set_time_limit(120s)
  var plan = plan_with([0, 20], "12:25")
  plan.trail.legs[1].landmark = "Lake" + "o".repeat(60)
  tab = open_after(plan, [40, 55], then_minutes: 15)
  tab.resize(360, 740)
  (button, lead) = (tab.bounding_box(shorten), tab.bounding_box(css(".lead")))
  expect button.height >= 44 and button.width >= 280
  expect not tab.overflows_horizontally(css(".offer"))
  skip_minutes(tab, 5)
  expect offered(tab) is none and tab.bounding_box(css(".lead")).y == lead.y
}
