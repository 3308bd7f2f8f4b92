import test_tabs { css, open_tab, wait }
import ./pages {
  advice, enter, open_with, plan_with_shortcut, press, press_each, shown, simple_plan,
}
import ./rules/examples { stretch, trail_of }
import ./rules/group { Member }

with test_tabs

test "the page opens on a sample whose last landmark is too far" {
  expect shown(open_tab("/"), ".verdict h2") == ["Marmot Lake is within reach"]
}

test "README.md's rehearsal of the sample runs as it's shown" {
  set_time_limit(120s)
  tab = open_tab("/")
  at_first = advice(tab)
  expect at_first == [
    "If you leave at 7:30 AM",
    "Marmot Lake is within reach",
    "Back at 11:33 AM by Mine Road, with 7 min to spare.",
  ]
  press(tab, "Rehearse it first")
  expect advice(tab)[1] == "Go on as far as Marmot Lake"
  for (button, time) in [
    ("Set off for Beaver Ponds", "7:30"),
    ("Skip to next tick", "7:46"),
    ("+5 min", "7:51"),
    ("+5 min", "7:56"),
  ] {
    press(tab, button)
    expect advice(tab)[0] == "{time} AM · On the way to Beaver Ponds"
  }

  press(tab, "We’ve reached Beaver Ponds")
  expect advice(tab)[1..]
    == ["Go on as far as Miner’s Creek", "Back at 11:26 AM, with 14 min to spare."]
  expect shown(tab, ".callouts p") == ["Rest until 8:02 AM, for Maya."]
  press_each(tab, ["End hike", "End it"])
  expect advice(tab) == at_first
}

test "each landmark has its arrival, its return and its spare time" {
  tab = open_with(simple_plan())
  expect shown(tab, ".advice > *") == [
    "If you leave at 8:00 AM",
    "Hut is within reach",
    "Back at 10:28 AM, with 1 h 12 min to spare.",
  ]
  expect shown(tab, ".landmarks strong") == ["Pond", "Hut", "Peak"]
  expect shown(tab, ".landmarks .slowest") == ["Hal", "Hal", "Hal"]
  expect shown(tab, ".landmarks .arrive") == ["8:40 AM", "9:30 AM", "10:10 AM"]
  expect shown(tab, ".landmarks .back") == ["9:14 AM", "10:28 AM", "11:42 AM"]
  expect shown(tab, ".landmarks .badge")
    == ["2 h 26 min to spare", "1 h 12 min to spare", "2 min short"]
  expect shown(tab, ".landmarks .chosen") == ["2"]
  expect shown(tab, ".budget dd") == ["2 h 8 min", "20 min", "0 min", "1 h 12 min", "20 min"]
}

test "the margin, the start and the deadline each move the turnaround, and are kept" {
  set_time_limit(120s)
  tab = open_with(simple_plan())
  enter(tab, "Margin (minutes)", "18")
  expect shown(tab, ".verdict h2") == ["Peak is within reach"]
  enter(tab, "Leave at", "08:01")
  expect shown(tab, ".verdict h2") == ["Hut is within reach"]
  enter(tab, "Be down by", "09:30")
  tab.reload()
  expect shown(tab, ".verdict h2") == ["No landmark is within reach"]
  expect shown(tab, ".detail")
    == ["To be down by 9:30 AM, you’re 3 min short for even the quickest trip."]
}

test "a margin that makes no sense changes nothing" {
  tab = open_with(simple_plan())
  enter(tab, "Margin (minutes)", each("", "-5", "soon"))
  expect shown(tab, ".budget [data-use=margin] dd") == ["20 min"]
}

test "a shortcut brings the top within reach" {
  tab = open_with(plan_with_shortcut())
  expect shown(tab, ".verdict h2") == ["Peak is within reach"]
  expect shown(tab, ".landmarks .back") == ["9:14 AM", "9:55 AM", "11:09 AM"]
  expect shown(tab, ".landmarks .via") == ["by Cutoff", "by Cutoff"]
}

test "a long trail with a large group fits a phone, on every screen" {
  set_time_limit(120s)
  var plan = simple_plan()
  plan.trail = trail_of(List.filled(40, stretch(0.1, slope: 4)))
  plan.trail.legs[0].landmark = "Lake" + "o".repeat(60)
  plan.members = List.filled_by(20, id => Member { ..plan.members[id % 2], id })
  tab = open_with(plan)
  tab.resize(360, 740)
  tab.click("Rehearse it first")

  // Each leg takes 4 minutes up and 2.4 down, so 29 of them and three rests take 215.6.
  expect shown(tab, ".verdict h2") == ["Go on as far as L29"]
  expect tab.count(css(".landmarks strong")) == 40
  tab.click("Show the whole trip")
  expect shown(tab, ".itinerary time").last() == "11:36 AM"
  for screen in ["Trail", "Group", "Guide"] {
    tab.click(screen)
    expect not tab.overflows_horizontally(css("html"))
  }
}

test "random presses never break the page" {
  set_time_limit(120s)
  tab = open_tab("/")
  tab.click(each("Rehearse it first", "Trail", "Group"))
  for _ in 0..8 {
    wait(1s)
    tab.run_random_steps(6)
  }
}

test "each leg names its own slowest person" {
  var plan = simple_plan()
  plan.trail.legs[1].ground.slope = -4
  expect shown(open_with(plan), ".landmarks .slowest") == ["Hal", "Wen", "Hal"]
}
