import test_tabs { wait }
import ../pages { open_with, press, shown, simple_plan, start_at_eight }
import ../rules/examples { stretch, trail_of }
import ../rules/plan { Plan }
import ../rules/trail { HelperSpot }

with test_tabs

// The leg to the Hut takes 8 minutes more each way, for a gate and for getting Hal over its steps.
fn eventful_plan() -> Plan {
  var plan = simple_plan()
  plan.trail.legs[1].helper_spot = HelperSpot { note: "Hold the gate", minutes: 5 }
  plan.trail.legs[1].ground.has_steps = true
  plan.trail.legs[1].stop_minutes = 15
  plan
}

test "the itinerary has each leg, rest and stop, with slopes reversed on the way home" {
  tab = open_with(eventful_plan())
  expect shown(tab, ".itinerary .what") == [
    "To Pond",
    "To Hut",
    "Rest 10 min for Hal",
    "Stop 15 min at Hut",
    "Turn back at Hut",
    "To Pond",
    "To Trailhead",
    "Back at the trailhead",
  ]
  expect shown(tab, ".itinerary time").join(", ")
    == "8:00 AM, 8:40 AM, 9:00 AM, 9:38 AM, 9:53 AM, 9:53 AM, 10:25 AM, 10:49 AM"
  (up, down) =
    ("1.00 mi · 4% up · pavement · Hal’s pace", "1.00 mi · 4% down · pavement · Wen’s pace")
  expect shown(tab, ".itinerary .facts") == [up, up, down, down]
  jobs = "Hold the gate. Help Hal (steps)."
  expect shown(tab, ".itinerary .helpers") == [jobs, jobs]
  expect shown(tab, ".budget dd") == ["2 h 24 min", "10 min", "15 min", "51 min", "20 min"]
}

test "helpers, rests and stops are announced as they come" {
  set_time_limit(120s)
  tab = start_at_eight(eventful_plan())
  helpers = "Helpers needed before Hut. Hold the gate. Help Hal (steps)."
  press(tab, "Set off for Pond", then: 40m)
  expect shown(tab, ".callouts p").is_empty()
  press(tab, "We’ve reached Pond", then: 1m)
  expect shown(tab, ".callouts p") == [helpers]
  press(tab, "Set off for Hut", then: 15m)
  expect shown(tab, ".callouts p") == ["A rest is coming at 9:01 AM, for Hal.", helpers]
  wait(5m)
  expect shown(tab, ".callouts p")[0] == "Stop for a rest now: 10 min for Hal."
  expect shown(tab, ".lead") == ["Stop for a rest"]
  press(tab, "Stop for a rest", then: 4m)
  expect shown(tab, ".callouts p")[0] == "Rest until 9:11 AM, for Hal."
  wait(6m)
  expect shown(tab, ".callouts p")[0] == "No more rest is due for now."
  press(tab, "Move on again", then: 28m)
  press(tab, "We’ve reached Hut", then: 1m)
  expect shown(tab, ".callouts p")
    == ["Planned stop at Hut, until 9:54 AM.", helpers.replace("Hut", "Pond")]
}

test "nobody is halted near the trailhead for a rest that wouldn't fall due" {
  var plan = simple_plan()
  plan.members[0].rest_minutes = 30
  plan.trail = trail_of([stretch(0.1, slope: 4), stretch(0.8, slope: 4)])

  // The whole trip takes 57.6 minutes, and Hal can move for 60.
  tab = open_with(plan)
  expect shown(tab, ".itinerary .what")
    == ["To L1", "To L2", "Turn back at L2", "To L1", "To Trailhead", "Back at the trailhead"]
  expect shown(tab, ".itinerary time").last() == "8:58 AM"
}
