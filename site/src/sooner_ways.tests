// What a late group is told of a sooner way down.
import test_tabs { BrowserTab, css }
import ./pages {
  advice, long_plan_with_shortcut, open_after, open_ticked, press, shown, skip_minutes,
}
import ./rules/examples { cutoff, stretch }
import ./rules/ground { Length }
import ./rules/plan { Plan }
import ./rules/trail { Minutes }

with test_tabs

fn late_at_l4(plan: Plan) -> BrowserTab { open_after(plan, [40, 40, 40, 40], then_minutes: 25) }

const turning_back = "Back at 12:41 PM, 16 min after the deadline."
const by_cutoff = "There’s a sooner way by L5 and Cutoff: down at 12:10 PM, 5 min into your margin."

test "a late group is told of a sooner way down, and the leader decides" {
  tab = late_at_l4(long_plan_with_shortcut())
  expect advice(tab) == ["11:05 AM · At L4", "Turn back now", "{turning_back} {by_cutoff}"]
  expect tab.attribute(css(".verdict"), "data-tone") == "late"
  expect shown(tab, ".lead") == ["Head back to L3"]
  expect shown(tab, ".choices button") == ["Head back to L3", "Go on against advice"]
}

test "a shortcut that has steps, is too long or is closed isn't a sooner way" {
  set_time_limit(120s)
  var plan = long_plan_with_shortcut()
  edit shortcut = plan.trail.shortcuts[0]
  (shortcut.ground.has_steps, shortcut.ground.length, shortcut.is_closed) =
    each<(Bool, Length, Bool)>((true, 1, false), (false, 3, false), (false, 1, true))
  expect advice(late_at_l4(plan))[1..] == ["Turn back now", turning_back]
}

test "a sooner way is pointed out between landmarks, until the group turns for home" {
  set_time_limit(120s)
  tab = late_at_l4(long_plan_with_shortcut())
  press(tab, "Go on against advice")
  skip_minutes(tab, 10)
  back = "Back at 12:57 PM, 32 min after the deadline."
  expect advice(tab)[1..] == ["Turn back now", "L5 is out of reach. {back} {by_cutoff}"]
  expect shown(tab, ".lead") == ["Turn around"]
  tab.click("Turn around")
  expect advice(tab)[1..] == ["Heading home, running late", back]
}

test "a sooner way names each of its shortcuts, and may itself be after the deadline" {
  var plan = long_plan_with_shortcut()
  plan.trail.shortcuts = [cutoff(5, 3, stretch(0.4)), cutoff(3, 0, stretch(1))]
  plan.trail.shortcuts[1].name = "Road"
  plan.trail.legs[4].ground.length = 0.1
  plan.deadline.hour = 11
  expect advice(late_at_l4(plan))[2]
    == "Back at 11:54 AM by Road, 29 min after the deadline. "
      + "There’s a sooner way by L5 and Cutoff and Road: down at 11:44 AM, 19 min after the deadline."
}

const skipping = "There’s a sooner way by L5 and Cutoff, skipping planned stops: down at"

test "a planned stop, here or ahead, doesn't hide a sooner way" {
  set_time_limit(120s)
  var plan = long_plan_with_shortcut()
  (leg, minutes, in_table) = each<(Size, Minutes, Text)>((4, 45, "12:55 PM"), (3, 60, "12:45 PM"))
  plan.trail.legs[leg].stop_minutes = minutes
  tab = late_at_l4(plan)
  expect advice(tab)[1..]
    == ["Turn back now", "{turning_back} {skipping} 12:10 PM, 5 min into your margin."]
  expect shown(tab, ".landmarks .back") == [in_table]
  expect shown(tab, ".choices button") == ["Head back to L3", "Go on against advice"]
}

test "stops are skipped once turning back cuts into the margin, though that way would be on time" {
  var plan = long_plan_with_shortcut()
  plan.trail.legs[4].stop_minutes = 45
  expect advice(open_after(plan, [40, 40, 40, 40]))[1..] == [
    "Turn back now",
    "Back at 12:16 PM, 11 min into your margin. {skipping} 11:45 AM, with 20 min to spare.",
  ]
}

test "no stop is skipped while turning back is on time" {
  var plan = long_plan_with_shortcut()
  (plan.trail.legs[4].stop_minutes, plan.deadline.minute) = (60, 40)
  expect advice(open_after(plan, [40, 40, 40, 40]))[1..]
    == ["Turn back here", "Start home by 10:44 AM. Back at 12:16 PM, with 4 min to spare."]
}

test "a way that skips a stop has the rest that the stop would have given" {
  var plan = long_plan_with_shortcut()
  (plan.members[0].rest_minutes, plan.members[0].rest_every) = (10, 60)
  plan.trail.legs[4].stop_minutes = 45
  tab = open_ticked(
    plan,
    [
      ("08:00", :go_on), ("08:40", :reach), ("08:50", :go_on), ("09:30", :reach),
      ("09:40", :go_on), ("10:20", :reach), ("10:30", :go_on), ("11:10", :reach),
    ],
    then_minutes: 10,
  )
  expect advice(tab) == [
    "11:20 AM · At L4",
    "Turn back now",
    "Back at 1:06 PM, 41 min after the deadline. {skipping} 12:35 PM, 10 min after the deadline.",
  ]
  expect shown(tab, ".landmarks .back") == ["1:10 PM"]
}
