import test_tabs
import ../pages {
  advice, correct_pace, long_plan, open_after, press, shown, simple_plan, start_at_eight,
}
import ../rules/examples { cutoff, stretch }
import ../rules/trail { HelperSpot }

test "the pace is shown for each surface, with what it was learned from" with test_tabs {
  set_time_limit(120s)
  var plan = simple_plan()
  plan.trail.legs[1].ground.surface = :gravel
  tab = start_at_eight(plan)
  expect shown(tab, ".learned dt") == ["Paved", "Gravel"]
  expect shown(tab, ".learned dd") == ["As planned", "Not timed yet", "As planned", "Not timed yet"]
  press(tab, "Set off for Pond", then: 45m)
  press(tab, "We’ve reached Pond", then: 1m)
  press(tab, "Set off for Hut", then: 1m)
  press(tab, "We’ve reached Hut", then: 1m)
  expect shown(tab, ".learned dd")
    == ["10% more time", "Timed on 1 leg", "10% more time", "Guessed from the others"]
  expect shown(tab, ".learned strong") == ["Pond, 8:45 AM", "Hut, 8:47 AM"]
  expect shown(tab, ".learned small")
    == ["45 min moving, against 40 min planned", "Too quick to learn from"]
}

test "a gain is shown only as far as it's counted on in both directions" with test_tabs {
  (minutes, figure) = each((30, "As planned"), (27, "10% less time"))
  tab = open_after(long_plan(), List.filled(4, minutes))
  expect shown(tab, ".learned dd") == [figure, "Timed on 4 legs", "Limited by Wen’s pace"]
}

test "a gain is no longer shown once the pace has been corrected to match it" with test_tabs {
  set_time_limit(120s)
  var plan = long_plan()
  plan.members.retain(member => member.name == "Wen")
  tab = open_after(plan, [24, 24])
  expect shown(tab, ".learned dd") == ["17% less time", "Timed on 2 legs"]
  correct_pace(tab, "Wen", "3")
  expect shown(tab, ".learned .figure") == ["As planned"]
}

test "a gain isn't shown if a shortcut on that surface doesn't get it" with test_tabs {
  var plan = long_plan()
  for edit leg in plan.trail.legs { leg.ground.slope = 0 }
  plan.members[0].speed = 2

  // On the level, Hal's 30 minutes become 26.4. Wen is slowest down the shortcut, and gains
  // nothing.
  expect shown(open_after(plan, [25]), ".learned .figure") == ["12% less time"]
  plan.trail.shortcuts = [cutoff(3, 0, stretch(1, slope: -6))]
  expect shown(open_after(plan, [25]), ".learned .figure") == ["As planned"]
}

// By herself, Wen needs 30 minutes for that leg.
test "helpers' minutes that weren't needed aren't a gain" with test_tabs {
  set_time_limit(120s)
  var plan = long_plan()
  plan.members.retain(member => member.name == "Wen")
  plan.trail.legs[0].helper_spot = HelperSpot { note: "Gate", minutes: 15 }
  plan.deadline.minute = 20
  (minutes, turn, back, figure) = each(
    (30, "L4", "11:51 AM", "As planned"),
    (24, "L5", "11:48 AM", "20% less time"),
    (45, "L3", "11:12 AM", "As planned"),
    (54, "L3", "11:46 AM", "17% more time"),
  )
  tab = open_after(plan, [minutes])
  expect advice(tab)[1] == "Go on as far as {turn}"
    and advice(tab)[2].starts_with("Back at {back},")
  expect shown(tab, ".learned .figure") == [figure]
}
