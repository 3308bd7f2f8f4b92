import test_tabs
import ../pages { shown, simple_plan, start_at_eight, tick }

test "the pace is shown for each surface, with what it was learned from" with test_tabs {
  set_time_limit(120s)
  var plan = simple_plan()
  plan.trail.legs[1].ground.surface = :gravel
  tab = start_at_eight(plan)
  expect shown(tab, ".learned dt") == ["Paved", "Gravel"]
  expect shown(tab, ".learned dd") == ["As planned", "Not timed yet", "As planned", "Not timed yet"]
  tick(tab, "Set off for Pond", then_minutes: 45)
  tick(tab, "We’ve reached Pond")
  tick(tab, "Set off for Hut")
  tick(tab, "We’ve reached Hut")
  expect shown(tab, ".learned dd")
    == ["10% more time", "Timed on 1 leg", "10% more time", "Guessed from the others"]
  expect shown(tab, ".learned strong") == ["Pond, 8:45 AM", "Hut, 8:47 AM"]
  expect shown(tab, ".learned small")
    == ["45 min moving, against 40 min planned", "Too quick to learn from"]
}
