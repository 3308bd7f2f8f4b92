import test_tabs { css }
import ../pages { enter, open_with, plan_with_shortcut, shown, simple_plan }
import ../rules/examples { stretch, trail_of }

with test_tabs

test "the flag is on the turnaround, and the storm is over what's beyond it" {
  tab = open_with(simple_plan())
  expect shown(tab, ".mark:has(.flag) .name") == ["Hut"]
  expect tab.count(css(".storm")) == 1 and tab.count(css(".hill.beyond")) == 2
  enter(tab, "Be down by", "13:00")
  expect shown(tab, ".mark:has(.flag) .name") == ["Peak"]
  expect tab.count(css(".storm")) == 0 and tab.count(css(".hill.beyond")) == 0
}

test "the legs are drawn to scale, in their surfaces' colors" {
  var plan = simple_plan()
  plan.trail = trail_of([stretch(1, slope: 15), stretch(3, slope: -10, surface: :gravel)])
  tab = open_with(plan)

  // The second leg begins a quarter of the way across, and falls from the top to the bottom.
  ends = ["x1", "y1", "x2", "y2"].map(
    name => tab.attribute(css("line[data-surface=gravel]"), name) else ""
  )
  expect ends == ["27.75", "38", "93", "76"]
  expect tab.attribute(css("line[data-surface=paved]"), "y1") == "57"
}

test "the shortcut that's taken is drawn from one of its ends to the other" {
  tab = open_with(plan_with_shortcut())
  path = tab.attribute(css(".cut"), "d") else ""
  expect path.starts_with("M64 ") and path.ends_with(" 6 76")
  expect shown(tab, "figcaption span") == ["Paved", "Home by Cutoff"]
}
