import test_tabs { open_tab }
import ./pages { enter, open_with, plan_with_shortcut, shown, simple_plan }

with test_tabs

test "the page opens on a sample whose last landmark is too far" {
  expect shown(open_tab("/"), ".verdict h2") == ["Marmot Lake is within reach"]
}

test "each landmark has its arrival, its return and its spare time" {
  tab = open_with(simple_plan())
  expect shown(tab, ".advice > *") == [
    "If you leave at 8:00 AM",
    "Hut is within reach",
    "Back at 10:28 AM, with 1 h 12 min to spare.",
  ]
  expect shown(tab, ".landmarks strong") == ["Pond", "Hut", "Peak"]
  expect shown(tab, ".landmarks .slowest") == ["Hal", "Hal", "Hal"]
  expect shown(tab, ".landmarks .arrive") == ["8:40 AM", "9:30 AM", "10:10 AM"]
  expect shown(tab, ".landmarks .back") == ["9:14 AM", "10:28 AM", "11:42 AM"]
  expect shown(tab, ".landmarks .badge")
    == ["2 h 26 min to spare", "1 h 12 min to spare", "2 min short"]
  expect shown(tab, ".landmarks .chosen") == ["2"]
  expect shown(tab, ".budget dd") == ["2 h 8 min", "20 min", "0 min", "1 h 12 min", "20 min"]
}

test "the margin, the start and the deadline each move the turnaround, and are kept" {
  tab = open_with(simple_plan())
  enter(tab, "Margin (minutes)", "18")
  expect shown(tab, ".verdict h2") == ["Peak is within reach"]
  enter(tab, "Leave at", "08:01")
  expect shown(tab, ".verdict h2") == ["Hut is within reach"]
  enter(tab, "Be down by", "09:30")
  tab.reload()
  expect shown(tab, ".verdict h2") == ["No landmark is within reach"]
  expect shown(tab, ".detail")
    == ["To be down by 9:30 AM, you’re 3 min short for even the quickest trip."]
}

test "a margin that makes no sense changes nothing" {
  tab = open_with(simple_plan())
  enter(tab, "Margin (minutes)", each("", "-5", "soon"))
  expect shown(tab, ".budget [data-use=margin] dd") == ["20 min"]
}

test "a shortcut brings the top within reach" {
  tab = open_with(plan_with_shortcut())
  expect shown(tab, ".verdict h2") == ["Peak is within reach"]
  expect shown(tab, ".landmarks .back") == ["9:14 AM", "9:55 AM", "11:09 AM"]
  expect shown(tab, ".landmarks .via") == ["by Cutoff", "by Cutoff"]
}
