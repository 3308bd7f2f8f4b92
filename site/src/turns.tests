// Turning for home in the middle of a rest.
import test_tabs { BrowserTab }
import ./pages { advice, enter, long_plan, open_ticked, shown, tick }

with test_tabs

// Hal has been resting since 9:00, and needs 10 minutes. The deadline has just become 10:10.
fn resting_for(minutes: Int) -> BrowserTab {
  var plan = long_plan()
  (plan.members[0].rest_minutes, plan.members[0].rest_every) = (10, 60)
  tab = open_ticked(
    plan,
    [("08:00", :go_on), ("08:40", :reach), ("08:40", :go_on), ("09:00", :pause)],
    then_minutes: minutes,
  )
  enter(tab, "Be down by", "10:10")
  tab
}

const on_time: List<Text> = ["Heading home, on time", "Back at 9:46 AM, with 4 min to spare."]

test "turning around leaves a rest running, until the group moves on" {
  set_time_limit(120s)
  tab = resting_for(9)
  expect advice(tab)[1] == "Turn back now"
  tick(tab, "Turn around")
  for _ in 0..2 {
    expect advice(tab) == ["9:09 AM · Resting before L1"] + on_time
    expect shown(tab, ".callouts p") == ["Rest until 9:10 AM, for Hal."]
    tab.reload()
  }

  for button in ["Skip to next tick", "Move on again"] { tick(tab, button) }
  expect advice(tab) == ["9:10 AM · On the way to L1"] + on_time
  expect shown(tab, ".callouts p") == []
}

test "turning around once the rest is over sets the group moving" {
  set_time_limit(120s)
  tab = resting_for(10)
  tick(tab, "Turn around")
  expect advice(tab) == ["9:10 AM · On the way to L1"] + on_time
}
