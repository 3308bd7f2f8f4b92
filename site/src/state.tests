// The proofs take the time, the deadline and the ticks as given, so these check what the page gives
// them.
import test_tabs { open_blank_tab, wait }
import ./pages { advice, open_next_morning, simple_plan, start_at_eight }

with test_tabs

test "a phone that wakes shows the advice for now, without waiting for its timer" {
  set_time_limit(120s)
  var tight = simple_plan()
  tight.margin_minutes = 18
  tab = start_at_eight(tight)
  expect advice(tab)[1..] == ["Go on as far as Peak", "Back at 11:42 AM, with 0 min to spare."]
  tab.hide()
  wait(5s)
  tab.show()

  // Five seconds put the Peak out of reach. The return is rounded up, and the spare time down.
  expect advice(tab)[1..] == ["Go on as far as Hut", "Back at 10:29 AM, with 1 h 13 min to spare."]
}

test "a hike that's opened the next day keeps its own day's deadline" {
  expect advice(open_next_morning(simple_plan()))
    == ["7:00 AM · At Pond", "Turn back now", "Back at 7:24 AM, 19 h 24 min after the deadline."]
}

test "two tabs keep one log" {
  set_time_limit(120s)
  tab = start_at_eight(simple_plan())
  other = open_blank_tab()
  other.visit("/")
  tab.click("Set off for Pond")
  other.click("Stop for a rest")
  expect advice(tab)[0] == "8:00 AM · Resting before Pond"
}
