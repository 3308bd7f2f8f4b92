// What the page tests share.
import json
import test_tabs { BrowserTab, css, open_blank_tab, wait }
import time { TimeOfDay }
import ./rules/choices { Choice }
import ./rules/examples { cutoff, hike_of, hike_out, person, stretch, trail_of }
import ./rules/ground { Ground }
import ./rules/group { Equipment, Member }
import ./rules/hike { Hike }
import ./rules/plan { Plan }

// Three paved miles that climb at 4%, from 8:00 to noon with a margin of 20 minutes. Going up,
// Hal's handcycle is slowest, at 40 minutes a mile. Coming down it's Wen on foot, at 24. Hal rests
// for 10 minutes after each 60 on the move.
pub fn simple_plan() -> Plan {
  var trail = trail_of(List.filled(3, stretch(1, slope: 4)))
  for i, name in ["Pond", "Hut", "Peak"] { trail.legs[i].landmark = name }
  Plan {
    title: "Test Hill",
    trail,
    members: [
      Member { ..person(:handcycle, 3, rest_minutes: 10, rest_every: 60), name: "Hal" },
      Member { ..person(:on_foot, 2.4), name: "Wen" },
    ],
    start: TimeOfDay { hour: 8, minute: 0, second: 0, ms: 0 },
  }
}

// The same, with a level mile from the Hut to the trailhead, which takes Wen 25 minutes.
pub fn plan_with_shortcut() -> Plan {
  var plan = simple_plan()
  plan.trail.shortcuts = [cutoff(2, 0, stretch(1))]
  plan
}

// The same two, who need no rests here, on five such miles, to be down by 12:25.
pub fn long_plan() -> Plan {
  var plan = simple_plan()
  plan.trail = trail_of(List.filled(5, stretch(1, slope: 4)))
  (plan.members[0].rest_minutes, plan.members[0].rest_every) = (1, 600)
  plan.deadline.minute = 25
  plan
}

// Those five miles, with a level one from L5 to the trailhead.
pub fn long_plan_with_shortcut() -> Plan {
  var plan = long_plan()
  plan.trail.shortcuts = [cutoff(5, 0, stretch(1))]
  plan
}

// Those five miles with this shortcut from L5 to the trailhead, and Hal in a trail wheelchair.
pub fn wheelchair_plan(shortcut: Ground) -> Plan {
  var plan = long_plan()
  plan.members[0].equipment = :trail_wheelchair
  plan.members[0].limits = Equipment.trail_wheelchair.usual_limits()
  plan.trail.shortcuts = [cutoff(5, 0, shortcut)]
  plan
}

const eight_o_clock = 1_803_895_200

pub fn open_saved(outing: Str) -> BrowserTab {
  tab = open_blank_tab()
  tab.set_time_zone("America/Noronha")  // There, a test's clock starts at 7:00.
  tab.visit("/")
  tab.store(:unsent, "turnaround", outing)
  tab
}

pub fn open_with(plan: Plan) -> BrowserTab { open_saved(`{"plan":` + json.encode(plan) + "}") }

fn open_rehearsal(plan: Plan, hike: Hike, then_minutes: Int) -> BrowserTab {
  open_saved(
    `{"plan":`
      + json.encode(plan)
      + `,"hike":`
      + json.encode(hike)
      + `,"rehearsal_clock":`
      + "{hike.last_tick() + then_minutes * 60}}"
  )
}

// Opens a saved hike that set off at 8:00, and whose first legs took these minutes. Its clock is
// stopped `then_minutes` after the last tick.
pub fn open_after(plan: Plan, minutes: [Int], then_minutes: Int = 0) -> BrowserTab {
  open_rehearsal(plan, hike_out(plan, minutes, started: eight_o_clock), then_minutes)
}

// Opens a saved hike whose ticks were made at these times, such as "08:40". It was started at the
// first, and its clock is stopped `then_minutes` after the last.
pub fn open_ticked(plan: Plan, ticks: [(Text, Choice)], then_minutes: Int = 0) -> BrowserTab {
  timed = ticks.map(((clock, choice)) => {
    of_day = TimeOfDay.parse(clock) else panic("that's not a time")
    (eight_o_clock - 8 * 3600 + of_day.ms_since_midnight() / 1000, choice)
  })

  open_rehearsal(plan, hike_of(plan, timed, started: timed[0].0), then_minutes)
}

// Opens, at 7:00 by the real clock, a hike that was left at its first landmark the day before.
pub fn open_next_morning(plan: Plan) -> BrowserTab {
  hike = hike_out(plan, [40], started: eight_o_clock - 24 * 3600)
  open_saved(`{"plan":` + json.encode(plan) + `,"hike":` + json.encode(hike) + "}")
}

// The browser puts a narrow space before AM and PM, and the tests are written with a plain one.
pub fn plain(text: Str) -> Text { text.replace("\u{202f}", " ") }

pub fn shown(tab: BrowserTab, selector: Str) -> List<Text> {
  tab.texts(css(selector)).map(text => plain(text))
}

pub fn enter(tab: BrowserTab, field: Str, text: Str) {
  tab.type(field, text)
  tab.press("enter")
}

// Time passes after a press, or else the next might be taken for the second half of a double tap.
pub fn press(tab: BrowserTab, button: Str, then: Duration = 1s) {
  tab.click(button)
  wait(then)
}

pub fn press_each(tab: BrowserTab, buttons: [Str], then: Duration = 1s) {
  for button in buttons { press(tab, button, then: then) }
}

// Moves a rehearsal's clock on, by pressing "+5 min".
pub fn skip_minutes(tab: BrowserTab, minutes: Int) {
  require minutes % 5 == 0

  for _ in 0..minutes / 5 { tab.click("+5 min") }
}

pub fn correct_pace(tab: BrowserTab, name: Str, speed: Str) {
  tab.click("Group")
  tab.click("Edit {name}")
  tab.type("Level pace (mph)", speed)
  tab.click("Save")
  tab.click("Guide")
}

pub fn correct_leg(tab: BrowserTab, landmark: Str, field: Str, entry: Str) {
  tab.click("Trail")
  tab.click("Edit {landmark}")
  tab.type(field, entry)
  tab.click("Save")
  tab.click("Guide")
}

// Presses a button in a row of "Fix ticks". The first row is 1.
pub fn press_in_row(tab: BrowserTab, row: Int, button: Str = ".tick") {
  tab.click(css(".ticks li:nth-child({row}) {button}"))
}

pub fn change_time(tab: BrowserTab, row: Int, clock: Str) {
  tab.click("Fix ticks")
  press_in_row(tab, row)
  tab.type("Time", clock)
  press(tab, "Save")
  tab.click("Done")
}

// Returns the time, name and any mark of each row of "Fix ticks".
pub fn listed_ticks(tab: BrowserTab) -> List<Text> {
  tab.click("Fix ticks")
  rows = List.filled_by(tab.count(css(".ticks li")), i => {
    shown(tab, ".ticks li:nth-child({i + 1}) .tick > :not(svg)").join(" · ")
  })

  tab.click("Done")
  rows
}

pub fn advice(tab: BrowserTab) -> List<Text> { shown(tab, ".advice > *") }

pub fn offered(tab: BrowserTab) -> Text? { shown(tab, ".offer p").first() }

// Returns a tab whose hike has begun, and is at the trailhead at 8:00 sharp.
pub fn start_at_eight(plan: Plan) -> BrowserTab {
  tab = open_with(plan)
  wait(59m)
  press(tab, "Start the hike now", then: 1m)
  tab
}

// The group set off for L2 at 8:40, and it's now 9:15.
pub fn partway_to_l2() -> BrowserTab {
  tab = open_after(long_plan(), [40])
  press(tab, "Set off for L2")
  skip_minutes(tab, 35)
  tab
}
