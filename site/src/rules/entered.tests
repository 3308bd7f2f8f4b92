import json
import ./examples { person }

test "someone who was saved with no record of what was entered keeps what's stricter" {
  saved = `{"id":1,"name":"Hal","equipment":"trail_wheelchair","speed":3.0,"rest_minutes":1,`
    + `"rest_every":600,"limits":{"surfaces":["paved","boardwalk","dirt","gravel"],"steepest":12,`
    + `"width":34,"takes_steps":false}}`
  expect LimitsEditor(json.decode<Member>(saved)).suggested_for(:on_foot) == Limits {
    surfaces: [:paved, :boardwalk, :dirt, :gravel, :sand],
    steepest: 35,
    width: 34,
    takes_steps: true,
  }
}

test "entered limits are saved under the name that earlier versions gave them" {
  hal = Member { ..person(:handcycle, 3), entered_limits: Limits { ..no_limits, width: 34 } }
  expect json.parse(json.encode(hal)).at("entered").at("width").int() == 34
  expect json.decode<Member>(json.encode(hal)) == hal
}

test "a save has this form's entries, and those that another tab has saved meanwhile" {
  hal = person(:handcycle, 3)
  gentler = Member { ..hal, limits: Limits { ..hal.limits, steepest: 6 } }
  wider = Member { ..hal, limits: Limits { ..hal.limits, width: 50 } }
  var editor = LimitsEditor(hal)
  editor.note(:handcycle, gentler.limits)
  expect editor.to_save(gentler, wider) == Member {
    ..hal,
    limits: Limits { ..hal.limits, steepest: 6, width: 50 },
    entered_limits: Limits { ..no_limits, steepest: 6, width: 50 },
  }
}
