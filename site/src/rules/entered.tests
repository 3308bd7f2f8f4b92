import json

test "someone who was saved with no record of what was entered keeps what's stricter" {
  saved = `{"id":1,"name":"Hal","equipment":"trail_wheelchair","speed":3.0,"rest_minutes":1,`
    + `"rest_every":600,"limits":{"surfaces":["paved","boardwalk","dirt","gravel"],"steepest":12,`
    + `"width":34,"takes_steps":false}}`
  expect entered_for(json.decode<Member>(saved)).limits_for(:on_foot) == Limits {
    surfaces: [:paved, :boardwalk, :dirt, :gravel, :sand],
    steepest: 35,
    width: 34,
    takes_steps: true,
  }
}
