import ./sample

expect read_plan(write_plan(sample.plan())) == sample.plan()
expect read_plan(`{"name":"some other file"}`) is none

test "a plan with a repeated id, a stray shortcut or an impossible number is refused" {
  (good, bad) =
    each((`"id":7`, `"id":1`), (`"from_id":5`, `"from_id":99`), (`"speed":4.0`, `"speed":0`))
  expect read_plan(write_plan(sample.plan()).replace(good, bad)) is none
}
