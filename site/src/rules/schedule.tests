import ./examples { person }

fn moving(minutes: Size) -> Step { Step { activity: :move, seconds: minutes * 60 } }

fn standing(minutes: Size) -> Step { Step { activity: :stand, seconds: minutes * 60 } }

// One person rests for 4 minutes in every 20, and the other for 10 in every 50 or `other_every`.
// The answer has the minutes of each move, and of each rest in brackets.
fn timetable(past: [Step], minutes: Size, other_every: Int = 50) -> Text {
  members = [
    person(:handcycle, 4, rest_minutes: 4, rest_every: 20),
    person(:on_foot, 2, rest_minutes: 10, rest_every: other_every),
  ]
  var schedule = Schedule.after(members, past)
  schedule.travel(minutes * 60)
  schedule.ahead()
    .map(step => if step.activity is :move {
      "{step.seconds / 60}"
    } else {
      "[{step.seconds / 60}]"
    })
    .join(" ")
}

test "a long rest serves for a short one, and not the other way round" {
  expect timetable([], 80) == "20 [4] 20 [4] 10 [10] 20 [4] 10"
}

test "there's no rest after the last move" {
  expect timetable([], 20) == "20"
  expect timetable([], 21) == "20 [4] 1"
}

test "two rests that fall close together are taken as one" {
  expect timetable([], 50, other_every: 45) == "20 [4] 20 [10] 10"
}

test "the time already spent moving counts toward the next rest" {
  expect timetable([moving(12)], 15) == "8 [4] 7"
  expect timetable([moving(12), standing(3)], 15) == "8 [4] 7"
  expect timetable([moving(12), standing(4)], 15) == "15"
}

test "a rest that was skipped is still owed" { expect timetable([moving(35)], 5) == "[4] 5" }

test "a rest that's under way only has to be finished" {
  expect timetable([moving(20), standing(3)], 5) == "[1] 5"
}

test "two halves of a rest don't make a whole one" {
  expect timetable([moving(20), standing(2), moving(1), standing(2)], 5) == "[2] 5"
}
