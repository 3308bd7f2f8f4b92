import ./examples { climb, cutoff, stretch }
import ./schedule { Step }

// Turning at the three landmarks gets the walker back after 86.8, 173.6 and 260.4 minutes.
test "the advice is the farthest landmark that fits" {
  expect advise(climb(86)).advice == :turn_back
  expect advise(climb(87)).advice == :go_on(1)
  expect advise(climb(260)).advice == :go_on(2)
  expect advise(climb(261)).advice == :go_on(3)
}

test "a return that just meets the deadline with its margin fits, and one a second later doesn't" {
  situation = climb(204, margin_minutes: 30)
  expect advise(Situation { ..situation, now: 24 }).advice == :go_on(2)
  expect advise(Situation { ..situation, now: 25 }).advice == :go_on(1)
}

test "a shortcut can bring a landmark within reach when a nearer one isn't" {
  var situation = climb(170)
  situation.trail.shortcuts = [cutoff(3, 0, stretch(0.1))]
  forecast = advise(situation)
  expect forecast.advice == :go_on(3)
  expect forecast.options.map(option => spare(situation, option.trip) >= 0) == [true, false, true]
}

test "there's no going on from the trail's end, after turning back, or past the deadline" {
  expect advise(Situation { ..climb(999), landmark: 3 }).advice == :turn_back
  expect advise(Situation { ..climb(999), landmark: 1, is_homeward: true }).advice == :turn_back
  expect advise(climb(-5)).advice == :turn_back
}

test "lunch at the turnaround is dropped if there's no time for it" {
  expect advise(Situation { ..climb(60), landmark: 1, stop_left: 1200 }).trip.back_at == 1200 + 1908
  expect advise(Situation { ..climb(40), landmark: 1, stop_left: 1200 }).trip.back_at == 1908
}

test "the last start home counts the wait as a rest, if it's long enough for one" {
  tired: List<Step> = [Step { activity: :move, seconds: 2700 }, Step { activity: :stand }]
  expect last_start_home(Situation { ..climb(60), landmark: 1, past: tired }) == 28 * 60
  expect last_start_home(Situation { ..climb(41), landmark: 1, past: tired }) is none
}

// Returns advice to turn back, with made-up seconds until the return by that, and by each landmark
// ahead. Only this module can build a forecast.
pub fn turning_back(back_at: Int, going_on: [Int]) -> Forecast {
  trip = climb(0).trip_home()
  options = List.filled_by(going_on.size, i => {
    Option { turn: i + 1, trip: Trip { ..trip, back_at: going_on[i] } }
  })

  Forecast { advice: :turn_back, trip: Trip { ..trip, back_at }, options }
}
