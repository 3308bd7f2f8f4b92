import ./examples { as_planned, climb, person, stretch, trail_of }
import ./ground { Length }
import ./group { RestInterval }
import ./trail { HelperSpot }

test "a trip has the climb, the descent and the rests on both" {
  trip = climb(600).trip_to(2)
  expect trip.stages.map(stage => stage.seconds) == [2700, 2700, 1908, 1908]
  expect trip.rest_seconds() == 2 * 600
  expect trip.seconds_to(2) == 2700 + 600 + 2700
  expect trip.back_at == 10_416
}

test "a planned stop is made on the way out alone, and a long one serves as a rest" {
  var situation = climb(600)
  situation.trail.legs[0].stop_minutes = 15
  trip = situation.trip_to(2)
  expect (trip.stop_seconds(), trip.rest_seconds()) == (900, 600)
}

test "partway up a leg, going on takes what's left and turning back takes what's done" {
  var situation = climb(600)
  situation.underway = Underway {
    passage: situation.trail.leg_out(0),
    seconds_left: 2025,
    percent_done: 25,
  }

  expect situation.trip_to(1).stages.map(stage => stage.seconds) == [2025, 1908]
  expect situation.trip_home().back_at == 477
}

test "a group that's on the move isn't halted for a rest until it's due" {
  var situation = climb(600)
  situation.past = [Step { activity: :move, seconds: 58 * 60 }]
  situation.underway = Underway {
    passage: situation.trail.leg_out(0),
    seconds_left: 100,
    percent_done: 95,
  }

  expect situation.trip_to(1).seconds_to(1) == 100
}

test "going on starts with what's left of the stop here, which serves as a rest" {
  var situation = Situation { ..climb(600), landmark: 1, stop_left: 420 }
  situation.past = [
    Step { activity: :move, seconds: 2700 },
    Step { activity: :stand, seconds: 180 },
  ]
  expect situation.trip_to(2).seconds_to(2) == 420 + 2700
}

test "turning round partway down a leg is a climb, with its part of the helpers' time" {
  var situation = Situation { ..climb(600), landmark: 1 }
  situation.trail.legs[1].ground.slope = -10
  situation.trail.legs[1].helper_spot = HelperSpot { note: "Gate", minutes: 4 }
  situation.underway = Underway {
    passage: situation.trail.leg_out(1),
    seconds_left: 1439,
    percent_done: 33,
  }

  // 33% of 49 minutes is 970.2 seconds.
  expect situation.trip_home().stages.map(stage => (stage.passage.ground.slope, stage.seconds))
    == [(10, 971), (-10, 1908)]
}

type Hundredths = Int where 1 <= it <= 30
type ShortInterval = RestInterval where it <= 30

test "on the way home, a rest is only called for someone who couldn't get there without one" (
  lengths: [Hundredths; 3],
  intervals: [ShortInterval; 2],
) {
  members = [
    person(:on_foot, 2, rest_minutes: 4, rest_every: intervals[0]),
    person(:handcycle, 4, rest_minutes: 10, rest_every: intervals[1]),
  ]
  trail = trail_of(lengths.map(length => stretch(Length.units(length))))
  trip = Situation { ..climb(600), trail, readings: as_planned(members) }.trip_to(3)
  homeward = trip.stages[3..].sum(stage => Int(stage.seconds))
  for member in members {
    var to_go = trip.moving_seconds(), to_go_when_rested = to_go
    for step in trip.schedule.ahead() {
      to_go -= step.moving_seconds()
      :rest(names) = step.activity else continue
      if to_go <= homeward and names.has(member.name) {
        expect to_go_when_rested > member.rest_every * 60
      }

      if step.seconds >= member.rest_minutes * 60 { to_go_when_rested = to_go }
    }
  }
}
