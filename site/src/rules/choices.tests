import ./examples { person, stretch, trail_of }
import ./forecast { advise }
import ./hike { Hike }
import ./plan { Plan }
import ./sample
import ./tracking

// Hikes at just the planned pace, and does what the guide says, asking it afresh after every step.
// Returns each return time that it gave, and then the time when the group got back.
fn estimates_on_the_way(plan: Plan, deadline: Int) -> List<Int> {
  var hike = Hike { started: 0 }, now = 0, estimates = List<Int>()
  loop {
    expect now <= deadline
    progress = hike.progress(now)
    situation = tracking.situation(plan, progress, now, deadline) else panic("the hike fits")
    forecast = advise(situation)
    estimates.push(forecast.trip.back_at)
    lead = suggested(situation, forecast, progress.is_moving) else return estimates + [now]
    step = forecast.trip.schedule.ahead()[0]
    choice: Choice? = match step.activity {
      :arrive(_) => lead
      :move => if progress.is_moving { none } else { lead }
      else => if progress.is_moving { :pause } else { none }
    }

    if choice is some(ticked) {
      hike.record(event_for(ticked, situation, progress) else panic("it can be ticked"), now)
    } else {
      now += step.seconds
    }
  }
}

test "a group that keeps to its plan gets back just when it was first told" {
  set_time_limit(120s)
  deadline = 60 * each(50, 90, 150, 200, 230, 270, 400)
  estimates = estimates_on_the_way(sample.plan(), deadline)
  expect estimates.min() == estimates.max()
  expect estimates[0] + 20 * 60 <= deadline
}

test "a choice whose moment has passed isn't logged" {
  plan = Plan { trail: trail_of([stretch(1)]), members: [person(:on_foot, 2)] }
  situation = tracking.situation(plan, Progress {}, 0, 9000) else panic("the plan is ready")
  expect event_for(
    each(Choice.reach, :pause, :turn_round, :go_home(:back(0))),
    situation,
    Progress {},
  ) is none
}
