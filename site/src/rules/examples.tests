// People and ground with round numbers, so that the tests' answers can be worked out by hand.
import ./agenda { has_rest_due }
import ./choices { Choice, event_for }
import ./forecast { advise }
import ./ground { Ground, Length, Slope, Surface }
import ./group { Equipment, Member, RestInterval, RestLength, Speed }
import ./hike { Event, Hike }
import ./pace { Pace }
import ./plan { Plan }
import ./readings { Readings }
import ./tracking { situation }
import ./trail { Leg, Shortcut, Trail }
import ./trips { Situation }

pub fn stretch(length: Length, slope: Slope = 0, surface: Surface = :paved) -> Ground {
  Ground { length, slope, surface, width: 60 }
}

pub fn person(
  equipment: Equipment,
  speed: Speed,
  rest_minutes: RestLength = 1,
  rest_every: RestInterval = 600,
) -> Member {
  limits = equipment.usual_limits()
  Member {
    id: Int(equipment),
    name: equipment.label,
    equipment,
    speed,
    rest_minutes,
    rest_every,
    limits,
  }
}

// Each landmark's id is its number, and it's named "L1", "L2" and so on.
pub fn trail_of(grounds: [Ground], shortcuts: List<Shortcut> = []) -> Trail {
  legs =
    List.filled_by(grounds.size, i => Leg { id: i + 1, landmark: "L{i + 1}", ground: grounds[i] })
  Trail { legs, shortcuts }
}

pub fn cutoff(from_id: Int, to_id: Int, ground: Ground) -> Shortcut {
  Shortcut { id: 100 * from_id + to_id, name: "Cutoff", from_id, to_id, ground }
}

pub fn as_planned(members: [Member]) -> Readings { Readings(Pace(members), Pace(members)) }

// It's time 0 at the foot of three legs that each take 45 minutes up and 31.8 down, for one walker
// who rests 10 minutes in every hour.
pub fn climb(deadline_minutes: Int, margin_minutes: Size = 0) -> Situation {
  Situation {
    trail: trail_of(List.filled(3, stretch(1, slope: 10))),
    readings: as_planned([person(:on_foot, 2, rest_minutes: 10, rest_every: 60)]),
    now: 0,
    deadline: deadline_minutes * 60,
    margin: margin_minutes * 60,
  }
}

// Unless a deadline is given, there are over five hours to go.
pub fn situation_at(plan: Plan, hike: Hike, now: Int, deadline: Int? = none) -> Situation {
  situation(plan, hike.progress(now), now, deadline else (now + 20_000))
    else panic("the hike fits the plan")
}

// Ticks a choice, as the page does. `is_rest_due` overrides what the page would be saying then.
pub fn tick(edit hike: Hike, plan: Plan, choice: Choice, at: Int, is_rest_due: Bool? = none) {
  found = situation_at(plan, hike, at)
  is_due = is_rest_due else (choice is :turn_round and has_rest_due(advise(found).trip, at))
  event = event_for(choice, found, hike.progress(at), is_due)
  hike.record(event else panic("that can't be ticked here"), at)
}

// Returns the hike that these presses make, each at its time. `is_rest_due` goes for all of them.
pub fn hike_of(
  plan: Plan,
  presses: [(Int, Choice)],
  started: Int,
  is_rest_due: Bool? = none,
) -> Hike {
  var hike = Hike { started }
  for (at, choice) in presses { tick(edit hike, plan, choice, at, is_rest_due: is_rest_due) }
  hike
}

// Returns a hike whose first legs took these minutes, with no waiting at the landmarks.
pub fn hike_out(plan: Plan, minutes: [Int], started: Int = 0) -> Hike {
  var hike = Hike { started }
  for taken in minutes {
    left_at = hike.last_tick()
    tick(edit hike, plan, :go_on, left_at)
    tick(edit hike, plan, :reach, left_at + taken * 60)
  }

  hike
}

// Returns a hike whose log has just these events, whatever a plan would have made of them.
pub fn logged(events: [(Int, Event)], started: Int = 0) -> Hike {
  var hike = Hike { started }
  for (at, event) in events { hike.record(event, at) }
  hike
}
