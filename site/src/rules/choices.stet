// What the leader can tick next.
import ./agenda { has_rest_due }
import ./forecast { Forecast }
import ./hike { Event, Progress }
import ./routes { may_be_offered, way_home }
import ./tracking { arrival, is_sample_of }
import ./trail { Way }
import ./trips { Situation }

pub type Choice = go_on | go_home(Way) | reach | pause | resume | turn_round

spec fn suits_everyone(situation: Situation, choice: Choice) -> Bool {
  :go_home(way) = choice else return true
  may_be_offered(situation.trail, situation.readings.members, way)
}

spec fn starts_here(situation: Situation, choice: Choice) -> Bool {
  :go_home(way) = choice else return true
  way is not :out(_) and situation.trail.passage(way)?.from == situation.landmark
}

// The quickest way comes first. If that's a shortcut, the group may still keep to the trail.
fn ways_home(situation: Situation) -> List<Choice> {
  claim every choice in result { choice is :go_home(_) and suits_everyone(situation, choice) }
  claim every choice in result { starts_here(situation, choice) }
  claim result.is_empty() == (situation.landmark == 0)

  route = way_home(situation.trail, situation.readings, situation.landmark)
  first = route.first() else return []
  if first.way is :back(_) { return [:go_home(first.way)] }
  [:go_home(first.way), :go_home(:back(situation.landmark - 1))]
}

// Returns the choice that follows the advice. There's none for staying at the trailhead.
pub fn suggested(situation: Situation, forecast: Forecast, is_moving: Bool) -> Choice? {
  claim if result is some(choice) { suits_everyone(situation, choice) }

  // Against the advice, nothing is suggested that takes the group farther out, or along a shortcut
  // that it can't use.
  claim if forecast.advice is :turn_back and not situation.is_heading_home() {
    result is none or result is some(:turn_round | :go_home(_))
  }

  // With the advice to go on, the suggestion never turns for home.
  claim if forecast.advice is :go_on(_) { result is some(:go_on | :reach | :pause | :resume) }
  claim if result is none { situation.underway is none and situation.landmark == 0 }

  current = situation.underway else {
    return if forecast.advice is :go_on(_) { :go_on } else { ways_home(situation).first() }
  }

  if forecast.advice is :turn_back and not situation.is_heading_home() { return :turn_round }
  if not is_moving { return :resume }

  // With none of the leg left, a rest that's due is taken at the landmark, so that's ticked first.
  if current.seconds_left > 0 and has_rest_due(forecast.trip, situation.now) {
    :pause
  } else {
    :reach
  }
}

// The leader has the last word, so going on can be recorded even where it isn't advised.
pub fn possible(situation: Situation, is_moving: Bool) -> List<Choice> {
  claim every choice in result { suits_everyone(situation, choice) }
  claim every choice in result { starts_here(situation, choice) }

  // Wherever the group is, there's a tick that takes it toward home.
  claim if situation.underway is none {
    situation.landmark == 0 or result.first() is some(:go_home(_))
  } else {
    result.has(if situation.is_heading_home() { :reach } else { :turn_round })
  }

  if situation.underway is none {
    var choices = ways_home(situation)
    if not situation.is_homeward and situation.landmark < situation.trail.legs.size {
      choices.push(:go_on)
    }

    return choices
  }

  var choices: List<Choice> = [:reach, if is_moving { :pause } else { :resume }]
  if not situation.is_heading_home() { choices.push(:turn_round) }
  choices
}

// The event says what was chosen, and carries on from where the group is.
spec fn records(event: Event, choice: Choice, situation: Situation, progress: Progress) -> Bool {
  current = situation.underway else {
    :set_off(way) = event else return false
    return situation.trail.passage(way)?.from == situation.landmark
      and if way is :out(_) {
        choice is :go_on and not situation.is_homeward
      } else {
        choice == :go_home(way)
      }
  }

  match event {
    :set_off(_) => false
    :pause => choice is :pause and progress.is_moving
    :resume => choice is :resume and not progress.is_moving
    :turn_round(done, _) =>
      choice is :turn_round and done == current.percent_done and not situation.is_heading_home()
    :arrive(landmark, timed) => choice is :reach
      and landmark == current.passage.to
      and (timed is not none) == (progress.percent_done_at_turn is none)
      and if timed is some(sample) {
        is_sample_of(sample, situation.readings.as_ticked, current.passage, progress.moved)
      }
  }
}

// Returns the entry for the log, or none if the moment for this choice has passed. `is_rest_due` is
// what the page was saying when the leader chose, which may be a few seconds behind `situation`.
pub fn event_for(
  choice: Choice,
  situation: Situation,
  progress: Progress,
  is_rest_due: Bool,
) -> Event? {
  claim (result is not none) == possible(situation, progress.is_moving).has(choice)
  claim if result is some(event) {
    records(event, choice, situation, progress) and suits_everyone(situation, choice)
  }

  // A turn never cuts short a rest that's called for, and at any other time sets the group moving.
  claim if result is some(:turn_round(_, keeps_resting)) {
    keeps_resting == (is_rest_due and not progress.is_moving)
  }

  if not possible(situation, progress.is_moving).has(choice) { return none }

  match choice {
    :go_on => :set_off(:out(situation.landmark))
    :go_home(way) => :set_off(way)
    :reach => arrival(situation.readings.as_ticked, (try situation.underway).passage, progress)
    :pause => :pause
    :resume => :resume
    :turn_round =>
      :turn_round((try situation.underway).percent_done, is_rest_due and not progress.is_moving)
  }
}
