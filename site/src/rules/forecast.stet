// The decision: whether to go on, and how far.
import ./trail { Landmark }
import ./trips { Situation, Trip }

pub type Advice = go_on(as_far_as: Landmark) | turn_back

// A landmark that's still ahead, with the trip that turns there.
pub data Option { turn: Landmark, trip: Trip }

// `trip` is the one that follows the advice. Other files can only get a forecast from `advise`.
pub type Forecast {
  pub readonly advice: Advice,
  pub readonly trip: Trip,
  pub readonly options: List<Option>,
}

// This is what every claim means by "on time". That a trip's return has all its moving, rests and
// stops is `is_timed_fairly`, which each function that makes a trip claims.
pub spec fn meets_deadline(situation: Situation, trip: Trip) -> Bool {
  trip.back_at + situation.margin <= situation.deadline
}

// The time that's left over after a trip and the margin. It's negative for a trip that doesn't fit.
pub fn spare(situation: Situation, trip: Trip) -> Int {
  claim (result >= 0) == meets_deadline(situation, trip)

  situation.deadline - situation.margin - trip.back_at
}

fn options_ahead(situation: Situation) -> List<Option> {
  if situation.is_homeward { return [] }
  List.filled_by(situation.trail.legs.size - situation.landmark, i => {
    Option { turn: situation.landmark + i + 1, trip: situation.trip_to(situation.landmark + i + 1) }
  })
}

// The stop that's planned here is kept if there's time for it, and otherwise dropped.
fn trip_on_turning(situation: Situation) -> Trip {
  claim situation.is_timed_fairly(result)

  unhurried = situation.trip_home(wait: situation.stop_left)
  if spare(situation, unhurried) >= 0 { unhurried } else { situation.soonest_trip_home() }
}

pub fn advise(situation: Situation) -> Forecast {
  // Going on is advised only if the return, with all rests and the margin, meets the deadline.
  claim if result.advice is :go_on(turn) {
    situation.landmark < turn <= situation.trail.legs.size
      and result.trip == situation.trip_to(turn)
      and meets_deadline(situation, result.trip)
  }

  // No landmark beyond the one that's advised is within reach.
  claim every other in situation.landmark + 1..=situation.trail.legs.size {
    if not situation.is_homeward and meets_deadline(situation, situation.trip_to(other)) {
      result.advice is :go_on(turn) and other <= turn
    }
  }

  // Nobody is sent on once the margin has begun, or after they've turned back.
  claim if situation.now + situation.margin > situation.deadline or situation.is_homeward {
    result.advice is :turn_back
  }

  claim situation.is_timed_fairly(result.trip)

  // The return never counts on a shortcut that can't be used, even one that the group is on.
  claim situation.may_offer(result.trip.stages)

  // On turning back, the trip is the one home. It keeps the stop here only if that still fits.
  claim if result.advice is :turn_back {
    unhurried = situation.trip_home(wait: situation.stop_left)
    result.trip
      == if meets_deadline(situation, unhurried) {
        unhurried
      } else {
        situation.soonest_trip_home()
      }
  }

  // Each landmark ahead is listed once, in order, with its own trip.
  claim result.options.size
    == if situation.is_homeward { 0 } else { situation.trail.legs.size - situation.landmark }
  claim every i, option in result.options {
    option.turn == situation.landmark + i + 1 and option.trip == situation.trip_to(option.turn)
  }

  options = options_ahead(situation)

  // A shortcut can bring a landmark within reach though a nearer one isn't, so all are tried.
  if options.last_where(option => spare(situation, option.trip) >= 0) is some(farthest) {
    return Forecast { advice: :go_on(farthest.turn), trip: farthest.trip, options }
  }

  Forecast { advice: :turn_back, trip: trip_on_turning(situation), options }
}

// Returns the last whole minute at which the group could start home from here, if any is to come.
// Waiting is also resting, so that's often later than the spare time suggests.
pub fn last_start_home(situation: Situation) -> Int? {
  claim if result is some(start) {
    start >= situation.now
      and meets_deadline(situation, situation.trip_home(wait: start - situation.now))
  }

  var start = (
    situation.deadline - situation.margin - situation.trip_home().moving_seconds()
  ).floor_div(60) * 60
  while start >= situation.now {
    if spare(situation, situation.trip_home(wait: start - situation.now)) >= 0 { return start }
    start -= 60
  }

  none
}
