// What a shorter stop would bring within reach.
import ./forecast { Forecast, Option, spare }
import ./group { Member }
import ./trail { Landmark, Minutes }
import ./trips { Situation, Trip }

const most_minutes_off = 15

// `trip` turns at `turn` and meets the deadline, once the stop at `stop_at` is cut to `minutes`.
pub data Offer { turn: Landmark, stop_at: Landmark, minutes: Minutes, trip: Trip }

// Someone whose rests are shorter than another's, and no more frequent, never holds the group up.
fn is_deciding_rest(members: [Member], minutes: Int) -> Bool {
  members.any(
    member => member.rest_minutes == minutes
      and members.all(
        other => other.rest_minutes <= minutes or other.rest_every > member.rest_every
      )
  )
}

// Taking one more minute off a stop wins that minute at most, unless the halt is then too short for
// someone's rest. That moves the later rests, for better or worse. A halt that has begun may be
// longer than its stop, so any minute could be the one.
fn may_move_rests(situation: Situation, trip: Trip, at: Landmark, off: Int) -> Bool {
  at == situation.landmark
    or (at == situation.landmark + 1 and trip.stages[0].seconds == 0)
    or is_deciding_rest(situation.pace.members, situation.trail.stop_at(at) - off + 1)
}

// Timing a trip is slow, so that's skipped for a cut that's known to leave it `short`.
fn least_cut(situation: Situation, option: Option, at: Landmark) -> Offer? {
  var short = -spare(situation, option.trip)
  for off in 1..=min(most_minutes_off, situation.stop_to_come(at).ceil_div(60)) {
    short -= 60
    if short > 0 and not may_move_rests(situation, option.trip, at, off) { continue }
    trip = situation.with_shorter_stop(option.trip, at, off * 60)
    short = -spare(situation, trip)
    if short <= 0 {
      minutes = situation.trail.stop_at(at) - off
      return Offer { turn: option.turn, stop_at: at, minutes, trip }
    }
  }

  none
}

// Returns the offer that uses the longest stop that would do, and the farthest of those that tie.
fn offer_for(situation: Situation, option: Option) -> Offer? {
  // No cut can win more than its own minutes and all of the rests.
  if -spare(situation, option.trip) > most_minutes_off * 60 + option.trip.rest_seconds() {
    return none
  }

  trail = situation.trail
  var best: Offer? = none
  for at in reverse max(situation.landmark, 1)..=option.turn {
    if best is some(found) and trail.stop_at(at) <= trail.stop_at(found.stop_at) { continue }
    if least_cut(situation, option, at) is some(longer) { best = longer }
  }

  best
}

// Returns the offer for the nearest landmark beyond the advised one that has any.
pub fn offer(situation: Situation, forecast: Forecast) -> Offer? {
  for option in forecast.options {
    if forecast.advice is :go_on(advised) and option.turn <= advised { continue }
    if offer_for(situation, option) is some(found) { return found }
  }

  none
}
