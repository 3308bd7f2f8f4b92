// What a shorter stop would bring within reach.
import ./forecast { Advice, Forecast, Option, advise, meets_deadline, spare }
import ./group { Member }
import ./trail { Landmark, Minutes }
import ./trips { Situation, Trip }

const most_minutes_off = 15

// `trip` turns at `turn` and meets the deadline, once the stop at `stop_at` is cut to `minutes`.
pub data Offer { turn: Landmark, stop_at: Landmark, minutes: Minutes, trip: Trip }

fn is_ahead(situation: Situation, option: Option) -> Bool {
  situation.landmark < option.turn <= situation.trail.legs.size
    and option.turn <= situation.landmark + option.trip.stages.size
}

// Taking these minutes off a stop that's here or on the way brings a landmark within reach. Some of
// each minute has to be still to come.
spec fn would_do(situation: Situation, option: Option, at: Landmark, off: Size) -> Bool {
  max(situation.landmark, 1) <= at <= option.turn
    and 1 <= off <= 15
    and (off - 1) * 60 < situation.stop_to_come(at)
    and meets_deadline(situation, situation.with_shorter_stop(option.trip, at, off * 60))
}

spec fn Offer.minutes_off(self, situation: Situation) -> Int {
  situation.trail.legs[@stop_at - 1].stop_minutes - @minutes
}

spec fn Offer.is_for(self, situation: Situation, option: Option) -> Bool {
  off = @minutes_off(situation)
  @turn == option.turn
    and off > 0
    and situation.is_timed_fairly(@trip)
    and (if situation.may_offer(option.trip.stages) { situation.may_offer(@trip.stages) })
    and would_do(situation, option, @stop_at, off)
    and @trip == situation.with_shorter_stop(option.trip, @stop_at, off * 60)
}

// Someone whose rests are shorter than another's, and no more frequent, never holds the group up.
fn is_deciding_rest(members: [Member], minutes: Int) -> Bool {
  members.any(
    member => member.rest_minutes == minutes
      and members.all(
        other => other.rest_minutes <= minutes or other.rest_every > member.rest_every
      )
  )
}

// Taking one more minute off a stop wins that minute at most, unless the halt is then too short for
// someone's rest. That moves the later rests, for better or worse. A halt that has begun may be
// longer than its stop, so any minute could be the one.
fn may_move_rests(situation: Situation, trip: Trip, at: Landmark, off: Int) -> Bool {
  at == situation.landmark
    or (at == situation.landmark + 1 and trip.stages[0].seconds == 0)
    or is_deciding_rest(situation.readings.members, situation.trail.stop_at(at) - off + 1)
}

spec fn back_with(situation: Situation, trip: Trip, at: Landmark, off: Int) -> Int {
  if 1 <= off <= 15 {
    situation.with_shorter_stop(trip, at, off * 60).back_at
  } else {
    trip.back_at
  }
}

// What the search takes for granted about `may_move_rests`. That it always holds is only tested.
spec fn wins_as_foreseen(situation: Situation, trip: Trip, at: Landmark) -> Bool {
  (every off in 1..=15 { situation.with_shorter_stop(trip, at, off * 60) returns _ })
    and every off in 1..=15 {
      may_move_rests(situation, trip, at, off)
        or back_with(situation, trip, at, off) >= back_with(situation, trip, at, off - 1) - 60
    }
}

// Timing a trip is slow, so that's skipped for a cut that's known to leave it `short`.
fn least_cut(situation: Situation, option: Option, at: Landmark) -> Offer? {
  require is_ahead(situation, option) and max(situation.landmark, 1) <= at <= option.turn
  claim if result is some(found) { found.stop_at == at and found.is_for(situation, option) }
  claim if wins_as_foreseen(situation, option.trip, at) {
    every off in 1..=15 {
      if would_do(situation, option, at, off) {
        result is some(found) and found.minutes_off(situation) <= off
      }
    }
  }

  var short = -spare(situation, option.trip)
  for off in 1..=min(most_minutes_off, situation.stop_to_come(at).ceil_div(60)) {
    invariant if wins_as_foreseen(situation, option.trip, at) {
      short
          <= back_with(situation, option.trip, at, off - 1) + situation.margin - situation.deadline
        and every less in 1..off { not would_do(situation, option, at, less) }
    }

    short -= 60
    if short > 0 and not may_move_rests(situation, option.trip, at, off) { continue }
    trip = situation.with_shorter_stop(option.trip, at, off * 60)
    short = -spare(situation, trip)
    if short <= 0 {
      minutes = situation.trail.stop_at(at) - off
      return Offer { turn: option.turn, stop_at: at, minutes, trip }
    }
  }

  none
}

// The search has all that it takes for granted about the trip to this landmark.
spec fn is_searchable(situation: Situation, option: Option) -> Bool {
  situation.has_planned_stops(option.trip, option.turn)
    and every at in max(situation.landmark, 1)..=option.turn {
      wins_as_foreseen(situation, option.trip, at)
    }
}

// The offer's stop is longer than this one, or as long and farther out, or else it's the same stop
// and no more comes off it.
spec fn Offer.is_as_good_as(self, situation: Situation, at: Landmark, off: Int) -> Bool {
  (own, other) = (situation.trail.stop_at(@stop_at), situation.trail.stop_at(at))
  own > other
    or (own == other and @stop_at > at)
    or (@stop_at == at and @minutes_off(situation) <= off)
}

// If any cut would bring this landmark within reach, the offer is for a nearer one, or is as good.
spec fn misses_nothing(best: Offer?, situation: Situation, option: Option) -> Bool {
  every at in max(situation.landmark, 1)..=option.turn {
    every off in 1..=15 {
      if would_do(situation, option, at, off) {
        best is some(found)
          and (found.turn < option.turn
            or (found.turn == option.turn and found.is_as_good_as(situation, at, off)))
      }
    }
  }
}

// Returns the offer that uses the longest stop that would do, and the farthest of those that tie.
fn offer_for(situation: Situation, option: Option) -> Offer? {
  require is_ahead(situation, option)
  claim if result is some(found) { found.is_for(situation, option) }
  claim if is_searchable(situation, option) { misses_nothing(result, situation, option) }

  // No cut can win more than its own minutes and all of the rests.
  if -spare(situation, option.trip) > most_minutes_off * 60 + option.trip.rest_seconds() {
    return none
  }

  trail = situation.trail
  var best: Offer? = none
  for at in reverse max(situation.landmark, 1)..=option.turn {
    invariant if best is some(found) { found.stop_at > at and found.is_for(situation, option) }
    invariant if is_searchable(situation, option) {
      every tried in at + 1..=option.turn {
        every off in 1..=15 {
          if would_do(situation, option, tried, off) {
            best is some(found) and found.is_as_good_as(situation, tried, off)
          }
        }
      }
    }

    if best is some(found) and trail.stop_at(at) <= trail.stop_at(found.stop_at) { continue }
    if least_cut(situation, option, at) is some(longer) { best = longer }
  }

  best
}

spec fn is_beyond(option: Option, advice: Advice) -> Bool {
  if advice is :go_on(advised) { option.turn > advised }
}

// Returns the offer for the nearest landmark beyond the advised one that has any.
pub fn offer(situation: Situation, forecast: Forecast) -> Offer? {
  require forecast.options.all(option => is_ahead(situation, option))
  claim if result is some(found) {
    any option in forecast.options {
      is_beyond(option, forecast.advice) and found.is_for(situation, option)
    }
  }

  claim if every i, option in forecast.options { option.turn == situation.landmark + i + 1 } {
    every option in forecast.options {
      if is_beyond(option, forecast.advice) and is_searchable(situation, option) {
        misses_nothing(result, situation, option)
      }
    }
  }

  for option in forecast.options {
    if forecast.advice is :go_on(advised) and option.turn <= advised { continue }
    if offer_for(situation, option) is some(found) { return found }
  }

  none
}

// Nobody is drawn on by a return that cuts into the margin, leaves out a rest, or counts on a
// shortcut that someone can't use, nor once they've turned for home.
pub proof fn an_offer_is_safe(situation: Situation) {
  claim if advise(situation) returns forecast and offer(situation, forecast) returns some(found) {
    not situation.is_homeward
      and situation.is_timed_fairly(found.trip)
      and meets_deadline(situation, found.trip)
      and situation.may_offer(found.trip.stages)
  }
}

// A forecast's own trips give the search the rest of what it takes for granted.
pub proof fn a_forecast_has_its_stops(situation: Situation) {
  claim if advise(situation) returns forecast {
    every option in forecast.options {
      is_ahead(situation, option) and situation.has_planned_stops(option.trip, option.turn)
    }
  }
}
