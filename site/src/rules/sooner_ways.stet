// Going on can get a group down sooner than turning back, if a shortcut lies ahead. That changes no
// advice, and is only pointed out.
import ./forecast { Forecast, Option, advise, meets_deadline, spare }
import ./trail { Landmark }
import ./trips { Situation, Trip }

// A way down by a landmark ahead. Its trip is the table's, unless it `skips_stops`.
pub data SoonerWay { turn: Landmark, trip: Trip, skips_stops: Bool }

// The claims compare returns as they're shown, rounded up to the minute.
spec fn is_sooner(trip: Trip, other: Trip) -> Bool {
  trip.back_at.ceil_div(60) < other.back_at.ceil_div(60)
}

// Stops are skipped only by a group that would be late by turning `back`, and to win a minute.
spec fn SoonerWay.is_by(self, situation: Situation, option: Option, back: Trip) -> Bool {
  @turn == option.turn
    and if @skips_stops {
      not meets_deadline(situation, back)
        and @trip == situation.without_stops(option.trip)
        and is_sooner(@trip, option.trip)
    } else {
      @trip == option.trip
    }
}

// If this trip beats turning `back`, the way that's `told` is earlier, or as early and no farther.
spec fn isnt_missed(told: SoonerWay?, turn: Landmark, trip: Trip, back: Trip) -> Bool {
  if not is_sooner(trip, back) { return true }
  way = told else return false
  is_sooner(way.trip, trip) or (not is_sooner(trip, way.trip) and way.turn <= turn)
}

// That goes for the table's trip, and for a group that would be late, the same with no stops.
spec fn misses_no_way_by(
  told: SoonerWay?,
  situation: Situation,
  option: Option,
  back: Trip,
) -> Bool {
  isnt_missed(told, option.turn, option.trip, back)
    and if not meets_deadline(situation, back)
        and situation.without_stops(option.trip) returns hurried {
          isnt_missed(told, option.turn, hurried, back)
        }
}

// No landmark ahead gets the group down sooner than turning back.
pub spec fn has_no_sooner_way(situation: Situation, forecast: Forecast) -> Bool {
  every option in forecast.options { misses_no_way_by(none, situation, option, forecast.trip) }
}

fn minute_shown(trip: Trip) -> Int { trip.back_at.ceil_div(60) }

fn way_by(situation: Situation, option: Option, back: Trip) -> SoonerWay {
  claim result.is_by(situation, option, back) and misses_no_way_by(result, situation, option, back)

  // Timing a trip is slow, so that's left out where its moving alone takes too long.
  if spare(situation, back) < 0 and situation.now + option.trip.moving_seconds() < back.back_at {
    hurried = situation.without_stops(option.trip)
    if minute_shown(hurried) < minute_shown(option.trip) {
      return SoonerWay { turn: option.turn, trip: hurried, skips_stops: true }
    }
  }

  SoonerWay { turn: option.turn, trip: option.trip, skips_stops: false }
}

// Returns the way ahead by which a group that's told to turn back would be down soonest, if that's
// sooner than by turning back.
pub fn sooner_way(situation: Situation, forecast: Forecast) -> SoonerWay? {
  claim if result is some(way) {
    forecast.advice is :turn_back
      and is_sooner(way.trip, forecast.trip)
      and any option in forecast.options { way.is_by(situation, option, forecast.trip) }
  }

  // It's the earliest, and the nearest of those that tie.
  claim if forecast.advice is :turn_back {
    every option in forecast.options { misses_no_way_by(result, situation, option, forecast.trip) }
  }

  if forecast.advice is :go_on(_) { return none }
  ways = forecast.options.map(option => way_by(situation, option, forecast.trip))
  soonest = try ways.min_by(way => (minute_shown(way.trip), way.turn))
  if minute_shown(soonest.trip) < minute_shown(forecast.trip) { soonest } else { none }
}

// Nobody is drawn farther out by a way that's no sooner, or that someone can't use.
pub proof fn a_sooner_way_is_real(situation: Situation) {
  claim if advise(situation) returns forecast
      and sooner_way(situation, forecast) returns some(way) {
    planned = situation.trip_to(way.turn)
    not situation.is_homeward
      and way.trip == (if way.skips_stops { situation.without_stops(planned) } else { planned })
      and situation.is_timed_fairly(way.trip)
      and way.trip.back_at < forecast.trip.back_at
      and situation.may_offer(way.trip.stages)
  }
}
