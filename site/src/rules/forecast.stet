// The decision: whether to go on, and how far.
import ./trail { Landmark }
import ./trips { Situation, Trip }

pub type Advice = go_on(as_far_as: Landmark) | turn_back

// A landmark that's still ahead, with the trip that turns there.
pub data Option { turn: Landmark, trip: Trip }

// `trip` is the one that follows the advice. Other files can only get a forecast from `advise`.
pub type Forecast {
  pub readonly advice: Advice,
  pub readonly trip: Trip,
  pub readonly options: List<Option>,
}

// The time that's left over after a trip and the margin. It's negative for a trip that doesn't fit.
pub fn spare(situation: Situation, trip: Trip) -> Int {
  claim if situation.is_timed_fairly(trip) { (result >= 0) == meets_deadline(situation, trip) }

  situation.deadline - situation.margin - trip.back_at
}

pub spec fn meets_deadline(situation: Situation, trip: Trip) -> Bool {
  situation.now + trip.schedule.ahead().sum(step => Int(step.seconds)) + situation.margin
    <= situation.deadline
}

fn options_ahead(situation: Situation) -> List<Option> {
  if situation.is_homeward { return [] }
  List.filled_by(situation.trail.legs.size - situation.landmark, i => {
    Option { turn: situation.landmark + i + 1, trip: situation.trip_to(situation.landmark + i + 1) }
  })
}

// The stop that's planned here is kept if there's time for it, and otherwise dropped.
fn trip_on_turning(situation: Situation) -> Trip {
  claim situation.is_timed_fairly(result)

  unhurried = situation.trip_home(wait: situation.stop_left)
  if spare(situation, unhurried) >= 0 { unhurried } else { situation.soonest_trip_home() }
}

pub fn advise(situation: Situation) -> Forecast {
  // Going on is advised only if the return, with all rests and the margin, meets the deadline.
  claim if result.advice is :go_on(turn) {
    situation.landmark < turn <= situation.trail.legs.size
      and result.trip == situation.trip_to(turn)
      and meets_deadline(situation, result.trip)
  }

  // No landmark beyond the one that's advised is within reach.
  claim every other in situation.landmark + 1..=situation.trail.legs.size {
    if not situation.is_homeward and meets_deadline(situation, situation.trip_to(other)) {
      result.advice is :go_on(turn) and other <= turn
    }
  }

  // Nobody is sent on once the margin has begun, or after they've turned back.
  claim if situation.now + situation.margin > situation.deadline or situation.is_homeward {
    result.advice is :turn_back
  }

  claim situation.is_timed_fairly(result.trip)

  // The return never counts on a shortcut that can't be used, even one that the group is on.
  claim situation.may_offer(result.trip.stages)

  // On turning back, the trip is the one home. It keeps the stop here only if that still fits.
  claim if result.advice is :turn_back {
    unhurried = situation.trip_home(wait: situation.stop_left)
    result.trip
      == if meets_deadline(situation, unhurried) {
        unhurried
      } else {
        situation.soonest_trip_home()
      }
  }

  // Each landmark ahead is listed once, in order, with its own trip.
  claim result.options.size
    == if situation.is_homeward { 0 } else { situation.trail.legs.size - situation.landmark }
  claim every i, option in result.options {
    option.turn == situation.landmark + i + 1 and option.trip == situation.trip_to(option.turn)
  }

  options = options_ahead(situation)

  // A shortcut can bring a landmark within reach though a nearer one isn't, so all are tried.
  if options.last_where(option => spare(situation, option.trip) >= 0) is some(farthest) {
    return Forecast { advice: :go_on(farthest.turn), trip: farthest.trip, options }
  }

  Forecast { advice: :turn_back, trip: trip_on_turning(situation), options }
}

// A return is shown rounded up to the minute.
fn minute_shown(trip: Trip) -> Int { trip.back_at.ceil_div(60) }

// A way down by a landmark ahead. Its trip is the table's, unless it `skips_stops`.
pub data SoonerWay { turn: Landmark, trip: Trip, skips_stops: Bool }

pub spec fn cuts_into_margin(situation: Situation, trip: Trip) -> Bool {
  trip.back_at + situation.margin > situation.deadline
}

// Stops are skipped only by a group that would be late by turning `back`, and to win a minute.
spec fn SoonerWay.is_by(self, situation: Situation, option: Option, back: Trip) -> Bool {
  @turn == option.turn
    and if @skips_stops {
      cuts_into_margin(situation, back)
        and @trip == situation.without_stops(option.trip)
        and @trip.back_at.ceil_div(60) < option.trip.back_at.ceil_div(60)
    } else {
      @trip == option.trip
    }
}

// If this trip beats turning `back`, the way that's `told` is earlier, or as early and no farther.
spec fn isnt_missed(told: SoonerWay?, turn: Landmark, trip: Trip, back: Trip) -> Bool {
  minute = trip.back_at.ceil_div(60)
  if minute >= back.back_at.ceil_div(60) { return true }
  way = told else return false
  way.trip.back_at.ceil_div(60) < minute
    or (way.trip.back_at.ceil_div(60) == minute and way.turn <= turn)
}

spec fn misses_no_way_by(
  told: SoonerWay?,
  situation: Situation,
  option: Option,
  back: Trip,
) -> Bool {
  isnt_missed(told, option.turn, option.trip, back)
    and if cuts_into_margin(situation, back)
        and situation.without_stops(option.trip) returns hurried {
          isnt_missed(told, option.turn, hurried, back)
        }
}

fn way_by(situation: Situation, option: Option, back: Trip) -> SoonerWay {
  claim result.is_by(situation, option, back) and misses_no_way_by(result, situation, option, back)

  // Timing a trip is slow, so that's left out where its moving alone takes too long.
  if spare(situation, back) < 0 and situation.now + option.trip.moving_seconds() < back.back_at {
    hurried = situation.without_stops(option.trip)
    if minute_shown(hurried) < minute_shown(option.trip) {
      return SoonerWay { turn: option.turn, trip: hurried, skips_stops: true }
    }
  }

  SoonerWay { turn: option.turn, trip: option.trip, skips_stops: false }
}

// Returns the way ahead by which a group that's told to turn back would be down soonest, if that's
// sooner than by turning back.
pub fn sooner_way(situation: Situation, forecast: Forecast) -> SoonerWay? {
  claim if result is some(way) {
    forecast.advice is :turn_back
      and way.trip.back_at.ceil_div(60) < forecast.trip.back_at.ceil_div(60)
      and any option in forecast.options { way.is_by(situation, option, forecast.trip) }
  }

  // It's the earliest, and the nearest of those that tie.
  claim if forecast.advice is :turn_back {
    every option in forecast.options { misses_no_way_by(result, situation, option, forecast.trip) }
  }

  if forecast.advice is :go_on(_) { return none }
  ways = forecast.options.map(option => way_by(situation, option, forecast.trip))
  soonest = try ways.min_by(way => (minute_shown(way.trip), way.turn))
  if minute_shown(soonest.trip) < minute_shown(forecast.trip) { soonest } else { none }
}

// Nobody is drawn farther out by a way that's no sooner, or that someone can't use.
pub proof fn a_sooner_way_is_real(situation: Situation) {
  claim if advise(situation) returns forecast
      and sooner_way(situation, forecast) returns some(way) {
    planned = situation.trip_to(way.turn)
    not situation.is_homeward
      and way.trip == (if way.skips_stops { situation.without_stops(planned) } else { planned })
      and situation.is_timed_fairly(way.trip)
      and way.trip.back_at < forecast.trip.back_at
      and situation.may_offer(way.trip.stages)
  }
}

// Returns the last whole minute at which the group could start home from here, if any is to come.
// Waiting is also resting, so that's often later than the spare time suggests.
pub fn last_start_home(situation: Situation) -> Int? {
  claim if result is some(start) {
    start >= situation.now
      and meets_deadline(situation, situation.trip_home(wait: start - situation.now))
  }

  var start = (
    situation.deadline - situation.margin - situation.trip_home().moving_seconds()
  ).floor_div(60) * 60
  while start >= situation.now {
    if spare(situation, situation.trip_home(wait: start - situation.now)) >= 0 { return start }
    start -= 60
  }

  none
}
