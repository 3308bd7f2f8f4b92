// The advice, in words that can be read at a glance.
import ./local_time { clock_time, estimated_time }
import ./rules/choices { Choice }
import ./rules/forecast { Advice, Forecast, advise, last_start_home, meets_deadline, spare }
import ./rules/offers { Offer }
import ./rules/sooner_ways { SoonerWay, has_no_sooner_way, sooner_way }
import ./rules/trail { Trail }
import ./rules/trips { Situation, Trip }
import ./words

pub type Tone = go | turn | late

// Speak says the headline, and then `sooner_way`. That gives no time, so that it stays the same as
// the minutes pass.
pub data Verdict { tone: Tone, headline: Text, detail: Text, sooner_way: Text? = none }

// Only the browser can word a time, so this says which time it was asked for.
spec fn gives_return(detail: Str, trip: Trip) -> Bool {
  any estimated_time(at) returned shown {
    at == trip.back_at and detail.contains("Back at {shown}")
  }
}

fn outcome(situation: Situation, trip: Trip) -> Text {
  left = spare(situation, trip)
  if left >= 0 {
    "with {words.spare(left)}"
  } else if trip.back_at <= situation.deadline {
    "{words.duration(-left)} into your margin"
  } else {
    "{words.duration(trip.back_at - situation.deadline)} after the deadline"
  }
}

fn return_sentence(situation: Situation, trip: Trip) -> Text {
  claim gives_return(result, trip)

  // Time is only said to be spare if the margin is whole.
  claim if meets_deadline(situation, trip) {
    result.ends_with(" to spare.")
  } else if trip.back_at <= situation.deadline {
    result.ends_with(" into your margin.")
  } else {
    result.ends_with(" after the deadline.")
  }

  shortcuts = situation.shortcuts_on(trip)
  by = if shortcuts.is_empty() { "" } else { " by {shortcuts.join(" and ")}" }
  "Back at {estimated_time(trip.back_at)}{by}, {outcome(situation, trip)}."
}

fn sooner_opening(situation: Situation, way: SoonerWay) -> Text {
  "There’s a sooner way by {situation.trail.name_of(way.turn)}"
}

fn sooner_sentence(situation: Situation, way: SoonerWay) -> Text {
  claim result.starts_with("There’s a sooner way by {situation.trail.name_of(way.turn)}")
  claim any estimated_time(at) returned shown {
    at == way.trip.back_at and result.contains(": down at {shown}")
  }

  claim if way.skips_stops { result.contains(", skipping planned stops") }

  shortcuts = situation.shortcuts_on(way.trip).map(name => " and {name}").join("")
  skipping = if way.skips_stops { ", skipping planned stops" } else { "" }
  down = estimated_time(way.trip.back_at)
  "{sooner_opening(situation, way)}{shortcuts}{skipping}: down at {down}, {outcome(situation, way.trip)}."
}

fn out_of_reach(situation: Situation, forecast: Forecast) -> Verdict {
  best = forecast.options.map(option => spare(situation, option.trip)).max()
    else panic("a trail has legs")
  Verdict {
    tone: :late,
    headline: "No landmark is within reach",
    detail: "To be down by {clock_time(situation.deadline)}, you’re {words.spare(best)} for even the quickest trip.",
  }
}

fn turning_back(situation: Situation, trip: Trip) -> Verdict {
  sentence = return_sentence(situation, trip)
  tone: Tone = if spare(situation, trip) >= 0 { :turn } else { :late }
  if situation.underway is some(current) {
    reason = match situation.trail.shortcut_name(current.passage.way) {
      some(shortcut) => "{shortcut} can’t be used"
      none => "{situation.trail.name_of(current.passage.to)} is out of reach"
    }

    return Verdict { tone, headline: "Turn back now", detail: "{reason}. {sentence}" }
  }

  if tone == :turn and last_start_home(situation) is some(start) {
    return Verdict {
      tone,
      headline: "Turn back here",
      detail: "Start home by {clock_time(start)}. {sentence}",
    }
  }

  Verdict { tone, headline: "Turn back now", detail: sentence }
}

pub fn before_hike(situation: Situation, forecast: Forecast) -> Verdict {
  claim if forecast.advice is :go_on(turn) {
    result.tone == :go and result.headline == "{situation.trail.name_of(turn)} is within reach"
  } else {
    result.tone == :late and result.headline == "No landmark is within reach"
  }

  claim if forecast.advice is :go_on(_) { gives_return(result.detail, forecast.trip) }

  :go_on(turn) = forecast.advice else return out_of_reach(situation, forecast)
  Verdict {
    tone: :go,
    headline: "{situation.trail.name_of(turn)} is within reach",
    detail: return_sentence(situation, forecast.trip),
  }
}

pub fn during_hike(situation: Situation, forecast: Forecast) -> Verdict {
  spec is_on_time = meets_deadline(situation, forecast.trip)
  claim match forecast.advice {
    :go_on(turn) =>
      result.tone == :go and result.headline == "Go on as far as {situation.trail.name_of(turn)}"
    :turn_back if not situation.is_heading_home() => result.tone != :go
      and result.headline is "Turn back here" | "Turn back now" | "No landmark is within reach"
    :turn_back if is_on_time => result.tone == :go and result.headline == "Heading home, on time"
    :turn_back => result.tone == :late and result.headline == "Heading home, running late"
  }

  // The return that's given is that of the advised trip, and only a sooner way's is estimated too.
  claim forecast.trip.stages.is_empty() or gives_return(result.detail, forecast.trip)
  claim before estimated_time(at) {
    at == forecast.trip.back_at or at == sooner_way(situation, forecast)?.trip.back_at
  }

  // A group that's told to turn back isn't left to find an earlier return in the table, nor does a
  // planned stop hide one from a group that would be late.
  claim if result.headline is "Turn back here" | "Turn back now" {
    has_no_sooner_way(situation, forecast) or result.detail.contains("There’s a sooner way by ")
  }

  claim if result.headline == "Turn back here" {
    any clock_time(at) returned shown {
      last_start_home(situation) == at and result.detail.starts_with("Start home by {shown}.")
    }
  }

  // The leader is never told to go on, or shown green, for a return that cuts into the margin.
  claim if advise(situation) returns advised
      and forecast == advised
      and (result.headline.starts_with("Go on") or result.tone == :go) {
    is_on_time and situation.is_timed_fairly(forecast.trip)
  }

  detail = return_sentence(situation, forecast.trip)
  if forecast.advice is :go_on(turn) {
    return Verdict {
      tone: :go,
      headline: "Go on as far as {situation.trail.name_of(turn)}",
      detail,
    }
  }

  if situation.is_heading_home() {
    if spare(situation, forecast.trip) >= 0 {
      return Verdict { tone: :go, headline: "Heading home, on time", detail }
    }

    return Verdict { tone: :late, headline: "Heading home, running late", detail }
  }

  if forecast.trip.stages.is_empty() { return out_of_reach(situation, forecast) }
  verdict = turning_back(situation, forecast.trip)
  way = sooner_way(situation, forecast) else return verdict
  Verdict {
    ..verdict,
    detail: "{verdict.detail} {sooner_sentence(situation, way)}",
    sooner_way: "{sooner_opening(situation, way)}.",
  }
}

pub fn after_hike(ended: Int, deadline: Int) -> Verdict {
  (headline, back) = ("Everyone’s down", "Back at {estimated_time(ended)}")
  if ended > deadline {
    return Verdict {
      tone: :turn,
      headline,
      detail: "{back}, {words.duration(ended - deadline)} after the deadline.",
    }
  }

  Verdict {
    tone: :go,
    headline,
    detail: "{back}, {words.minutes((deadline - ended) / 60)} before the deadline.",
  }
}

pub fn offer_sentence(offer: Offer, trail: Trail) -> Text {
  spec opening =
    "{trail.name_of(offer.turn)} is within reach if the stop at {trail.name_of(offer.stop_at)}"
  claim if offer.minutes == 0 {
    result.starts_with("{opening} is skipped.")
  } else {
    result.starts_with("{opening} is cut to {words.minutes(offer.minutes)}.")
  }

  claim gives_return(result, offer.trip)

  (turn, stop) = (trail.name_of(offer.turn), trail.name_of(offer.stop_at))
  cut = if offer.minutes == 0 { "skipped" } else { "cut to {words.minutes(offer.minutes)}" }
  back = estimated_time(offer.trip.back_at)
  "{turn} is within reach if the stop at {stop} is {cut}. Back at {back}."
}

pub fn label(choice: Choice, situation: Situation, advice: Advice) -> Text {
  // A button that leads farther out says so if that's against the advice.
  claim (result == "Go on against advice") == (choice is :go_on and advice is :turn_back)

  trail = situation.trail
  match choice {
    :go_on if advice is :turn_back => "Go on against advice"
    :go_on => "Set off for {trail.name_of(situation.landmark + 1)}"
    :go_home(:shortcut(index)) => "Head home by {trail.shortcuts[index].name}"
    :go_home(_) => "Head back to {trail.name_of(situation.landmark - 1)}"
    :reach =>
      "We’ve reached {trail.name_of(situation.underway?.passage.to else situation.landmark)}"
    :pause => "Stop for a rest"
    :resume => "Move on again"
    :turn_round => "Turn around"
  }
}
