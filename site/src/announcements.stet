// What the group should be told just now, about stops and helpers.
import ./local_time { estimated_time }
import ./rules/agenda { Item, agenda }
import ./rules/trips { Situation, Trip }
import ./words

const notice_seconds = 5 * 60

pub type Topic = rest | stop | helpers
pub data Announcement { topic: Topic, text: Text }

// These give times and not countdowns, so that a voice or a screen reader says each one once.
fn about_halt(item: Item, situation: Situation, is_moving: Bool) -> Announcement? {
  match item.happening {
    :stop(landmark, seconds) if item.at == situation.now => {
      name = situation.trail.name_of(landmark)
      Announcement {
        topic: :stop,
        text: "Planned stop at {name}, until {estimated_time(item.at + seconds)}.",
      }
    }
    :rest(names, seconds) => {
      who = words.listed(names)
      text = if not item.is_rest_due(situation.now) {
        "A rest is coming at {estimated_time(item.at)}, for {who}."
      } else if is_moving {
        "Stop for a rest now: {words.duration(seconds)} for {who}."
      } else {
        "Rest until {estimated_time(item.at + seconds)}, for {who}."
      }

      Announcement { topic: :rest, text }
    }
    else => none
  }
}

fn about_helpers(situation: Situation, trip: Trip) -> Announcement? {
  if situation.is_on_barred_shortcut() { return none }
  passage = situation.underway?.passage else (try trip.stages.first()).passage
  jobs = try words.helper_jobs(passage.helper_spot, passage.ground, situation.readings.members)
  Announcement {
    topic: :helpers,
    text: "Helpers needed before {situation.trail.name_of(passage.to)}. {jobs}",
  }
}

pub fn announcements(situation: Situation, trip: Trip, is_moving: Bool) -> List<Announcement> {
  soon = agenda(trip, situation.now).filter(item => item.at <= situation.now + notice_seconds)
  var found = soon.filter_map(item => about_halt(item, situation, is_moving))
  if found.is_empty() and not is_moving and situation.underway is not none {
    found.push(Announcement { topic: :rest, text: "No more rest is due for now." })
  }

  if about_helpers(situation, trip) is some(call) { found.push(call) }
  found
}
