// What a hike's log means, one question at a time. Each is answered by looking back from the latest
// tick. None of this runs, and `Hike.progress` is proved to give the same answers.
import ./hike { Entry, Ticked }
import ./schedule { Step }
import ./trail { Landmark, Way }
import ./trips { Percent }

spec fn earlier(entries: [Entry]) -> [Entry] { entries[..entries.size - 1] }

pub spec fn last_reached(entries: [Entry]) -> Landmark {
  latest = entries.last() else return 0
  if latest.event is :arrive(landmark, _) { landmark } else { last_reached(earlier(entries)) }
}

// It's none at a landmark.
pub spec fn way_taken(entries: [Entry]) -> Way? {
  match (try entries.last()).event {
    :set_off(way) => way
    :turn_round(_, _) => match way_taken(earlier(entries)) {
      some(:shortcut(index)) => Way.retreat(index)
      else => Way.back(last_reached(entries))
    }
    :arrive(_, _) => none
    :pause | :resume => way_taken(earlier(entries))
  }
}

// How much of a leg was done, if the group has turned round since it last set off.
pub spec fn percent_done_at_turn(entries: [Entry]) -> Percent? {
  match (try entries.last()).event {
    :set_off(_) => none
    :turn_round(percent_done, _) => percent_done
    else => percent_done_at_turn(earlier(entries))
  }
}

pub spec fn is_homeward(entries: [Entry]) -> Bool {
  latest = entries.last() else return false
  match latest.event {
    :set_off(:out(_)) => false
    :set_off(_) | :turn_round(_, _) => true
    else => is_homeward(earlier(entries))
  }
}

pub spec fn is_moving(entries: [Entry]) -> Bool {
  entries.last()?.event is some(:set_off(_) | :resume | :turn_round(_, false))
}

// The time on the move since the group last set off, turned round or arrived.
pub spec fn seconds_moved(entries: [Entry], until: Int) -> Int {
  claim result >= 0

  latest = entries.last() else return 0
  since = max(until - latest.at, 0)
  match latest.event {
    :arrive(_, _) | :turn_round(_, true) => 0
    :set_off(_) | :turn_round(_, false) => since
    :pause => seconds_moved(earlier(entries), latest.at)
    :resume => seconds_moved(earlier(entries), latest.at) + since
  }
}

// Each arrival that has a sample, in order, with the way that led to it.
pub spec fn ticked(entries: [Entry]) -> [Ticked] {
  latest = entries.last() else return []
  before = earlier(entries)
  if latest.event is :arrive(_, some(sample)) and way_taken(before) is some(way) {
    ticked(before) + [Ticked { way, sample }]
  } else {
    ticked(before)
  }
}

// Each way that the group turned round on or came back over a part of, and how long it moved there.
pub spec fn parts(entries: [Entry]) -> [(Way, Int)] {
  latest = entries.last() else return []
  before = earlier(entries)
  if latest.event is :turn_round(_, _) | :arrive(_, none) and way_taken(before) is some(way) {
    parts(before) + [(way, seconds_moved(before, latest.at))]
  } else {
    parts(before)
  }
}

// The step has all the time since the latest tick, and is a move just if that set the group moving.
pub spec fn ends_with(started: Int, entries: [Entry], until: Int, step: Step) -> Bool {
  step.seconds == max(until - (entries.last()?.at else started), 0)
    and if is_moving(entries) { step.activity is :move } else { step.activity is :stand }
}
