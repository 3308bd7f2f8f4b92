// Putting the ticks right, when they were made late or not at all.
import ./hike { Entry, Event, Hike }
import ./learning { Sample }
import ./plan { Plan }
import ./tracking { situation }

// Times are entered, shown and compared in whole minutes, which count from 1970 as the seconds do.
pub fn minute_of(seconds: Int) -> Int { seconds.floor_div(60) }

// The minutes from `first` to `last`, with both of those.
pub data Span { first: Int, last: Int }

fn Span.has(self, minute: Int) -> Bool { @first <= minute <= @last }

// All that a time is checked against: the ticks, the day that the hike started, and now.
pub data Timeline { entries: List<Entry>, day: Span, now: Int }

pub type Fix = retime(index: Size, minute: Int)

// Returns the minutes that are open to a tick which follows the first `earlier` ticks, and comes
// before the one at index `next`.
fn Timeline.room(self, earlier: Size, next: Size) -> Span {
  var room = Span { first: @day.first, last: min(@day.last, minute_of(@now)) }
  if earlier > 0 {
    room.first = max(room.first, minute_of(@entries[earlier - 1].at))
  }

  if @entries.get(next) is some(after) { room.last = min(room.last, minute_of(after.at)) }
  room
}

pub fn Timeline.room_for(self, index: Size) -> Span { @room(index, index + 1) }

// The start of a minute may be before the tick that shares it, so that tick's moment is used.
fn Timeline.moment_after(self, earlier: Size, minute: Int) -> Int {
  if earlier > 0 { max(minute * 60, @entries[earlier - 1].at) } else { minute * 60 }
}

// The ticks with a fix made, and how many of the first of them it left alone.
data Amended { entries: List<Entry>, untouched: Size }

fn Timeline.retimed(self, index: Size, minute: Int) -> Amended? {
  entry = try @entries.get(index)
  if minute == minute_of(entry.at) {
    return Amended { entries: @entries, untouched: @entries.size }
  }

  if not @room_for(index).has(minute) { return none }
  var entries = @entries
  entries[index] = Entry {
    ..entry,
    at: @moment_after(index, minute),
    mark: entry.mark else :changed,
  }

  Amended { entries, untouched: index }
}

// It's none if the fix is refused.
fn Timeline.amended(self, fix: Fix) -> Amended? {
  match fix {
    :retime(index, minute) => @retimed(index, minute)
  }
}

// An arrival and a turn each hold something that was worked out from the ticks before them. This
// returns the entry's event as it would be if it came next in this hike.
fn judged_afresh(entry: Entry, hike: Hike, plan: Plan) -> Event {
  match entry.event {
    :arrive(landmark, some(sample)) =>
      :arrive(landmark, Sample { ..sample, actual: hike.progress(entry.at).moved })
    :turn_round(_) => {
      // There's nothing to judge by if another tab has just removed the whole group.
      found = situation(plan, hike.progress(entry.at), entry.at, entry.at)
      current = found?.underway else return entry.event
      :turn_round(current.percent_done)
    }
    else => entry.event
  }
}

pub type Outcome = saved | refused | outdated

// `seen` has the ticks as they were when the leader began this fix.
pub fn apply(edit hike: Hike, fix: Fix, seen: Timeline, plan: Plan) -> Outcome {
  if hike.entries != seen.entries { return :outdated }
  amended = seen.amended(fix) else return :refused
  hike.entries = amended.entries[..amended.untouched]
  for entry in amended.entries[amended.untouched..] {
    event = judged_afresh(entry, hike, plan)
    hike.entries.push(Entry { ..entry, event })
  }

  :saved
}
