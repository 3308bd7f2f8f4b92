// Putting the ticks right, when they were made late or not at all.
import ./hike { Entry, Event, Hike }
import ./learning { Sample }
import ./plan { Plan }
import ./tracking { situation }

// Times are entered, shown and compared in whole minutes, which count from 1970 as the seconds do.
pub fn minute_of(seconds: Int) -> Int { seconds.floor_div(60) }

// The minutes from `first` to `last`, with both of those.
pub data Span { first: Int, last: Int }

fn Span.has(self, minute: Int) -> Bool { @first <= minute <= @last }

// All that a time is checked against: the ticks, the day that the hike started, and now.
pub data Timeline { entries: List<Entry>, day: Span, now: Int }

// An index is that of the tick to change, or of the one that began the rest.
pub type Fix =
  | retime(index: Size, minute: Int)
  | add_rest(start: Int, end: Int)
  | add_resume(index: Size, minute: Int)
  | remove_rest(index: Size)

// Returns the minutes that are open to a tick which follows the first `earlier` ticks, and comes
// before the one at index `next`.
fn Timeline.room(self, earlier: Size, next: Size) -> Span {
  var room = Span { first: @day.first, last: min(@day.last, minute_of(@now)) }
  if earlier > 0 {
    room.first = max(room.first, minute_of(@entries[earlier - 1].at))
  }

  if @entries.get(next) is some(after) { room.last = min(room.last, minute_of(after.at)) }
  room
}

pub fn Timeline.room_for(self, index: Size) -> Span { @room(index, index + 1) }

pub fn Timeline.room_after(self, index: Size) -> Span { @room(index + 1, index + 1) }

// It's none unless this tick set the group moving, for long enough to hold a rest.
fn Timeline.spell_after(self, index: Size) -> Span? {
  if @entries[index].event is :pause | :arrive(_, _) { return none }
  room = @room_after(index)
  if room.first < room.last { room } else { none }
}

// Returns the spells of moving that a rest can be added to.
pub fn Timeline.spells(self) -> List<Span> {
  List.filled_by(@entries.size, index => @spell_after(index)).filter_map(spell => spell)
}

pub fn lacks_resume(entries: [Entry], index: Size) -> Bool {
  entries.get(index)?.event is some(:pause)
    and entries.get(index + 1)?.event is some(:arrive(_, _) | :turn_round(_))
}

// The start of a minute may be before the tick that shares it, so that tick's moment is used.
fn Timeline.moment_after(self, earlier: Size, minute: Int) -> Int {
  if earlier > 0 { max(minute * 60, @entries[earlier - 1].at) } else { minute * 60 }
}

// The ticks with a fix made, and how many of the first of them it left alone.
data Amended { entries: List<Entry>, untouched: Size }

fn Timeline.retimed(self, index: Size, minute: Int) -> Amended? {
  entry = try @entries.get(index)
  if minute == minute_of(entry.at) {
    return Amended { entries: @entries, untouched: @entries.size }
  }

  if not @room_for(index).has(minute) { return none }
  var entries = @entries
  entries[index] = Entry {
    ..entry,
    at: @moment_after(index, minute),
    mark: entry.mark else :changed,
  }

  Amended { entries, untouched: index }
}

fn Timeline.with_rest(self, start: Int, end: Int) -> Amended? {
  if end <= start { return none }
  for index in 0..@entries.size {
    spell = @spell_after(index) else continue
    if not spell.has(start) or not spell.has(end) { continue }
    var entries = @entries
    entries.insert(index + 1, Entry {
      at: @moment_after(index + 1, start),
      event: :pause,
      mark: :added,
    })

    entries.insert(index + 2, Entry { at: end * 60, event: :resume, mark: :added })
    return Amended { entries, untouched: index + 1 }
  }

  none
}

fn Timeline.with_resume(self, index: Size, minute: Int) -> Amended? {
  if not lacks_resume(@entries, index) or not @room_after(index).has(minute) { return none }
  var entries = @entries
  entries.insert(index + 1, Entry {
    at: @moment_after(index + 1, minute),
    event: :resume,
    mark: :added,
  })

  Amended { entries, untouched: index + 1 }
}

fn Timeline.without_rest(self, index: Size) -> Amended? {
  if @entries.get(index)?.event is not some(:pause) { return none }
  count = if @entries.get(index + 1)?.event is some(:resume) { 2 } else { 1 }
  var entries = @entries
  entries.remove_range(index, index + count)
  Amended { entries, untouched: index }
}

// It's none if the fix is refused.
fn Timeline.amended(self, fix: Fix) -> Amended? {
  match fix {
    :retime(index, minute) => @retimed(index, minute)
    :add_rest(start, end) => @with_rest(start, end)
    :add_resume(index, minute) => @with_resume(index, minute)
    :remove_rest(index) => @without_rest(index)
  }
}

// An arrival and a turn each hold something that was worked out from the ticks before them. This
// returns the entry's event as it would be if it came next in this hike.
fn judged_afresh(entry: Entry, hike: Hike, plan: Plan) -> Event {
  match entry.event {
    :arrive(landmark, some(sample)) =>
      :arrive(landmark, Sample { ..sample, actual: hike.progress(entry.at).moved })
    :turn_round(_) => {
      // There's nothing to judge by if another tab has just removed the whole group.
      found = situation(plan, hike.progress(entry.at), entry.at, entry.at)
      current = found?.underway else return entry.event
      :turn_round(current.percent_done)
    }
    else => entry.event
  }
}

pub type Outcome = saved | refused | outdated

// `seen` has the ticks as they were when the leader began this fix.
pub fn apply(edit hike: Hike, fix: Fix, seen: Timeline, plan: Plan) -> Outcome {
  if hike.entries != seen.entries { return :outdated }
  amended = seen.amended(fix) else return :refused
  hike.entries = amended.entries[..amended.untouched]
  for entry in amended.entries[amended.untouched..] {
    event = judged_afresh(entry, hike, plan)
    hike.entries.push(Entry { ..entry, event })
  }

  :saved
}

// That's so if the last tick is an arrival that came too quickly, or without moving on from a rest.
pub fn suggests_missed_tick(entries: [Entry]) -> Bool {
  some(:arrive(_, timed)) = entries.last()?.event else return false
  if timed is some(sample) and not sample.is_believable() { return true }
  entries.size > 1 and entries[entries.size - 2].event is :pause
}
