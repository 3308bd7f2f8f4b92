// Putting the ticks right, when they were made late or not at all.
import ./hike { Entry, Event, Hike }
import ./learning { Sample }
import ./log
import ./plan { Plan }
import ./tracking { situation }

// Times are entered, shown and compared in whole minutes, which count from 1970 as the seconds do.
pub fn minute_of(seconds: Int) -> Int { seconds.floor_div(60) }

// The minutes from `first` to `last`, with both of those.
pub data Span { first: Int, last: Int }

fn Span.has(self, minute: Int) -> Bool { @first <= minute <= @last }

// All that a time is checked against: the ticks, the day that the hike started, and now.
pub data Timeline { entries: List<Entry>, day: Span, now: Int }

// An index is that of the tick to change, of the last in a rest that lacks its end, or of the one
// that began the rest to remove.
pub type Fix =
  | retime(index: Size, minute: Int)
  | add_rest(start: Int, end: Int)
  | add_resume(index: Size, minute: Int)
  | remove_rest(index: Size)

spec fn is_in_order(entries: [Entry], now: Int) -> Bool {
  (every i in 1..entries.size { entries[i - 1].at <= entries[i].at })
    and every entry in entries { entry.at <= now }
}

// What a tick says about where the group went and what was planned, without what comes from times.
spec fn untimed(event: Event) -> Event {
  match event {
    :turn_round(_, keeps_resting) => :turn_round(0, keeps_resting)
    :arrive(landmark, some(sample)) => :arrive(landmark, Sample { ..sample, actual: 0 })
    else => event
  }
}

spec fn course(entries: [Entry]) -> [Event] {
  entries.flat_map(entry => match untimed(entry.event) {
    :pause | :resume => []
    :turn_round(_, _) => [Event.turn_round(0, false)]
    other => [other]
  })
}

// The minute is on the hike's day, and as shown it's neither out of order nor after now.
spec fn Timeline.allows(self, earlier: Size, next: Int, minute: Int) -> Bool {
  @day.first <= minute <= @day.last
    and minute * 60 <= @now
    and (if earlier > 0 { @entries[earlier - 1].at < minute * 60 + 60 })
    and (if next < @entries.size { minute * 60 <= @entries[next].at })
}

// It's the moment of the tick before, if that's in the same minute, or else the minute's start.
spec fn Timeline.is_moment(self, earlier: Size, minute: Int, at: Int) -> Bool {
  if earlier > 0 and @entries[earlier - 1].at.floor_div(60) == minute {
    at == @entries[earlier - 1].at
  } else {
    at == minute * 60
  }
}

// Returns the minutes that are open to a tick which follows the first `earlier` ticks, and comes
// before the one at index `next`.
fn Timeline.room(self, earlier: Size, next: Size) -> Span {
  claim every minute: Int { result.has(minute) == @allows(earlier, next, minute) }

  var room = Span { first: @day.first, last: min(@day.last, minute_of(@now)) }
  if earlier > 0 {
    room.first = max(room.first, minute_of(@entries[earlier - 1].at))
  }

  if @entries.get(next) is some(after) { room.last = min(room.last, minute_of(after.at)) }
  room
}

pub fn Timeline.room_for(self, index: Size) -> Span { @room(index, index + 1) }

pub fn Timeline.room_after(self, index: Size) -> Span { @room(index + 1, index + 1) }

// It's none unless this tick set the group moving, for long enough to hold a rest.
fn Timeline.spell_after(self, index: Size) -> Span? {
  if @entries[index].event.leaves() != :moving { return none }
  room = @room_after(index)
  if room.first < room.last { room } else { none }
}

// Returns the spells of moving that a rest can be added to.
pub fn Timeline.spells(self) -> List<Span> {
  List.filled_by(@entries.size, index => @spell_after(index)).filter_map(spell => spell)
}

// This tick left the group resting, and the next is one that's made on the move.
pub fn lacks_resume(entries: [Entry], index: Size) -> Bool {
  next = entries.get(index + 1) else return false
  entries[index].event.leaves() == :resting and next.event is :arrive(_, _) | :turn_round(_, false)
}

// The start of a minute may be before the tick that shares it, so that tick's moment is used.
fn Timeline.moment_after(self, earlier: Size, minute: Int) -> Int {
  if earlier > 0 { max(minute * 60, @entries[earlier - 1].at) } else { minute * 60 }
}

// The ticks with a fix made, and how many of the first of them it left alone.
data Amended { entries: List<Entry>, untouched: Size }

// No fix may disturb the ticks' order or the course that they give.
spec fn Timeline.is_respected_by(self, amended: Amended) -> Bool {
  amended.untouched <= amended.entries.size
    and amended.untouched <= @entries.size
    and amended.entries[..amended.untouched] == @entries[..amended.untouched]
    and course(amended.entries) == course(@entries)
    and if is_in_order(@entries, @now) { is_in_order(amended.entries, @now) }
}

fn Timeline.retimed(self, index: Size, minute: Int) -> Amended? {
  spec is_as_shown = index < @entries.size and @entries[index].at.floor_div(60) == minute
  claim (result is not none)
    == (is_as_shown or (index < @entries.size and @allows(index, index + 1, minute)))
  claim if result is some(amended) { @is_respected_by(amended) }
  claim if is_as_shown {
    result == Amended { entries: @entries, untouched: @entries.size }
  }

  claim if result is some(amended) and not is_as_shown {
    changed = amended.entries[index]
    amended.untouched == index
      and @is_moment(index, minute, changed.at)
      and changed.event == @entries[index].event
      and changed.mark is not none
      and amended.entries[index + 1..] == @entries[index + 1..]
  }

  entry = try @entries.get(index)
  if minute == minute_of(entry.at) {
    return Amended { entries: @entries, untouched: @entries.size }
  }

  if not @room_for(index).has(minute) { return none }
  var entries = @entries
  entries[index] = Entry {
    ..entry,
    at: @moment_after(index, minute),
    mark: entry.mark else :changed,
  }

  Amended { entries, untouched: index }
}

spec fn Timeline.holds_rest(self, earlier: Size, start: Int, end: Int) -> Bool {
  log.is_moving(@entries[..earlier])
    and start < end
    and @allows(earlier, earlier, start)
    and @allows(earlier, earlier, end)
}

fn Timeline.with_rest(self, start: Int, end: Int) -> Amended? {
  claim (result is not none)
    == any earlier in 1..=@entries.size { @holds_rest(earlier, start, end) }
  claim if result is some(amended) { @is_respected_by(amended) }
  claim if result is some(amended) {
    (at, pause) = (amended.untouched, amended.entries[amended.untouched])
    @holds_rest(at, start, end)
      and @is_moment(at, start, pause.at)
      and pause.event is :pause
      and pause.mark == :added
      and amended.entries[at + 1] == Entry { at: end * 60, event: :resume, mark: :added }
      and amended.entries[at + 2..] == @entries[at..]
  }

  if end <= start { return none }
  for index in 0..@entries.size {
    spell = @spell_after(index) else continue
    if not spell.has(start) or not spell.has(end) { continue }
    var entries = @entries
    entries.insert(index + 1, Entry {
      at: @moment_after(index + 1, start),
      event: :pause,
      mark: :added,
    })

    prove course(entries) == course(@entries)
    entries.insert(index + 2, Entry { at: end * 60, event: :resume, mark: :added })
    return Amended { entries, untouched: index + 1 }
  }

  none
}

fn Timeline.with_resume(self, index: Size, minute: Int) -> Amended? {
  claim (result is not none)
    == (index + 1 < @entries.size
      and @entries[index].event is :pause | :turn_round(_, true)
      and @entries[index + 1].event is :arrive(_, _) | :turn_round(_, false)
      and @allows(index + 1, index + 1, minute))
  claim if result is some(amended) { @is_respected_by(amended) }
  claim if result is some(amended) {
    resume = amended.entries[index + 1]
    amended.untouched == index + 1
      and @is_moment(index + 1, minute, resume.at)
      and resume.event is :resume
      and resume.mark == :added
      and amended.entries[index + 2..] == @entries[index + 1..]
  }

  if not lacks_resume(@entries, index) or not @room_after(index).has(minute) { return none }
  var entries = @entries
  entries.insert(index + 1, Entry {
    at: @moment_after(index + 1, minute),
    event: :resume,
    mark: :added,
  })

  Amended { entries, untouched: index + 1 }
}

spec fn without_resume(later: [Entry]) -> [Entry] {
  if later.first()?.event is some(:resume) { later[1..] } else { later }
}

// A turn that was made during the rest stays, and is then made on the move.
fn Timeline.without_rest(self, index: Size) -> Amended? {
  claim (result is not none) == (index < @entries.size and @entries[index].event is :pause)
  claim if result is some(amended) { @is_respected_by(amended) }
  claim if result is some(amended) {
    later = @entries[index + 1..]
    amended.untouched == index
      and if later.first()?.event is some(:turn_round(done, true)) {
        amended.entries[index] == Entry { ..later[0], event: :turn_round(done, false) }
          and amended.entries[index + 1..] == without_resume(later[1..])
      } else {
        amended.entries[index..] == without_resume(later)
      }
  }

  if @entries.get(index)?.event is not some(:pause) { return none }
  var entries = @entries, end = index + 1
  if entries.get(end)?.event is some(:turn_round(done, true)) {
    entries[end].event = :turn_round(done, false)
    end += 1
  }

  prove course(entries) == course(@entries)
  if entries.get(end)?.event is some(:resume) { _ = entries.remove(end) }
  prove course(entries) == course(@entries)
  _ = entries.remove(index)
  Amended { entries, untouched: index }
}

// It's none if the fix is refused.
fn Timeline.amended(self, fix: Fix) -> Amended? {
  claim if result is some(amended) { @is_respected_by(amended) }

  match fix {
    :retime(index, minute) => @retimed(index, minute)
    :add_rest(start, end) => @with_rest(start, end)
    :add_resume(index, minute) => @with_resume(index, minute)
    :remove_rest(index) => @without_rest(index)
  }
}

// An arrival and a turn each hold something that was worked out from the ticks before them. This
// returns the entry's event as it would be if it came next in this hike.
fn judged_afresh(entry: Entry, hike: Hike, plan: Plan) -> Event {
  claim untimed(result) == untimed(entry.event)
  claim if result is :arrive(_, some(sample)) {
    sample.actual == log.seconds_moved(hike.entries, entry.at)
  }

  match entry.event {
    :arrive(landmark, some(sample)) =>
      :arrive(landmark, Sample { ..sample, actual: hike.progress(entry.at).moved })
    :turn_round(_, keeps_resting) => {
      // There's nothing to judge by if another tab has just removed the whole group.
      found = situation(plan, hike.progress(entry.at), entry.at, entry.at)
      done = found?.underway?.percent_done else return entry.event
      :turn_round(done, keeps_resting)
    }
    else => entry.event
  }
}

pub type Outcome = saved | refused | outdated

spec fn is_same_tick(one: Entry, other: Entry) -> Bool {
  one.at == other.at and one.mark == other.mark and untimed(one.event) == untimed(other.event)
}

// Each leg that's ticked off has the time on the move that the ticks before it give.
spec fn has_true_times(entries: [Entry]) -> Bool {
  every i, entry in entries {
    if entry.event is :arrive(_, some(sample)) {
      sample.actual == log.seconds_moved(entries[..i], entry.at)
    }
  }
}

// `seen` has the ticks as they were when the leader began this fix.
pub fn apply(edit hike: Hike, fix: Fix, seen: Timeline, plan: Plan) -> Outcome {
  claim (result == :outdated) == (old hike.entries != seen.entries)
  claim if result != :outdated { (result == :refused) == (seen.amended(fix) is none) }
  claim if result != :saved { identical(hike, old hike) }
  claim hike.started == old hike.started and hike.departures == old hike.departures

  // The ticks that are saved are the amended ones, apart from what's worked out from their times.
  claim if result == :saved and seen.amended(fix) is some(wanted) {
    hike.entries.size == wanted.entries.size
      and hike.entries[..wanted.untouched] == seen.entries[..wanted.untouched]
      and every i, entry in hike.entries { is_same_tick(entry, wanted.entries[i]) }
  }

  claim if has_true_times(old hike.entries) { has_true_times(hike.entries) }

  // The ticks stay in order, and none is put in the future.
  claim if is_in_order(old hike.entries, seen.now) { is_in_order(hike.entries, seen.now) }

  // The group reached the same landmarks by the same ways, and each leg keeps what was planned.
  claim course(hike.entries) == course(old hike.entries)

  if hike.entries != seen.entries { return :outdated }
  amended = seen.amended(fix) else return :refused
  hike.entries = amended.entries[..amended.untouched]
  for entry in amended.entries[amended.untouched..] {
    invariant course(hike.entries) == course(amended.entries[..hike.entries.size])

    event = judged_afresh(entry, hike, plan)
    hike.entries.push(Entry { ..entry, event })
  }

  :saved
}

// That's so if the last tick is an arrival that came too quickly, or without moving on from a rest.
pub fn suggests_missed_tick(entries: [Entry]) -> Bool {
  some(:arrive(_, timed)) = entries.last()?.event else return false
  if timed is some(sample) and not sample.is_believable() { return true }
  entries.size > 1 and lacks_resume(entries, entries.size - 2)
}
