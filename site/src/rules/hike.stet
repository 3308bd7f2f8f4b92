// A hike is the log of what the leader has ticked off, and of who has left the group. All else is
// worked out from that.
import json { Json }
import ./group { Member }
import ./learning { Sample }
import ./log
import ./schedule { Step }
import ./trail { Landmark, Way }
import ./trips { Percent }

// An arrival keeps its sample, so that later changes to the plan don't rewrite the group's pace.
// A turn sets the group moving, unless it's made in a rest that's called for.
pub type Event =
  | set_off(Way)
  | pause
  | resume
  | turn_round(percent_done: Percent, keeps_resting: Bool)
  | arrive(landmark: Landmark, sample: Sample?)

// What a tick leaves the group doing. `resting` is any halt between landmarks.
pub type Stance = moving | resting | at_landmark

pub fn Event.leaves(self) -> Stance {
  match self {
    :set_off(_) | :resume => :moving
    :pause => :resting
    :turn_round(_, keeps_resting) => if keeps_resting { :resting } else { :moving }
    :arrive(_, _) => :at_landmark
  }
}

// Turns were saved before one could keep a rest running, so that kind is saved as its own case.
type SavedEvent =
  | set_off(Way)
  | pause
  | resume
  | turn_round(percent_done: Percent)
  | turn_resting(percent_done: Percent)
  | arrive(landmark: Landmark, sample: Sample?)

pub Event is StandIn {
  fn stand_in(self) -> SavedEvent {
    match self {
      :set_off(way) => :set_off(way)
      :pause => :pause
      :resume => :resume
      :turn_round(done, false) => :turn_round(done)
      :turn_round(done, true) => :turn_resting(done)
      :arrive(landmark, sample) => :arrive(landmark, sample)
    }
  }

  fn from_stand_in(take saved: SavedEvent) -> Event? {
    match saved {
      :set_off(way) => :set_off(way)
      :pause => :pause
      :resume => :resume
      :turn_round(done) => :turn_round(done, false)
      :turn_resting(done) => :turn_round(done, true)
      :arrive(landmark, sample) => :arrive(landmark, sample)
    }
  }
}

// What the leader has done to a tick under "Fix ticks".
pub type Mark = changed | added

pub data Entry { at: Int, event: Event, mark: Mark? = none }

// Someone who was removed during the hike, as last entered, after this many `legs` were ticked off.
pub data Departure { member: Member, legs: Size }

pub data Hike { started: Int, entries: List<Entry> = [], departures: List<Departure> = [] }
pub Hike is Json

// A whole leg or shortcut that has been ticked off.
pub data Ticked { way: Way, sample: Sample }

// A way that the group turned round on, or came back over after that, with their time on the move.
pub data Part { way: Way, moved: Size }

// Where the log leaves the group. `landmark` is the last one reached, and `moved` is their time on
// the move since then. `percent_done_at_turn` is none unless they've turned round since last
// setting off.
pub data Progress {
  landmark: Landmark = 0,
  farthest: Landmark = 0,
  way: Way? = none,
  percent_done_at_turn: Percent? = none,
  moved: Size = 0,
  is_moving: Bool = false,
  is_homeward: Bool = false,
  ticked: List<Ticked> = [],
  parts: List<Part> = [],
  steps: List<Step> = [],
  departures: List<Departure> = [],
}

pub fn Progress.is_finished(self) -> Bool { @is_homeward and @way is none and @landmark == 0 }

fn Progress.pass(edit self, seconds: Size) {
  @steps.push(Step { activity: if @is_moving { :move } else { :stand }, seconds })
  if @is_moving { @moved += seconds }
}

fn Progress.begin(edit self, way: Way, percent_done_at_turn: Percent?) {
  (@way, @percent_done_at_turn, @moved) = (way, percent_done_at_turn, 0)
  @is_homeward = way is not :out(_)
}

fn Progress.apply(edit self, event: Event) {
  @is_moving = event.leaves() == :moving
  match event {
    :set_off(way) => @begin(way, none)
    :pause | :resume => {}
    :turn_round(percent_done, _) => {
      if @way is some(way) { @parts.push(Part { way, moved: @moved }) }
      back: Way = if @way is some(:shortcut(index)) { :retreat(index) } else { :back(@landmark) }
      @begin(back, percent_done)
    }
    :arrive(landmark, sample) => {
      if @way is some(way) {
        match sample {
          some(timed) => @ticked.push(Ticked { way, sample: timed })
          none => @parts.push(Part { way, moved: @moved })
        }
      }

      (@landmark, @way, @moved) = (landmark, none, 0)
      @farthest = max(@farthest, landmark)
    }
  }
}

pub fn Hike.last_tick(self) -> Int { @entries.last()?.at else @started }

// The log stays in order even if the device's clock is set back.
pub fn Hike.record(edit self, event: Event, now: Int) {
  claim @started == old @started
  claim @entries == old @entries + [Entry { at: max(now, old @last_tick()), event }]

  @entries.push(Entry { at: max(now, @last_tick()), event })
}

fn Hike.legs_ticked(self) -> Size {
  claim result == log.ticked(@entries).size

  @progress(@last_tick()).ticked.size
}

pub fn Hike.record_departure(edit self, member: Member) {
  claim @started == old @started and @entries == old @entries
  claim @departures.last() is some(gone)
    and gone.member == member
    and gone.legs == log.ticked(@entries).size

  // A form that's open in another tab can bring someone back, to be removed again.
  @departures.retain(gone => gone.member.id != member.id)
  @departures.push(Departure { member, legs: @legs_ticked() })
}

// Drops the last of the ticks that were `seen`. It returns false if they've changed since.
pub fn Hike.undo(edit self, seen: [Entry]) -> Bool {
  claim result == (old @entries == seen and not seen.is_empty())
  claim if result { @entries == seen[..seen.size - 1] } else { identical(self, old self) }
  claim @started == old @started

  if @entries != seen or @entries.pop() is none { return false }

  // If that leg is ticked off again, it comes after each departure so far.
  legs = @legs_ticked()
  for edit gone in @departures { gone.legs = min(gone.legs, legs) }
  true
}

// Each part of the progress is what log.stet reads from the entries.
spec fn Progress.is_read_from(self, entries: [Entry], now: Int) -> Bool {
  @landmark == log.last_reached(entries)
    and @way == log.way_taken(entries)
    and @percent_done_at_turn == log.percent_done_at_turn(entries)
    and @is_homeward == log.is_homeward(entries)
    and @is_moving == log.is_moving(entries)
    and @moved == log.seconds_moved(entries, now)
    and @ticked == log.ticked(entries)
    and @parts.map(part => (part.way, Int(part.moved))) == log.parts(entries)
}

pub fn Hike.progress(self, now: Int) -> Progress {
  claim result.is_read_from(@entries, now) and result.departures == @departures

  // There's a step for the time before each tick, and one for the time since the last.
  claim result.steps.size == @entries.size + 1
  claim every i in 0..@entries.size {
    log.ends_with(@started, @entries[..i], @entries[i].at, result.steps[i])
  }

  claim log.ends_with(@started, @entries, now, result.steps[@entries.size])

  // None of the day goes uncounted, even if the ticks are out of order.
  claim result.steps.sum(step => Int(step.seconds)) >= now - @started

  var progress = Progress { departures: @departures }, time = @started
  for done, entry in @entries {
    invariant time == (@entries[..done].last()?.at else @started)
    invariant progress.is_read_from(@entries[..done], time)
    invariant progress.steps.sum(step => Int(step.seconds)) >= time - @started

    progress.pass(max(entry.at - time, 0))
    progress.apply(entry.event)
    time = entry.at
  }

  progress.pass(max(now - time, 0))
  progress
}
