// A hike is the log of what the leader has ticked off. All else is worked out from that, so undoing
// a tick is just dropping the last entry.
import json { Json }
import ./learning { Sample }
import ./schedule { Step }
import ./trail { Landmark, Way }
import ./trips { Percent }

// An arrival keeps its sample, so that later changes to the plan don't rewrite the group's pace.
pub type Event =
  | set_off(Way)
  | pause
  | resume
  | turn_round(percent_done: Percent)
  | arrive(landmark: Landmark, sample: Sample?)

pub data Entry { at: Int, event: Event }
pub data Hike { started: Int, entries: List<Entry> = [] }
pub Hike is Json

// A whole leg or shortcut that has been ticked off.
pub data Ticked { way: Way, sample: Sample }

// A leg that the group turned round on, with their time on the move until then.
pub data GivenUp { way: Way, moved: Int }

// Where the log leaves the group. `landmark` is the last one reached, and `moved` is their time on
// the move since then. `share` is how much of a leg they had done, if they turned round on it.
pub data Progress {
  landmark: Landmark = 0,
  farthest: Landmark = 0,
  way: Way? = none,
  share: Percent? = none,
  moved: Int = 0,
  is_moving: Bool = false,
  is_homeward: Bool = false,
  ticked: List<Ticked> = [],
  given_up: GivenUp? = none,
  steps: List<Step> = [],
}

pub fn Progress.is_finished(self) -> Bool { @is_homeward and @way is none and @landmark == 0 }

fn Progress.pass(edit self, seconds: Size) {
  @steps.push(Step { activity: if @is_moving { :move } else { :stand }, seconds })
  if @is_moving { @moved += seconds }
}

fn Progress.begin(edit self, way: Way, share: Percent?) {
  (@way, @share, @moved, @is_moving) = (way, share, 0, true)
  @is_homeward = way is not :out(_)
}

fn Progress.apply(edit self, event: Event) {
  match event {
    :set_off(way) => @begin(way, none)
    :pause => @is_moving = false
    :resume => @is_moving = true
    :turn_round(percent_done) => {
      if @way is some(way) { @given_up = GivenUp { way, moved: @moved } }
      @begin(:back(@landmark), percent_done)
    }
    :arrive(landmark, sample) => {
      if @way is some(way) and sample is some(timed) { @ticked.push(Ticked { way, sample: timed }) }
      (@landmark, @way, @moved, @is_moving) = (landmark, none, 0, false)
      @farthest = max(@farthest, landmark)
    }
  }
}

pub fn Hike.last_tick(self) -> Int { @entries.last()?.at else @started }

// The log stays in order even if the device's clock is set back.
pub fn Hike.record(edit self, event: Event, now: Int) {
  @entries.push(Entry { at: max(now, @last_tick()), event })
}

pub fn Hike.progress(self, now: Int) -> Progress {
  var progress = Progress {}, time = @started
  for entry in @entries {
    progress.pass(max(entry.at - time, 0))
    progress.apply(entry.event)
    time = entry.at
  }

  progress.pass(max(now - time, 0))
  progress
}
