// A timetable that's built a step at a time, and puts in each rest as it falls due.
import ./group { Member }
import ./trail { Landmark }

// Whenever the group halts, anyone who's this close to needing a rest takes it, to save a halt.
const nearly_due = 5 * 60

pub type Activity = move | stand | rest(names: List<Text>) | stop(Landmark) | arrive(Landmark)

pub data Step { activity: Activity, seconds: Size = 0 }

pub fn Step.moving_seconds(self) -> Int {
  if @activity is :move { @seconds } else { 0 }
}

pub fn Step.stop_seconds(self) -> Int {
  if @activity is :stop(_) { @seconds } else { 0 }
}

// How long the group has been standing still at the end of these steps.
spec fn standstill(steps: [Step]) -> Int {
  last = steps.last() else return 0
  if last.activity is :move { 0 } else { standstill(steps[..steps.size - 1]) + last.seconds }
}

// How long someone has moved since the last standstill that was long enough to be their rest.
spec fn unrested(member: Member, steps: [Step]) -> Int {
  last = steps.last() else return 0
  if standstill(steps) >= member.rest_minutes * 60 { return 0 }
  unrested(member, steps[..steps.size - 1]) + last.moving_seconds()
}

// The first `done` steps have happened, and the others are planned. `moved` and `stood` are running
// counts, which save going back over the steps.
pub type Schedule {
  pub readonly members: List<Member>,
  steps: List<Step> = [],
  done: Size = 0,
  moved: List<Int>,
  stood: Int = 0,
}
  // No planned move takes anyone past the time when they need a rest.
  claim every member in @members {
    every i in @done..@steps.size {
      if @steps[i].activity is :move { unrested(member, @steps[..i + 1]) <= member.rest_every * 60 }
    }
  }
  claim @done <= @steps.size and @stood == standstill(@steps) and @moved.size == @members.size
  claim every i in 0..@members.size { @moved[i] == unrested(@members[i], @steps) }

pub fn Schedule.after(members: [Member], past: [Step]) -> Schedule {
  claim result.members == members and result.past() == past and result.ahead().is_empty()

  var schedule = Schedule { members, moved: List.filled(members.size, 0) }
  for step in past { schedule.add(step, is_done: true) }
  schedule
}

pub fn Schedule.past(self) -> [Step] { @steps[..@done] }

pub fn Schedule.ahead(self) -> [Step] { @steps[@done..] }

pub fn Schedule.seconds(self) -> Int { @ahead().sum(step => Int(step.seconds)) }

pub spec fn Schedule.moving_seconds(self) -> Int { @ahead().sum(step => step.moving_seconds()) }

pub spec fn Schedule.stop_seconds(self) -> Int { @ahead().sum(step => step.stop_seconds()) }

fn Schedule.is_halted(self) -> Bool { @steps.last()?.activity is not some(:move) }

fn Schedule.add(edit self, step: Step, is_done: Bool = false) {
  proved require is_done
    or step.activity is not :move
    or every i in 0..@members.size { @moved[i] + step.seconds <= @members[i].rest_every * 60 }
  claim @members == old @members and @steps == old @steps + [step]
  claim @done == if is_done { @steps.size } else { old @done }

  @stood = if step.activity is :move { 0 } else { @stood + step.seconds }
  @moved = List.filled_by(@members.size, i => {
    if @stood >= @members[i].rest_minutes * 60 { 0 } else { @moved[i] + step.moving_seconds() }
  })

  @steps.push(step)
  if is_done { @done = @steps.size }
}

// Returns how many of the seconds that are `wanted` the group can move for before a rest is due.
fn Schedule.seconds_in_hand(self, wanted: Int) -> Int {
  claim result <= wanted
  claim every i in 0..@members.size { @moved[i] + result <= @members[i].rest_every * 60 }

  var seconds = wanted
  for i, member in @members { seconds = min(seconds, member.rest_every * 60 - @moved[i]) }
  seconds
}

// Returns the rest that the group needs if it halts now. The time that it has already stood counts,
// and nobody rests who could manage the seconds that there are `to_go` on the trip.
fn Schedule.rest_needed(self, to_go: Int?) -> Step? {
  claim if result is some(step) { step.activity is :rest(_) }

  var names = List<Text>(), seconds = 0
  for i, member in @members {
    in_hand = member.rest_every * 60 - @moved[i]
    if @moved[i] == 0 or in_hand > nearly_due { continue }
    if to_go is some(all) and all <= in_hand { continue }
    names.push(member.name)
    seconds = max(seconds, member.rest_minutes * 60 - @stood)
  }

  if names.is_empty() { none } else { Step { activity: :rest(names), seconds } }
}

// Returns what's left of each rest that the group could finish by staying halted.
pub fn Schedule.unfinished_rests(self) -> List<Step> {
  claim every step in result { step.activity is :rest(_) }

  if not @is_halted() { return [] }
  var rests = List<Step>()
  for i, member in @members {
    if @moved[i] == 0 { continue }
    rests.push(Step { activity: :rest([member.name]), seconds: member.rest_minutes * 60 - @stood })
  }

  rests
}

// Plans a move that ends when a rest is due, if that's sooner, and returns its length.
fn Schedule.move_up_to(edit self, seconds: Size) -> Size {
  claim @moving_seconds() == old @moving_seconds() + result
  claim @stop_seconds() == old @stop_seconds()
  claim @members == old @members and @past() == old @past()
  claim (old @ahead()).is_prefix_of(@ahead())

  stretch = @seconds_in_hand(seconds)
  @add(Step { activity: :move, seconds: stretch })
  stretch
}

// Plans this much time on the move, with all the rests that it calls for. `later` is the trip's
// time on the move after that, if it's settled.
pub fn Schedule.travel(edit self, seconds: Size, later: Size? = none) {
  claim @moving_seconds() == old @moving_seconds() + seconds
  claim @stop_seconds() == old @stop_seconds()
  claim @members == old @members and @past() == old @past()
  claim (old @ahead()).is_prefix_of(@ahead())

  var left = seconds
  while left > 0 {
    invariant @moving_seconds() + left == old @moving_seconds() + seconds

    if @is_halted() or @seconds_in_hand(left) <= 0 {
      if @rest_needed(later.map(after => left + after)) is some(rest) { @note(rest) }
    }

    left -= @move_up_to(left)
  }
}

// Plans anything but a move.
pub fn Schedule.note(edit self, step: Step) {
  require step.activity is not :move
  claim @moving_seconds() == old @moving_seconds()
  claim @stop_seconds() == old @stop_seconds() + step.stop_seconds()
  claim @members == old @members and @past() == old @past()
  claim (old @ahead()).is_prefix_of(@ahead())

  @add(step)
}
