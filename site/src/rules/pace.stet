// How long the whole group takes over a passage, by one reading of the ticks.
import ./effort { seconds_for }
import ./ground { Ground, Surface }
import ./group { Member, can_use }
import ./learning { Sample, percent_on }
import ./trail { Passage }

// The time that's allowed for each person who has to be helped over a leg.
pub const assist_minutes = 3

// A whole passage that's been ticked off, as the plan now has it, with the time on the move.
pub data Timing { passage: Passage, seconds: Size }

// How much of their entered time someone has shown that they need: the group's seconds on a
// surface, over theirs for the same ground. It's a fraction, to save rounding.
data Share { taken: Int, without_helpers: Int }
  where 0 <= taken <= without_helpers and without_helpers > 0

spec fn Share.is_from(self, totals: (Int, Int)) -> Bool {
  (taken, without_helpers) = totals
  if taken < without_helpers {
    @taken == taken and @without_helpers == without_helpers
  } else {
    @taken == @without_helpers
  }
}

// The group learns its pace from `samples`, and each person's share comes from `timings`. A
// forecast times thousands of passages, so both are worked out once, by surface and then, for the
// shares, by member.
pub type Pace {
  pub readonly members: List<Member>,
  pub readonly samples: List<Sample>,
  pub readonly timings: List<Timing>,
  percents: List<Int>,
  shares: List<List<Share>>,
} where not members.is_empty()
  claim @percents.size == Surface.all.size and every surface: Surface {
    percent = @percents[Int(surface)]
    percent >= percent_on(@samples, surface)
      and percent >= 75
      and if every sample in @samples { sample.actual >= sample.planned } { percent >= 100 }
  }
  claim @shares.size == Surface.all.size and every surface: Surface {
    row = @shares[Int(surface)]
    row.size == @members.size
      and every i in 0..row.size { row[i].is_from(totals_on(surface, @members[i], @timings)) }
  }

pub fn Pace.new(members: [Member], samples: [Sample] = [], timings: [Timing] = []) -> Pace {
  claim result.members == members and result.samples == samples and result.timings == timings
  claim every surface: Surface { result.percent(surface) == percent_on(samples, surface) }

  percents = Surface.all.map(surface => percent_on(samples, surface))
  shares = Surface.all.map(surface => members.map(member => share_on(surface, member, timings)))
  Pace { members, samples, timings, percents, shares }
}

// Returns the time that the group takes on a surface, as a percentage of the plan.
pub fn Pace.percent(self, surface: Surface) -> Int { @percents[Int(surface)] }

// A leg that isn't finished takes at least as long as its sample, so it can only show slowness.
pub fn Pace.with_unfinished(self, sample: Sample) -> Pace {
  claim result.members == @members and result.timings == @timings
  claim result.samples == @samples + [sample]
  claim every surface: Surface {
    result.percent(surface) == max(@percent(surface), percent_on(result.samples, surface))
  }

  claim result.is_no_quicker_than(self)

  samples = @samples + [sample]
  percents = Surface.all.map(surface => max(@percent(surface), percent_on(samples, surface)))
  Pace { ..self, samples, percents }
}

fn helper_minutes(members: [Member], passage: Passage) -> Int {
  helped = members.count(member => member.barrier(passage.ground) is not none)
  (passage.helper_spot?.minutes else 0) + helped * assist_minutes
}

// Helpers take the minutes that were entered, and 3 more for each person who can't get through.
spec fn helping_seconds(members: [Member], passage: Passage) -> Int {
  entered = passage.helper_spot?.minutes else 0
  60 * entered + 180 * members.count(member => not can_use(member, passage.ground))
}

// Returns what the plan would give a passage if this member were the slowest.
fn seconds_with_helpers(member: Member, members: [Member], passage: Passage) -> Int {
  claim result == seconds_for(member, passage.ground) + helping_seconds(members, passage)

  seconds_for(member, passage.ground) + 60 * helper_minutes(members, passage)
}

// The group's time so far on a surface, and what a member needs for the same ground. That leaves
// out helpers' minutes, which may not have been needed.
spec fn totals_on(surface: Surface, member: Member, timings: [Timing]) -> (Int, Int) {
  here = timings.filter(timing => timing.passage.ground.surface == surface)
  (
    here.sum(timing => Int(timing.seconds)),
    here.sum(timing => seconds_for(member, timing.passage.ground)),
  )
}

fn share_on(surface: Surface, member: Member, timings: [Timing]) -> Share {
  claim result.is_from(totals_on(surface, member, timings))

  here = timings.filter(timing => timing.passage.ground.surface == surface)
  taken = here.sum(timing => Int(timing.seconds))
  without_helpers = here.sum(timing => seconds_for(member, timing.passage.ground))
  if taken < without_helpers {
    Share { taken, without_helpers }
  } else {
    Share { taken: 1, without_helpers: 1 }
  }
}

fn Pace.slowest_by_plan(self, ground: Ground) -> Member {
  claim @members.has(result)
  claim every member in @members { seconds_for(member, ground) <= seconds_for(result, ground) }

  @members.max_by(member => seconds_for(member, ground)) else panic("a group has members")
}

// Returns the time on the move by the plan alone, with helpers' work but without rests.
pub fn Pace.planned_seconds(self, passage: Passage) -> Int {
  claim result > 0
  claim every member in @members { result >= seconds_for(member, passage.ground) }
  claim result - helping_seconds(@members, passage)
    == seconds_for(@slowest_by_plan(passage.ground), passage.ground)

  seconds_with_helpers(@slowest_by_plan(passage.ground), @members, passage)
}

// Returns that time, revised by what the group as a whole has done on the surface.
pub fn Pace.group_seconds(self, passage: Passage) -> Int {
  (@planned_seconds(passage) * @percent(passage.ground.surface)).ceil_div(100)
}

// These seconds ask a member to beat their entered pace by no more than they have on this surface.
spec fn Pace.has_shown(self, member: Member, passage: Passage, seconds: Int) -> Bool {
  with_helpers = seconds_with_helpers(member, @members, passage)
  (taken, without_helpers) = totals_on(passage.ground.surface, member, @timings)
  seconds >= with_helpers
    or (taken < without_helpers and seconds * without_helpers >= with_helpers * taken)
}

// Returns a member's time for a passage, with helpers, multiplied by their share.
fn Pace.shown_seconds(self, index: Size, passage: Passage, with_helpers: Int) -> Int {
  proved require index < @members.size
    and with_helpers == seconds_with_helpers(@members[index], @members, passage)
  claim @has_shown(@members[index], passage, result)
  claim not @has_shown(@members[index], passage, result - 1)

  share = @shares[Int(passage.ground.surface)][index]
  (with_helpers * share.taken).ceil_div(share.without_helpers)
}

// Returns each member's time, revised by the group's pace or their share, whichever is slower.
fn Pace.seconds_each(self, passage: Passage) -> List<Int> {
  spec by_group = @percent(passage.ground.surface)
  claim result.size == @members.size
  claim every i in 0..result.size { @has_shown(@members[i], passage, result[i]) }
  claim every i in 0..result.size {
    least = (seconds_with_helpers(@members[i], @members, passage) * by_group).ceil_div(100)
    result[i] == least
      or (result[i] > least and not @has_shown(@members[i], passage, result[i] - 1))
  }

  percent = @percent(passage.ground.surface)
  helping = 60 * helper_minutes(@members, passage)
  List.filled_by(@members.size, i => {
    with_helpers = seconds_for(@members[i], passage.ground) + helping
    max((with_helpers * percent).ceil_div(100), @shown_seconds(i, passage, with_helpers))
  })
}

// Returns the time by this reading. The group's gain may be just one person's, so it counts
// only as far as everyone has shown that they can keep up.
pub fn Pace.seconds(self, passage: Passage) -> Int {
  claim result > 0
  claim result * 100 >= @planned_seconds(passage) * @percent(passage.ground.surface)

  // No gain takes more than a quarter off anyone's time and the helpers'.
  claim every member in @members {
    result * 4 >= (seconds_for(member, passage.ground) + helping_seconds(@members, passage)) * 3
  }

  // Neither is cut at all, until the group has beaten its plan somewhere.
  claim if every sample in @samples { sample.actual >= sample.planned } {
    every member in @members {
      result >= seconds_for(member, passage.ground) + helping_seconds(@members, passage)
    }
  }

  // Whatever was allowed for helpers, nobody is counted on to beat their entered pace unless the
  // group has covered this surface in less time than they need for the ground itself.
  spec done = @timings.filter(timing => timing.passage.ground.surface == passage.ground.surface)
  claim every member in @members {
    result >= seconds_for(member, passage.ground) + helping_seconds(@members, passage)
      or done.sum(timing => Int(timing.seconds))
        < done.sum(timing => seconds_for(member, timing.passage.ground))
  }

  // Even then, everyone has shown that they can do it, and no more time is added than that takes.
  claim every member in @members { @has_shown(member, passage, result) }
  claim result == @group_seconds(passage)
    or any member in @members { not @has_shown(member, passage, result - 1) }

  @seconds_each(passage).max() else panic("a group has members")
}

pub spec fn Pace.is_no_quicker_than(self, other: Pace) -> Bool {
  @members == other.members
    and @timings == other.timings
    and every surface: Surface { @percent(surface) >= other.percent(surface) }
}

pub proof fn no_leg_is_quicker(pace: Pace, other: Pace, passage: Passage) {
  require pace.is_no_quicker_than(other)
  claim if pace.seconds(passage) returns seconds and other.seconds(passage) returns before {
    seconds >= before
  }

  if pace.seconds(passage) returns seconds and other.seconds(passage) returns before {
    planned = other.planned_seconds(passage)
    prove pace.planned_seconds(passage) == planned
    prove seconds * 100 >= planned * other.percent(passage.ground.surface)
    prove every member in other.members { other.has_shown(member, passage, seconds) }
    prove every member in other.members {
      seconds >= before or other.has_shown(member, passage, before - 1)
    }
  }
}

// Returns the member who sets a passage's time.
pub fn Pace.slowest(self, passage: Passage) -> Member {
  claim @members.has(result)
  claim if @seconds(passage) == @group_seconds(passage) {
    seconds_with_helpers(result, @members, passage) == @planned_seconds(passage)
  } else {
    not @has_shown(result, passage, @seconds(passage) - 1)
  }

  seconds = @seconds(passage)
  if seconds == @group_seconds(passage) { return @slowest_by_plan(passage.ground) }
  @members[@seconds_each(passage).find(seconds) else panic("someone sets the time")]
}

// Returns that time as a percentage of the plan, which never looks better than it is.
pub fn Pace.percent_of_plan(self, passage: Passage) -> Int {
  claim (@planned_seconds(passage) * result).ceil_div(100) >= @seconds(passage)

  seconds = @seconds(passage)
  if seconds == @group_seconds(passage) { return @percent(passage.ground.surface) }
  (seconds * 100).ceil_div(@planned_seconds(passage))
}
