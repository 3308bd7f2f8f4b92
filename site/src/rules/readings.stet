// The ticks can be read two ways once the plan has been corrected, and the slower way counts.
import ./group { Member }
import ./pace { Pace }
import ./trail { Passage }

// `as_ticked` sets each leg beside what was planned when it was ticked off, and `afresh` sets it
// beside the plan as it now stands. They're usually alike, and then a passage is timed only once.
pub type Readings {
  pub readonly members: List<Member>,
  pub readonly as_ticked: Pace,
  pub readonly afresh: Pace,
  are_alike: Bool,
} where not members.is_empty()
  claim @as_ticked.members == @members and @afresh.members == @members
  claim @are_alike == (@as_ticked == @afresh)

pub fn Readings.new(as_ticked: Pace, afresh: Pace) -> Readings {
  proved require as_ticked.members == afresh.members
  claim result.as_ticked == as_ticked and result.afresh == afresh

  Readings { members: as_ticked.members, as_ticked, afresh, are_alike: as_ticked == afresh }
}

// Returns the time that a forecast goes by.
pub fn Readings.seconds(self, passage: Passage) -> Int {
  claim result > 0
  claim result == max(@as_ticked.seconds(passage), @afresh.seconds(passage))

  seconds = @as_ticked.seconds(passage)
  if @are_alike { seconds } else { max(seconds, @afresh.seconds(passage)) }
}

// Returns the member who sets that time.
pub fn Readings.slowest(self, passage: Passage) -> Member {
  claim any pace in [@as_ticked, @afresh] {
    pace.seconds(passage) == @seconds(passage) and result == pace.slowest(passage)
  }

  if @as_ticked.seconds(passage) == @seconds(passage) {
    @as_ticked.slowest(passage)
  } else {
    @afresh.slowest(passage)
  }
}

fn slowness(pace: Pace, passages: [Passage]) -> (Int, Int) {
  (
    passages.map(passage => pace.percent_of_plan(passage)).max() else 0,
    passages.sum(passage => pace.seconds(passage)),
  )
}

// Returns the reading that times whichever of these passages gains least on its plan. If both do,
// it's the one that's slower over all of them.
pub fn Readings.slower_over(self, passages: [Passage]) -> Pace {
  claim result == @as_ticked or result == @afresh

  if slowness(@afresh, passages) > slowness(@as_ticked, passages) { @afresh } else { @as_ticked }
}
