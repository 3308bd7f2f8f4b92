// How long the whole group takes over a passage.
import ./effort { seconds_for }
import ./ground { Ground }
import ./group { Member }
import ./learning { Sample, percent_on }
import ./trail { Passage }

// The time that's allowed for each person who has to be helped over a leg.
pub const assist_minutes = 3

pub data Pace { members: List<Member>, samples: List<Sample> = [] } where not members.is_empty()

pub fn Pace.slowest(self, ground: Ground) -> Member {
  claim @members.has(result)
  claim every member in @members { seconds_for(member, ground) <= seconds_for(result, ground) }

  @members.max_by(member => seconds_for(member, ground)) else panic("a group has members")
}

pub fn Pace.helper_minutes(self, passage: Passage) -> Int {
  helped = @members.count(member => member.barrier(passage.ground) is not none)
  (passage.helper_spot?.minutes else 0) + helped * assist_minutes
}

// Returns the time on the move by the plan alone, with helpers' work but without rests.
pub fn Pace.planned_seconds(self, passage: Passage) -> Int {
  claim result > 0
  claim every member in @members { result >= seconds_for(member, passage.ground) }

  seconds_for(@slowest(passage.ground), passage.ground) + 60 * @helper_minutes(passage)
}

// Returns that time, revised by what has been learned about the surface.
pub fn Pace.seconds(self, passage: Passage) -> Int {
  claim result > 0
  claim result * 100 >= @planned_seconds(passage) * percent_on(@samples, passage.ground.surface)

  // Nobody is counted on to beat their own pace, until the group has beaten its plan somewhere.
  claim if every sample in @samples { sample.actual >= sample.planned } {
    every member in @members { result >= seconds_for(member, passage.ground) }
  }

  (@planned_seconds(passage) * percent_on(@samples, passage.ground.surface)).ceil_div(100)
}
