// What the legs so far say about the group's pace on each surface.
import json { Json }
import ./ground { Surface }

// However well the morning has gone, no leg is counted on to take less than this much of its plan.
const quickest_percent = 75

// A leg that's slower than this was left running by mistake.
const slowest_percent = 1000

// The first guess counts for as much as this many seconds on the trail, so that one short leg
// can't swing the whole forecast.
const guess_weight = 600

// The seconds on the move that a leg was planned to take, and those that it took.
pub data Sample { surface: Surface, planned: Size, actual: Size }
pub Sample is Json

// A leg that took under a third of its plan was ticked off by mistake, or to catch up on a tick
// that was forgotten.
pub fn Sample.is_believable(self) -> Bool { @actual * 3 >= @planned }

fn blend(samples: [Sample], guess: Int) -> Int {
  require guess >= 100
  claim if every sample in samples { sample.actual >= sample.planned } { result >= 100 }

  var planned = guess_weight, actual = guess_weight * guess
  for sample in samples {
    planned += sample.planned
    actual += sample.actual * 100
  }

  actual.ceil_div(planned)
}

// Returns the time that the group takes on a surface, as a percentage of the plan. A group that's
// slow on other surfaces is guessed to be slow on this one, but it has to earn a quicker pace here.
pub fn percent_on(samples: [Sample], surface: Surface) -> Int {
  claim 75 <= result <= 1000

  // A group that has never beaten its plan is never expected to.
  claim if every sample in samples { sample.actual >= sample.planned } { result >= 100 }

  believed = samples.filter(sample => sample.is_believable())
  elsewhere = blend(believed.filter(sample => sample.surface != surface), 100)
  here = blend(believed.filter(sample => sample.surface == surface), max(elsewhere, 100))
  here.clamp(quickest_percent, slowest_percent)
}
