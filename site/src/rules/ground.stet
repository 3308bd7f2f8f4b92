// What a stretch of trail is like, in the direction that it's traveled.
import json { Json }

const feet_per_mile = 5280

pub type Miles = Decimal(2)
pub type Length = Miles where 0.01 <= it <= 20, "Enter 0.01 to 20 miles."

// A slope in percent, which is negative going downhill.
pub type Slope = Int where -40 <= it <= 40, "Enter a whole number from -40 to 40."
pub type Steepness = Int where 0 <= it <= 100, "Enter a whole number from 0 to 100."
pub type Inches = Int where 6 <= it <= 240, "Enter 6 to 240 inches."

pub table Surface | label: Str    | noun: Str {
  paved           | "Paved"       | "pavement"
  boardwalk       | "Boardwalk"   | "boardwalk"
  dirt            | "Packed dirt" | "packed dirt"
  gravel          | "Gravel"      | "gravel"
  rocky           | "Rocky"       | "rocks"
  sand            | "Sand or mud" | "sand or mud"
}

// `slope` is the average, which sets the time. `pitch` is the steepest bit, if that's steeper, and
// `width` is the narrowest. Those two decide who can get through.
pub data Ground {
  length: Length,
  slope: Slope,
  surface: Surface,
  width: Inches,
  pitch: Steepness? = none,
  has_steps: Bool = false,
}

pub Ground is Json

// Returns the same ground, as it's met from its other end.
pub fn Ground.reversed(self) -> Ground {
  claim result.slope == -@slope
  claim Ground { ..result, slope: @slope } == self

  Ground { ..self, slope: -@slope }
}

pub fn Ground.steepest(self) -> Int { max(@slope.abs(), @pitch else 0) }

pub fn Ground.feet_gained(self) -> Int { @length.units * feet_per_mile * @slope / 10_000 }
