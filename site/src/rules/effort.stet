// How long one person takes over some ground, before anything has been learned. The numbers here
// are rough first guesses, which learning.stet corrects as the hike goes on.
import ./ground { Ground, Slope, Surface }
import ./group { Equipment, Member }

// A descent that's steeper than this takes braking, and stops being a help.
const gentlest_braking = 6

// The time that a surface takes, as a percentage of the time on pavement.
table surface_percent(equipment: Equipment, surface: Surface) -> Int {
  _                 | :paved          => 100
  :on_foot          | :boardwalk      => 100
  :on_foot          | :dirt           => 105
  :on_foot          | :gravel         => 110
  :on_foot          | :rocky or :sand => 135
  _                 | :boardwalk      => 105
  _                 | :dirt           => 115
  :trail_wheelchair | :gravel         => 130
  _                 | :gravel         => 140
  :trail_wheelchair | :rocky          => 180
  _                 | :rocky or :sand => 220
}

// For each point of slope, the percentage that's added by a climb, saved by a gentle descent, and
// added by a steep one.
table slope_costs(equipment: Equipment) -> (Int, Int, Int) {
  :on_foot          => (5, 1, 3)
  :rolling_walker   => (8, 0, 6)
  :trail_wheelchair => (12, 3, 6)
  :handcycle        => (25, 5, 4)
}

fn slope_percent(equipment: Equipment, slope: Slope) -> Int {
  (climbing, coasting, braking) = slope_costs(equipment)
  if slope >= 0 { return 100 + climbing * slope }

  gentle_part = min(-slope, gentlest_braking)
  100 - coasting * gentle_part + braking * (-slope - gentle_part)
}

pub fn seconds_for(member: Member, ground: Ground) -> Int {
  claim result > 0

  // Level pavement is covered at the pace that was entered, and only a descent is ever quicker.
  spec at_entered_pace = (360 * ground.length.units).ceil_div(member.speed.units)
  claim if ground.slope == 0 and ground.surface == :paved { result == at_entered_pace }
  claim if ground.slope >= 0 { result >= at_entered_pace }

  // The way home is mostly downhill, and no descent takes more than 30% off that time.
  claim result * member.speed.units * 10 >= 360 * ground.length.units * 7

  effort = surface_percent(member.equipment, ground.surface)
    * slope_percent(member.equipment, ground.slope)

  // A hundredth of a mile takes 360 seconds at a tenth of a mile an hour.
  (ground.length.units * 360 * effort).ceil_div(member.speed.units * 100 * 100)
}
