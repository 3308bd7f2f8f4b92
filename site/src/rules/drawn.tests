// Plans that are drawn at random. A test that looks for something rare narrows the mix, so that it
// comes up often.
import random { Rng }
import ./examples { cutoff, person, trail_of }
import ./ground { Ground, Length, Surface }
import ./group { Equipment, Member, Speed }
import ./plan { Plan }
import ./trail { HelperSpot }

// The least and the most that may be drawn.
pub type Range = (Int, Int)

fn within(edit rng: Rng, range: Range) -> Int { range.0 + rng.below(range.1 - range.0 + 1) }

// An option that's listed twice is twice as likely.
pub fn one_of<T: Copy>(edit rng: Rng, options: [T]) -> T { options[rng.below(options.size)] }

// Ground is level, paved and wide enough for anyone, except as this says. Lengths are in hundredths
// of a mile.
pub data Terrain {
  length: Range,
  slope: Range = (0, 0),
  surfaces: List<Surface> = [:paved],
  width: Range = (60, 60),
  has_steps: List<Bool> = [false],
}

pub fn any_ground(edit rng: Rng, terrain: Terrain) -> Ground {
  Ground {
    length: Length.units(within(edit rng, terrain.length)),
    slope: within(edit rng, terrain.slope),
    surface: one_of(edit rng, terrain.surfaces),
    width: within(edit rng, terrain.width),
    has_steps: one_of(edit rng, terrain.has_steps),
  }
}

// People go on foot at 2.4 mph and hardly rest, except as this says. Speeds are in tenths.
pub data People {
  equipment: List<Equipment> = [:on_foot],
  speed: Range = (24, 24),
  rest_minutes: Range = (1, 1),
  rest_every: Range = (600, 600),
}

pub fn anyone(edit rng: Rng, people: People) -> Member {
  person(
    one_of(edit rng, people.equipment),
    Speed.units(within(edit rng, people.speed)),
    rest_minutes: within(edit rng, people.rest_minutes),
    rest_every: within(edit rng, people.rest_every),
  )
}

// There's a shortcut for each pair of `shortcut_ends`, which has the landmarks that it may lead
// from and to.
pub data Mix {
  legs: Size = 4,
  terrain: Terrain,
  stop_minutes: List<Range> = [(0, 0)],
  has_gate: List<Bool> = [false],
  shortcut_ends: List<(Range, Range)>,
  shortcut_terrain: Terrain,
  group_sizes: List<Size> = [1],
  people: People,
  margin_minutes: Range = (20, 20),
}

pub fn any_plan(edit rng: Rng, mix: Mix) -> Plan {
  var trail = trail_of(List.filled_by(mix.legs, _ => any_ground(edit rng, mix.terrain)))
  for edit leg in trail.legs {
    stop = one_of(edit rng, mix.stop_minutes)
    leg.stop_minutes = within(edit rng, stop)
    if one_of(edit rng, mix.has_gate) { leg.helper_spot = HelperSpot { note: "Gate", minutes: 5 } }
  }

  for (from, to) in mix.shortcut_ends {
    ground = any_ground(edit rng, mix.shortcut_terrain)
    trail.shortcuts.push(cutoff(within(edit rng, from), within(edit rng, to), ground))
  }

  members = List.filled_by(one_of(edit rng, mix.group_sizes), _ => anyone(edit rng, mix.people))
  Plan { trail, members, margin_minutes: within(edit rng, mix.margin_minutes) }
}
