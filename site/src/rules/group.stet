// The people in the group, and what their equipment can get through.
import json { Json }
import ./ground { Ground, Inches, Steepness, Surface }

pub type Name = Text where not it.is_blank(), "Enter a name."
pub type MilesPerHour = Decimal(1)
pub type Speed = MilesPerHour where 0.5 <= it <= 15, "Enter 0.5 to 15 mph."
pub type RestLength = Int where 1 <= it <= 120, "Enter 1 to 120 minutes."
pub type RestInterval = Int where 5 <= it <= 600, "Enter 5 to 600 minutes."

pub table Equipment | label: Str {
  on_foot           | "On foot"
  rolling_walker    | "Rolling walker"
  trail_wheelchair  | "Trail wheelchair"
  handcycle         | "Handcycle"
}

// What one person's equipment can do without helpers.
pub data Limits { surfaces: List<Surface>, steepest: Steepness, width: Inches, takes_steps: Bool }

pub const no_limits = Limits { surfaces: Surface.all, steepest: 100, width: 6, takes_steps: true }

// `speed` is on level pavement. They need to rest for `rest_minutes` after each `rest_every`
// minutes on the move. The rules go by `limits`. Only their form reads `entered_limits`, which
// entered.stet explains.
pub data Member {
  key id: Int,
  name: Name,
  equipment: Equipment,
  speed: Speed,
  rest_minutes: RestLength,
  rest_every: RestInterval,
  limits: Limits,
  entered_limits: Limits = no_limits,
}

pub Member is Json { entered_limits as "entered" }

// These are only first guesses for a person's form, since no two chairs or cycles are alike.
pub fn Equipment.usual_limits(self) -> Limits {
  firm: List<Surface> = [:paved, :boardwalk, :dirt, :gravel]
  match self {
    :on_foot => Limits {
      surfaces: firm + [:rocky, :sand],
      steepest: 35,
      width: 18,
      takes_steps: true,
    }
    :rolling_walker => Limits { surfaces: firm, steepest: 10, width: 28, takes_steps: false }
    :trail_wheelchair => Limits {
      surfaces: firm + [:rocky],
      steepest: 12,
      width: 32,
      takes_steps: false,
    }
    :handcycle => Limits { surfaces: firm, steepest: 15, width: 36, takes_steps: false }
  }
}

pub type Barrier = steps | too_narrow | too_steep | surface

// This is what the claims mean when they say that someone's equipment can use a path.
pub spec fn can_use(member: Member, ground: Ground) -> Bool {
  limits = member.limits
  limits.surfaces.has(ground.surface)
    and limits.width <= ground.width
    and -limits.steepest <= ground.slope <= limits.steepest
    and (ground.pitch else 0) <= limits.steepest
    and (limits.takes_steps or not ground.has_steps)
}

// Returns what would stop this person, if anything would.
pub fn Member.barrier(self, ground: Ground) -> Barrier? {
  claim (result is none) == can_use(self, ground)

  if ground.has_steps and not @limits.takes_steps { return :steps }
  if ground.width < @limits.width { return :too_narrow }
  if ground.steepest() > @limits.steepest { return :too_steep }
  if not @limits.surfaces.has(ground.surface) { return :surface }
  none
}

pub fn all_can_use(members: [Member], ground: Ground) -> Bool {
  claim result == every member in members { can_use(member, ground) }

  members.all(member => member.barrier(ground) is none)
}
