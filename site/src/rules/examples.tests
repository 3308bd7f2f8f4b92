// People and ground with round numbers, so that the tests' answers can be worked out by hand.
import ./ground { Ground, Length, Slope, Surface }
import ./group { Equipment, Member, RestInterval, RestLength, Speed }
import ./trail { Leg, Shortcut, Trail }

pub fn stretch(length: Length, slope: Slope = 0, surface: Surface = :paved) -> Ground {
  Ground { length, slope, surface, width: 60 }
}

pub fn person(
  equipment: Equipment,
  speed: Speed,
  rest_minutes: RestLength = 1,
  rest_every: RestInterval = 600,
) -> Member {
  limits = equipment.usual_limits()
  Member {
    id: Int(equipment),
    name: equipment.label,
    equipment,
    speed,
    rest_minutes,
    rest_every,
    limits,
  }
}

// Each landmark's id is its number, and it's named "L1", "L2" and so on.
pub fn trail_of(grounds: [Ground], shortcuts: List<Shortcut> = []) -> Trail {
  legs =
    List.filled_by(grounds.size, i => Leg { id: i + 1, landmark: "L{i + 1}", ground: grounds[i] })
  Trail { legs, shortcuts }
}

pub fn cutoff(from_id: Int, to_id: Int, ground: Ground) -> Shortcut {
  Shortcut { id: 100 * from_id + to_id, name: "Cutoff", from_id, to_id, ground }
}
