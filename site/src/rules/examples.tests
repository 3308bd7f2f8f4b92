// People and ground with round numbers, so that the tests' answers can be worked out by hand.
import ./ground { Ground, Length, Slope, Surface }
import ./group { Equipment, Member, RestInterval, RestLength, Speed }

pub fn stretch(length: Length, slope: Slope = 0, surface: Surface = :paved) -> Ground {
  Ground { length, slope, surface, width: 60 }
}

pub fn person(
  equipment: Equipment,
  speed: Speed,
  rest_minutes: RestLength = 1,
  rest_every: RestInterval = 600,
) -> Member {
  limits = equipment.usual_limits()
  Member {
    id: Int(equipment),
    name: equipment.label,
    equipment,
    speed,
    rest_minutes,
    rest_every,
    limits,
  }
}
