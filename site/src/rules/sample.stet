// A made-up outing, which the page opens with.
import ./ground { Ground, Length, Slope, Surface }
import ./group { Equipment, Member, Name, RestInterval, RestLength, Speed }
import ./plan { Plan }
import ./trail { HelperSpot, Leg, Minutes, Shortcut, Trail }

fn member(
  id: Int,
  name: Name,
  equipment: Equipment,
  speed: Speed,
  rest_minutes: RestLength,
  rest_every: RestInterval,
) -> Member {
  Member { id, name, equipment, speed, rest_minutes, rest_every, limits: equipment.usual_limits() }
}

fn leg(
  id: Int,
  landmark: Name,
  length: Length,
  slope: Slope,
  surface: Surface,
  stop_minutes: Minutes = 0,
) -> Leg {
  Leg { id, landmark, ground: Ground { length, slope, surface, width: 48 }, stop_minutes }
}

fn trail() -> Trail {
  bridge = HelperSpot { note: "Two spotters at the plank bridge", minutes: 6 }
  road = Ground { length: 1, slope: -5, surface: :gravel, width: 96 }
  steps = Ground { length: 0.3, slope: -14, surface: :rocky, width: 24, has_steps: true }
  Trail {
    legs: [
      leg(1, "Beaver Ponds", 0.6, 2, :paved),
      leg(2, "Willow Marsh", 0.4, 1, :boardwalk),
      leg(3, "Aspen Grove", 0.7, 5, :dirt),
      Leg { ..leg(4, "Miner’s Creek", 0.4, -4, :gravel), helper_spot: bridge },
      leg(5, "Old Cabin", 0.5, 6, :gravel),
      leg(6, "Marmot Lake", 0.4, 7, :dirt, stop_minutes: 20),
      leg(7, "Windy Saddle", 0.5, 9, :rocky),
    ],
    shortcuts: [
      Shortcut { id: 1, name: "Mine Road", from_id: 5, to_id: 2, ground: road },
      Shortcut { id: 2, name: "Goat Steps", from_id: 6, to_id: 3, ground: steps },
    ],
  }
}

pub fn plan() -> Plan {
  Plan {
    title: "Marmot Basin (a sample)",
    trail: trail(),
    members: [
      member(1, "Maya", :handcycle, 4, 5, 30),
      member(2, "Theo", :trail_wheelchair, 2.8, 8, 60),
      member(3, "Ruth", :rolling_walker, 2.6, 5, 40),
      member(4, "Dan", :on_foot, 2.4, 3, 60),
    ],
  }
}
