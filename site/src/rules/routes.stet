// The quickest way home from a landmark that the whole group can take.
import ./group { Member, all_can_use, can_use }
import ./readings { Readings }
import ./trail { Landmark, Passage, Trail, Way }

// The group goes home by a leg with its slope reversed and the same work for helpers, or by an open
// shortcut that everyone's equipment can use.
pub spec fn is_fit_way_back(trail: Trail, members: [Member], passage: Passage) -> Bool {
  match passage.way {
    :out(_) | :retreat(_) => false
    :back(index) => index < trail.legs.size
      and passage.from == index + 1
      and passage.to == index
      and passage.ground == trail.legs[index].ground.reversed()
      and passage.helper_spot == trail.legs[index].helper_spot
    :shortcut(index) => index < trail.shortcuts.size
      and trail.shortcut_home(index) == passage
      and not trail.shortcuts[index].is_closed
      and every member in members { can_use(member, trail.shortcuts[index].ground) }
  }
}

// The way is no shortcut, or else it's one that's open and that everyone's equipment can use.
pub spec fn may_be_offered(trail: Trail, members: [Member], way: Way) -> Bool {
  :shortcut(index) = way else return true
  shortcut = trail.shortcuts.get(index) else return false
  not shortcut.is_closed and every member in members { can_use(member, shortcut.ground) }
}

pub fn is_barred(trail: Trail, members: [Member], way: Way) -> Bool {
  claim result == not may_be_offered(trail, members, way)

  :shortcut(index) = way else return false
  shortcut = trail.shortcuts[index]
  shortcut.is_closed or not all_can_use(members, shortcut.ground)
}

// Each passage begins where the last one ended, and the last of all ends at `to`.
pub spec fn leads(route: [Passage], from: Int, to: Int) -> Bool {
  if route.is_empty() { return from == to }
  route[0].from == from
    and route[route.size - 1].to == to
    and every i in 1..route.size { route[i].from == route[i - 1].to }
}

// Returns the best first passage from a landmark, given the time home from each earlier one.
fn best_exit(trail: Trail, readings: Readings, from: Landmark, seconds_home: [Int]) -> Passage {
  require 0 < from <= trail.legs.size
  claim result.to < result.from == from and is_fit_way_back(trail, readings.members, result)

  var best = trail.leg_back(from - 1)
  for index in 0..trail.shortcuts.size {
    if is_barred(trail, readings.members, :shortcut(index)) { continue }
    exit = trail.shortcut_home(index) else continue
    if exit.from != from { continue }
    if readings.seconds(exit) + seconds_home[exit.to]
        < readings.seconds(best) + seconds_home[best.to] {
      best = exit
    }
  }

  best
}

// Returns the time on the move from each landmark to the trailhead, as far as `last`.
fn times_home(trail: Trail, readings: Readings, last: Landmark) -> List<Int> {
  var seconds_home: List<Int> = [0]
  for landmark in 1..=last {
    exit = best_exit(trail, readings, landmark, seconds_home)
    seconds_home.push(readings.seconds(exit) + seconds_home[exit.to])
  }

  seconds_home
}

pub fn way_home(trail: Trail, readings: Readings, from: Landmark) -> List<Passage> {
  require from <= trail.legs.size
  claim every passage in result { is_fit_way_back(trail, readings.members, passage) }
  claim leads(result, from, 0)

  seconds_home = times_home(trail, readings, from)
  var route = List<Passage>(), landmark = from
  while landmark > 0 {
    // The route so far is unbroken, and ends where the next passage will begin.
    invariant leads(route, from, landmark)

    exit = best_exit(trail, readings, landmark, seconds_home)
    landmark = exit.to
    route.push(exit)
  }

  route
}
