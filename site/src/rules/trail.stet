// A trail is a chain of legs from the trailhead, with shortcuts between some of its landmarks.
import json { Json }
import ./ground { Ground }
import ./group { Name }

// Landmarks are numbered along the trail. The trailhead is 0, and `legs[n]` leads from n to n + 1.
pub type Landmark = Size

// Every other landmark has the id of the leg that leads to it.
pub const trailhead_id = 0

pub type Minutes = Int where 0 <= it <= 240, "Enter 0 to 240 minutes."
pub type Note = Text where not it.is_blank(), "Say what the helpers should do."
pub data HelperSpot { note: Note, minutes: Minutes }

// `stop_minutes` is a stop that's planned at the landmark on the way out, such as lunch.
pub data Leg {
  key id: Int,
  landmark: Name,
  ground: Ground,
  stop_minutes: Minutes = 0,
  helper_spot: HelperSpot? = none,
}

// A shortcut names its ends by id, so that it stays with them when legs are put in a new order.
pub data Shortcut {
  key id: Int,
  name: Name,
  from_id: Int,
  to_id: Int,
  ground: Ground,
  is_closed: Bool = false,
}

pub data Trail { legs: List<Leg> = [], shortcuts: List<Shortcut> = [] }
pub Trail is Json

// A leg or a shortcut, by its index in the trail. Shortcuts are only taken homeward, and a retreat
// leads back to the start of one that turned out to be barred.
pub type Way = out(leg: Size) | back(leg: Size) | shortcut(index: Size) | retreat(index: Size)
pub Way is Json

// A way as the group meets it, with its slope in their direction of travel.
pub data Passage {
  way: Way,
  from: Landmark,
  to: Landmark,
  ground: Ground,
  helper_spot: HelperSpot? = none,
}

pub fn Trail.name_of(self, landmark: Landmark) -> Text {
  claim every i, leg in @legs {
    if landmark == i + 1 { result == leg.landmark }
  }

  if landmark == 0 { "Trailhead" } else { @legs[landmark - 1].landmark }
}

// Returns the stop that's planned at a landmark beyond the trailhead.
pub fn Trail.stop_at(self, landmark: Landmark) -> Minutes { @legs[landmark - 1].stop_minutes }

pub fn Trail.landmark_with(self, id: Int) -> Landmark? {
  claim match result {
    some(0) => id == trailhead_id
    some(landmark) => landmark <= @legs.size and @legs[landmark - 1].id == id
    none => id != trailhead_id and every leg in @legs { leg.id != id }
  }

  if id == trailhead_id { return 0 }
  (try @legs.find_where(leg => leg.id == id)) + 1
}

pub fn Trail.leg_out(self, index: Size) -> Passage {
  claim result.way == :out(index) and result.from == index and result.to == index + 1
  claim result.ground == @legs[index].ground and result.helper_spot == @legs[index].helper_spot

  leg = @legs[index]
  Passage {
    way: :out(index),
    from: index,
    to: index + 1,
    ground: leg.ground,
    helper_spot: leg.helper_spot,
  }
}

pub fn Trail.leg_back(self, index: Size) -> Passage {
  claim result.way == :back(index) and result.from == index + 1 and result.to == index
  claim result.ground.slope == -@legs[index].ground.slope
  claim result.ground == @legs[index].ground.reversed()
  claim result.helper_spot == @legs[index].helper_spot

  leg = @legs[index]
  Passage {
    way: :back(index),
    from: index + 1,
    to: index,
    ground: leg.ground.reversed(),
    helper_spot: leg.helper_spot,
  }
}

// Returns a shortcut in its homeward direction, whichever way round it was entered. It's none
// unless it joins two different landmarks.
pub fn Trail.shortcut_home(self, index: Size) -> Passage? {
  claim if result is some(passage) {
    entered = @shortcuts[index]
    if @landmark_with(entered.from_id) == passage.from {
      passage.ground == entered.ground
    } else {
      passage.ground == entered.ground.reversed()
    }
  }

  claim if result is some(passage) {
    ends = (@landmark_with(@shortcuts[index].from_id), @landmark_with(@shortcuts[index].to_id))
    (from, to) = (some(passage.from), some(passage.to))
    (ends == (from, to) or ends == (to, from))
      and passage.to < passage.from
      and passage.way == :shortcut(index)
      and passage.helper_spot is none
  }

  claim if @shortcuts.get(index) is some(entered)
      and @landmark_with(entered.from_id) is some(one_end)
      and @landmark_with(entered.to_id) is some(other_end) {
    (result is none) == (one_end == other_end)
  }

  shortcut = try @shortcuts.get(index)
  from = try @landmark_with(shortcut.from_id)
  to = try @landmark_with(shortcut.to_id)
  if from == to { return none }

  ground = if to < from { shortcut.ground } else { shortcut.ground.reversed() }
  Passage { way: :shortcut(index), from: max(from, to), to: min(from, to), ground }
}

pub fn retreat_from(shortcut: Passage, index: Size) -> Passage {
  Passage {
    way: :retreat(index),
    from: shortcut.to,
    to: shortcut.from,
    ground: shortcut.ground.reversed(),
  }
}

pub fn Trail.passage(self, way: Way) -> Passage? {
  claim if result is some(passage) { passage.way == way }
  claim every leg in 0..@legs.size {
    (if way == :out(leg) { result == @leg_out(leg) })
      and (if way == :back(leg) { result == @leg_back(leg) })
  }

  claim if way is :shortcut(index) { result == @shortcut_home(index) }
  claim if way is :retreat(index) and @shortcut_home(index) is some(shortcut) {
    result is some(back) and back.to == shortcut.from and back.ground == shortcut.ground.reversed()
  }

  match way {
    :out(index) if index < @legs.size => @leg_out(index)
    :back(index) if index < @legs.size => @leg_back(index)
    :shortcut(index) => @shortcut_home(index)
    :retreat(index) => retreat_from(try @shortcut_home(index), index)
    else => none
  }
}

// Returns each leg in both directions, and each shortcut homeward.
pub fn Trail.passages(self) -> List<Passage> {
  var found = List<Passage>()
  for index in 0..@legs.size { found.extend([@leg_out(index), @leg_back(index)]) }
  for index in 0..@shortcuts.size { found.push(@shortcut_home(index) else continue) }
  found
}

// A shortcut can't outlast either of its ends.
pub fn Trail.remove_leg(edit self, id: Int) {
  @legs.retain(leg => leg.id != id)
  @shortcuts.retain(shortcut => shortcut.from_id != id and shortcut.to_id != id)
}

pub fn Trail.shortcut_name(self, way: Way) -> Text? {
  :shortcut(index) = way else return none
  @shortcuts[index].name
}
