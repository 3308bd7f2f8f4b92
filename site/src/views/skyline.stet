// Where each landmark goes in the picture of the trail.
import ../rules/trail { Landmark, Trail }

const left = 6.0
const right = 93.0
const top = 38.0
const bottom = 76.0

// A trail that rises less than this isn't stretched to fill the picture.
const least_rise_feet = 300

// Two names that are closer than this would run into each other.
const name_width = 9.5

// These are percentages of the picture, from its top left corner.
pub data Point { x: F64, y: F64 }

pub fn Point.toward(self, other: Point, percent: Int) -> Point {
  fraction = F64(percent) / 100.0
  Point { x: @x + (other.x - @x) * fraction, y: @y + (other.y - @y) * fraction }
}

pub fn landmark_points(trail: Trail) -> List<Point> {
  distances =
    List.filled_by(trail.legs.size + 1, n => trail.legs[..n].sum(leg => leg.ground.length.units))
  heights =
    List.filled_by(trail.legs.size + 1, n => trail.legs[..n].sum(leg => leg.ground.feet_gained()))
  length = max(distances[trail.legs.size], 1)
  lowest = heights.min() else 0
  rise = max((heights.max() else 0) - lowest, least_rise_feet)
  List.filled_by(heights.size, n => Point {
    x: left + (right - left) * F64(distances[n]) / F64(length),
    y: bottom - (bottom - top) * F64(heights[n] - lowest) / F64(rise),
  })
}

// Returns the landmarks that have room for their names. `first` always does.
pub fn named_landmarks(points: [Point], first: Landmark) -> List<Landmark> {
  var named: List<Landmark> = [first]
  for landmark, point in points {
    if named.all(other => (points[other].x - point.x).abs() >= name_width) { named.push(landmark) }
  }

  named
}
