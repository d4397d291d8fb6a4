// Paths across the map, which are used both to draw the roads and to move things along them.

pub type Point = (F64, F64)

// A position, and the unit vector that something there is facing along.
pub data Pose { x: F64, y: F64, dx: F64, dy: F64 }

pub fn Pose.moved_right(self, by: F64) -> Pose {
  Pose { ..self, x: @x - @dy * by, y: @y + @dx * by }
}

pub type Route { points: List<Point> }

const corner_radius = 34.0
const corner_pieces = 6

// Joins the corners with straight lines, and rounds off each turn.
pub fn Route.new(corners: [Point]) -> Route {
  var points: List<Point> = [corners[0]]
  for i in 1..corners.size - 1 {
    enter = near_corner(corners[i], corners[i - 1])
    exit = near_corner(corners[i], corners[i + 1])
    for piece in 0..=corner_pieces {
      part = F64(piece) / F64(corner_pieces)
      points.push(between(between(enter, corners[i], part), between(corners[i], exit, part), part))
    }
  }

  points.push(corners[corners.size - 1])
  Route { points }
}

pub fn Route.pose_at(self, progress: F64) -> Pose {
  lengths = List.filled_by(@points.size - 1, i => distance(@points[i], @points[i + 1]))
  var left = lengths.sum() * progress.clamp(0.0, 1.0), leg = 0
  while leg < lengths.size - 1 and left > lengths[leg] {
    left -= lengths[leg]
    leg += 1
  }

  (from, to, length) = (@points[leg], @points[leg + 1], lengths[leg])
  (x, y) = between(from, to, left / length)
  Pose { x, y, dx: (to.0 - from.0) / length, dy: (to.1 - from.1) / length }
}

pub fn Route.path(self) -> Text {
  "M" + @points.map(((x, y)) => "{x.to_fixed(1)} {y.to_fixed(1)}").join(" L")
}

// How far `now` is through a span of time, where 0 is its start and 1 its end.
pub fn progress(now: Int, from: Int, until: Int) -> F64 { F64(now - from) / F64(until - from) }

// This stops short of halfway, so that two turns never meet and leave a leg with no direction.
fn near_corner(corner: Point, other: Point) -> Point {
  between(corner, other, min(corner_radius / distance(corner, other), 0.49))
}

fn between(from: Point, to: Point, part: F64) -> Point {
  (from.0 + (to.0 - from.0) * part, from.1 + (to.1 - from.1) * part)
}

fn distance(from: Point, to: Point) -> F64 { (to.0 - from.0).hypot(to.1 - from.1) }

expect Route([(0, 0), (0, 80)]).pose_at(0.25) == Pose { x: 0, y: 20, dx: 0, dy: 1 }
expect Route([(0, 0), (80, 0)]).pose_at(3.0).x == 80.0
