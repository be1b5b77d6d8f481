// Makes up targets, and the bearings that teams would take on them, in a square 10 km across.
import math { tau }
import random
import ./ellipse { Axes }
import ./geometry { Bearing, Coordinate, Place, Vector }
import ./triangulation { Radius, Search }

// Its bearings have an error of 3°.
pub fn search_at(east: Coordinate, north: Coordinate, radius: Radius) -> Search {
  Search { center: Place { east, north }, radius, bearing_error: 30 }
}

// The search that most tests use. Its circle just fits in the square.
pub const valley = search_at(0, 0, 5000)

fn normal(edit rng: random.Rng) -> F64 {
  (-2.0 * (1.0 - rng.float()).ln()).sqrt() * (tau * rng.float()).cos()
}

// It's within 5 km of the origin 19 times in 20.
pub fn hidden_target(edit rng: random.Rng) -> Vector {
  Vector { east: normal(edit rng), north: normal(edit rng) } * 2043.0
}

pub fn any_place(edit rng: random.Rng) -> Place {
  Place { east: rng.below(10_000) - 5000, north: rng.below(10_000) - 5000 }
}

pub fn place_within(meters: Int, center: Place, edit rng: random.Rng) -> Place {
  loop {
    (east, north) = (rng.below(2 * meters + 1) - meters, rng.below(2 * meters + 1) - meters)
    if east * east + north * north <= meters * meters {
      return Place { east: center.east + east, north: center.north + north }
    }
  }
}

// It's behind `from` if `meters` is negative.
pub fn place_at(from: Place, bearing: Bearing, meters: Int) -> Place {
  Vector { east, north } = from.vector() + geometry.heading(bearing) * F64(meters)
  Place { east: rounded(east), north: rounded(north) }
}

fn rounded(value: F64) -> Int { value.round().to_int() else panic("it's finite") }

// Where one to four teams stand: in a huddle or far apart, around the target or away from it, and
// perhaps along a road.
pub fn any_posts(target: Place, edit rng: random.Rng) -> List<Place> {
  middle = if rng.below(2) == 0 { target } else { any_place(edit rng) }
  spread = [100, 500, 2000, 5000][rng.below(4)]
  is_road = rng.below(3) == 0
  List.filled_by(1 + rng.below(4), _ => {
    post = place_within(spread, middle, edit rng)
    if is_road { Place { ..post, north: middle.north + rng.below(30) } } else { post }
  })
}

// Its error has a standard deviation of 3°.
pub fn noisy_bearing(from: Place, truth: Vector, edit rng: random.Rng) -> Bearing {
  bearing_with_error(from, truth, 30.0 * normal(edit rng))
}

// The error is in tenths of a degree.
pub fn bearing_with_error(from: Place, truth: Vector, error: F64) -> Bearing {
  offset = truth - from.vector()
  tenths = offset.east.atan2(offset.north).to_degrees() * 10.0 + error
  rounded(tenths).floor_mod(3600)
}

// Whether an ellipse holds a place, going by the figures that a user sees.
pub fn holds(center: Vector, axes: Axes, place: Vector) -> Bool {
  angle = axes.direction.to_radians()
  along = Vector { east: angle.sin(), north: angle.cos() }
  offset = place - center
  (offset.dot(along) / axes.major).hypot(offset.dot(along.turned_right()) / axes.minor) <= 1.0
}
