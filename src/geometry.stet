// Places on a flat map, in meters east and north of an origin that the coordinator chooses.
import bytes { Bytes }

const max_coordinate = 10_000_000  // This is enough for any UTM easting or northing.

pub type Coordinate = Int where -max_coordinate <= it <= max_coordinate

pub type PointNumber = Int where 0 <= it

// A place as people give it, in whole meters.
pub data Place { east: Coordinate, north: Coordinate }
pub Place is Bytes

pub fn Place.vector(self) -> Vector { Vector { east: F64(@east), north: F64(@north) } }

// By east and then north, as in a listing.
pub fn Place.comes_before(self, other: Place) -> Bool {
  @east < other.east or (@east == other.east and @north < other.north)
}

// A direction in tenths of a degree, clockwise from the map's north.
pub type Bearing = Int where 0 <= it <= 3599

pub fn radians(tenths_of_degree: Int) -> F64 { (F64(tenths_of_degree) / 10.0).to_radians() }

// A position or an offset, in meters.
pub data Vector { east: F64, north: F64 }
pub Vector is vector
pub Vector is Bytes

// The unit vector that points along a bearing.
pub fn heading(bearing: Bearing) -> Vector {
  angle = radians(bearing)
  Vector { east: angle.sin(), north: angle.cos() }
}

pub fn Vector.dot(self, other: Vector) -> F64 { @east * other.east + @north * other.north }

pub fn Vector.length(self) -> F64 { @dot(self).sqrt() }

pub fn Vector.turned_right(self) -> Vector { Vector { east: @north, north: -@east } }

// How far clockwise `other` is from this direction, in radians from -π to π.
pub fn Vector.angle_to(self, other: Vector) -> F64 { @turned_right().dot(other).atan2(@dot(other)) }

expect heading(900).east.is_near(1.0, 1e-12)
expect heading(3500).angle_to(heading(100)).is_near(radians(200), 1e-12)
