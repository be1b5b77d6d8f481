// Error ellipses. Each is kept as the inverse of its covariance matrix, since independent
// measurements then simply add up.
import bytes { Bytes }
import ./geometry { Vector }

// An ellipse is this many standard deviations across each semi-axis, and so holds 95% of a normal
// distribution in the plane. It's √(-2 ln 0.05).
const deviations_for_95_percent = 2.447746830680816

pub type Millimeters = Int

// The fields are the entries of that symmetric matrix, in 1/m².
pub type Ellipse { east_east: F64, east_north: F64, north_north: F64 }
pub Ellipse is Bytes

pub fn Ellipse.circle(radius: F64) -> Ellipse {
  weight = (deviations_for_95_percent / radius).powi(2)
  Ellipse { east_east: weight, east_north: 0.0, north_north: weight }
}

// The ellipse of a position that's at one of these offsets, each with its chance.
pub fn Ellipse.of_scatter(offsets: [(Vector, F64)]) -> Ellipse {
  var covariance = Covariance { east_east: 0.0, east_north: 0.0, north_north: 0.0 }
  for (offset, chance) in offsets { covariance.add(offset, chance) }
  covariance.ellipse()
}

// Adds a measurement of the position along the unit vector `direction`, with a variance in m².
pub fn Ellipse.narrowed(self, direction: Vector, variance: F64) -> Ellipse {
  Ellipse {
    east_east: @east_east + direction.east * direction.east / variance,
    east_north: @east_north + direction.east * direction.north / variance,
    north_north: @north_north + direction.north * direction.north / variance,
  }
}

// Multiplies the covariance by `factor`, and so the axes by its square root.
pub fn Ellipse.inflated(self, factor: F64) -> Ellipse {
  Ellipse {
    east_east: @east_east / factor,
    east_north: @east_north / factor,
    north_north: @north_north / factor,
  }
}

// Stretches the ellipse along the other's major axis, until it reaches at least as far that way.
pub fn Ellipse.as_long_as(self, other: Ellipse) -> Ellipse {
  angle = other.axes().direction.to_radians()
  along = Vector { east: angle.sin(), north: angle.cos() }
  shortfall = other.variance_along(along) - @variance_along(along)
  if shortfall <= 0.0 { return self }

  var covariance = @covariance()
  covariance.add(along, shortfall)
  covariance.ellipse()
}

// The position's variance along a unit vector, in m².
pub fn Ellipse.variance_along(self, direction: Vector) -> F64 { @solve(direction).dot(direction) }

// Multiplies an offset by the inverse of the covariance.
pub fn Ellipse.weigh(self, offset: Vector) -> Vector {
  Vector {
    east: @east_east * offset.east + @east_north * offset.north,
    north: @east_north * offset.east + @north_north * offset.north,
  }
}

// Returns the offset that `weigh` takes to `weighted`.
pub fn Ellipse.solve(self, weighted: Vector) -> Vector {
  Vector {
    east: @north_north * weighted.east - @east_north * weighted.north,
    north: @east_east * weighted.north - @east_north * weighted.east,
  } / @determinant()
}

// The measure by which ellipses are compared, which is √(major² + minor²) of the semi-axes. It's
// rounded so that mirror images tie, however their floats were rounded.
pub fn Ellipse.size(self) -> Millimeters {
  @checked_size() else panic("an ellipse has a length and a width")
}

// The same, for code that mustn't panic. It's none only if a bug has broken the ellipse.
pub fn Ellipse.checked_size(self) -> Millimeters? { size_from(@trace(), @determinant()) }

// The size of `narrowed(direction, variance)`, for comparing one measurement with another. That
// ellipse can be so thin that its determinant loses digits, more in some directions than in others.
// This adds to the determinant that's already known, and for a circle the direction drops out.
pub fn Ellipse.size_if_narrowed(self, direction: Vector, variance: F64) -> Millimeters {
  Vector { east, north } = direction
  weight_across = (@trace() + (@east_east - @north_north) * (north * north - east * east)) / 2.0
    - 2.0 * @east_north * (east * north)

  size_from(@trace() + 1.0 / variance, @determinant() + weight_across / variance)
    else panic("an ellipse has a length and a width")
}

fn size_from(trace: F64, determinant: F64) -> Millimeters? {
  meters = deviations_for_95_percent * (trace / determinant).sqrt()
  (meters * 1000.0).round().to_int()
}

// The semi-axes are in meters, and the major one's direction is in degrees from north, below 180.
pub data Axes { major: F64, minor: F64, direction: F64 }

pub fn Ellipse.axes(self) -> Axes {
  half_difference = (@east_east - @north_north) / 2.0
  larger = (@east_east + @north_north) / 2.0 + half_difference.hypot(@east_north)
  smaller = @determinant() / larger
  Axes {
    major: deviations_for_95_percent / smaller.sqrt(),
    minor: deviations_for_95_percent / larger.sqrt(),
    direction: ((-@east_north).atan2(half_difference) / 2.0).to_degrees().floor_mod(180.0),
  }
}

fn Ellipse.trace(self) -> F64 { @east_east + @north_north }

fn Ellipse.determinant(self) -> F64 { @east_east * @north_north - @east_north * @east_north }

fn Ellipse.covariance(self) -> Covariance {
  Covariance {
    east_east: @north_north / @determinant(),
    east_north: -@east_north / @determinant(),
    north_north: @east_east / @determinant(),
  }
}

// The entries of a covariance matrix, in m².
data Covariance { east_east: F64, east_north: F64, north_north: F64 }

fn Covariance.add(edit self, offset: Vector, weight: F64) {
  @east_east += offset.east * offset.east * weight
  @east_north += offset.east * offset.north * weight
  @north_north += offset.north * offset.north * weight
}

fn Covariance.ellipse(self) -> Ellipse {
  // A line or a point has no inverse, so each axis gets a millimeter and a millionth of the size.
  blur = 1e-6 + 1e-12 * (@east_east + @north_north)
  east_east = @east_east + blur
  north_north = @north_north + blur
  determinant = east_east * north_north - @east_north * @east_north
  Ellipse {
    east_east: north_north / determinant,
    east_north: -@east_north / determinant,
    north_north: east_east / determinant,
  }
}
