// Finds where a target is from its bearings. Weighted least squares gives the position that fits
// them best, and a survey of the ground from there gives the fix and its ellipse.
part fit, survey

import bytes { Bytes }
import math { pi, tau }
import ./ellipse { Ellipse, Millimeters }
import ./geometry { Bearing, Place, Vector, heading, radians }

// How far a team may stand from its point, as a standard deviation in meters. It also keeps a
// bearing from next to the target from counting as infinitely precise.
const stance_error = 10.0

const max_radius = 100_000  // This keeps an ellipse's axes close enough in size for an F64.

pub type Radius = Int where 1 <= it <= max_radius  // In meters.

// A standard deviation, in tenths of a degree.
pub type BearingError = Int where 1 <= it <= 450

// What's known before any bearing. The target is within `radius` of `center`, 19 times in 20.
pub data Search { center: Place, radius: Radius, bearing_error: BearingError }
pub Search is Bytes

pub data Sighting { from: Place, bearing: Bearing }

// `ellipse` trusts the search's bearing error. `misfit` is at least 1, and says how many times
// larger the variance is when the bearings disagree by more than that error explains.
pub type Fix { pub readonly position: Vector, ellipse: Ellipse, pub readonly misfit: F64 }
pub Fix is Bytes

pub fn Fix.error_ellipse(self) -> Ellipse { @ellipse.inflated(@misfit) }

// The size that the ellipse would have after one more bearing, which pointed straight at the fix.
pub fn Fix.size_after_bearing(self, search: Search, from: Place) -> Millimeters {
  sight = search.line_of_sight(from.vector(), @position)
  @error_ellipse().size_if_narrowed(sight.across, sight.variance * @misfit)
}

pub fn triangulate(search: Search, sightings: [Sighting]) -> Fix {
  // Whether the bearings disagree is between them, and being far from the center doesn't count.
  // They agree if there's a place that they miss by no more than their error, on average.
  bearings = Evidence.of_bearings_alone(search, sightings)
  misfit = max(bearings.best_fit().cost / F64(max(sightings.size, 1)), 1.0)

  evidence = Evidence { ..bearings, radius: F64(search.radius), misfit }
  best = evidence.best_fit()

  // The best fit isn't the fix. It's often at a team's feet, where any bearing fits, when nearly
  // all of the ground that fits is far ahead.
  (position, ellipse) = survey(evidence, best) catch _ {
    // Only a great many bearings that contradict each other take that long, and they say nothing.
    (best.position, Ellipse.circle(F64(search.radius)).inflated(misfit))
  }

  Fix { position, ellipse: ellipse.inflated(1.0 / misfit), misfit }
}

// Bearings shorten an ellipse just by ruling out the ground behind each team, but only their
// crossing measures the range. This stretches the ellipse to the length that the crossing leaves.
pub fn Fix.with_measured_range(self, search: Search, sightings: [Sighting]) -> Fix {
  var measured = Ellipse.circle(F64(search.radius))
  for sighting in sightings {
    // The direction is the one reported. Lines of sight to a fix among the teams cross anyhow.
    across = heading(sighting.bearing).turned_right()
    sight = search.line_of_sight(sighting.from.vector(), @position)
    measured = measured.narrowed(across, sight.variance)
  }

  Fix { ..self, ellipse: @ellipse.as_long_as(measured) }
}

// A bearing measures the target's position along `across`, with a variance in m².
data LineOfSight { along: Vector, across: Vector, range: F64, variance: F64 }

fn Search.line_of_sight(self, from: Vector, to: Vector) -> LineOfSight {
  offset = to - from
  range = offset.length()

  // From on top of the target, one direction is as likely as another.
  along = if range > 0.0 { offset / range } else { heading(0) }
  variance = @variance_across(range * range)
  LineOfSight { along, across: along.turned_right(), range, variance }
}

fn Search.variance_across(self, range_squared: F64) -> F64 {
  range_squared * radians(@bearing_error).powi(2) + stance_error * stance_error
}
