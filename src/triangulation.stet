// Finds where a target is from its bearings. Weighted least squares gives the position that fits
// them best, and a survey of the ground from there gives the fix and its ellipse.
part circle, fit, survey

import bytes { Bytes }
import math { pi, tau }
import ./ellipse { Ellipse, Millimeters }
import ./geometry { Bearing, Place, Vector, heading, radians }

// How far a team may stand from its point, as a standard deviation in meters. It also keeps a
// bearing from next to the target from counting as infinitely precise.
const stance_error = 10.0

const max_radius = 100_000  // This keeps an ellipse's axes close enough in size for an F64.

// Two bearings cross widely if their lines cross at this angle or more, whatever their error. Their
// ellipse is then never stretched.
const wide_crossing = 600

pub type Radius = Int where 1 <= it <= max_radius  // In meters.

// A standard deviation, in tenths of a degree.
pub type BearingError = Int where 1 <= it <= 450

// What's known before any bearing. The target is within `radius` of `center`, 19 times in 20.
pub data Search { center: Place, radius: Radius, bearing_error: BearingError }
pub Search is Bytes

pub data Sighting { from: Place, bearing: Bearing }

// `misfit` is at least 1, and says how many times larger the variance is when the bearings disagree
// by more than the search's error explains.
//
// `ellipse` leaves the misfit out, so it's what the bearings would give if they agreed. That's how
// every release has saved it, and it lets a stretch be measured by the search's error alone, and
// then grow with the misfit as the rest does. What a user sees is `error_ellipse`.
pub type Fix { pub readonly position: Vector, ellipse: Ellipse, pub readonly misfit: F64 }
pub Fix is Bytes

// `error_ellipse` already allows for the misfit, as a survey's does.
fn Fix.of_error_ellipse(position: Vector, error_ellipse: Ellipse, misfit: F64) -> Fix {
  Fix { position, ellipse: error_ellipse.inflated(1.0 / misfit), misfit }
}

pub fn Fix.error_ellipse(self) -> Ellipse { @ellipse.inflated(@misfit) }

// The size that the ellipse would have after one more bearing, which pointed straight at the fix.
pub fn Fix.size_after_bearing(self, search: Search, from: Place) -> Millimeters {
  sight = line_of_sight(from.vector(), @position, search.bearing_error)
  @error_ellipse().size_if_narrowed(sight.across, sight.variance * @misfit)
}

pub fn triangulate(search: Search, sightings: [Sighting]) -> Fix {
  given = search.circle()
  if sightings.is_empty() {
    return Fix { position: given.center, ellipse: Ellipse.circle(given.radius), misfit: 1.0 }
  }

  rays = sightings.map(it => Ray { from: it.from.vector(), ahead: heading(it.bearing) })
  verdict = judge_bearings(rays, search.bearing_error)
  misfit = verdict.evidence.misfit
  (circle, best) = verdict.choose_circle(given, search.is_outweighed_by(sightings))

  // The best fit isn't the fix. It's often at a team's feet, where any bearing fits, when nearly
  // all of the ground that fits is far ahead.
  (position, ellipse) = survey(verdict.evidence.with_circle(circle), best) catch _ {
    // Only bearings that say next to nothing take that long: a great many that contradict each
    // other, or rough ones in a circle that has grown to hundreds of kilometers.
    (best.position, Ellipse.circle(circle.radius).inflated(misfit))
  }

  Fix.of_error_ellipse(position, ellipse, misfit)
}

// What the bearings say without any circle. `evidence` has the misfit that they show, and `cost` is
// that of the position that fits them best, allowing for that misfit.
data Verdict { evidence: Evidence, position: Vector, cost: F64 }

// Whether the bearings disagree is between them, and being far from the center doesn't count. They
// agree if there's a place that they miss by no more than their error, on average.
fn judge_bearings(rays: List<Ray>, bearing_error: BearingError) -> Verdict {
  require not rays.is_empty()

  trusted = Evidence { rays, bearing_error, misfit: 1.0, circle: none }
  best = trusted.best_fit()
  misfit = max(best.cost / F64(rays.size), 1.0)
  Verdict {
    evidence: Evidence { ..trusted, misfit },
    position: best.position,
    cost: best.cost / misfit,
  }
}

// The lines of two of them cross at this angle or more.
pub spec fn has_crossing(sightings: [Sighting], angle: Int) -> Bool {
  any one in sightings {
    any other in sightings {
      angle <= (one.bearing - other.bearing).floor_mod(1800) <= 1800 - angle
    }
  }
}

// Comparing every pair would be too slow, so this measures how far the lines fan out to either side
// of the first.
fn any_cross_at(sightings: [Sighting], angle: Int) -> Bool {
  require 0 < angle <= 600
  claim result == has_crossing(sightings, angle)

  first = sightings.first() else return false
  turns = sightings.map(it => (it.bearing - first.bearing + 900).floor_mod(1800) - 900)
  (turns.max() else 0) - (turns.min() else 0) >= angle
}

// Bearings shorten an ellipse just by ruling out the ground behind each team, but only their
// crossing measures the range. This stretches the ellipse to the length that the crossing leaves,
// unless two of them cross widely, which leaves no doubt.
pub fn Fix.with_measured_range(self, search: Search, sightings: [Sighting]) -> Fix {
  claim if has_crossing(sightings, 600) { identical(result, self) }

  if any_cross_at(sightings, wide_crossing) { return self }

  // The circle doesn't give the range of a target that's far outside it.
  distance = (@position - search.center.vector()).length()
  var measured = Ellipse.circle((distance / 2.0).clamp(F64(search.radius), F64(max_radius)))
  for sighting in sightings {
    // The direction is the one reported. Lines of sight to a fix among the teams cross anyhow.
    across = heading(sighting.bearing).turned_right()
    sight = line_of_sight(sighting.from.vector(), @position, search.bearing_error)
    measured = measured.narrowed(across, sight.variance)
  }

  Fix { ..self, ellipse: @ellipse.as_long_as(measured) }
}

// A bearing measures the target's position along `across`, with a variance in m².
data LineOfSight { along: Vector, across: Vector, range: F64, variance: F64 }

fn line_of_sight(from: Vector, to: Vector, bearing_error: BearingError) -> LineOfSight {
  offset = to - from
  range = offset.length()

  // From on top of the target, one direction is as likely as another.
  along = if range > 0.0 { offset / range } else { heading(0) }
  variance = variance_across(range * range, bearing_error)
  LineOfSight { along, across: along.turned_right(), range, variance }
}

fn variance_across(range_squared: F64, bearing_error: BearingError) -> F64 {
  range_squared * radians(bearing_error).powi(2) + stance_error * stance_error
}
