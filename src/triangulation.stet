// Finds where a target is from its bearings. Weighted least squares gives the position that fits
// them best, and a survey of the ground from there gives the fix and its ellipse.
part fit, survey

import bytes { Bytes }
import math { pi, tau }
import ./ellipse { Ellipse, Millimeters }
import ./geometry { Bearing, Place, Vector, heading, radians }

// How far a team may stand from its point, as a standard deviation in meters. It also keeps a
// bearing from next to the target from counting as infinitely precise.
const stance_error = 10.0

const max_radius = 100_000  // This keeps an ellipse's axes close enough in size for an F64.

// The search circle's cost for a place on its rim, and for one that's twice as far from its center.
const rim_cost = 6.0
const twice_rim_cost = 24.0

const max_doublings = 30  // The smallest circle then covers the whole map.

// Two bearings outweigh the search circle if their lines cross at ten times their error, or at 60°
// if that's less, unless their error is over 15°. Angles are in tenths of a degree.
const errors_to_outweigh = 10
const max_crossing_to_outweigh = 600
const max_error_to_outweigh = 150

// Two bearings cross widely if their lines cross at this angle or more, whatever their error. Their
// ellipse is then never stretched.
const wide_crossing = 600

pub type Radius = Int where 1 <= it <= max_radius  // In meters.

// A standard deviation, in tenths of a degree.
pub type BearingError = Int where 1 <= it <= 450

// What's known before any bearing. The target is within `radius` of `center`, 19 times in 20.
pub data Search { center: Place, radius: Radius, bearing_error: BearingError }
pub Search is Bytes

pub data Sighting { from: Place, bearing: Bearing }

// `misfit` is at least 1, and says how many times larger the variance is when the bearings disagree
// by more than the search's error explains.
//
// `ellipse` leaves the misfit out, so it's what the bearings would give if they agreed. That's how
// every release has saved it, and it lets a stretch be measured by the search's error alone, and
// then grow with the misfit as the rest does. What a user sees is `error_ellipse`.
pub type Fix { pub readonly position: Vector, ellipse: Ellipse, pub readonly misfit: F64 }
pub Fix is Bytes

// `error_ellipse` already allows for the misfit, as a survey's does.
fn Fix.of_error_ellipse(position: Vector, error_ellipse: Ellipse, misfit: F64) -> Fix {
  Fix { position, ellipse: error_ellipse.inflated(1.0 / misfit), misfit }
}

pub fn Fix.error_ellipse(self) -> Ellipse { @ellipse.inflated(@misfit) }

// The size that the ellipse would have after one more bearing, which pointed straight at the fix.
pub fn Fix.size_after_bearing(self, search: Search, from: Place) -> Millimeters {
  sight = search.line_of_sight(from.vector(), @position)
  @error_ellipse().size_if_narrowed(sight.across, sight.variance * @misfit)
}

pub fn triangulate(search: Search, sightings: [Sighting]) -> Fix {
  (evidence, best) = reconcile(search, sightings)
  misfit = evidence.misfit

  // The best fit isn't the fix. It's often at a team's feet, where any bearing fits, when nearly
  // all of the ground that fits is far ahead.
  (position, ellipse) = survey(evidence, best) catch _ {
    // Only bearings that say next to nothing take that long: a great many that contradict each
    // other, or rough ones in a circle that has grown to hundreds of kilometers.
    (best.position, Ellipse.circle(evidence.radius).inflated(misfit))
  }

  Fix.of_error_ellipse(position, ellipse, misfit)
}

// Decides how far to trust the bearings and the search circle, and finds the best fit by that.
fn reconcile(search: Search, sightings: [Sighting]) -> (Evidence, Trial) {
  // Whether the bearings disagree is between them, and being far from the center doesn't count.
  // They agree if there's a place that they miss by no more than their error, on average.
  bearings = Evidence.of_bearings_alone(search, sightings)
  alone = bearings.best_fit()
  misfit = max(alone.cost / F64(max(sightings.size, 1)), 1.0)

  // What the circle adds to the cost of the best fit says how far outside it they put the target.
  var evidence = Evidence { ..bearings, radius: F64(search.radius), misfit }
  var best = evidence.best_fit()
  cost_alone = alone.cost / misfit
  is_outweighed = search.is_outweighed_by(sightings)

  // The circle is plainly in the wrong place, so it's moved to theirs, and made too wide to matter.
  if is_outweighed and best.cost - cost_alone > twice_rim_cost {
    evidence.center = alone.position
    for ray in evidence.rays {
      evidence.radius = max(evidence.radius, 5.0 * (ray.from - alone.position).length())
    }

    moved_best = evidence.descend(alone.position)
    return (evidence, moved_best)
  }

  // Otherwise one that's too small is widened, so that it doesn't drag the fix off the bearings.
  // While it's all that gives the range, it's only doubted if they leave no other choice.
  limit = if is_outweighed { rim_cost } else { twice_rim_cost }
  if best.cost - cost_alone > limit {
    for _ in 0..max_doublings {
      evidence.radius *= 2.0
      best = evidence.descend(evidence.best_of([best.position, alone.position]))
      if best.cost - cost_alone <= limit / 2.0 { break }
    }
  }

  (evidence, best)
}

// Two of the bearings cross at an angle that their errors can't account for, so they give the range
// better than the circle does.
fn Search.is_outweighed_by(self, sightings: [Sighting]) -> Bool {
  crossing = min(errors_to_outweigh * @bearing_error, max_crossing_to_outweigh)
  @bearing_error <= max_error_to_outweigh and any_cross_at(sightings, crossing)
}

// The lines of two of them cross at this angle or more.
pub spec fn has_crossing(sightings: [Sighting], angle: Int) -> Bool {
  any one in sightings {
    any other in sightings {
      angle <= (one.bearing - other.bearing).floor_mod(1800) <= 1800 - angle
    }
  }
}

// Comparing every pair would be too slow, so this measures how far the lines fan out to either side
// of the first.
fn any_cross_at(sightings: [Sighting], angle: Int) -> Bool {
  require 0 < angle <= 600
  claim result == has_crossing(sightings, angle)

  first = sightings.first() else return false
  turns = sightings.map(it => (it.bearing - first.bearing + 900).floor_mod(1800) - 900)
  (turns.max() else 0) - (turns.min() else 0) >= angle
}

// Bearings shorten an ellipse just by ruling out the ground behind each team, but only their
// crossing measures the range. This stretches the ellipse to the length that the crossing leaves,
// unless two of them cross widely, which leaves no doubt.
pub fn Fix.with_measured_range(self, search: Search, sightings: [Sighting]) -> Fix {
  claim if has_crossing(sightings, 600) { identical(result, self) }

  if any_cross_at(sightings, wide_crossing) { return self }

  // The circle doesn't give the range of a target that's far outside it.
  distance = (@position - search.center.vector()).length()
  var measured = Ellipse.circle((distance / 2.0).clamp(F64(search.radius), F64(max_radius)))
  for sighting in sightings {
    // The direction is the one reported. Lines of sight to a fix among the teams cross anyhow.
    across = heading(sighting.bearing).turned_right()
    sight = search.line_of_sight(sighting.from.vector(), @position)
    measured = measured.narrowed(across, sight.variance)
  }

  Fix { ..self, ellipse: @ellipse.as_long_as(measured) }
}

// A bearing measures the target's position along `across`, with a variance in m².
data LineOfSight { along: Vector, across: Vector, range: F64, variance: F64 }

fn Search.line_of_sight(self, from: Vector, to: Vector) -> LineOfSight {
  offset = to - from
  range = offset.length()

  // From on top of the target, one direction is as likely as another.
  along = if range > 0.0 { offset / range } else { heading(0) }
  variance = @variance_across(range * range)
  LineOfSight { along, across: along.turned_right(), range, variance }
}

fn Search.variance_across(self, range_squared: F64) -> F64 {
  range_squared * radians(@bearing_error).powi(2) + stance_error * stance_error
}
