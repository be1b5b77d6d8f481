// Finds where a target is from its bearings. Weighted least squares gives the position that fits
// them best, and a survey of the ground from there gives the fix and its ellipse.
part survey

import bytes { Bytes }
import math { pi, tau }
import ./ellipse { Ellipse, Millimeters }
import ./geometry { Bearing, Place, Vector, heading, radians }

// How far a team may stand from its point, as a standard deviation in meters. It also keeps a
// bearing from next to the target from counting as infinitely precise.
const stance_error = 10.0

const max_steps = 50
const max_halvings = 20
const settled_distance = 0.001  // A step of fewer meters than this ends the search.

// In meters. The limit keeps an ellipse's axes close enough in size for an F64.
pub type Radius = Int where 1 <= it <= 100_000

// A standard deviation, in tenths of a degree.
pub type BearingError = Int where 1 <= it <= 450

// What's known before any bearing. The target is within `radius` of `center`, 19 times in 20.
pub data Search { center: Place, radius: Radius, bearing_error: BearingError }
pub Search is Bytes

pub data Sighting { from: Place, bearing: Bearing }

// `ellipse` trusts the search's bearing error. `misfit` is at least 1, and says how many times
// larger the variance is when the bearings disagree by more than that error explains.
pub type Fix { pub readonly position: Vector, ellipse: Ellipse, pub readonly misfit: F64 }
pub Fix is Bytes

pub fn Fix.error_ellipse(self) -> Ellipse { @ellipse.inflated(@misfit) }

// The size that the ellipse would have after one more bearing, which pointed straight at the fix.
pub fn Fix.size_after_bearing(self, search: Search, from: Place) -> Millimeters {
  sight = search.line_of_sight(from, @position)
  @error_ellipse().size_if_narrowed(sight.across, sight.variance * @misfit)
}

pub fn triangulate(search: Search, sightings: [Sighting]) -> Fix {
  // Either start can settle in the wrong place, such as behind a team, so try both.
  from_center = descend(search, sightings, search.center.vector())
  from_crossing = descend(search, sightings, crossing(search, sightings))
  best = if from_crossing.cost < from_center.cost { from_crossing } else { from_center }

  // Each bearing adds 1 to the expected cost.
  expected_cost = F64(max(sightings.size, 1))
  misfit = max(best.cost / expected_cost, 1.0)

  // The best fit isn't the fix. It's often at a team's feet, where any bearing fits, when nearly
  // all of the ground that fits is far ahead.
  (position, ellipse) = survey(search, sightings, best, misfit) catch _ {
    // Only a great many bearings that contradict each other take that long, and they say nothing.
    (best.position, Ellipse.circle(F64(search.radius)).inflated(misfit))
  }

  Fix { position, ellipse: ellipse.inflated(1.0 / misfit), misfit }
}

// Bearings shorten an ellipse just by ruling out the ground behind each team, but only their
// crossing measures the range. This stretches the ellipse to the length that the crossing leaves.
pub fn Fix.with_measured_range(self, search: Search, sightings: [Sighting]) -> Fix {
  var measured = Ellipse.circle(F64(search.radius))
  for sighting in sightings {
    // The direction is the one reported. Lines of sight to a fix among the teams cross anyhow.
    across = heading(sighting.bearing).turned_right()
    measured = measured.narrowed(across, search.line_of_sight(sighting.from, @position).variance)
  }

  Fix { ..self, ellipse: @ellipse.as_long_as(measured) }
}

// How well a position fits. `cost` is the sum of the squared errors in standard deviations, and
// `pull` is the sum of the weighted corrections that they ask for.
data Trial { position: Vector, ellipse: Ellipse, cost: F64, pull: Vector }

// A trial that counts only the search circle.
fn Trial.new(search: Search, position: Vector) -> Trial {
  ellipse = Ellipse.circle(F64(search.radius))
  to_center = search.center.vector() - position
  pull = ellipse.weigh(to_center)
  Trial { position, ellipse, cost: pull.dot(to_center), pull }
}

// Counts a measurement that puts the target `miss` meters away along the unit vector `across`.
fn Trial.add(edit self, across: Vector, miss: F64, variance: F64) {
  @ellipse = @ellipse.narrowed(across, variance)
  @cost += miss * miss / variance
  @pull = @pull + across * (miss / variance)
}

fn Trial.step(self) -> Vector { @ellipse.solve(@pull) }

// A bearing measures the target's position along `across`, with a variance in m².
data LineOfSight { along: Vector, across: Vector, range: F64, variance: F64 }

fn Search.line_of_sight(self, from: Place, to: Vector) -> LineOfSight {
  offset = to - from.vector()
  range = offset.length()

  // From on top of the target, one direction is as likely as another.
  along = if range > 0.0 { offset / range } else { heading(0) }
  variance = @variance_across(range * range)
  LineOfSight { along, across: along.turned_right(), range, variance }
}

fn Search.variance_across(self, range_squared: F64) -> F64 {
  range_squared * radians(@bearing_error).powi(2) + stance_error * stance_error
}

fn try_position(search: Search, sightings: [Sighting], position: Vector) -> Trial {
  var trial = Trial(search, position)
  for sighting in sightings {
    sight = search.line_of_sight(sighting.from, position)

    // The miss is measured around the arc, so a bearing that points away from here is a large one.
    miss = sight.range * sight.along.angle_to(heading(sighting.bearing))
    trial.add(sight.across, miss, sight.variance)
  }

  trial
}

// Where the bearings cross, if they're taken as whole lines that are equally good.
fn crossing(search: Search, sightings: [Sighting]) -> Vector {
  var trial = Trial(search, search.center.vector())
  for sighting in sightings {
    across = heading(sighting.bearing).turned_right()
    miss = across.dot(sighting.from.vector() - trial.position)
    trial.add(across, miss, stance_error * stance_error)
  }

  trial.position + trial.step()
}

// Takes Gauss-Newton steps for as long as they improve the fit.
fn descend(search: Search, sightings: [Sighting], start: Vector) -> Trial {
  var best = try_position(search, sightings, start)
  for _ in 0..max_steps { best = improve(search, sightings, best) else break }
  best
}

fn improve(search: Search, sightings: [Sighting], trial: Trial) -> Trial? {
  var step = trial.step()
  for _ in 0..max_halvings {
    if step.length() < settled_distance { break }
    next = try_position(search, sightings, trial.position + step)
    if next.cost < trial.cost { return next }
    step = step / 2.0
  }

  none
}
