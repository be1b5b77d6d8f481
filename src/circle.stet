// Decides how far to trust the search circle, which the bearings may show to be too small or in the
// wrong place.
part of triangulation

// Two bearings outweigh the search circle if their lines cross at ten times their error, or at 60°
// if that's less, unless their error is over 15°. Angles are in tenths of a degree.
const errors_to_outweigh = 10
const max_crossing_to_outweigh = 600
const max_error_to_outweigh = 150

// A circle adds to the cost of a position by the square of its distance from the center. These are
// for one on its rim, and for one that's twice as far out.
const rim_cost = 6.0
const twice_rim_cost = 24.0

// A circle that's moved to the bearings' own position gets a radius of this many times the range to
// their furthest team. Anywhere within that range then costs under 0.25, so it hardly counts. A far
// larger one would take in so much distant ground that it lengthened the ellipse of rough bearings.
const moved_radius_in_ranges = 5.0

const max_doublings = 30  // The smallest circle then covers the whole map.

// The target is within `radius` meters of `center`, 19 times in 20.
data Circle { center: Vector, radius: F64 }

fn Search.circle(self) -> Circle { Circle { center: @center.vector(), radius: F64(@radius) } }

// Returns the circle to go by, and the best fit with that circle.
fn Verdict.choose_circle(self, given: Circle, is_outweighed: Bool) -> (Circle, Trial) {
  best = @evidence.with_circle(given).best_fit()
  strain = @strain_of(best)
  if is_outweighed and strain > twice_rim_cost { return @move_circle(given) }

  // While the circle is all that gives the range, it's only doubted if there's no other choice.
  max_strain = if is_outweighed { rim_cost } else { twice_rim_cost }
  if strain > max_strain { @widen_circle(given, best, max_strain) } else { (given, best) }
}

// What a circle has added to the cost of the best fit, which says how far outside it the bearings
// put the target.
fn Verdict.strain_of(self, best: Trial) -> F64 { best.cost - @cost }

// Sets aside a circle that's plainly in the wrong place.
fn Verdict.move_circle(self, given: Circle) -> (Circle, Trial) {
  var circle = Circle { center: @position, radius: given.radius }
  for ray in @evidence.rays {
    circle.radius = max(circle.radius, moved_radius_in_ranges * (ray.from - @position).length())
  }

  (circle, @evidence.with_circle(circle).descend(@position))
}

// Doubles a circle that's too small, so that it doesn't drag the fix off the bearings.
fn Verdict.widen_circle(
  self,
  given: Circle,
  given_best: Trial,
  max_strain: F64,
) -> (Circle, Trial) {
  // A circle that only just passed would have the target at its limit, and cut off the ground
  // beyond. At half the strain, the target is no more than 7/10 of the way there.
  easy_strain = max_strain / 2.0

  var circle = given, best = given_best
  for _ in 0..max_doublings {
    circle.radius *= 2.0
    evidence = @evidence.with_circle(circle)
    best = evidence.descend(evidence.best_of([best.position, @position]))
    if @strain_of(best) <= easy_strain { break }
  }

  (circle, best)
}

// Two of the bearings cross at an angle that their errors can't account for, so they give the range
// better than the circle does.
fn Search.is_outweighed_by(self, sightings: [Sighting]) -> Bool {
  crossing = min(errors_to_outweigh * @bearing_error, max_crossing_to_outweigh)
  @bearing_error <= max_error_to_outweigh and any_cross_at(sightings, crossing)
}
