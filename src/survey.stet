// Works out where a target may be, by weighing each patch of ground by how well it explains the
// bearings. A bearing allows a wedge that widens with range, so the patches lie on rings around the
// team that's nearest to the best fit. The survey works outward and inward from that fit, and both
// ways around each ring, until the patches weigh next to nothing.
part of triangulation

// Patches are at most this many standard deviations apart, as judged from the bearings' lines.
const patch_spacing = 0.9

// Where the lines say little, a ring is at most about this much larger than the one inside it, and
// has at least 16 patches.
const max_ring_growth = 0.18
const min_patches_per_half_ring = 8.0

// A patch is negligible if its weight's logarithm is this far below the heaviest one's. That's a
// billionth, since even a slight chance of being kilometers away lengthens an ellipse.
const negligible = 21.0

// A survey gives up after this much work, which takes about a fifth of a second. Weighing a patch
// is one unit for each bearing and `work_per_patch` more, which bounds the patches' memory too.
const max_work = 20_000_000
const work_per_patch = 1_000

type TooMuchWork {}

data Patch { position: Vector, log_weight: F64 }

// The heaviest patch of a ring. An angle is in radians, clockwise from the pole's bearing.
data Crest { angle: F64, log_weight: F64 }

type Survey {
  evidence: read Evidence,
  pole: Ray,  // The rings are around this one's team.
  patches: List<Patch> = [],
  heaviest: F64 = -F64.infinity(),
  patches_left: Size,  // The survey can afford to weigh this many more.
}

// Returns the mean of the places where the target may be, and their ellipse. `best` is the position
// that fits best.
fn survey(evidence: Evidence, best: Trial) -> (Vector, Ellipse) {
  pole =
    evidence.rays.min_by(ray => (ray.from - best.position).length()) else panic("there's a bearing")

  patches_left = max_work / (evidence.rays.size + work_per_patch)
  var ground = Survey { evidence, pole, patches_left }
  ground.weigh_rings(best)
  ground.mean_and_ellipse()
}

// Ring n has a radius of stance_error × sinh((n + ½) × growth), so rings are evenly spaced at the
// team's feet, and in proportion to their range beyond. Even steps along a smooth curve make the
// sums almost exact. Where the ground that fits ends sharply, as at another team's feet, they can
// be off by a few percent, and points that are mirror images then don't tie.
fn Survey.weigh_rings(edit self, best: Trial) {
  offset = best.position - @pole.from
  start_angle = @pole.ahead.angle_to(offset)
  range_error = best.ellipse.variance_along(@pole.turned(start_angle)).sqrt()
  growth = min(patch_spacing * range_error / offset.length().hypot(stance_error), max_ring_growth)
  start = ((offset.length() / stance_error).asinh() / growth).floor() + 0.5

  for (first, step) in [(start, 1.0), (start - 1.0, -1.0)] {
    var ring = first, angle = start_angle
    while ring > 0.0 {
      crest = @weigh_ring(stance_error * (ring * growth).sinh(), angle)
      if @is_negligible(crest.log_weight) { break }
      angle = crest.angle
      ring += step
    }
  }
}

// `guess` is an angle that's near the ring's crest.
fn Survey.weigh_ring(edit self, range: F64, guess: F64) -> Crest {
  // The bearings' lines say about where the crest is, and how sharp.
  @count_work(2)
  along = @pole.turned(guess)
  across = along.turned_right()
  trial = @evidence.try_position(@pole.from + along * range)
  sharpness = trial.ellipse.weigh(across).dot(across)
  aim = guess + trial.pull.dot(across) / sharpness / range
  angle_error = 1.0 / sharpness.sqrt() / range

  half_ring = max((pi / (patch_spacing * angle_error)).ceil(), min_patches_per_half_ring)
  width = pi / half_ring
  start = (aim / width).round()
  log_area = (range * width * range.hypot(stance_error)).ln()

  var crest = Crest { angle: guess, log_weight: -F64.infinity() }
  for (first, step) in [(start, 1.0), (start - 1.0, -1.0)] {
    var patch = first, previous = crest.log_weight
    while (patch - first).abs() < half_ring {
      angle = patch * width
      log_weight = @add_patch(@pole.from + @pole.turned(angle) * range, log_area)
      if log_weight > crest.log_weight { crest = Crest { angle, log_weight } }
      if log_weight < previous and @is_negligible(log_weight) { break }
      previous = log_weight
      patch += step
    }
  }

  crest
}

// Returns the logarithm of the patch's weight.
fn Survey.add_patch(edit self, position: Vector, log_area: F64) -> F64 {
  @count_work(1)
  log_weight = @log_likelihood(position) + log_area
  @patches.push(Patch { position, log_weight })
  @heaviest = max(@heaviest, log_weight)
  log_weight
}

// How likely it is that a target would be here and give these bearings, apart from a constant.
fn Survey.log_likelihood(self, position: Vector) -> F64 {
  var cost = @evidence.try_circle(position).cost
  for ray in @evidence.rays {
    offset = position - ray.from
    range_squared = offset.dot(offset)
    variance = variance_across(range_squared, @evidence.bearing_error) * @evidence.misfit
    precision = range_squared / variance  // in 1/rad²

    // Next to a team any bearing fits, but for that reason each is unlikely: 1 in 2π per radian.
    cost += ray.ahead.angle_to(offset).powi(2) * precision - (precision + 1.0 / tau).ln()
  }

  -cost / 2.0
}

fn Survey.is_negligible(self, log_weight: F64) -> Bool { log_weight < @heaviest - negligible }

fn Survey.count_work(edit self, patches: Size) {
  if patches > @patches_left { fail TooMuchWork {} }
  @patches_left -= patches
}

fn Survey.mean_and_ellipse(self) -> (Vector, Ellipse) {
  weights = @patches.map(patch => (patch.log_weight - @heaviest).exp())
  total = weights.sum()
  var mean = Vector { east: 0.0, north: 0.0 }
  for i, patch in @patches { mean = mean + patch.position * (weights[i] / total) }

  scatter = List.filled_by(weights.size, i => (@patches[i].position - mean, weights[i] / total))
  (mean, Ellipse.of_scatter(scatter))
}

// The unit vector that's this many radians clockwise from the ray.
fn Ray.turned(self, angle: F64) -> Vector {
  @ahead * angle.cos() + @ahead.turned_right() * angle.sin()
}
