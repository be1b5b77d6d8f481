// Finds the position that best fits a search circle and some bearings, by weighted least squares.
part of triangulation

const max_steps = 50
const max_halvings = 20
const least_gain = 1e-5  // A step isn't worth trying if it would gain a smaller share of the cost.

// A start is looked for along this many bearings, at 1 m from the team, 4 m, 16 m and so on.
const rays_to_follow = 3
const ranges_to_try = 12

// Bearings contradict each other if they're off by over three times their error.
const max_honest_misfit = 9.0

// A sighting, in the form that's quickest to weigh.
data Ray { from: Vector, ahead: Vector }

// What a position is judged by. Each bearing's variance is multiplied by `misfit`, and without a
// circle, the bearings are judged alone. `rays` isn't a slice, since the survey's loop over one
// isn't vectorized, and takes over twice as long.
data Evidence { rays: read List<Ray>, bearing_error: BearingError, misfit: F64, circle: Circle? }
  where not rays.is_empty()

fn Evidence.with_circle(self, circle: Circle) -> Evidence { Evidence { ..self, circle } }

// How well a position fits. `cost` is the sum of the squared errors in standard deviations, and
// `pull` is the sum of the weighted corrections that they ask for.
data Trial { position: Vector, ellipse: Ellipse, cost: F64, pull: Vector }

// Counts a measurement that's missed by `miss` meters. A step makes up `step.dot(slope)` of that.
fn Trial.add(edit self, slope: Vector, miss: F64, variance: F64) {
  @ellipse = @ellipse.narrowed(slope, variance)
  @cost += miss * miss / variance
  @pull = @pull + slope * (miss / variance)
}

fn Trial.step(self) -> Vector { @ellipse.solve(@pull) }

// A trial that counts only the circle. Its ellipse only sets the length of a step, which has to be
// finite where the bearings say nothing.
fn Evidence.try_circle(self, position: Vector) -> Trial {
  Circle { center, radius } = @circle else {
    no_pull = Vector { east: 0.0, north: 0.0 }
    return Trial { position, ellipse: Ellipse.circle(F64(max_radius)), cost: 0.0, pull: no_pull }
  }

  // Once bearings contradict each other, the circle is trusted no more than they are.
  doubt = if @misfit > max_honest_misfit { @misfit } else { 1.0 }
  to_center = center - position
  pull = Ellipse.circle(radius).inflated(doubt).weigh(to_center)
  ellipse = Ellipse.circle(min(radius, F64(max_radius))).inflated(doubt)
  Trial { position, ellipse, cost: pull.dot(to_center), pull }
}

fn Evidence.try_position(self, position: Vector) -> Trial {
  var trial = @try_circle(position)
  for ray in @rays {
    sight = line_of_sight(ray.from, position, @bearing_error)

    // The miss is measured around the arc, so a bearing that points away from here is a large one.
    // Within a few stances of the team, coming closer makes up for it too.
    angle = sight.along.angle_to(ray.ahead)
    slope = sight.across - sight.along * (angle * stance_error * stance_error / sight.variance)
    trial.add(slope, sight.range * angle, sight.variance * @misfit)
  }

  trial
}

// A descent can settle in the wrong place, and the lines may well cross behind a team. But the
// target is close to any honest bearing, so there's a good start somewhere along it.
fn Evidence.best_fit(self) -> Trial {
  var best = @descend(@crossing())
  for ray in @rays.first_items(rays_to_follow) {
    along = List.filled_by(ranges_to_try, i => ray.from + ray.ahead * 4.0.powi(i))
    trial = @descend(@best_of(along))
    if trial.cost < best.cost { best = trial }
  }

  best
}

fn Evidence.best_of(self, positions: [Vector]) -> Vector {
  require not positions.is_empty()

  positions.min_by(position => @try_position(position).cost) else panic("there's a position")
}

// Where the bearings cross, if they're taken as whole lines that are equally good.
fn Evidence.crossing(self) -> Vector {
  var trial = @try_circle(@rays[0].from)
  for ray in @rays {
    across = ray.ahead.turned_right()
    trial.add(across, across.dot(ray.from - trial.position), stance_error * stance_error)
  }

  trial.position + trial.step()
}

// Takes Gauss-Newton steps for as long as they improve the fit.
fn Evidence.descend(self, start: Vector) -> Trial {
  var best = @try_position(start)
  for _ in 0..max_steps { best = @improve(best) else break }
  best
}

fn Evidence.improve(self, trial: Trial) -> Trial? {
  var step = trial.step()
  for _ in 0..max_halvings {
    if step.dot(trial.pull) < least_gain * (1.0 + trial.cost) { break }
    next = @try_position(trial.position + step)
    if next.cost < trial.cost { return next }
    step = step / 2.0
  }

  none
}
