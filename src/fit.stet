// Finds the position that best fits a search circle and some bearings, by weighted least squares.
part of triangulation

const max_steps = 50
const max_halvings = 20
const settled_distance = 0.001  // A step of fewer meters than this ends the search.

// A sighting, in the form that's quickest to weigh.
data Ray { from: Vector, ahead: Vector }

// What a position is judged by.
data Evidence { search: Search, rays: List<Ray> }

fn Evidence.new(search: Search, sightings: [Sighting]) -> Evidence {
  rays = sightings.map(it => Ray { from: it.from.vector(), ahead: heading(it.bearing) })
  Evidence { search, rays }
}

// How well a position fits. `cost` is the sum of the squared errors in standard deviations, and
// `pull` is the sum of the weighted corrections that they ask for.
data Trial { position: Vector, ellipse: Ellipse, cost: F64, pull: Vector }

// Counts a measurement that puts the target `miss` meters away along the unit vector `across`.
fn Trial.add(edit self, across: Vector, miss: F64, variance: F64) {
  @ellipse = @ellipse.narrowed(across, variance)
  @cost += miss * miss / variance
  @pull = @pull + across * (miss / variance)
}

fn Trial.step(self) -> Vector { @ellipse.solve(@pull) }

// A trial that counts only the search circle.
fn Evidence.try_circle(self, position: Vector) -> Trial {
  ellipse = Ellipse.circle(F64(@search.radius))
  to_center = @search.center.vector() - position
  pull = ellipse.weigh(to_center)
  Trial { position, ellipse, cost: pull.dot(to_center), pull }
}

fn Evidence.try_position(self, position: Vector) -> Trial {
  var trial = @try_circle(position)
  for ray in @rays {
    sight = @search.line_of_sight(ray.from, position)

    // The miss is measured around the arc, so a bearing that points away from here is a large one.
    miss = sight.range * sight.along.angle_to(ray.ahead)
    trial.add(sight.across, miss, sight.variance)
  }

  trial
}

fn Evidence.best_fit(self) -> Trial {
  // Either start can settle in the wrong place, such as behind a team, so try both.
  from_center = @descend(@search.center.vector())
  from_crossing = @descend(@crossing())
  if from_crossing.cost < from_center.cost { from_crossing } else { from_center }
}

// Where the bearings cross, if they're taken as whole lines that are equally good.
fn Evidence.crossing(self) -> Vector {
  var trial = @try_circle(@search.center.vector())
  for ray in @rays {
    across = ray.ahead.turned_right()
    trial.add(across, across.dot(ray.from - trial.position), stance_error * stance_error)
  }

  trial.position + trial.step()
}

// Takes Gauss-Newton steps for as long as they improve the fit.
fn Evidence.descend(self, start: Vector) -> Trial {
  var best = @try_position(start)
  for _ in 0..max_steps { best = @improve(best) else break }
  best
}

fn Evidence.improve(self, trial: Trial) -> Trial? {
  var step = trial.step()
  for _ in 0..max_halvings {
    if step.length() < settled_distance { break }
    next = @try_position(trial.position + step)
    if next.cost < trial.cost { return next }
    step = step / 2.0
  }

  none
}
