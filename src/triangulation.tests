import random
import ./field { valley }

fn sighting(east: geometry.Coordinate, north: geometry.Coordinate, bearing: Bearing) -> Sighting {
  Sighting { from: Place { east, north }, bearing }
}

fn Fix.is_within(self, meters: F64, east: F64, north: F64) -> Bool {
  (@position - Vector { east, north }).length() <= meters
}

test "with no bearings, the fix is the search circle" {
  fix = triangulate(valley, [])
  expect fix.is_within(0.0, 0.0, 0.0)
  expect fix.error_ellipse().size() == 7_071_068
}

test "two bearings at right angles give their crossing, and axes in proportion to their ranges" {
  fix = triangulate(valley, [sighting(600, -200, 0), sighting(-1400, 800, 900)])

  // There's more ground just beyond the crossing than just before it, since the wedges widen.
  expect fix.is_within(3.0, 601.0, 809.0)

  // By hand, 2.448 × √((range × 3°)² + 10²) is 257.5 m from 2 km, and 131.6 m from 1,009 m.
  // The wedges' widening adds about a meter to the second.
  axes = fix.error_ellipse().axes()
  expect axes.major.is_near(257.5, 1.0) and axes.minor.is_near(132.6, 1.0)
}

test "bearings either side of north agree" {
  fix = triangulate(valley, [
    sighting(0, -1000, 3599),
    sighting(0, -1000, 1),
    sighting(900, 0, 2700),
  ])
  due_north = triangulate(valley, List.filled(2, sighting(0, -1000, 0)) + [sighting(900, 0, 2700)])
  expect fix.is_within(0.1, due_north.position.east, due_north.position.north)
  expect fix.is_within(3.0, 0.0, 0.0)
}

test "bearings along one line leave the range as unknown as it was" {
  sightings = [sighting(0, -1000, 0), sighting(0, -2000, 0), sighting(0, 900, 1800)]
  fix = triangulate(valley, sightings).with_measured_range(valley, sightings)
  expect fix.error_ellipse().axes().major.is_near(5000.0, 0.01)
}

test "a bearing that's read off the wrong end of the antenna leaves a large ellipse" {
  good = [sighting(600, -200, 0), sighting(-1400, 800, 900)]
  expect triangulate(valley, good + [sighting(1600, 1800, 2250)]).error_ellipse().size() < 300_000
  expect triangulate(valley, good + [sighting(1600, 1800, 450)]).error_ellipse().size() > 1_000_000
}

test "a target is found when the search's center is behind the teams" {
  fix = triangulate(valley, [sighting(-1000, 1000, 450), sighting(1000, 1000, 3150)])
  expect fix.is_within(10.0, 0.0, 2000.0)
}

test "a prediction comes true if the bearing points at the fix" {
  crossed = [sighting(0, -1000, 0), sighting(1000, 0, 2700)]
  (first, next) = each(
    (crossed[..1], sighting(2000, 0, 3154)),
    (crossed[..], sighting(2000, 0, 2700)),
    (crossed[..], sighting(-700, -700, 450)),
    (crossed[..], sighting(0, 3000, 1800)),
  )

  predicted = triangulate(valley, first).size_after_bearing(valley, next.from)
  actual = triangulate(valley, first + [next]).error_ellipse().size()
  expect (predicted - actual).abs() <= actual / 100
}

// A prediction takes the target to be at the fix, which after one bearing is only the middle of a
// long wedge. So it misses that a second wedge is wider further out, and that a team which faces
// the first rules out the ground behind it. The fix is at 14.4° from -700 -700.
test "after one bearing, a prediction from near its line is off by a known amount" {
  (next, reach, predicted_meters, actual_meters) = each(
    (sighting(-700, -700, 144), 10_000.0, 1935.0, 2204.0),
    (sighting(-700, -700, 148), 10_000.0, 1935.0, 2164.0),
    (sighting(0, 3000, 1800), 4000.0, 3604.0, 1991.0),
  )

  first = sighting(0, -1000, 0)
  predicted = triangulate(valley, [first]).size_after_bearing(valley, next.from)
  actual = triangulate(valley, [first, next]).error_ellipse().size()
  expect (F64(predicted) / 1000.0).is_near(predicted_meters, 0.5)
  expect (F64(actual) / 1000.0).is_near(actual_meters, 0.5)

  // It's the prediction that's off, and not the ellipse.
  (_, modeled) = modeled_fix([first, next], reach)
  expect modeled.is_near(actual_meters, actual_meters / 100.0)
}

test "whatever the bearings are, there's a fix, and no prediction is worse than it" (
  search: Search,
  sightings: List<Sighting>,
  from: Place,
) {
  surveyed = triangulate(search, sightings)
  for fix in [surveyed, surveyed.with_measured_range(search, sightings)] {
    expect fix.position.length() < 1e12 and fix.error_ellipse().axes().major < 1e12
    expect 0 <= fix.size_after_bearing(search, from) <= fix.error_ellipse().size()
  }
}

test "the thinnest ellipse that the limits allow keeps its length" {
  search = Search { ..valley, radius: 100_000, bearing_error: 1 }
  sightings = List.filled(10_000, sighting(-1, -1, 450))
  fix = triangulate(search, sightings).with_measured_range(search, sightings)
  expect fix.error_ellipse().axes().major.is_near(100_000.0, 1000.0)
}

test "the target is inside its ellipse about 19 times in 20" {
  var rng = random.new(1), inside = 0
  count = each(1, 2, 3, 8)
  for _ in 0..1000 {
    truth = field.hidden_target(edit rng)
    sightings = List.filled_by(count, _ => {
      from = field.any_place(edit rng)
      Sighting { from, bearing: field.noisy_bearing(from, truth, edit rng) }
    })

    fix = triangulate(valley, sightings)
    miss = truth - fix.position
    if fix.error_ellipse().weigh(miss).dot(miss) <= 5.991 { inside += 1 }  // χ² at 95%
  }

  expect 930 <= inside <= 980
}

// ## Bearings that agree

// Each is within the search's error of the truth.
fn agreeing_sightings(search: Search, truth: Place, edit rng: random.Rng) -> List<Sighting> {
  field.any_posts(truth, edit rng).map(from => {
    error = (2.0 * rng.float() - 1.0) * (F64(search.bearing_error) - 0.5)  // It's then rounded.
    Sighting { from, bearing: field.bearing_with_error(from, truth.vector(), error) }
  })
}

test "bearings that agree never lead far out of the search circle, or leave a larger ellipse" {
  search = Search { ..valley, bearing_error: each(1, 30) }
  var rng = random.new(1)
  for _ in 0..5000 {
    truth = field.place_within(5000, valley.center, edit rng)
    fix = triangulate(search, agreeing_sightings(search, truth, edit rng))
    expect fix.is_within(10_000.0, 0.0, 0.0) and fix.error_ellipse().size() <= 7_071_068
  }
}

test "how far bearings disagree doesn't depend on where the search circle is" (seed: u32) {
  var rng = random.new(seed)
  truth = field.any_place(edit rng)
  sightings = List.filled_by(1 + rng.below(5), _ => {
    from = field.any_place(edit rng)
    Sighting { from, bearing: field.noisy_bearing(from, truth.vector(), edit rng) }
  })

  misfit = triangulate(Search { ..valley, center: truth }, sightings).misfit
  elsewhere = Search { ..valley, center: field.any_place(edit rng), radius: 1 + rng.below(5000) }
  expect triangulate(elsewhere, sightings).misfit == misfit
}

test "bearings that cross at 60° or more outweigh any circle that's too small" (seed: u32) {
  var rng = random.new(seed)
  bearing_error = [1, 10, 30, 60][rng.below(4)]
  truth = field.any_place(edit rng)
  first = rng.below(3600)
  second = (first + 600 + rng.below(601) + 1800 * rng.below(2)) % 3600
  sightings = [first, second].map(bearing => {
    Sighting { from: field.place_at(truth, bearing, -500 - rng.below(1000)), bearing }
  })

  distance = 3000 + rng.below(10.pow(rng.below(7)))
  center = field.place_at(truth, rng.below(3600), distance)
  radius = 1 + rng.below([10, 500, 2500][rng.below(3)])
  fix = triangulate(Search { center, radius, bearing_error }, sightings)

  right = triangulate(Search { center: truth, radius: 10_000, bearing_error }, sightings)
  size = right.error_ellipse().size()
  expect fix.is_within(F64(size) / 1000.0 / 5.0, right.position.east, right.position.north)
  expect (fix.error_ellipse().size() - size).abs() <= size / 10
}

// A circle that was only widened would take in so much far ground that it lengthened the ellipse.
test "rough bearings that cross at 62° outweigh a circle that's hundreds of kilometers off" {
  search = Search {
    center: Place { east: 589_641, north: 443_584 },
    radius: 1253,
    bearing_error: 60,
  }

  fix = triangulate(search, [sighting(-4401, -5231, 126), sighting(-4610, -3970, 742)])
  expect fix.is_within(150.0, -4086.0, -3822.0) and fix.error_ellipse().size() <= 600_000
}

test "a bearing that rules out the whole circle isn't bent to fit it" (seed: u32) {
  var rng = random.new(seed)
  radius = 1 + rng.below(2000)
  outward = rng.below(3600)
  from = field.place_at(valley.center, outward, 4500 + rng.below(5000))
  bearing = (outward + 2700 + rng.below(1801)) % 3600
  fix = triangulate(Search { ..valley, radius }, [Sighting { from, bearing }])
  expect heading(bearing).angle_to(fix.position - from.vector()).abs() <= radians(30)
}

// ## The survey

// A slow model, which adds up squares of the valley one by one.
data Grid {
  sightings: [Sighting],
  total: F64 = 0.0,
  sum: Vector = Vector { east: 0.0, north: 0.0 },
  sum_of_squares: F64 = 0.0,
}

fn Grid.add(edit self, place: Vector, width: F64) {
  var weight = width * width * (-(place.length() / 2042.7).powi(2) / 2.0).exp()
  for taken in @sightings {
    offset = place - taken.from.vector()
    degrees = offset.east.atan2(offset.north).to_degrees() - F64(taken.bearing) / 10.0
    miss = (degrees + 180.0).floor_mod(360.0) - 180.0
    deviation = 3.0.hypot((10.0 / offset.length()).to_degrees())
    weight *= (-(miss / deviation).powi(2) / 2.0).exp() / deviation
  }

  @total += weight
  @sum = @sum + place * weight
  @sum_of_squares += place.dot(place) * weight
}

// The mean of the places where the target may be, and the size of their ellipse in meters.
fn Grid.fix(self) -> (Vector, F64) {
  mean = @sum / @total
  (mean, 2.4477 * (@sum_of_squares / @total - mean.dot(mean)).sqrt())
}

// By a grid that's 400 squares across.
fn modeled_fix(sightings: [Sighting], reach: F64) -> (Vector, F64) {
  var grid = Grid { sightings }
  width = reach / 200.0
  for square in 0..400 * 400 {
    grid.add((Vector { east: F64(square % 400), north: F64(square / 400) } - 199.5) * width, width)
  }

  grid.fix()
}

// By grids that are 120 squares across, each of which fills the middle half of the next. That suits
// an ellipse of any size.
fn modeled_fix_around(middle: Vector, sightings: [Sighting]) -> (Vector, F64) {
  var grid = Grid { sightings }
  for level in 0..8 {
    width = 2.0.powi(level + 1)
    for square in 0..120 * 120 {
      at = Vector { east: F64(square % 120), north: F64(square / 120) } - 59.5
      is_filled = level > 0 and max(at.east.abs(), at.north.abs()) < 30.0
      if not is_filled { grid.add(middle + at * width, width) }
    }
  }

  grid.fix()
}

test "a survey agrees with a plain grid" {
  (sightings, reach): (List<Sighting>, F64) = each(
    ([sighting(0, -900, 900)], 10_000.0),
    ([sighting(84, -120, 728), sighting(108, -106, 692)], 10_000.0),
    ([sighting(-100, 0, 50), sighting(100, 0, 3550)], 10_000.0),
    ([sighting(600, -200, 0), sighting(-1400, 800, 900), sighting(1600, 1800, 2260)], 1500.0),
    ([sighting(0, -100, 0), sighting(-100, 0, 900)], 200.0),
  )

  fix = triangulate(valley, sightings)
  (position, size) = modeled_fix(sightings, reach)
  expect fix.is_within(size / 100.0, position.east, position.north)
  expect (F64(fix.error_ellipse().size()) / 1000.0).is_near(size, size / 100.0)
}

test "anywhere in the circle, bearings that agree give the plain grid's average" {
  set_time_limit(120s)
  var rng = random.new(each(0..4))
  for _ in 0..100 {
    truth = field.place_within(5000, valley.center, edit rng)
    sightings = agreeing_sightings(valley, truth, edit rng)
    fix = triangulate(valley, sightings)
    (position, size) = modeled_fix_around(truth.vector(), sightings)
    expect fix.is_within(size / 20.0, position.east, position.north)
    expect (F64(fix.error_ellipse().size()) / 1000.0).is_near(size, size / 20.0)
  }
}

// The ground between them ends sharply at the far team, somewhere between two rings.
test "a survey between teams that face each other agrees with the grid to 2%" {
  sightings = [sighting(0, -1000, 0), sighting(0, each(600, 700, 900), 1800)]
  (_, size) = modeled_fix(sightings, 1500.0)
  surveyed = triangulate(valley, sightings).error_ellipse().size()
  expect (F64(surveyed) / 1000.0).is_near(size, size / 50.0)
}

test "points that are mirror images about the bearings tie" {
  sightings: List<Sighting> = each(
    [sighting(0, -900, 0)],
    [sighting(0, -900, 1800)],
    [sighting(-1000, 0, 450), sighting(1000, 0, 3150)],
    [sighting(-100, 0, 50), sighting(100, 0, 3550)],
  )

  fix = triangulate(valley, sightings)
  (east, north) = (each(300, 2000), each(-3000, 0, 1500))
  expect fix.size_after_bearing(valley, Place { east, north })
    == fix.size_after_bearing(valley, Place { east: -east, north })
}

test "ten thousand random bearings, which are too much to survey, leave a large ellipse" {
  var rng = random.new(1)
  sightings = List.filled_by(10_000, _ => {
    Sighting { from: field.any_place(edit rng), bearing: rng.below(3600) }
  })

  fix = triangulate(valley, sightings)
  expect fix.error_ellipse().axes().minor.is_near(5000.0 * fix.misfit.sqrt(), 1.0)
}
