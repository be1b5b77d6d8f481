import random
import ./field { search_at, valley }
import ./geometry { Vector }

// One target at the origin. Points 7 and 4 are equally near it, and point 1 is far away.
pub fn with_three_points() -> Tasking {
  var tasking = Tasking()
  tasking.add_target(1, valley, 200)
  tasking.add_point(7, Place { east: 0, north: -1000 })
  tasking.add_point(1, Place { east: 0, north: 8000 })
  tasking.add_point(4, Place { east: -600, north: 800 })
  tasking
}

test "teams get the best points first, with a tie going to the lowest number" {
  var tasking = with_three_points()
  expect tasking.assign("ann")?.point == 4
  expect tasking.assign("bob")?.point == 7
  expect tasking.assign("cat")?.point == 1
  expect not tasking.has_work()
  expect tasking.assign("dan") is none

  tasking.release("bob")
  expect tasking.assign("dan")?.point == 7
}

// Both points are 535 m from the center.
test "a tie goes to the lowest number in the largest search circle too" {
  var tasking = Tasking()
  tasking.add_target(1, search_at(0, 0, 100_000), 200)
  tasking.add_point(1, Place { east: 0, north: 535 })
  tasking.add_point(2, Place { east: 321, north: 428 })
  expect tasking.assign("ann")?.point == 1
}

test "the point is chosen for the target with the largest ellipse, and then the lowest number" {
  var tasking = with_three_points()
  tasking.add_target(9, search_at(0, 0, 6000), 200)
  tasking.add_target(5, search_at(1000, 8000, 6000), 200)
  expect tasking.assign("ann") == Assignment { point: 1, target: 5 }
}

test "nobody is sent for a closed target, however large its ellipse" {
  var tasking = Tasking()
  tasking.add_point(1, Place { east: 0, north: 0 })
  tasking.add_target(1, valley, 8000)
  expect tasking.assign("ann") is none

  tasking.add_target(2, search_at(0, 0, 100), 10)
  expect tasking.assign("ann")?.target == 2
}

test "a point that's predicted to gain nothing can still help, unlike one that has been used" {
  var tasking = Tasking()
  tasking.add_target(1, search_at(0, 0, 10), 1)
  for number in 0..3 {
    tasking.add_point(number, Place { east: 0, north: 10_000_000 - number / 2 })
  }

  expect tasking.assign("ann")?.point == 0
  tasking.accept_bearing("ann", 0, 1, 1800)
  tasking.release("ann")

  expect tasking.targets[1].predicted_size(tasking.points[2]) == tasking.targets[1].size
  expect tasking.assign("ann")?.point == 2
  expect not tasking.has_work()
}

test "a removed target's number is busy until the last team that was sent for it has no point" {
  var tasking = with_three_points()
  for team in ["ann", "bob"] { expect tasking.assign(team)?.target == 1 }
  tasking.remove_target(1)
  tasking.add_target(2, search_at(0, 0, 100), 10)
  expect tasking.assign("cat")?.target == 2

  tasking.release("ann")
  expect tasking.add_target(1, search_at(0, 0, 100), 10) fails :busy
  tasking.remove_point(tasking.assignments["bob"].point)
  tasking.add_target(1, search_at(0, 0, 100), 10)
}

test "there's room for 10,000 points and 1,000 targets" {
  var tasking = Tasking()
  for number in 0..10_000 { tasking.add_point(number, Place { east: number, north: 0 }) }
  for number in 0..1_000 { tasking.add_target(number, search_at(0, 0, 100), 10) }
  expect tasking.add_point(10_000, Place { east: 0, north: 0 }) fails :full
  expect tasking.add_target(1_000, search_at(0, 0, 100), 10) fails :full
}

// ## Whole searches

// A model of the prediction, in meters, for a bearing error of 3°. It works from the axes that
// users see, with a Kalman update of the covariance, where the code adds to its inverse.
fn modeled_size(target: Target, from: Place) -> F64 {
  axes = target.fix.error_ellipse().axes()
  size_squared = axes.major.powi(2) + axes.minor.powi(2)
  east = target.fix.position.east - F64(from.east)
  north = target.fix.position.north - F64(from.north)
  angle = east.atan2(north) - axes.direction.to_radians()
  variance = (east.hypot(north) * 3.0.to_radians()).powi(2) + 100.0
  noise = variance * 5.99146454710798 * target.fix.misfit
  spread = (axes.major * angle.sin()).powi(2) + (axes.minor * angle.cos()).powi(2)
  gain = (axes.major.powi(2) * angle.sin()).powi(2) + (axes.minor.powi(2) * angle.cos()).powi(2)
  (size_squared - gain / (spread + noise)).sqrt()
}

fn expect_best(tasking: Tasking, chosen: Assignment, held: [PointNumber]) {
  target = tasking.targets[chosen.target]
  size = modeled_size(target, tasking.points[chosen.point])
  expect not held.has(chosen.point) and not target.bearings.has(tasking.points[chosen.point])
  for number, place in tasking.points {
    if held.has(number) or target.bearings.has(place) { continue }
    expect size <= modeled_size(target, place) + 0.002
  }
}

// The teams take turns to report on their targets and move on, for 120 turns in all.
// `on_bearing` sees a target whenever it has one more bearing.
fn search_until_done(
  edit tasking: Tasking,
  teams: Int,
  truths: [Vector],
  edit rng: random.Rng,
  on_bearing: fn(Target),
) {
  for turn in 0..120 {
    team = "team {turn % teams}"
    if tasking.assignments.get(team) is some(Assignment { point, target })
        and tasking.targets[target].status() is :open {
      bearing = field.noisy_bearing(tasking.points[point], truths[target], edit rng)
      tasking.accept_bearing(team, point, target, bearing)
      on_bearing(tasking.targets[target])
    }

    tasking.release(team)
    held = tasking.assignments.values().map(assignment => assignment.point)
    chosen = tasking.assign(team) else continue  // Others may still be out.
    expect_best(tasking, chosen, held)
  }
}

test "teams that go where they're sent close their targets, and those are where they're said to be" {
  var rng = random.new(2), closed = 0, within_goal = 0, bearings = 0
  for _ in 0..100 {
    var tasking = Tasking()
    for number in 0..150 { tasking.add_point(number, field.any_place(edit rng)) }
    for number in 0..3 { tasking.add_target(number, valley, 150) }
    truths = List.filled_by(3, _ => field.hidden_target(edit rng))
    search_until_done(edit tasking, 3, truths, edit rng, _ => {})

    for number, target in tasking.targets {
      if target.status() is :open { continue }
      miss = (target.fix.position - truths[number]).length()
      closed += 1
      bearings += target.bearings.size
      if miss <= 150.0 { within_goal += 1 }
      expect miss <= 300.0
    }
  }

  // A target far outside the points may never close.
  expect closed >= 290
  expect bearings <= 8 * closed
  expect within_goal * 100 >= closed * 95
}

test "a team that reports its silences closes most collars that can only be heard within 2 km" {
  var rng = random.new(6), closed = 0
  for _ in 0..40 {
    var tasking = Tasking()
    for number in 0..150 { tasking.add_point(number, field.any_place(edit rng)) }
    for number in 0..5 { tasking.add_target(number, valley, 200) }
    truths = List.filled_by(5, _ => field.hidden_target(edit rng))

    var visits = Set<Assignment>()
    while tasking.assign("ann") is some(chosen) {
      expect visits.add(chosen)
      (from, truth) = (tasking.points[chosen.point], truths[chosen.target])
      if (truth - from.vector()).length() <= 2000.0 {
        bearing = field.noisy_bearing(from, truth, edit rng)
        tasking.accept_bearing("ann", chosen.point, chosen.target, bearing)
      } else {
        tasking.accept_silence("ann", chosen.point, chosen.target)
      }

      tasking.release("ann")
    }

    // The team only stops once each target that's still open has been tried from everywhere.
    open = tasking.open_targets()
    expect tasking.stalled_targets() == open and not tasking.has_work()
    expect open.all(target => visits.count(visit => visit.target == target) == 150)
    closed += 5 - open.size
  }

  expect closed >= 190
}

// The points are spread over a square 20 km across, so most searches use them all up.
test "a higher goal closes most searches that ran out of points, where their targets really are" {
  var rng = random.new(7), within_goal = 0, closed = Tally {}
  for _ in 0..200 {
    var tasking = Tasking()
    for number in 0..20 {
      Place { east, north } = field.any_place(edit rng)
      tasking.add_point(number, Place { east: east * 2, north: north * 2 })
    }

    tasking.add_target(0, valley, 250)
    truth = field.hidden_target(edit rng)
    search_until_done(edit tasking, 1, [truth], edit rng, _ => {})
    if tasking.targets[0].status() is :closed { continue }

    if tasking.targets[0].size <= 500_000 { within_goal += 1 }
    tasking.set_goal(0, 500)
    if tasking.targets[0].status() is :closed { closed.count(tasking.targets[0], truth) }
  }

  expect within_goal >= 100 and closed.seen * 100 >= within_goal * 95
  expect closed.percent() >= 90.0
}

// How many ellipses were seen, and how many of them held their target.
data Tally { seen: Int = 0, held: Int = 0 }

fn Tally.count(edit self, target: Target, truth: Vector) {
  @seen += 1
  if field.holds(target.fix.position, target.fix.error_ellipse().axes(), truth) { @held += 1 }
}

fn Tally.percent(self) -> F64 { 100.0 * F64(@held) / F64(@seen) }

// `by_bearings` is for the ellipses after one, two, three, four, and five or more bearings.
data Coverage {
  by_bearings: [Tally; 5] = [Tally {}; 5],
  at_closing: Tally = Tally {},
  worst_closing_miss: F64 = 0.0,
}

// Runs searches for one target each. README.md's figures come from 2,000 of them.
fn measure_coverage(searches: Int, points: Int, teams: Int) -> Coverage {
  var rng = random.new(4), coverage = Coverage {}
  for _ in 0..searches {
    var tasking = Tasking()
    for number in 0..points { tasking.add_point(number, field.any_place(edit rng)) }
    tasking.add_target(0, valley, 200)
    truth = field.hidden_target(edit rng)
    search_until_done(edit tasking, teams, [truth], edit rng, target => {
      coverage.by_bearings[min(target.bearings.size, 5) - 1].count(target, truth)
    })

    target = tasking.targets[0]
    if target.status() is :closed {
      coverage.at_closing.count(target, truth)
      miss = (target.fix.position - truth).length()
      coverage.worst_closing_miss = max(coverage.worst_closing_miss, miss)
    }
  }

  coverage
}

test "in whole searches, the ellipse holds the target 9 times in 10 or better, at every stage" {
  set_time_limit(120s)
  coverage = measure_coverage(400, points: each(60, 400), teams: each(1, 3))
  for tally in coverage.by_bearings { expect tally.percent() >= 90.0 }
  expect coverage.at_closing.percent() >= 90.0 and coverage.worst_closing_miss <= 400.0

  // Ellipses that were simply too large would close fewer targets, and take more bearings to.
  expect coverage.at_closing.seen >= 390
  expect coverage.by_bearings.sum(tally => tally.seen) <= 8 * 400
}

// Runs searches by one team for a target that's 4 km from its circle's center. Returns the number
// of bearings that they took, and how often the closing ellipse held the target.
fn measure_lost_hikers(searches: Int, radius: Radius) -> (Spread, Tally) {
  var rng = random.new(8), bearings = List<Int>(), at_closing = Tally {}
  for _ in 0..searches {
    var tasking = Tasking()
    for number in 0..150 { tasking.add_point(number, field.any_place(edit rng)) }
    tasking.add_target(0, search_at(0, 0, radius), 200)
    truth = geometry.heading(rng.below(3600)) * 4000.0
    search_until_done(edit tasking, 1, [truth], edit rng, _ => {})

    target = tasking.targets[0]
    bearings.push(target.bearings.size)
    if target.status() is :closed { at_closing.count(target, truth) }
  }

  (Spread.of(bearings), at_closing)
}

test "a circle that's too small costs a search only a bearing or two" {
  set_time_limit(120s)
  (bearings, at_closing) = measure_lost_hikers(200, radius: each(500, 2000))
  expect bearings.median <= 5 and bearings.high <= 7
  expect at_closing.seen == 200 and at_closing.percent() >= 90.0
}

// ## How far to trust a prediction

// 9 in 10 are from `low` to `high`.
data Spread { low: Int, median: Int, high: Int }

fn Spread.of(figures: [Int]) -> Spread {
  sorted = figures.sorted()
  Spread {
    low: sorted[sorted.size / 20],
    median: sorted[sorted.size / 2],
    high: sorted[sorted.size * 19 / 20],
  }
}

// Runs searches by one team, and returns the size that a bearing left, in percent of its
// prediction. That's for a target's first bearing, its second, its third and its later ones.
// README.md's figures come from 2,000 searches.
fn measure_predictions(searches: Int, points: Int) -> List<Spread> {
  var rng = random.new(5), percents = List.filled(4, List<Int>())
  for _ in 0..searches {
    var tasking = Tasking()
    for number in 0..points { tasking.add_point(number, field.any_place(edit rng)) }
    tasking.add_target(0, valley, 200)
    truth = field.hidden_target(edit rng)

    var before = copy tasking.targets[0]
    search_until_done(edit tasking, 1, [truth], edit rng, after => {
      from = after.bearings.keys().last() else panic("it has a new bearing")
      percents[min(before.bearings.size, 3)].push(100 * after.size / before.predicted_size(from))
      before = after
    })
  }

  percents.map(Spread.of)
}

test "in whole searches, predictions are about as good as README.md says" {
  set_time_limit(120s)
  [first, second, third, later] = measure_predictions(400, 150) else panic("there are four")
  expect 60 <= first.low and first.high <= 72
  expect 75 <= second.low and 120 <= second.median <= 150 and second.high <= 650
  expect 75 <= third.low and 95 <= third.median <= 105 and third.high <= 270
  expect 80 <= later.low and 92 <= later.median <= 100 and later.high <= 145
}
