// Simulates whole searches, in which teams go where they're sent. README.md's figures come from the
// `measure_…` functions here.
import random
import ./field
import ./geometry { Place, PointNumber, Vector }
import ./target { Goal, Target }
import ./tasking { Assignment, Tasking }
import ./triangulation { Radius }

// A tasking whose points are at random in the field's square, or in one that's `scale` times as
// wide. Its targets are numbered from 0, and are all searched for around the origin.
data Setup {
  points: Int = 150,
  scale: Int = 1,
  targets: Int = 1,
  radius: Radius = 5000,
  goal: Goal = 200,
}

fn Setup.draw(self, edit rng: random.Rng) -> Tasking {
  var tasking = Tasking()
  for number in 0..@points {
    Place { east, north } = field.any_place(edit rng)
    tasking.add_point(number, Place { east: east * @scale, north: north * @scale })
  }

  for number in 0..@targets {
    tasking.add_target(number, field.search_at(0, 0, @radius), @goal)
  }

  tasking
}

// A model of the prediction, in meters, for a bearing error of 3°. It works from the axes that
// users see, with a Kalman update of the covariance, where the code adds to its inverse.
fn modeled_size(target: Target, from: Place) -> F64 {
  axes = target.fix.error_ellipse().axes()
  size_squared = axes.major.powi(2) + axes.minor.powi(2)
  east = target.fix.position.east - F64(from.east)
  north = target.fix.position.north - F64(from.north)
  angle = east.atan2(north) - axes.direction.to_radians()
  variance = (east.hypot(north) * 3.0.to_radians()).powi(2) + 100.0
  noise = variance * 5.99146454710798 * target.fix.misfit
  spread = (axes.major * angle.sin()).powi(2) + (axes.minor * angle.cos()).powi(2)
  gain = (axes.major.powi(2) * angle.sin()).powi(2) + (axes.minor.powi(2) * angle.cos()).powi(2)
  (size_squared - gain / (spread + noise)).sqrt()
}

fn expect_best(tasking: Tasking, chosen: Assignment, held: [PointNumber]) {
  target = tasking.targets[chosen.target]
  size = modeled_size(target, tasking.points[chosen.point])
  expect not held.has(chosen.point) and not target.bearings.has(tasking.points[chosen.point])
  for number, place in tasking.points {
    if held.has(number) or target.bearings.has(place) { continue }
    expect size <= modeled_size(target, place) + 0.002
  }
}

// The teams take turns to report on their targets and move on, for 120 turns in all.
// `on_bearing` sees a target whenever it has one more bearing.
fn search_until_done(
  edit tasking: Tasking,
  teams: Int,
  truths: [Vector],
  edit rng: random.Rng,
  on_bearing: fn(Target),
) {
  for turn in 0..120 {
    team = "team {turn % teams}"
    if tasking.assignments.get(team) is some(Assignment { point, target })
        and tasking.targets[target].status() is :open {
      bearing = field.noisy_bearing(tasking.points[point], truths[target], edit rng)
      tasking.accept_bearing(team, point, target, bearing)
      on_bearing(tasking.targets[target])
    }

    tasking.release(team)
    held = tasking.assignments.values().map(assignment => assignment.point)
    chosen = tasking.assign(team) else continue  // Others may still be out.
    expect_best(tasking, chosen, held)
  }
}

// How many ellipses were seen, and how many of them held their target.
data Tally { seen: Int = 0, held: Int = 0 }

fn Tally.count(edit self, target: Target, truth: Vector) {
  @seen += 1
  if field.holds(target.fix.position, target.fix.error_ellipse().axes(), truth) { @held += 1 }
}

fn Tally.percent(self) -> F64 { 100.0 * F64(@held) / F64(@seen) }

// 9 in 10 are from `low` to `high`.
data Spread { low: Int, median: Int, high: Int }

fn Spread.of(figures: [Int]) -> Spread {
  sorted = figures.sorted()
  Spread {
    low: sorted[sorted.size / 20],
    median: sorted[sorted.size / 2],
    high: sorted[sorted.size * 19 / 20],
  }
}

// ## Closing targets

test "teams that go where they're sent close their targets, and those are where they're said to be" {
  var rng = random.new(2), closed = 0, within_goal = 0, bearings = 0
  for _ in 0..100 {
    var tasking = Setup { targets: 3, goal: 150 }.draw(edit rng)
    truths = List.filled_by(3, _ => field.hidden_target(edit rng))
    search_until_done(edit tasking, 3, truths, edit rng, _ => {})

    for number, target in tasking.targets {
      if target.status() is :open { continue }
      miss = (target.fix.position - truths[number]).length()
      closed += 1
      bearings += target.bearings.size
      if miss <= 150.0 { within_goal += 1 }
      expect miss <= 300.0
    }
  }

  // A target far outside the points may never close.
  expect closed >= 290
  expect bearings <= 8 * closed
  expect within_goal * 100 >= closed * 95
}

test "a team that reports its silences closes most collars that can only be heard within 2 km" {
  var rng = random.new(6), closed = 0
  for _ in 0..40 {
    var tasking = Setup { targets: 5 }.draw(edit rng)
    truths = List.filled_by(5, _ => field.hidden_target(edit rng))

    var visits = Set<Assignment>()
    while tasking.assign("ann") is some(chosen) {
      expect visits.add(chosen)
      (from, truth) = (tasking.points[chosen.point], truths[chosen.target])
      if (truth - from.vector()).length() <= 2000.0 {
        bearing = field.noisy_bearing(from, truth, edit rng)
        tasking.accept_bearing("ann", chosen.point, chosen.target, bearing)
      } else {
        tasking.accept_silence("ann", chosen.point, chosen.target)
      }

      tasking.release("ann")
    }

    // The team only stops once each target that's still open has been tried from everywhere.
    open = tasking.targets.keys().filter(number => tasking.targets[number].status() is :open)
    expect tasking.stalled_targets() == open and not tasking.has_work()
    expect open.all(target => visits.count(visit => visit.target == target) == 150)
    closed += 5 - open.size
  }

  expect closed >= 190
}

// The points are spread over a square 20 km across, so most searches use them all up.
test "a higher goal closes most searches that ran out of points, where their targets really are" {
  var rng = random.new(7), within_goal = 0, closed = Tally {}
  for _ in 0..200 {
    var tasking = Setup { points: 20, scale: 2, goal: 250 }.draw(edit rng)
    truth = field.hidden_target(edit rng)
    search_until_done(edit tasking, 1, [truth], edit rng, _ => {})
    if tasking.targets[0].status() is :closed { continue }

    if tasking.targets[0].size <= 500_000 { within_goal += 1 }
    tasking.set_goal(0, 500)
    if tasking.targets[0].status() is :closed { closed.count(tasking.targets[0], truth) }
  }

  expect within_goal >= 100 and closed.seen * 100 >= within_goal * 95
  expect closed.percent() >= 90.0
}

// ## How far to trust an ellipse

// `by_bearings` is for the ellipses after one, two, three, four, and five or more bearings.
data Coverage {
  by_bearings: [Tally; 5] = [Tally {}; 5],
  at_closing: Tally = Tally {},
  worst_closing_miss: F64 = 0.0,
}

// Runs searches for one target each. README.md's figures come from 2,000 of them.
fn measure_coverage(searches: Int, points: Int, teams: Int) -> Coverage {
  var rng = random.new(4), coverage = Coverage {}
  for _ in 0..searches {
    var tasking = Setup { points }.draw(edit rng)
    truth = field.hidden_target(edit rng)
    search_until_done(edit tasking, teams, [truth], edit rng, target => {
      coverage.by_bearings[min(target.bearings.size, 5) - 1].count(target, truth)
    })

    target = tasking.targets[0]
    if target.status() is :closed {
      coverage.at_closing.count(target, truth)
      miss = (target.fix.position - truth).length()
      coverage.worst_closing_miss = max(coverage.worst_closing_miss, miss)
    }
  }

  coverage
}

test "in whole searches, the ellipse holds the target 9 times in 10 or better, at every stage" {
  set_time_limit(120s)
  coverage = measure_coverage(400, points: each(60, 400), teams: each(1, 3))
  for tally in coverage.by_bearings { expect tally.percent() >= 90.0 }
  expect coverage.at_closing.percent() >= 90.0 and coverage.worst_closing_miss <= 400.0

  // Ellipses that were simply too large would close fewer targets, and take more bearings to.
  expect coverage.at_closing.seen >= 390
  expect coverage.by_bearings.sum(tally => tally.seen) <= 8 * 400
}

// Runs searches by one team for a target that's 4 km from its circle's center. Returns the number
// of bearings that they took, and how often the closing ellipse held the target.
fn measure_lost_hikers(searches: Int, radius: Radius) -> (Spread, Tally) {
  var rng = random.new(8), bearings = List<Int>(), at_closing = Tally {}
  for _ in 0..searches {
    var tasking = Setup { radius }.draw(edit rng)
    truth = geometry.heading(rng.below(3600)) * 4000.0
    search_until_done(edit tasking, 1, [truth], edit rng, _ => {})

    target = tasking.targets[0]
    bearings.push(target.bearings.size)
    if target.status() is :closed { at_closing.count(target, truth) }
  }

  (Spread.of(bearings), at_closing)
}

test "a circle that's too small costs a search only a bearing or two" {
  set_time_limit(120s)
  (bearings, at_closing) = measure_lost_hikers(200, radius: each(500, 2000))
  expect bearings.median <= 5 and bearings.high <= 7
  expect at_closing.seen == 200 and at_closing.percent() >= 90.0
}

// ## How far to trust a prediction

// Runs searches by one team, and returns the size that a bearing left, in percent of its
// prediction. That's for a target's first bearing, its second, its third and its later ones.
// README.md's figures come from 2,000 searches.
fn measure_predictions(searches: Int, points: Int) -> List<Spread> {
  var rng = random.new(5), percents = List.filled(4, List<Int>())
  for _ in 0..searches {
    var tasking = Setup { points }.draw(edit rng)
    truth = field.hidden_target(edit rng)

    var before = copy tasking.targets[0]
    search_until_done(edit tasking, 1, [truth], edit rng, after => {
      from = after.bearings.keys().last() else panic("it has a new bearing")
      percents[min(before.bearings.size, 3)].push(100 * after.size / before.predicted_size(from))
      before = after
    })
  }

  percents.map(Spread.of)
}

test "in whole searches, predictions are about as good as README.md says" {
  set_time_limit(120s)
  [first, second, third, later] = measure_predictions(400, 150) else panic("there are four")
  expect 60 <= first.low and first.high <= 72
  expect 75 <= second.low and 120 <= second.median <= 150 and second.high <= 650
  expect 75 <= third.low and 95 <= third.median <= 105 and third.high <= 270
  expect 80 <= later.low and 92 <= later.median <= 100 and later.high <= 145
}
