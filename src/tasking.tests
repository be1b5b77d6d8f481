import random
import ./field
import ./geometry { Vector }

fn search_at(east: geometry.Coordinate, north: geometry.Coordinate, radius: Radius) -> Search {
  Search { center: Place { east, north }, radius, bearing_error: 30 }
}

// One target at the origin. Points 7 and 4 are equally near it, and point 1 is far away.
fn valley() -> Tasking {
  var tasking = Tasking()
  tasking.add_target(1, search_at(0, 0, 5000), 200)
  tasking.add_point(7, Place { east: 0, north: -1000 })
  tasking.add_point(1, Place { east: 0, north: 8000 })
  tasking.add_point(4, Place { east: -600, north: 800 })
  tasking
}

test "teams get the best points first, with a tie going to the lowest number" {
  var tasking = valley()
  expect tasking.assign("ann")?.point == 4
  expect tasking.assign("bob")?.point == 7
  expect tasking.assign("cat")?.point == 1
  expect not tasking.has_work()
  expect tasking.assign("dan") is none

  tasking.release("bob")
  expect tasking.assign("dan")?.point == 7
}

test "the point is chosen for the target with the largest ellipse, and then the lowest number" {
  var tasking = valley()
  tasking.add_target(9, search_at(0, 0, 6000), 200)
  tasking.add_target(5, search_at(1000, 8000, 6000), 200)
  expect tasking.assign("ann") == Assignment { point: 1, target: 5 }
}

test "nobody is sent for a closed target, however large its ellipse" {
  var tasking = Tasking()
  tasking.add_point(1, Place { east: 0, north: 0 })
  tasking.add_target(1, search_at(0, 0, 5000), 8000)
  expect tasking.assign("ann") is none

  tasking.add_target(2, search_at(0, 0, 100), 10)
  expect tasking.assign("ann")?.target == 2
}

test "there's room for 10,000 points and 1,000 targets" {
  var tasking = Tasking()
  for number in 0..10_000 { tasking.add_point(number, Place { east: number, north: 0 }) }
  for number in 0..1_000 { tasking.add_target(number, search_at(0, 0, 100), 10) }
  expect tasking.add_point(10_000, Place { east: 0, north: 0 }) fails :full
  expect tasking.add_target(1_000, search_at(0, 0, 100), 10) fails :full
}

// ## Whole searches

// A model of the prediction, in meters, for a bearing error of 3°. It works from the axes that
// users see, with a Kalman update of the covariance, where the code adds to its inverse.
fn modeled_size(target: Target, from: Place) -> F64 {
  axes = target.fix.error_ellipse().axes()
  size_squared = axes.major.powi(2) + axes.minor.powi(2)
  if target.bearings.has(from) { return size_squared.sqrt() }

  east = target.fix.position.east - F64(from.east)
  north = target.fix.position.north - F64(from.north)
  angle = east.atan2(north) - axes.direction.to_radians()
  variance = (east.hypot(north) * 3.0.to_radians()).powi(2) + 100.0
  noise = variance * 5.99146454710798 * target.fix.misfit
  spread = (axes.major * angle.sin()).powi(2) + (axes.minor * angle.cos()).powi(2)
  gain = (axes.major.powi(2) * angle.sin()).powi(2) + (axes.minor.powi(2) * angle.cos()).powi(2)
  (size_squared - gain / (spread + noise)).sqrt()
}

fn expect_best(tasking: Tasking, chosen: Assignment, held: [PointNumber]) {
  target = tasking.targets[chosen.target]
  size = modeled_size(target, tasking.points[chosen.point])
  expect not held.has(chosen.point)
  for number, place in tasking.points {
    if not held.has(number) { expect size <= modeled_size(target, place) + 0.002 }
  }
}

// Three teams take turns to report on their targets and move on, until nobody is sent anywhere.
fn search_until_done(edit tasking: Tasking, truths: [Vector], edit rng: random.Rng) {
  for turn in 0..120 {
    team = "team {turn % 3}"
    if tasking.assignments.get(team) is some(Assignment { point, target })
        and tasking.targets[target].status() is :open {
      bearing = field.noisy_bearing(tasking.points[point], truths[target], edit rng)
      tasking.accept_bearing(team, point, target, bearing)
    }

    tasking.release(team)
    held = tasking.assignments.values().map(assignment => assignment.point)
    chosen = tasking.assign(team) else return
    expect_best(tasking, chosen, held)
  }
}

test "teams that go where they're sent close their targets, and those are where they're said to be" {
  var rng = random.new(2), closed = 0, within_goal = 0, bearings = 0
  for _ in 0..100 {
    var tasking = Tasking()
    for number in 0..150 { tasking.add_point(number, field.any_place(edit rng)) }
    for number in 0..3 { tasking.add_target(number, search_at(0, 0, 5000), 150) }
    truths = List.filled_by(3, _ => field.hidden_target(edit rng))
    search_until_done(edit tasking, truths, edit rng)

    for number, target in tasking.targets {
      if target.status() is :open { continue }
      miss = (target.fix.position - truths[number]).length()
      closed += 1
      bearings += target.bearings.size
      if miss <= 150.0 { within_goal += 1 }
      expect miss <= 300.0
    }
  }

  // A target far outside the points may never close, and then keeps the teams from a smaller one.
  expect closed >= 290
  expect bearings <= 8 * closed
  expect within_goal * 100 >= closed * 95
}
