// The tasking's rules, one at a time. searches.tests runs whole searches, and old_data.tests opens
// what earlier releases saved.
import ./field { search_at, valley }

// One target at the origin. Points 7 and 4 are equally near it, and point 1 is far away.
pub fn with_three_points() -> Tasking {
  var tasking = Tasking()
  tasking.add_target(1, valley, 200)
  tasking.add_point(7, Place { east: 0, north: -1000 })
  tasking.add_point(1, Place { east: 0, north: 8000 })
  tasking.add_point(4, Place { east: -600, north: 800 })
  tasking
}

test "teams get the best points first, with a tie going to the lowest number" {
  var tasking = with_three_points()
  expect tasking.assign("ann")?.point == 4
  expect tasking.assign("bob")?.point == 7
  expect tasking.assign("cat")?.point == 1
  expect not tasking.has_work()
  expect tasking.assign("dan") is none

  tasking.release("bob")
  expect tasking.assign("dan")?.point == 7
}

// Both points are 535 m from the center.
test "a tie goes to the lowest number in the largest search circle too" {
  var tasking = Tasking()
  tasking.add_target(1, search_at(0, 0, 100_000), 200)
  tasking.add_point(1, Place { east: 0, north: 535 })
  tasking.add_point(2, Place { east: 321, north: 428 })
  expect tasking.assign("ann")?.point == 1
}

test "the point is chosen for the target with the largest ellipse, and then the lowest number" {
  var tasking = with_three_points()
  tasking.add_target(9, search_at(0, 0, 6000), 200)
  tasking.add_target(5, search_at(1000, 8000, 6000), 200)
  expect tasking.assign("ann") == Assignment { point: 1, target: 5 }
}

test "nobody is sent for a closed target, however large its ellipse" {
  var tasking = Tasking()
  tasking.add_point(1, Place { east: 0, north: 0 })
  tasking.add_target(1, valley, 8000)
  expect tasking.assign("ann") is none

  tasking.add_target(2, search_at(0, 0, 100), 10)
  expect tasking.assign("ann")?.target == 2
}

test "a point that's predicted to gain nothing can still help, unlike one that has been used" {
  var tasking = Tasking()
  tasking.add_target(1, search_at(0, 0, 10), 1)
  for number in 0..3 {
    tasking.add_point(number, Place { east: 0, north: 10_000_000 - number / 2 })
  }

  expect tasking.assign("ann")?.point == 0
  tasking.accept_bearing("ann", 0, 1, 1800)
  tasking.release("ann")

  expect tasking.targets[1].predicted_size(tasking.points[2]) == tasking.targets[1].size
  expect tasking.assign("ann")?.point == 2
  expect not tasking.has_work()
}

test "a removed target's number is busy until the last team that was sent for it has no point" {
  var tasking = with_three_points()
  for team in ["ann", "bob"] { expect tasking.assign(team)?.target == 1 }
  tasking.remove_target(1)
  tasking.add_target(2, search_at(0, 0, 100), 10)
  expect tasking.assign("cat")?.target == 2

  tasking.release("ann")
  expect tasking.add_target(1, search_at(0, 0, 100), 10) fails :busy
  tasking.remove_point(tasking.assignments["bob"].point)
  tasking.add_target(1, search_at(0, 0, 100), 10)
}

test "there's room for 10,000 points and 1,000 targets" {
  var tasking = Tasking()
  for number in 0..10_000 { tasking.add_point(number, Place { east: number, north: 0 }) }
  for number in 0..1_000 { tasking.add_target(number, search_at(0, 0, 100), 10) }
  expect tasking.add_point(10_000, Place { east: 0, north: 0 }) fails :full
  expect tasking.add_target(1_000, search_at(0, 0, 100), 10) fails :full
}
