fn search_at(east: geometry.Coordinate, north: geometry.Coordinate, radius: Radius) -> Search {
  Search { center: Place { east, north }, radius, bearing_error: 30 }
}

// One target at the origin. Points 7 and 4 are equally near it, and point 1 is far away.
fn valley() -> Tasking {
  var tasking = Tasking()
  tasking.add_target(1, search_at(0, 0, 5000), 200)
  tasking.add_point(7, Place { east: 0, north: -1000 })
  tasking.add_point(1, Place { east: 0, north: 8000 })
  tasking.add_point(4, Place { east: -600, north: 800 })
  tasking
}

test "teams get the best points first, with a tie going to the lowest number" {
  var tasking = valley()
  expect tasking.assign("ann")?.point == 4
  expect tasking.assign("bob")?.point == 7
  expect tasking.assign("cat")?.point == 1
  expect not tasking.has_work()
  expect tasking.assign("dan") is none

  tasking.release("bob")
  expect tasking.assign("dan")?.point == 7
}

test "the point is chosen for the target with the largest ellipse, and then the lowest number" {
  var tasking = valley()
  tasking.add_target(9, search_at(0, 0, 6000), 200)
  tasking.add_target(5, search_at(1000, 8000, 6000), 200)
  expect tasking.assign("ann") == Assignment { point: 1, target: 5 }
}

test "nobody is sent for a closed target, however large its ellipse" {
  var tasking = Tasking()
  tasking.add_point(1, Place { east: 0, north: 0 })
  tasking.add_target(1, search_at(0, 0, 5000), 8000)
  expect tasking.assign("ann") is none

  tasking.add_target(2, search_at(0, 0, 100), 10)
  expect tasking.assign("ann")?.target == 2
}

test "there's room for 10,000 points and 1,000 targets" {
  var tasking = Tasking()
  for number in 0..10_000 { tasking.add_point(number, Place { east: number, north: 0 }) }
  for number in 0..1_000 { tasking.add_target(number, search_at(0, 0, 100), 10) }
  expect tasking.add_point(10_000, Place { east: 0, north: 0 }) fails :full
  expect tasking.add_target(1_000, search_at(0, 0, 100), 10) fails :full
}
