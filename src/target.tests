const valley = Search { center: Place { east: 0, north: 0 }, radius: 5000, bearing_error: 30 }
const south = Sighting { from: Place { east: 0, north: -1000 }, bearing: 0 }
const west = Sighting { from: Place { east: -1000, north: 0 }, bearing: 900 }

test "a target closes once its ellipse is within the goal, and not before" {
  goal = each(184, 185)
  var target = Target(valley, goal)
  target.record(1, south)
  expect target.status() is :open

  // By hand, each semi-axis is now 130.5 m, so the size is 184.5 m.
  target.record(2, west)
  expect target.size / 100 == 1844
  expect (target.status() is :closed) == (goal == 185)
}

test "repeating a bearing doesn't shrink the ellipse, and isn't predicted to" {
  var target = Target(valley, 100)
  target.record(1, south)
  target.record(2, west)
  size = target.size
  expect target.predicted_size(2, west.from) == size
  expect target.predicted_size(3, west.from) < size

  for _ in 0..10 { target.record(2, west) }
  expect target.size == size
}

test "a corrected bearing leaves no trace of the wrong one" {
  var corrected = Target(valley, 100), plain = Target(valley, 100)
  corrected.record(1, Sighting { ..south, bearing: 1800 })
  corrected.record(1, south)
  plain.record(1, south)
  expect corrected == plain
}
