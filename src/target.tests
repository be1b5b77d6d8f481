import random
import ./field { valley }

const south = Place { east: 0, north: -1000 }
const west = Place { east: -1000, north: 0 }

// A target that has had this goal from the start. It's none if it would close too soon to take
// every bearing.
fn target_after(sightings: [Sighting], search: Search = valley, goal: Goal = 1) -> Target? {
  var target = Target(search, goal)
  for sighting in sightings {
    if target.status() is :closed { return none }
    target.record(sighting.from, sighting.bearing)
  }

  target
}

test "a target closes once its ellipse is within the goal, and not before" {
  goal = each(186, 187)
  var target = Target(valley, goal)
  target.record(south, 0)
  expect target.status() is :open

  // By hand, each semi-axis is now 130.5 m, so the size is 184.5 m. It's a little more since each
  // bearing's wedge widens beyond the crossing.
  target.record(west, 900)
  expect target.size / 100 == 1860
  expect (target.status() is :closed) == (goal == 187)
}

test "repeating a bearing doesn't shrink the ellipse, so its place counts as tried" {
  var target = Target(valley, 100)
  target.record(south, 0)
  target.record(west, 900)
  size = target.size
  expect target.was_tried_from(west)
  expect target.predicted_size(Place { east: 1000, north: 0 }) < size

  for _ in 0..10 { target.record(west, 900) }
  expect target.size == size
}

test "a corrected bearing leaves no trace of the wrong one" {
  var corrected = Target(valley, 100), plain = Target(valley, 100)
  corrected.record(south, 1800)
  corrected.record(south, 0)
  plain.record(south, 0)
  expect corrected == plain
}

test "the order that its bearings came in leaves no trace on a target" (seed: u32) {
  var rng = random.new(seed)
  var bearings = Map<Place, Bearing>()
  for _ in 0..2 + rng.below(4) { bearings[field.any_place(edit rng)] = rng.below(3600) }
  sightings = bearings.map((from, bearing) => Sighting { from, bearing })
  expect target_after(sightings) is some(target) and target_after(sightings.reversed()) == target
}

test "two bearings that are mirror images give the same position, whichever came first" {
  right = Sighting { from: Place { east: 1200, north: 700 }, bearing: 600 }
  left = Sighting { from: Place { east: -1200, north: 700 }, bearing: 3000 }
  expect target_after([right, left]) is some(one)
    and target_after([left, right]) is some(other)
    and one.fix.position == other.fix.position
}

test "honest bearings never close a target far from where it is, however close the teams stand" {
  spread = each(30, 300, 3000)
  var rng = random.new(3), worst_miss = 0.0
  for _ in 0..300 {
    truth = field.hidden_target(edit rng)
    var target = Target(valley, 200)
    while target.bearings.size < 3 and target.status() is :open {
      from = Place { east: rng.below(spread), north: rng.below(spread) }
      target.record(from, field.noisy_bearing(from, truth, edit rng))
    }

    miss = (target.fix.position - truth).length()
    if target.status() is :closed { worst_miss = max(worst_miss, miss) }
  }

  expect worst_miss <= 400.0
}

// ## Extreme inputs

// It has up to this many digits, and a short number is as likely as a long one.
fn any_magnitude(digits: Int, edit rng: random.Rng) -> Int {
  rng.below(10.pow(rng.below(digits + 1)))
}

// Each coordinate has up to this many digits.
fn place_with_digits(digits: Int, edit rng: random.Rng) -> Place {
  Place {
    east: any_magnitude(digits, edit rng) - any_magnitude(digits, edit rng),
    north: any_magnitude(digits, edit rng) - any_magnitude(digits, edit rng),
  }
}

// It's none if that's off the map.
fn moved(from: Place, east: Int, north: Int) -> Place? {
  Place {
    east: try geometry.Coordinate.of(from.east + east),
    north: try geometry.Coordinate.of(from.north + north),
  }
}

fn any_search(edit rng: random.Rng) -> Search {
  Search {
    center: place_with_digits(7, edit rng),
    radius: [1, 100_000, 1 + any_magnitude(5, edit rng)][rng.below(3)],
    bearing_error: [1, 30, 450][rng.below(3)],
  }
}

// These are the engine's only possible panics. Bearings along the grid are often exactly parallel.
test "no search or bearing breaks an ellipse or a prediction, at any scale" (seed: u32) {
  var rng = random.new(seed)
  for _ in 0..10 {
    var target = Target(any_search(edit rng), 1 + any_magnitude(5, edit rng))
    digits = rng.below(8)
    for _ in 0..6 {
      if target.status() is :closed { break }
      target.record(
        place_with_digits(digits, edit rng),
        [rng.below(3600), rng.below(8) * 450][rng.below(2)],
      )
      axes = target.fix.error_ellipse().axes()
      expect target.fix.position.length() < 1e12 and axes.major < 1e12 and axes.minor < 1e12
      expect 0.0 <= axes.direction <= 180.0
      expect 0 <= target.predicted_size(place_with_digits(digits, edit rng)) <= target.size
    }
  }
}

test "removing bearings in any order breaks no ellipse, and leaves the target as it was added" (
  seed: u32,
) {
  var rng = random.new(seed)
  for _ in 0..5 {
    added = Target(any_search(edit rng), 1 + any_magnitude(5, edit rng))
    var target = copy added
    digits = rng.below(8)
    while target.bearings.size < 5 and target.status() is :open and rng.below(10) > 0 {
      target.record(place_with_digits(digits, edit rng), rng.below(3600))
    }

    var places = target.bearings.keys()
    rng.shuffle(edit places)
    for from in places {
      target.remove_bearing(from)
      expect target.fix.position.length() < 1e12 and target.fix.error_ellipse().axes().major < 1e12
    }

    expect target == added
  }
}

// A circle looks the same from every side.
test "places equally far from a new target's center tie, at any scale" (seed: u32) {
  var rng = random.new(seed)
  search = any_search(edit rng)
  target = Target(search, 1)
  for _ in 0..200 {
    // The squares of these two offsets' lengths are both (a² + b²)(c² + d²).
    (Place { east: a, north: b }, Place { east: c, north: d }) =
      (place_with_digits(3, edit rng), place_with_digits(3, edit rng))
    one = moved(search.center, a * c - b * d, a * d + b * c) else continue
    other = moved(search.center, a * c + b * d, a * d - b * c) else continue
    expect target.predicted_size(one) == target.predicted_size(other)
  }
}

// ## Old data

test "an open target from the first release closes on loading, if its new ellipse meets its goal" {
  goal = each(186, 187)
  Target { fix, size, .. } = Target(valley, goal)
  bearings = Map<Place, Bearing>.of_pairs([(south, 0), (west, 900)])
  saved = bytes.encode(TargetV1 { search: valley, goal, bearings, fix, size })
  loaded = bytes.try_decode<Target>(saved) else panic("it doesn't open")
  expect (loaded.status() is :closed) == (goal == 187)
}

// ## Bearings that leave the range unknown

test "one bearing never closes a target whose goal is less than its radius" (
  search: Search,
  from: Place,
  bearing: Bearing,
) {
  goal = Goal.of(search.radius - 1) else return
  var target = Target(search, goal)
  target.record(from, bearing)
  expect target.status() is :open
}

type Offset = Int where -5000 <= it <= 5000

fn expect_open_along_line(teams: [(Offset, Bool)]) {
  var target = Target(valley, 200)
  for (north, faces_north) in teams {
    target.record(Place { east: 0, north }, if faces_north { 0 } else { 1800 })
    expect target.status() is :open
  }
}

test "bearings along one line never close a target, whichever way the teams face" (
  teams: List<(Offset, Bool)>,
) {
  expect_open_along_line(teams)
}

test "bearings along one line don't close a target, even from a huddle that faces both ways" {
  expect_open_along_line([
    (16, false),
    (30, true),
    (21, true),
    (0, false),
    (18, false),
    (24, true),
    (3, true),
    (1, true),
    (4652, false),
    (17, false),
    (29, true),
    (7, false),
    (2, false),
    (15, false),
  ])
}

test "two teams that face each other close a target between them only with a bearing across" {
  var target = Target(valley, 200)
  target.record(Place { east: 0, north: -50 }, 0)
  target.record(Place { east: 0, north: 50 }, 1800)
  expect target.status() is :open
  target.record(Place { east: -100, north: 0 }, 900)
  expect target.status() is :closed and target.fix.position.length() < 5.0
  target.remove_bearing(Place { east: -100, north: 0 })
  expect target.status() is :open
}

test "a small circle doesn't give the range of a target that's far outside it" {
  var target = Target(Search { ..valley, radius: 150 }, 200)
  target.record(Place { east: 0, north: 3950 }, 0)
  target.record(Place { east: 0, north: 4050 }, 1800)
  expect target.status() is :open
}

// ## Changing a goal

test "an earlier goal leaves no trace, and no goal breaks an ellipse, at any scale" (seed: u32) {
  var rng = random.new(seed)
  search = any_search(edit rng)
  digits = rng.below(8)
  var target = Target(search, 1)
  for _ in 0..12 {
    if target.status() is :open and rng.below(3) == 0 {
      target.record(place_with_digits(digits, edit rng), rng.below(3600))
    }

    // The goals next to its size are where it closes or reopens.
    near = Goal.of(target.size / 1000 + rng.below(3) - 1)
    goal = if near is some(meters) and rng.below(2) == 0 {
      meters
    } else {
      1 + any_magnitude(5, edit rng)
    }

    was_within = target.size <= goal * 1000
    target.set_goal(goal)
    if not was_within { expect target.status() is :open }
    if target_after(target.sightings(), search, goal) is some(fresh) { expect target == fresh }

    once = copy target
    target.set_goal(goal)
    expect target == once
  }
}

test "no goal that's less than its radius closes a target on one bearing" (
  search: Search,
  from: Place,
  bearing: Bearing,
) {
  goal = Goal.of(search.radius - 1) else return
  var target = Target(search, 1)
  target.record(from, bearing)
  target.set_goal(goal)
  expect target.status() is :open
}

test "raising its goal doesn't close a target between two teams that face each other" {
  var target = Target(valley, 10)
  target.record(Place { east: 0, north: -50 }, 0)
  target.record(Place { east: 0, north: 50 }, 1800)
  expect target.size <= 200_000

  target.set_goal(each(200, 4999))
  expect target.status() is :open
}

test "once two bearings cross at 60° or more, a goal changes nothing but whether it's closed" (
  seed: u32,
) {
  var rng = random.new(seed)
  var target = Target(if rng.below(2) == 0 { valley } else { any_search(edit rng) }, 1)
  truth = field.any_place(edit rng)
  first = rng.below(3600)
  crossing = [600, 1200, 600 + rng.below(601)][rng.below(3)] + 1800 * rng.below(2)
  for bearing in [first, (first + crossing) % 3600] {
    if target.status() is :closed { return }
    target.record(field.place_at(truth, bearing, -2 - any_magnitude(5, edit rng)), bearing)
  }

  // Any others may be wild.
  while target.status() is :open and rng.below(3) == 0 {
    from = field.any_place(edit rng)
    if not target.bearings.has(from) { target.record(from, rng.below(3600)) }
  }

  Target { fix, size, .. } = copy target
  shown = size.ceil_div(1000)
  for meters in [shown, shown - 1, 100_000, 1, shown + 1] {
    target.set_goal(Goal.of(meters) else continue)
    expect target.fix == fix and (target.status() is :closed) == (meters >= shown)
  }
}

// ## Silences

type Nearby = Int where -2 <= it <= 2
type Report = silent(Nearby, Nearby) | heard(Nearby, Nearby) | retry
type Reports = List<Report> where it.size <= 20

test "a target's silences agree with a plain set, in whatever order places are asked about" (
  reports: Reports,
  asked: List<(Nearby, Nearby)>,
) {
  var target = Target(valley, 1), silent = Set<(Int, Int)>(), heard = Set<(Int, Int)>()
  for report in reports {
    match report {
      :silent(east, north) => if not heard.has((east, north)) {
        target.record_silence(Place { east, north })
        silent.add((east, north))
      }
      :heard(east, north) => {
        target.record(Place { east, north }, 0)
        heard.add((east, north))
        silent.swap_remove((east, north))
      }
      :retry => {
        target.forget_silences()
        silent.clear()
      }
    }
  }

  expect target.silences.sorted.map(place => (Int(place.east), Int(place.north)))
    == silent.keys().sorted()
  expect target.was_tried_from_all(target.bearings.keys() + target.silences.sorted.reversed())
  expect target.was_tried_from_all(asked.map(((east, north)) => Place { east, north }))
    == asked.all(((east, north)) => silent.has((east, north)) or heard.has((east, north)))
}
