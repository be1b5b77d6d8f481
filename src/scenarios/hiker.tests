// The search that most scenarios start from. Target 1 is a lost hiker, and target 2 a radio collar.
import ../ellipse { Axes }
import ../field
import ../geometry { Vector }
import ./helpers { load, send, send_out }

pub const hiker = "TARGET 1 0 0 5000 30 200"
pub const collar = "TARGET 2 0 0 1000 30 200"

// These are south, north and west of the hiker, and a first team is sent south.
pub const three_places = ["0 -900", "0 950", "-1000 0"]
pub const go_south = "GO 1 0 -900 1"

// ## The targets' lines

pub const unheard_collar = "2 open at 0 0 size 1415 goal 200 axes 1000 1000 toward 0 bearings 0"

pub fn no_bearings(goal: Int = 200) -> Text {
  "1 open at 0 0 size 7072 goal {goal} axes 5000 5000 toward 0 bearings 0"
}

// After a bearing of 0 from the south.
pub fn one_bearing(goal: Int = 200) -> Text {
  "1 open at 0 2078 size 3595 goal {goal} axes 3569 425 toward 0 bearings 1"
}

// After that, and a bearing of 900 from the west.
pub fn two_bearings(status: Str = "closed", goal: Int = 200) -> Text {
  "1 {status} at 2 3 size 178 goal {goal} axes 132 119 toward 62 bearings 2"
}

// The hiker is the only target, and its line goes on from its number with these words.
pub fn expect_hiker(words: Str) {
  expect send("base", "TARGETS").starts_with("OK 1\n1 {words} ")
}

// ## Openings

// Loads the hiker and a point at each place, numbered from 1, and has Ann sent to point 1.
pub fn start_search(places: [Str]) {
  load([hiker])
  for i, place in places { load(["POINT {i + 1} {place}"]) }
  expect send_out("ann") == "GO 1 {places[0]} 1"
}

// Ann has been sent to the first of the three places. She reports from there, and then from point 3
// in the west, where she stays. That should leave the hiker with this status and goal.
pub fn report_two_bearings(status: Str, goal: Int) {
  expect send("ann", "BEARING 1 1 0") == "OK {one_bearing(goal)}"
  expect send("ann", "NEXT") == "GO 3 -1000 0 1"
  expect send("ann", "BEARING 3 1 900") == "OK {two_bearings(status, goal)}"
}

pub fn close_on_two_bearings() {
  start_search(three_places)
  report_two_bearings("closed", goal: 200)
}

// ## Bearings from anywhere

// What a reply says about a target.
pub data Answer { status: Text, position: Vector, size: F64, axes: Axes }

pub fn Answer.holds(self, east: F64, north: F64) -> Bool {
  field.holds(@position, @axes, Vector { east, north })
}

// To within 15% of that size, in both its size and its position.
pub fn Answer.is_about(self, east: F64, north: F64, size: F64) -> Bool {
  (@position - Vector { east, north }).length() <= 0.15 * size and @size.is_near(size, 0.15 * size)
}

fn figure(word: Str) -> F64 { word.to_float() else panic("a reply has a number here") }

// Sends a team to a new point at `place`, where it reports a bearing on the hiker.
pub fn report_from(place: Str, bearing: Int) -> Answer {
  load(["POINT 1 {place}"])
  expect send_out("ann") == "GO 1 {place} 1"
  words = send("ann", "BEARING 1 1 {bearing}").words().list()
  load(["REMOVE POINT 1"])
  ["OK", "1", status, "at", east, north, "size", size, _, _, _, major, minor, _, toward, ..] =
    words else panic("the bearing was refused")

  Answer {
    status,
    position: Vector { east: figure(east), north: figure(north) },
    size: figure(size),
    axes: Axes { major: figure(major), minor: figure(minor), direction: figure(toward) / 10.0 },
  }
}
