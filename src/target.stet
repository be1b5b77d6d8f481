// One transmitter that's being looked for, with the bearings that have been taken on it.
import bytes { Bytes }
import ./ellipse { Millimeters }
import ./geometry { Bearing, Place }
import ./triangulation { Fix, Radius, Search, Sighting }

pub type Status = open | closed

pub type Target {
  search: Search,
  pub readonly goal: Radius,  // The target closes once its size is at most this many meters.
  pub readonly bearings: Map<Place, Bearing> = Map(),
  pub readonly fix: Fix,
  pub readonly size: Millimeters,  // This is the size of the fix's error ellipse.
}

pub Target is Bytes {
  is_saved = true
  version = 2

  // A closed target never reopens, so only an open one gets a new fix.
  fn upgrade(take old: TargetV1) -> Target {
    TargetV1 { search, goal, bearings, fix, size } = take old
    target = Target { search, goal, bearings, fix, size }
    if target.status() is :closed { return target }

    // A panic here would keep the whole tasking from opening.
    (new_fix, new_size) = target.located() else return target
    Target { ..target, fix: new_fix, size: new_size }
  }
}

// A target as it was saved when its fix was just the position that fitted best.
data TargetV1 {
  search: Search,
  goal: Radius,
  bearings: Map<Place, Bearing> = Map(),
  fix: Fix,
  size: Millimeters,
}

pub TargetV1 is Bytes

pub fn Target.new(search: Search, goal: Radius) -> Target {
  fix = triangulation.triangulate(search, [])
  Target { search, goal, fix, size: fix.error_ellipse().size() }
}

pub fn Target.status(self) -> Status {
  if @meets_goal(@size) { :closed } else { :open }
}

fn Target.meets_goal(self, size: Millimeters) -> Bool { size <= @goal * 1000 }

// Bearings from one place share their errors, such as a reflection from a cliff, so a second one
// replaces the first. That also lets a team correct a slip, or safely repeat a report.
pub fn Target.record(edit self, from: Place, bearing: Bearing) {
  @bearings[from] = bearing
  (fix, size) = @located() else panic("an ellipse has a length and a width")
  @fix = fix
  @size = size
}

// The fix that the bearings give, and its size.
fn Target.located(self) -> (Fix, Millimeters)? {
  sightings = @bearings.map((place, taken) => Sighting { from: place, bearing: taken })
  var fix = triangulation.triangulate(@search, sightings)

  // Closing is final, so it mustn't rest on which way the teams face.
  if @meets_goal(try fix.error_ellipse().checked_size()) {
    fix = fix.with_measured_range(@search, sightings)
  }

  (fix, try fix.error_ellipse().checked_size())
}

// The size that the ellipse is expected to have after a bearing from this place.
pub fn Target.predicted_size(self, from: Place) -> Millimeters {
  if @bearings.has(from) { @size } else { @fix.size_after_bearing(@search, from) }
}
