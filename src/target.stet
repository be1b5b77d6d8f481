// One transmitter that's being looked for, with the bearings that have been taken on it.
import bytes { Bytes }
import ./ellipse { Millimeters }
import ./geometry { Bearing, Place }
import ./triangulation { Fix, Radius, Search, Sighting }

pub type Status = open | closed

pub type Target {
  search: Search,
  pub readonly goal: Radius,  // The target closes once its size is at most this many meters.
  pub readonly bearings: Map<Place, Bearing> = Map(),
  pub readonly fix: Fix,
  pub readonly size: Millimeters,  // This is the size of the fix's error ellipse.
}

pub Target is Bytes

pub fn Target.new(search: Search, goal: Radius) -> Target {
  fix = triangulation.triangulate(search, [])
  Target { search, goal, fix, size: fix.error_ellipse().size() }
}

pub fn Target.status(self) -> Status {
  if @size <= @goal * 1000 { :closed } else { :open }
}

// Bearings from one place share their errors, such as a reflection from a cliff, so a second one
// replaces the first. That also lets a team correct a slip, or safely repeat a report.
pub fn Target.record(edit self, from: Place, bearing: Bearing) {
  @bearings[from] = bearing
  sightings = @bearings.map((place, taken) => Sighting { from: place, bearing: taken })
  @set_fix(triangulation.triangulate(@search, sightings))

  // Closing is final, so it mustn't rest on which way the teams face.
  if @status() is :closed { @set_fix(@fix.with_measured_range(@search, sightings)) }
}

fn Target.set_fix(edit self, fix: Fix) {
  @fix = fix
  @size = fix.error_ellipse().size()
}

// The size that the ellipse is expected to have after a bearing from this place.
pub fn Target.predicted_size(self, from: Place) -> Millimeters {
  if @bearings.has(from) { @size } else { @fix.size_after_bearing(@search, from) }
}
