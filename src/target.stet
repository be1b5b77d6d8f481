// One transmitter that's being looked for, with the bearings that have been taken on it.
import bytes { Bytes }
import ./ellipse { Millimeters }
import ./geometry { Place, PointNumber }
import ./triangulation { Fix, Radius, Search, Sighting }

pub type Status = open | closed

pub type Target {
  search: Search,
  pub readonly goal: Radius,  // The target closes once its size is at most this many meters.
  pub readonly sightings: Map<PointNumber, Sighting> = Map(),
  pub readonly fix: Fix,
  pub readonly size: Millimeters,  // This is the size of the fix's error ellipse.
}

pub Target is Bytes

pub fn Target.new(search: Search, goal: Radius) -> Target {
  fix = triangulation.triangulate(search, [])
  Target { search, goal, fix, size: fix.error_ellipse().size() }
}

pub fn Target.status(self) -> Status {
  if @size <= @goal * 1000 { :closed } else { :open }
}

// Bearings from one point share their errors, such as a reflection from a cliff, so a second one
// replaces the first. That also lets a team correct a slip, or safely repeat a report.
pub fn Target.record(edit self, point: PointNumber, sighting: Sighting) {
  @sightings[point] = sighting
  @fix = triangulation.triangulate(@search, @sightings.values())
  @size = @fix.error_ellipse().size()
}

// The size that the ellipse is expected to have after a bearing from this point.
pub fn Target.predicted_size(self, point: PointNumber, place: Place) -> Millimeters {
  if @sightings.has(point) { @size } else { @fix.size_after_bearing(@search, place) }
}
