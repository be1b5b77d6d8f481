// The tasking and its rules. Nothing here waits or uses a port.
import bytes { Bytes }
import ./geometry { Place, PointNumber }
import ./refusal { Refusal }
import ./target { Target }
import ./triangulation { Radius, Search }

const max_points = 10_000
const max_targets = 1_000

pub type TargetNumber = Int where 0 <= it

pub type Tasking {
  pub readonly points: Map<PointNumber, Place> = Map(),
  pub readonly targets: Map<TargetNumber, Target> = Map(),
}

pub Tasking is Bytes

pub fn Tasking.new() -> Tasking { Tasking {} }

pub fn Tasking.add_point(edit self, number: PointNumber, place: Place) {
  if @points.has(number) { fail Refusal.exists }
  if @points.size >= max_points { fail Refusal.full }
  @points[number] = place
}

pub fn Tasking.add_target(edit self, number: TargetNumber, search: Search, goal: Radius) {
  if @targets.has(number) { fail Refusal.exists }
  if @targets.size >= max_targets { fail Refusal.full }
  @targets[number] = Target(search, goal)
}
