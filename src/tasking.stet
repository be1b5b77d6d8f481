// The tasking and its rules. Nothing here waits or uses a port.
import bytes { Bytes }
import ./geometry { Place }
import ./refusal { Refusal }

const max_points = 10_000

pub type PointNumber = Int where 0 <= it

pub type Tasking { pub readonly points: Map<PointNumber, Place> = Map() }
pub Tasking is Bytes

pub fn Tasking.new() -> Tasking { Tasking {} }

pub fn Tasking.add_point(edit self, number: PointNumber, place: Place) {
  if @points.has(number) { fail Refusal.exists }
  if @points.size >= max_points { fail Refusal.full }
  @points[number] = place
}
