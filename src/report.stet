// Words the replies that describe the tasking.
import ./target { Target }
import ./tasking { Assignment, TargetNumber, Tasking }

pub fn orders(tasking: Tasking, assignment: Assignment) -> Text {
  place = tasking.points[assignment.point]
  "GO {assignment.point} {place.east} {place.north} {assignment.target}"
}

pub fn points(tasking: Tasking) -> Text {
  holders = Map.of(tasking.assignments.entry_list(), entry => (entry.value.point, entry.key))
  listing(tasking.points.keys().sorted().map(number => {
    place = tasking.points[number]
    status: Text = match (holders.get(number), tasking.blocked.get(number)) {
      (some(team), _) => "held {team}"
      (_, some(team)) => "blocked {team}"
      else => "free"
    }

    "{number} {place.east} {place.north} {status}"
  }))
}

pub fn targets(tasking: Tasking) -> Text {
  listing(tasking.targets.keys().sorted().map(number => target(tasking, number)))
}

pub fn stalled(tasking: Tasking) -> Text {
  listing(tasking.stalled_targets().sorted().map(number => target(tasking, number)))
}

pub fn bearings(found: Target) -> Text {
  listing(found.sightings().map(it => "{it.from.east} {it.from.north} {it.bearing}"))
}

pub fn silences(found: Target) -> Text {
  listing(found.silences.sorted.map(place => "{place.east} {place.north}"))
}

pub fn target(tasking: Tasking, number: TargetNumber) -> Text {
  found = tasking.targets[number]
  position = found.fix.position
  axes = found.fix.error_ellipse().axes()

  [
    "{number} {found.status().name} at {whole(position.east)} {whole(position.north)}",
    "size {shown_size(found)} goal {found.goal}",
    "axes {whole(axes.major)} {whole(axes.minor)} toward {whole(axes.direction * 10.0) % 1800}",
    "bearings {found.bearings.size}",
  ].join(" ")
}

// In meters. It's rounded up, so that it shows as within the goal exactly when it is.
fn shown_size(found: Target) -> Int {
  claim (result <= found.goal) == found.is_within_goal()

  found.size.ceil_div(1000)
}

fn whole(value: F64) -> Int { value.round().to_int() else panic("a fix is finite") }

fn listing(lines: List<Text>) -> Text { (["OK {lines.size}"] + lines).join("\n") }
