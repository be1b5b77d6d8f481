// Words the replies that describe the tasking.
import ./tasking { Tasking }

pub fn points(tasking: Tasking) -> Text {
  listing(tasking.points.keys().sorted().map(number => {
    place = tasking.points[number]
    "{number} {place.east} {place.north} free"
  }))
}

fn listing(lines: List<Text>) -> Text { (["OK {lines.size}"] + lines).join("\n") }
