// Parses a line into a request. Each number's range is checked here, as it comes in.
import ./geometry { Coordinate, Place }
import ./refusal { Refusal }
import ./tasking { PointNumber }

pub type Request = add_point(PointNumber, Place) | list_points

pub type Role = coordinator | team

// The first line of a connection.
pub data Greeting { role: Role, token: Text }

pub fn parse_greeting(line: [u8]) -> Greeting {
  text = line.utf8() else fail Refusal.token
  match text.words().list() {
    ["COORDINATOR", token] => Greeting { role: :coordinator, token }
    ["TEAM", token] => Greeting { role: :team, token }
    else => fail Refusal.token
  }
}

pub fn parse(line: [u8]) -> Request {
  text = line.utf8() else fail Refusal.unknown
  match text.words().list() {
    ["POINT", point, east, north] => :add_point(parse_point(point), parse_place(east, north))
    ["POINTS"] => :list_points
    ["POINT" | "POINTS", ..] => fail Refusal.args
    else => fail Refusal.unknown
  }
}

fn parse_int(word: Str) -> Int { word.to_int() else fail Refusal.range }

fn parse_point(word: Str) -> PointNumber { PointNumber.of(parse_int(word)) else fail Refusal.range }

fn parse_place(east: Str, north: Str) -> Place {
  Place {
    east: Coordinate.of(parse_int(east)) else fail Refusal.range,
    north: Coordinate.of(parse_int(north)) else fail Refusal.range,
  }
}
