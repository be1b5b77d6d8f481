// Parses a line into a request. Each number's range is checked here, as it comes in.
import ./geometry { Bearing, Coordinate, Place, PointNumber }
import ./refusal { Refusal }
import ./target { Goal }
import ./tasking { TargetNumber }
import ./triangulation { BearingError, Radius, Search }

pub type Request =
  | add_point(PointNumber, Place)
  | add_target(TargetNumber, Search, goal: Goal)
  | remove_point(PointNumber)
  | remove_target(TargetNumber)
  | remove_bearing(TargetNumber, from: Place)
  | retry(TargetNumber)
  | unblock(PointNumber)
  | set_goal(TargetNumber, goal: Goal)
  | next
  | bearing(PointNumber, TargetNumber, Bearing)
  | silence(PointNumber, TargetNumber)
  | block(PointNumber)
  | give_up
  | list_points
  | list_targets
  | list_stalled
  | list_bearings(TargetNumber)
  | list_silences(TargetNumber)

pub type Role = coordinator | team

// The first line of a connection.
pub data Greeting { role: Role, token: Text }

pub fn parse_greeting(line: [u8]) -> Greeting {
  text = line.utf8() else fail Refusal.token
  match text.words().list() {
    ["COORDINATOR", token] => Greeting { role: :coordinator, token }
    ["TEAM", token] => Greeting { role: :team, token }
    else => fail Refusal.token
  }
}

spec fn is_number_up_to(word: [u8], most: Int) -> Bool {
  parsed_int(word) is some(number) and 0 <= number <= most
}

spec fn is_bearing_request(words: [[u8]]) -> Bool {
  words.size == 4
    and words[0] == "BEARING"
    and is_number_up_to(words[1], Int.max_value())
    and is_number_up_to(words[2], Int.max_value())
    and is_number_up_to(words[3], 3599)
}

spec fn is_silence_request(words: [[u8]]) -> Bool {
  words.size == 3
    and words[0] == "SILENT"
    and is_number_up_to(words[1], Int.max_value())
    and is_number_up_to(words[2], Int.max_value())
}

spec fn is_block_request(words: [[u8]]) -> Bool {
  words.size == 2 and words[0] == "BLOCKED" and is_number_up_to(words[1], Int.max_value())
}

pub fn parse(line: [u8]) -> Request {
  spec words = line.word_list()

  // A team's requests are read exactly as they're written, and no other line is taken for one.
  claim if is_utf8(line) {
    (succeeds and result is :next) == (words.size == 1 and words[0] == "NEXT")
  }

  claim if is_utf8(line) {
    (succeeds and result is :give_up) == (words.size == 1 and words[0] == "GIVEUP")
  }

  claim if is_utf8(line) {
    (succeeds and result is :bearing(_, _, _)) == is_bearing_request(words)
  }

  claim if succeeds and result is :bearing(point, target, bearing) {
    words.size == 4
      and parsed_int(words[1]) == point
      and parsed_int(words[2]) == target
      and parsed_int(words[3]) == bearing
  }

  claim if is_utf8(line) {
    (succeeds and result is :silence(_, _)) == is_silence_request(words)
  }

  claim if succeeds and result is :silence(point, target) {
    words.size == 3 and parsed_int(words[1]) == point and parsed_int(words[2]) == target
  }

  claim if is_utf8(line) {
    (succeeds and result is :block(_)) == is_block_request(words)
  }

  claim if succeeds and result is :block(point) {
    words.size == 2 and parsed_int(words[1]) == point
  }

  text = line.utf8() else fail Refusal.unknown
  match text.words().list() {
    ["POINT", point, east, north] => :add_point(parse_point(point), parse_place(east, north))
    ["TARGET", target, east, north, radius, bearing_error, goal] => {
      search = Search {
        center: parse_place(east, north),
        radius: parse_radius(radius),
        bearing_error: BearingError.of(parse_int(bearing_error)) else fail Refusal.range,
      }

      :add_target(parse_target(target), search, parse_goal(goal))
    }
    ["REMOVE", "POINT", point] => :remove_point(parse_point(point))
    ["REMOVE", "TARGET", target] => :remove_target(parse_target(target))
    ["REMOVE", "BEARING", target, east, north] =>
      :remove_bearing(parse_target(target), parse_place(east, north))
    ["RETRY", target] => :retry(parse_target(target))
    ["UNBLOCK", point] => :unblock(parse_point(point))
    ["GOAL", target, goal] => :set_goal(parse_target(target), parse_goal(goal))
    ["NEXT"] => :next
    ["BEARING", point, target, tenths] =>
      :bearing(parse_point(point), parse_target(target), parse_bearing(tenths))
    ["SILENT", point, target] => :silence(parse_point(point), parse_target(target))
    ["BLOCKED", point] => :block(parse_point(point))
    ["GIVEUP"] => :give_up
    ["POINTS"] => :list_points
    ["TARGETS"] => :list_targets
    ["STALLED"] => :list_stalled
    ["BEARINGS", target] => :list_bearings(parse_target(target))
    ["SILENCES", target] => :list_silences(parse_target(target))
    ["POINT" | "TARGET" | "REMOVE" | "RETRY" | "UNBLOCK" | "GOAL", ..] => fail Refusal.args
    ["NEXT" | "BEARING" | "SILENT" | "BLOCKED" | "GIVEUP", ..] => fail Refusal.args
    ["POINTS" | "TARGETS" | "STALLED" | "BEARINGS" | "SILENCES", ..] => fail Refusal.args
    else => fail Refusal.unknown
  }
}

fn parse_int(word: Str) -> Int { word.to_int() else fail Refusal.range }

fn parse_point(word: Str) -> PointNumber { PointNumber.of(parse_int(word)) else fail Refusal.range }

fn parse_target(word: Str) -> TargetNumber {
  TargetNumber.of(parse_int(word)) else fail Refusal.range
}

fn parse_bearing(word: Str) -> Bearing {
  claim succeeds == (word.to_int() is some(tenths) and 0 <= tenths <= 3599)
  claim if succeeds { word.to_int() == result }

  Bearing.of(parse_int(word)) else fail Refusal.range
}

fn parse_radius(word: Str) -> Radius { Radius.of(parse_int(word)) else fail Refusal.range }

fn parse_goal(word: Str) -> Goal { Goal.of(parse_int(word)) else fail Refusal.range }

fn parse_place(east: Str, north: Str) -> Place {
  Place {
    east: Coordinate.of(parse_int(east)) else fail Refusal.range,
    north: Coordinate.of(parse_int(north)) else fail Refusal.range,
  }
}
