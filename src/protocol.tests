test "the coordinator's numbers each land in their own field" {
  place = Place { east: 20, north: -300 }
  search = Search { center: place, radius: 4000, bearing_error: 50 }
  expect parse("POINT 1 20 -300") == :add_point(1, place)
  expect parse("TARGET 1 20 -300 4000 50 600") == :add_target(1, search, 600)
  expect parse("REMOVE POINT 7") == :remove_point(7)
  expect parse("REMOVE TARGET 7") == :remove_target(7)
  expect parse("REMOVE BEARING 7 20 -300") == :remove_bearing(7, place)
  expect parse("GOAL 7 600") == :set_goal(7, 600)
}

test "a number that's out of its range is refused" {
  line = each("POINT -1 0 0", "POINT 1 -10000001 0", "REMOVE TARGET -1", "BEARING 1 -1 0")
  expect parse(line) fails :range
}

test "a line that isn't text is refused" {
  expect parse([0xff]) fails :unknown
  expect parse_greeting(concat(["TEAM ", [0xff]])) fails :token
}
