// Taskings that earlier releases saved still open.
import bytes
import codec
import ./field { valley }
import ./geometry { Place }
import ./target { Target }
import ./tasking { Tasking, with_three_points }

// `saved` is in base64, cut into lines.
fn open_saved(saved: [Str]) -> Tasking {
  encoded = codec.from_base64(saved.join("")) else panic("it's base64")
  bytes.try_decode<Tasking>(encoded) else panic("it doesn't open")
}

// The first release saved this. Target 1 has closed, 2 has one bearing, and 3 has none.
const first_release_tasking = [
  "g1PbVugX/GQBgutJb3I4dxhUAoLrSW9yOGkYbGRDYW5ugj90KLoBAUNib2KCP3QougIBZgGFnDAZfpqoI9f8+oNJMEXd",
  "V/jiAAAAAAAA8D+C60lvcuJLKFm30E5bwOLozvIoFB5dQIMn8A35mvviWEWL0ojbkT/i+TbNNrRAYj/iYNO+MegMPD8Y",
  "yIMIQQlBiu6C60lvcgAAGYgTGB5kgutJb3I4dxhUGdgCgutJb3I4aRhsGbQCGZ/XAoWcMBl+mqgj1/z6g0kwRd1X+OIA",
  "AAAAAADwP4LrSW9y4k+wIP///13A4kRcDgMEAFVAgyfwDfma++JYgm16AHuEP+IuMphkO5GQPuJu00mtzc/hvhjIgwhB",
  "CUGK7oLrSW9yAAAZiBMYHmKC60lvcjh3GFQZhAMafEtMA4WcMBl+mqgj1/z6g0kwRd1X+OIAAAAAAADwP4LrSW9y4gAA",
  "AAAAAAAA4gAAAAAAAAAAgyfwDfma++LNgASXTRWQPuLNgASXTRWQPuIAAAAAAAAAABjIgwhBCUGK7oLrSW9yAAAZiBMY",
  "HmAaXOVr",
]

test "the first release's tasking opens as it was, but with new fixes for its open targets" {
  tasking = open_saved(first_release_tasking)
  expect tasking.assignments["ann"].point == 1 and tasking.assignments["bob"].point == 2

  closed = tasking.targets[1]
  expect closed.status() is :closed and closed.size == 55_199
  expect closed.bearings.values() == [728, 692]

  var fresh = Target(valley, 200)
  expect tasking.targets[3] == fresh
  fresh.record(tasking.points[1], 900)
  expect tasking.targets[2] == fresh
  expect bytes.try_decode<Tasking>(bytes.encode(tasking)) == tasking
}

test "a target that the first release closed is worked out afresh when a bearing is removed" {
  var tasking = open_saved(first_release_tasking)
  tasking.remove_bearing(1, Place { east: 108, north: -106 })

  var fresh = Target(valley, 200)
  fresh.record(Place { east: 84, north: -120 }, 728)
  expect tasking.targets[1] == fresh and fresh.status() is :open
}

test "a target that the first release closed keeps its ellipse until it's over a new goal" {
  var tasking = open_saved(first_release_tasking)
  for goal in [200, 300, 56] {
    tasking.set_goal(1, goal)
    expect tasking.targets[1].status() is :closed and tasking.targets[1].size == 55_199
  }

  // Its bearings are almost parallel, so its first goal doesn't close it again.
  for goal in [55, 200] {
    tasking.set_goal(1, goal)
    var fresh = Target(valley, goal)
    fresh.record(Place { east: 84, north: -120 }, 728)
    fresh.record(Place { east: 108, north: -106 }, 692)
    expect tasking.targets[1] == fresh and fresh.status() is :open
  }
}

// The last release without silences and blocks saved this. Ann is at point 4 of the three.
const tasking_before_silences = [
  "g1PbVugX/GYHgutJb3I55wMAAYLrSW9yGUAfAASC60lvchkgAzlXAmJDYW5ugj90KLoEAWIBhgAAnDAZfpqoI9f8+gKD",
  "STBF3Vf44gAAAAAAAPA/gutJb3LiSRL5FoFamcDihOpxGtELk0CDJ/AN+Zr74gP8N2XC6+g+4ujNvdKiuvU+4vxYJu/v",
  "5u8+GMiDCEEJQYrugutJb3IAABmIExgeYoLrSW9yGSADOVcCGZcFGjpcNw==",
]

test "a tasking from before there were silences and blocks opens with none" {
  var fresh = with_three_points()
  _ = fresh.assign("ann")
  fresh.accept_bearing("ann", 4, 1, 1431)
  expect open_saved(tasking_before_silences) == fresh
}

// The last release that judged bearings by their distance from the center saved this. Target 1 is
// 38 km out, 2 was stretched for its goal of 350, and 3 has four bearings with errors of 15°.
const tasking_with_earlier_fixes = [
  "hO40U9tW6Bf8YGBgZgGHAACDHZwwGX6aqCPX/PoCgSpYYINJMEXdV/jidWHqDnc9mkCC60lvcuLaahH9BXziQOLCWWPN",
  "Wt2OQIMn8A35mvviGndAjxBelD7iXNQSuDLwjz7idMHAkUmzHT4YyIMIQQlBiu6C60lvcgAAGYgTGB5kgutJb3IYgjht",
  "GQ0OgutJb3IZfAE4WRghG+oIXxAChwAAgx2cMBl+mqgj1/z6AoEqWGCDSTBF3Vf44gAAAAAAAPA/gutJb3LiyhHl+IRI",
  "YkDidTtS5goh0D+DJ/AN+Zr74lMWfs7BPQU/4nojxwchtWo/4hDZ5nHsMtq+GV4BgwhBCUGK7oLrSW9yAAAZiBMYHmSC",
  "60lvcjhjAACC60lvcgA5twsZhAMatecFA4cAAIMdnDAZfpqoI9f8+gKBKlhgg0kwRd1X+OJ+BZIWJK/6P4LrSW9y4hRB",
  "L+g2yZdA4mn1bgxS8LLAgyfwDfma++L9uE3LEZKvPuIQbk2vsHHAPuLCgaSEfTWJPhjIgwhBCUGK7oLrSW9yAAAZiBMY",
  "lmiC60lvchn1AhlWCBm7CoLrSW9yOYIGOT4PGeUMgutJb3IZqAEZywoZEguC60lvcjkKDDnmERnuDRrAFD0=",
]

test "an earlier release's ellipses open as they were, and a goal works them out afresh" {
  var tasking = open_saved(tasking_with_earlier_fixes)
  expect tasking.targets.values().map(target => target.size) == [274_663_658, 386_997, 4_003_008]

  tasking.set_goal(1, 200)
  expect tasking.targets[1].size / 1000 == 3150
  tasking.set_goal(2, 350)
  expect tasking.targets[2].status() is :closed and tasking.targets[2].size / 1000 == 290

  // This one grows, so its old size doesn't close it, though its bearings cross widely.
  tasking.set_goal(3, 4004)
  expect tasking.targets[3].status() is :open
  tasking.set_goal(3, tasking.targets[3].size.ceil_div(1000))
  expect tasking.targets[3].status() is :closed
}
