// The positions and ellipses that the server gives for particular bearings.
import server/scenarios
import ../geometry { Vector }
import ./helpers { load, send, send_out, with_server }
import ./hiker { expect_hiker, go_south, hiker, report_from }

with scenarios

test "two bearings that are almost parallel leave a target open, with a long ellipse along them" {
  with_server(() => {
    (first_place, first, second_place, second, east, north) = each(
      ("84 -120", 728, "108 -106", 692, 3494.0, 1044.0),
      ("560 -587", 645, "-92 -933", 592, 1462.0, -118.0),
      ("493 -34", 2600, "615 -3", 2529, -2205.0, -630.0),
    )

    load([hiker])
    _ = report_from(first_place, first)
    answer = report_from(second_place, second)
    expect answer.status == "open" and answer.holds(east, north)
  })
}

test "a first bearing's ellipse lies along it, ahead of the team, and allows for its error" {
  with_server(() => {
    load([hiker])
    east = report_from("0 -900", 900)
    expect east.status == "open" and east.position.east > 0.0
    expect 87.0 <= east.axes.direction <= 93.0
    expect east.holds(2000.0, -800.0) and east.holds(2000.0, -1000.0)

    load(["REMOVE BEARING 1 0 -900"])
    west = report_from("0 -900", 2700)
    expect west.status == "open" and west.position.east < 0.0
    expect 87.0 <= west.axes.direction <= 93.0
    expect west.holds(-2000.0, -900.0)

    load(["REMOVE BEARING 1 0 -900"])
    south = report_from("0 -900", 1800)
    expect south.status == "open" and south.position.north < -900.0
    expect south.holds(100.0, -2900.0)
  })
}

test "bearings at right angles close a target, even one that's next to the teams" {
  with_server(() => {
    (south, west, within, smallest, largest) =
      each(("0 -900", "-1000 0", 20.0, 160.0, 195.0), ("0 -100", "-100 0", 10.0, 30.0, 50.0))

    load([hiker])
    _ = report_from(south, 0)
    answer = report_from(west, 900)
    expect answer.status == "closed" and answer.position.length() <= within
    expect smallest <= answer.size <= largest
  })
}

test "honest bearings whose lines cross behind the teams leave a target ahead of them" {
  with_server(() => {
    load([hiker])
    _ = report_from("-110 130", 3597)
    answer = report_from("-90 380", 33)
    expect answer.status == "open" and answer.is_about(-28.0, 2805.0, 3150.0)
    expect answer.holds(-63.0, 3255.0)

    load(["POINT 3 1000 2000", "POINT 5 0 30000"])
    expect send("ann", "NEXT") == "GO 3 1000 2000 1"
    load(["TARGET 2 0 0 20000 30 200"])
    expect send("ann", "NEXT") == "GO 3 1000 2000 2"
  })
}

test "honest bearings from teams that face each other find a target between them" {
  with_server(() => {
    load([hiker])
    _ = report_from("490 260", 637)
    answer = report_from("2480 1540", 2378)
    expect answer.status == "open" and answer.is_about(1171.0, 637.0, 1038.0)
    expect answer.holds(840.0, 402.0)
  })
}

test "honest bearings find a target that's next to one of the teams" {
  with_server(() => {
    load([hiker])
    _ = report_from("-870 440", 908)
    two = report_from("1290 540", 477)
    expect two.status == "open" and two.is_about(1423.0, 657.0, 281.0) and two.holds(1405.0, 657.0)

    load(["REMOVE TARGET 1", "TARGET 1 0 0 5000 30 1"])
    _ = report_from("710 -2110", 1784)
    _ = report_from("1860 -5430", 3433)
    three = report_from("610 -2310", 263)
    expect three.status == "open" and three.is_about(705.0, -2146.0, 57.0)
    expect three.holds(712.0, -2161.0)
  })
}

test "one bearing in the outer part of the circle leaves an ellipse along it, just ahead" {
  with_server(() => {
    load([hiker])
    answer = report_from("0 4000", 0)
    expect answer.status == "open" and answer.is_about(0.0, 5402.0, 2147.0)
    expect answer.holds(0.0, 4500.0)
    load(["POINT 2 -1000 5000", "POINT 3 -1000 8000"])
    expect send("ann", "NEXT") == "GO 2 -1000 5000 1"

    load(["REMOVE POINT 2", "REMOVE POINT 3", "REMOVE TARGET 1", "TARGET 1 0 0 5000 150 200"])
    rough = report_from("0 4500", 0)
    expect rough.status == "open" and rough.is_about(0.0, 5794.0, 2261.0)
    expect rough.axes.direction <= 3.0 or rough.axes.direction >= 177.0
  })
}

// The beacon is this far north of the center. Its bearings are exact, and cross at right angles.
fn expect_to_close_at(north: Int, radius: Int) {
  with_server(() => {
    load(["TARGET 1 0 0 {radius} 30 200"])
    _ = report_from("0 {north - 900}", 0)
    answer = report_from("-1000 {north}", 900)
    expect answer.status == "closed" and 160.0 <= answer.size <= 195.0
    expect (answer.position - Vector { east: 0.0, north: F64(north) }).length() <= 30.0
  })
}

test "bearings that close a target at the center of its circle close it at the edge too" {
  expect_to_close_at(north: each(0, 3300, 4500, 4900), radius: 5000)
}

test "bearings at right angles close a target that's far outside its circle" {
  (north, radius) = each((5000, 1000), (4000, 2000), (4000, 500))
  expect_to_close_at(north, radius)
}

test "with an error of 3°, bearings outweigh the circle from a crossing of exactly 30°" {
  with_server(() => {
    (bearing, line) = each((299, "open at 13 4051 size 420"), (300, "open at 25 4092 size 477"))
    load(["TARGET 1 0 0 500 30 200"])
    _ = report_from("0 3000", 0)
    expect_hiker("open at 0 4159 size 1764")
    _ = report_from("-500 3134", bearing)
    expect_hiker(line)
  })
}

test "bearings outweigh the circle with an error of 15°, and not with any more" {
  with_server(() => {
    (error, line) = each((150, "open at 164 4186 size 1469"), (151, "open at 73 3998 size 1019"))
    load(["TARGET 1 0 0 500 {error} 200"])
    _ = report_from("0 3100", 0)
    _ = report_from("-1000 4000", 900)
    expect_hiker(line)
  })
}

// README.md gives this as a limit. The beacon is at 661 2411, and the bearings are honest.
test "a circle that's too small can close a target 1.2 km short, on bearings that cross narrowly" {
  with_server(() => {
    (radius, line) =
      each((1000, "closed at 334 1259 size 473"), (5000, "open at 546 1793 size 1467"))

    load(["TARGET 1 0 0 {radius} 30 500"])
    _ = report_from("-200 463", 319)
    _ = report_from("185 695", 158)
    expect_hiker(line)
  })
}

test "bearings that disagree a little leave a larger ellipse" {
  with_server(() => {
    load([hiker])
    _ = report_from("700 700", 2400)
    _ = report_from("-1000 0", 900)
    load(["POINT 1 0 -900"])
    expect send_out("ann") == go_south
    expect send("ann", "BEARING 1 1 0")
      == "OK 1 open at -61 115 size 340 goal 200 axes 289 178 toward 475 bearings 3"
  })
}
