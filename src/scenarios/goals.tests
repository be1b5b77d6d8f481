// The coordinator changes a target's goal.
import tasks
import server/scenarios { write_bytes }
import ./helpers { line_up, load, receive, restart, send, send_out, with_server }
import ./hiker {
  close_on_two_bearings, collar, expect_hiker, go_south, hiker, no_bearings, one_bearing,
  report_from, report_two_bearings, start_search, three_places, two_bearings, unheard_collar,
}

with scenarios

test "a lower goal reopens a target with its bearings, and a higher one closes it once it stalls" {
  with_server(() => {
    close_on_two_bearings()
    for _ in 0..2 {
      expect send("base", "GOAL 1 100") == "OK {two_bearings("open", goal: 100)}"
    }

    expect send("base", "BEARINGS 1") == "OK 2\n-1000 0 900\n0 -900 0"
    expect send("ann", "NEXT") == "GO 2 0 950 1"
    expect send("ann", "BEARING 2 1 1800").starts_with("OK 1 open at 1 0 size 157 goal 100 ")
    expect send("base", "STALLED").starts_with("OK 1\n1 open ")
    expect send("base", "GOAL 1 170").starts_with("OK 1 closed at 1 0 size 157 goal 170 ")
    expect send("base", "STALLED") == "OK 0"
  })
}

test "a lower goal sends the first team in line, which keeps its point through a higher one" {
  with_server(() => {
    close_on_two_bearings()
    expect send("ann", "NEXT") == ""
    line_up(["bob"])
    load(["GOAL 1 100"])
    expect write_bytes("ann", "", 10ms).bytes() == "GO 2 0 950 1\n"
    expect receive("bob") == ""

    expect send("base", "GOAL 1 200") == "OK {two_bearings()}"
    expect send("base", "POINTS") == "OK 3\n1 0 -900 free\n2 0 950 held ann\n3 -1000 0 free"
    expect send("ann", "BEARING 2 1 1800") == "ERR closed"
    load(["GOAL 1 100"])
    expect send("ann", "BEARING 2 1 1800").starts_with("OK 1 open at 1 0 size 157 ")
  })
}

test "a target is closed from a goal of its size up, and a bearing's removal goes by the new goal" {
  with_server(() => {
    close_on_two_bearings()
    for (goal, status) in [(1000, "closed"), (177, "open"), (178, "closed")] {
      expect send("base", "GOAL 1 {goal}") == "OK {two_bearings(status, goal)}"
    }

    expect send("base", "REMOVE BEARING 1 -1000 0") == "OK {one_bearing(goal: 178)}"
  })
}

test "later bearings go by the new goal, and no other target changes" {
  with_server(() => {
    load([hiker, "POINT 1 0 -900", "POINT 2 0 950", "POINT 3 -1000 0", collar])
    expect send("base", "GOAL 1 100") == "OK {no_bearings(goal: 100)}"
    expect send_out("ann") == go_south
    report_two_bearings("open", goal: 100)
    expect send("base", "TARGETS") == "OK 2\n{two_bearings("open", goal: 100)}\n{unheard_collar}"
  })
}

test "a GOAL is the coordinator's, and is from 1 to 100,000 for a target that's there" {
  with_server(() => {
    start_search(three_places)
    expect send("base", "GOAL 9 100") == "ERR missing"
    for request in ["GOAL 1", "GOAL 1 100 100"] { expect send("base", request) == "ERR args" }
    for request in ["GOAL 1 0", "GOAL 1 100001", "GOAL -1 100"] {
      expect send("base", request) == "ERR range"
    }

    expect send("ann", "GOAL 1 100") == "ERR role"
    expect send("base", "TARGETS") == "OK 1\n{no_bearings()}"
    expect send("base", "GOAL 1 1").starts_with("OK 1 open at 0 0 size 7072 goal 1 ")
    expect send("base", "GOAL 1 100000").starts_with("OK 1 closed at 0 0 size 7072 goal 100000 ")
  })
}

test "a new goal survives a restart, and so do the target's silences" {
  with_server(() => {
    load([hiker, "POINT 1 0 -900", "POINT 2 0 950", "POINT 3 -1000 0", "GOAL 1 100"])
    expect send_out("ann") == go_south
    report_two_bearings("open", goal: 100)
    expect send("ann", "NEXT") == "GO 2 0 950 1"
    expect send("ann", "SILENT 2 1") == "OK {two_bearings("open", goal: 100)}"
    expect send("base", "GOAL 1 300") == "OK {two_bearings("closed", goal: 300)}"

    restart()
    expect send("base", "TARGETS") == "OK 1\n{two_bearings("closed", goal: 300)}"
    expect send("base", "SILENCES 1") == "OK 1\n0 950"
    expect send("base", "GOAL 1 100") == "OK {two_bearings("open", goal: 100)}"
    expect send("base", "STALLED") == "OK 1\n{two_bearings("open", goal: 100)}"
  })
}

test "a goal that one bearing's ellipse meets doesn't close a target whose range is unknown" {
  with_server(() => {
    start_search(three_places)
    expect send("ann", "BEARING 1 1 0") == "OK {one_bearing()}"
    expect send("base", "GOAL 1 4000")
      == "OK 1 open at 0 2078 size 5019 goal 4000 axes 5000 425 toward 0 bearings 1"
    expect send("base", "GOAL 1 200") == "OK {one_bearing()}"
    expect send("base", "GOAL 1 5019").starts_with("OK 1 closed at 0 2078 size 5019 ")
  })
}

test "once bearings cross at right angles, a goal of the size shown closes their target" {
  with_server(() => {
    load([hiker])
    _ = report_from("0 -100", 0)
    answer = report_from("-3000 0", 900)
    expect answer.status == "open" and 285.0 <= answer.size <= 395.0

    line = send("base", "TARGETS").trim_prefix("OK 1\n1 open ")
    size = answer.size
    for (goal, status) in [(size, "closed"), (size - 1.0, "open"), (400.0, "closed")] {
      expect send("base", "GOAL 1 {goal}")
        == "OK 1 {status} {line.replace("goal 200", "goal {goal}")}"
    }
  })
}

test "a goal stretches an ellipse whose bearings cross at 59.9°, and not one at 60°" {
  with_server(() => {
    (bearing, before, after) = each(
      (599, "open at 2 199 size 369", "open at 2 199 size 463"),
      (600, "open at 2 195 size 366", "closed at 2 195 size 366"),
    )

    load([hiker])
    _ = report_from("0 -100", 0)
    _ = report_from("-2598 -1500", bearing)
    expect_hiker(before)
    expect send("base", "GOAL 1 400").starts_with("OK 1 {after} ")
  })
}

test "a bearing that races with a higher goal is either refused or counted" {
  with_server(() => {
    close_on_two_bearings()
    load(["GOAL 1 100"])
    expect send("ann", "NEXT") == "GO 2 0 950 1"
    (change, bearing) = simulate(only: [], () => {
      tasks.all(() => send("base", "GOAL 1 200"), () => send("ann", "BEARING 2 1 1800"))
    })

    if bearing == "ERR closed" {
      expect change == "OK {two_bearings()}"
    } else {
      expect bearing.starts_with("OK 1 open at 1 0 size 157 goal 100 ")
      expect change == bearing.replace("open", "closed").replace("goal 100", "goal 200")
    }

    expect send("base", "TARGETS") == "OK 1\n{change.trim_prefix("OK ")}"
  })
}
