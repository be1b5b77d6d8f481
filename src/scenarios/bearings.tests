// Teams report bearings, and the coordinator takes wrong ones back.
import tasks
import server/scenarios { write_bytes }
import ./helpers { connect_team, line_up, load, receive, restart, send, send_out, with_server }
import ./hiker {
  close_on_two_bearings, collar, hiker, no_bearings, one_bearing, report_from, two_bearings,
  unheard_collar,
}

with scenarios

// ## Reporting

test "a bearing is accepted only from the team that's now sent to that point" {
  with_server(() => {
    load([hiker, "POINT 1 0 -1000", "POINT 2 -2000 0"])
    expect send_out("ann") == "GO 1 0 -1000 1"
    expect connect_team("bob") == "OK"
    expect send("bob", "BEARING 1 1 0") == "ERR not_yours"
    expect send("ann", "BEARING 2 1 0") == "ERR not_yours"
    expect send("ann", "BEARING 1 2 0") == "ERR missing"
    expect send("base", "BEARING 1 1 0") == "ERR role"

    expect send("ann", "GIVEUP") == "OK"
    expect send("bob", "NEXT") == "GO 1 0 -1000 1"
    expect send("ann", "BEARING 1 1 0") == "ERR not_yours"
    expect send("base", "TARGETS").ends_with("bearings 0")
    expect send("bob", "BEARING 1 1 0").ends_with("bearings 1")
  })
}

test "a bearing is from 0 to 3599" {
  with_server(() => {
    load([hiker, "POINT 1 0 -1000"])
    expect send_out("ann") == "GO 1 0 -1000 1"
    for bad in ["-1", "3600", "12.5", "north", "99999999999999999999"] {
      expect send("ann", "BEARING 1 1 {bad}") == "ERR range"
    }

    for good in ["0", "3599"] {
      expect send("ann", "BEARING 1 1 {good}").starts_with("OK 1 open")
    }
  })
}

test "a team is sent across its first bearing, and the target closes on the second" {
  with_server(() => {
    close_on_two_bearings()
    expect send("ann", "BEARING 3 1 1000") == "ERR closed"

    // Nobody is sent anywhere until there's another target.
    expect send("ann", "NEXT") == ""
    load(["TARGET 2 0 2000 500 30 50"])
    expect receive("ann") == "GO 2 0 950 2"
  })
}

test "two points at one place don't count as two views of a target" {
  with_server(() => {
    load([hiker, "POINT 1 0 -900", "POINT 2 0 -900", "POINT 3 0 -3000"])
    expect send_out("ann") == "GO 1 0 -900 1"
    expect send("ann", "BEARING 1 1 0").ends_with("bearings 1")
    expect send("ann", "NEXT") == "GO 3 0 -3000 1"
  })
}

test "a team may report on any open target, and is next sent for the worst" {
  with_server(() => {
    load([hiker, "TARGET 2 0 0 2000 30 200", "POINT 1 0 -900", "POINT 2 -1000 0"])
    expect send_out("ann") == "GO 1 0 -900 1"
    expect send("ann", "BEARING 1 1 0").starts_with("OK 1 open")
    expect send("ann", "NEXT") == "GO 2 -1000 0 1"
    expect send("ann", "BEARING 2 2 900").starts_with("OK 2 open")
    expect send("ann", "BEARING 2 1 900").starts_with("OK 1 closed")
    expect send("ann", "NEXT") == "GO 1 0 -900 2"
  })
}

test "a team is sent for a smaller target once no free point can help the worst" {
  with_server(() => {
    load([hiker, collar, "POINT 1 0 -900"])
    expect send_out("ann") == "GO 1 0 -900 1"
    expect send("ann", "BEARING 1 1 0") == "OK {one_bearing()}"
    expect send("ann", "NEXT") == "GO 1 0 -900 2"
    expect send("ann", "SILENT 1 2") == "OK {unheard_collar}"
    expect send("ann", "NEXT") == ""

    load(["POINT 4 0 -900"])
    expect receive("ann") == ""
    expect send("base", "STALLED") == "OK 2\n{one_bearing()}\n{unheard_collar}"
    load(["REMOVE BEARING 1 0 -900"])
    expect receive("ann") == "GO 1 0 -900 1"
    expect send("base", "STALLED") == "OK 1\n{unheard_collar}"
  })
}

// ## Taking a bearing back

// The beacon is at 0 2500, and the bearing from the west was a reflection.
test "removing a wrong bearing reopens its target, and the team can correct it" {
  with_server(() => {
    close_on_two_bearings()
    for asker in ["ann", "base"] {
      expect send(asker, "BEARINGS 1") == "OK 2\n-1000 0 900\n0 -900 0"
    }

    expect send("base", "REMOVE BEARING 1 -1000 0") == "OK {one_bearing()}"
    corrected = send("ann", "BEARING 3 1 218")
    expect corrected.starts_with("OK 1 open at 40 2681 size 1590 ")
    expect corrected.ends_with("bearings 2")
  })
}

test "a waiting team is sent for a reopened target, and the bearing stays gone after a restart" {
  with_server(() => {
    close_on_two_bearings()
    expect send("ann", "GIVEUP") == "OK"
    line_up(["bob"])
    load(["REMOVE BEARING 1 -1000 0"])
    expect write_bytes("bob", "", 10ms).bytes() == "GO 3 -1000 0 1\n"

    restart()
    expect send("base", "TARGETS") == "OK 1\n{one_bearing()}"
    expect send("base", "BEARINGS 1") == "OK 1\n0 -900 0"
    expect send("base", "REMOVE BEARING 1 0 -900") == "OK {no_bearings()}"
    expect send("base", "BEARINGS 1") == "OK 0"
  })
}

test "removing a wrong bearing can close its target, even once its point is gone" {
  with_server(() => {
    load([hiker])
    _ = report_from("1000 0", 900)
    _ = report_from("0 -900", 0)
    spoiled = report_from("-1000 0", 900)
    expect spoiled.status == "open" and spoiled.size > 10_000.0
    expect send("base", "REMOVE BEARING 1 1000 0") == "OK {two_bearings()}"
    expect send("base", "REMOVE BEARING 1 1000 0") == "ERR missing"
  })
}

test "a target stays closed if its other bearings are enough, and a refused removal does nothing" {
  with_server(() => {
    load([hiker])
    _ = report_from("0 -900", 0)
    _ = report_from("0 950", 1800)
    closed = report_from("-1000 0", 900)
    expect closed.status == "closed" and closed.size == 157.0
    expect send("base", "REMOVE BEARING 1 0 950") == "OK {two_bearings()}"

    for request in ["BEARINGS 2", "REMOVE BEARING 2 0 -900", "REMOVE BEARING 1 0 -901"] {
      expect send("base", request) == "ERR missing"
    }

    for request in ["BEARINGS", "REMOVE BEARING 1 0"] { expect send("base", request) == "ERR args" }
    expect send("base", "REMOVE BEARING 1 0 10000001") == "ERR range"
    expect send("ann", "REMOVE BEARING 1 0 -900") == "ERR role"
    expect send("base", "TARGETS") == "OK 1\n{two_bearings()}"
    expect send("base", "BEARINGS 1") == "OK 2\n-1000 0 900\n0 -900 0"
  })
}

test "a correction that races with the removal is either refused or counted" {
  with_server(() => {
    close_on_two_bearings()
    (removal, correction) = simulate(only: [], () => {
      tasks.all(
        () => send("base", "REMOVE BEARING 1 -1000 0"),
        () => send("ann", "BEARING 3 1 218"),
      )
    })

    expect removal == "OK {one_bearing()}"
    expect send("base", "BEARINGS 1")
      == if correction == "ERR closed" { "OK 1\n0 -900 0" } else { "OK 2\n-1000 0 218\n0 -900 0" }
  })
}
