// A team hears nothing, or can't reach its point, and nobody is sent to repeat that.
import tasks
import server/scenarios
import ./helpers { connect_team, line_up, load, receive, restart, send, send_out, with_server }
import ./hiker {
  collar, go_south, hiker, no_bearings, one_bearing, start_search, three_places, two_bearings,
  unheard_collar,
}

with scenarios

// ## Hearing nothing

test "a team that hears nothing is sent to each other point, and then waits for a RETRY" {
  with_server(() => {
    start_search(three_places)
    for _ in 0..2 { expect send("ann", "SILENT 1 1") == "OK {no_bearings()}" }
    expect send("ann", "NEXT") == "GO 2 0 950 1"
    expect send("ann", "SILENT 2 1") == "OK {no_bearings()}"
    expect send("ann", "NEXT") == "GO 3 -1000 0 1"
    expect send("ann", "STALLED") == "OK 0"
    expect send("ann", "SILENT 3 1") == "OK {no_bearings()}"
    for asker in ["ann", "base"] {
      expect send(asker, "STALLED") == "OK 1\n{no_bearings()}"
      expect send(asker, "SILENCES 1") == "OK 3\n-1000 0\n0 -900\n0 950"
    }

    expect send("ann", "NEXT") == ""
    line_up(["bob"])
    expect send("base", "RETRY 1") == "OK"
    expect receive("ann") == go_south
    expect receive("bob") == "GO 2 0 950 1"
  })
}

test "a RETRY is the coordinator's, and forgets just that target's silences" {
  with_server(() => {
    start_search(three_places)
    load([collar])
    for target in [1, 2] { expect send("ann", "SILENT 1 {target}").starts_with("OK") }
    expect send("ann", "RETRY 2") == "ERR role"
    expect send("base", "RETRY 9\nRETRY\nRETRY -1") == "ERR missing\nERR args\nERR range"

    for _ in 0..2 { expect send("base", "RETRY 1") == "OK" }
    expect send("base", "SILENCES 1\nSILENCES 2") == "OK 0\nOK 1\n0 -900"
  })
}

test "a bearing replaces a silence for good, and a silence is refused whenever a bearing is" {
  with_server(() => {
    start_search(three_places)
    expect send("ann", "SILENT 1 1") == "OK {no_bearings()}"
    expect send("ann", "BEARING 1 1 0") == "OK {one_bearing()}"
    expect send("ann", "SILENCES 1") == "OK 0"
    expect send("ann", "SILENT 1 1") == "ERR exists"
    expect send("ann", "BEARINGS 1") == "OK 1\n0 -900 0"
    for request in ["SILENT 2 1", "SILENT 2 9"] { expect send("ann", request) == "ERR not_yours" }
    for request in ["SILENT 1 9", "SILENCES 9"] { expect send("ann", request) == "ERR missing" }
    for request in ["SILENT 1", "SILENCES"] { expect send("ann", request) == "ERR args" }
    for request in ["SILENT 1 -1", "SILENCES x"] { expect send("ann", request) == "ERR range" }
    expect send("base", "SILENT 1 1") == "ERR role"

    load(["REMOVE BEARING 1 0 -900"])
    expect send("ann", "SILENCES 1") == "OK 0"
  })
}

test "a team may report a silence on any open target, and waits while no free point can help" {
  with_server(() => {
    load([hiker, collar, "POINT 1 0 -900", "POINT 3 -1000 0"])
    expect send_out("ann") == go_south
    expect send("ann", "BEARING 1 1 0") == "OK {one_bearing()}"
    expect send("ann", "NEXT") == "GO 3 -1000 0 1"
    expect send_out("bob") == "GO 1 0 -900 2"
    expect send("bob", "STALLED") == "OK 0"
    expect send("ann", "SILENT 3 2") == "OK {unheard_collar}"
    expect send("ann", "BEARING 3 1 900") == "OK {two_bearings()}"
    expect send("ann", "SILENT 3 1") == "ERR closed"
    expect send("base", "RETRY 1") == "ERR closed"

    expect send("ann", "NEXT") == ""
    expect send("bob", "GIVEUP") == "OK"
    expect receive("ann") == "GO 1 0 -900 2"
  })
}

test "a silence stays when its target closes and reopens" {
  with_server(() => {
    start_search(three_places)
    expect send_out("bob") == "GO 2 0 950 1"
    expect send("bob", "SILENT 2 1\nGIVEUP") == "OK {no_bearings()}\nOK"
    expect send("ann", "BEARING 1 1 0\nNEXT") == "OK {one_bearing()}\nGO 3 -1000 0 1"
    expect send("ann", "BEARING 3 1 900") == "OK {two_bearings()}"
    expect send("bob", "SILENCES 1") == "OK 1\n0 950"

    load(["REMOVE BEARING 1 -1000 0"])
    expect send("bob", "SILENCES 1\nNEXT") == "OK 1\n0 950"
  })
}

// ## Points that can't be reached

test "nobody is sent to a blocked point until the coordinator unblocks it" {
  with_server(() => {
    start_search(three_places)
    expect connect_team("bob") == "OK"
    expect send("bob", "BLOCKED 1") == "ERR not_yours"
    expect send("ann", "BLOCKED 2\nBLOCKED 9") == "ERR not_yours\nERR not_yours"
    expect send("ann", "BLOCKED -1\nBLOCKED") == "ERR range\nERR args"
    expect send("base", "BLOCKED 1") == "ERR role"
    expect send("ann", "BLOCKED 1") == "OK"
    expect send("ann", "POINTS") == "OK 3\n1 0 -900 blocked ann\n2 0 950 free\n3 -1000 0 free"
    expect send("ann", "BEARING 1 1 0") == "ERR not_yours"
    expect send("ann", "NEXT") == "GO 2 0 950 1"
    expect send("bob", "NEXT") == "GO 3 -1000 0 1"
    line_up(["cat"])

    expect send("ann", "UNBLOCK 1") == "ERR role"
    expect send("base", "UNBLOCK 2\nUNBLOCK 9\nUNBLOCK") == "ERR missing\nERR missing\nERR args"
    expect send("base", "UNBLOCK 1") == "OK"
    expect receive("cat") == go_south
  })
}

test "a block leaves the bearings from its point, and other points at its place" {
  with_server(() => {
    load([hiker, collar, "POINT 1 0 -900", "POINT 2 0 -900"])
    expect send_out("ann") == go_south
    expect send("ann", "BEARING 1 1 0\nBLOCKED 1") == "OK {one_bearing()}\nOK"
    expect send("ann", "TARGETS") == "OK 2\n{one_bearing()}\n{unheard_collar}"
    expect send("ann", "NEXT") == "GO 2 0 -900 2"
  })
}

test "a blocked point leaves targets stalled, which are listed by number, without closed ones" {
  with_server(() => {
    load([collar, "TARGET 0 0 0 100 30 200", hiker, "POINT 1 0 -900"])
    expect send_out("ann") == go_south
    expect send("ann", "STALLED\nSTALLED 1") == "OK 0\nERR args"
    expect send("ann", "BLOCKED 1") == "OK"
    expect send("ann", "STALLED") == "OK 2\n{no_bearings()}\n{unheard_collar}"
  })
}

test "through a restart, a silence lasts as long as its target, and a block as long as its point" {
  with_server(() => {
    start_search(three_places)
    expect send("ann", "SILENT 1 1\nNEXT") == "OK {no_bearings()}\nGO 2 0 950 1"
    expect send("ann", "BLOCKED 2") == "OK"

    restart()
    expect send("base", "SILENCES 1") == "OK 1\n0 -900"
    expect send("base", "POINTS") == "OK 3\n1 0 -900 free\n2 0 950 blocked ann\n3 -1000 0 free"
    load(["REMOVE POINT 1", "POINT 7 0 -900"])
    expect send_out("ann") == "GO 3 -1000 0 1"
    load(["REMOVE POINT 2", "POINT 2 0 950"])
    expect send("ann", "NEXT") == "GO 2 0 950 1"
    expect send("ann", "GIVEUP") == "OK"
    load(["REMOVE TARGET 1", hiker])
    expect send("ann", "NEXT") == "GO 7 0 -900 1"
  })
}

test "whichever of a silence, a block and a RETRY comes first, a team is sent just if it can help" {
  with_server(() => {
    load([hiker, "POINT 1 0 1000", "POINT 2 0 2000", "POINT 3 0 3000"])
    expect send_out("ann") == "GO 1 0 1000 1"
    expect send_out("bob") == "GO 2 0 2000 1"
    expect send_out("cat") == "GO 3 0 3000 1"
    line_up(["dan"])
    _ = simulate(
      only: [],
      () => tasks.all(
        () => send("ann", "SILENT 1 1\nGIVEUP"),
        () => send("bob", "BLOCKED 2"),
        () => load(["RETRY 1"]),
      ),
    )

    is_forgotten = send("base", "SILENCES 1") == "OK 0"
    expect receive("dan") == if is_forgotten { "GO 1 0 1000 1" } else { "" }
  })
}
