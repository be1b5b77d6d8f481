// These tests run the real main on a simulated network, disk and clock.
import tasks
import server/scenarios { power_loss, set_disk_fault, start, wait, write_bytes }
import ./scenarios/helpers {
  connect_base, connect_team, hang_up, line_up, load, receive, restart, send, send_out, token_of,
  with_server,
}
import ./scenarios/hiker { hiker, start_search }

with scenarios

test "points are listed by number, and survive a power failure" {
  with_server(() => {
    expect send("base", "POINT 7 100 -200") == "OK"
    expect send("base", "POINT 3 0 10000000") == "OK"
    expect send("base", "POINT 7 1 1") == "ERR exists"
    expect send("base", "POINT 8 0 10000001") == "ERR range"
    expect send("base", "POINT 8 0") == "ERR args"

    power_loss()
    start([])
    connect_base()
    expect send("base", "POINTS") == "OK 2\n3 0 10000000 free\n7 100 -200 free"
  })
}

test "a target starts as its search circle, and survives a power failure" {
  with_server(() => {
    circle = "4 open at 10 -20 size 1415 goal 50 axes 1000 1000 toward 0 bearings 0"
    expect send("base", "TARGET 4 10 -20 1000 30 50") == "OK {circle}"
    expect send("base", "TARGET 4 0 0 1000 30 50") == "ERR exists"
    for bad in ["0 30 50", "100001 30 50", "1000 0 50", "1000 451 50", "1000 30 0", "1000 2.5 50"] {
      expect send("base", "TARGET 5 0 0 {bad}") == "ERR range"
    }

    power_loss()
    start([])
    connect_base()
    expect send("base", "TARGETS") == "OK 1\n{circle}"
  })
}

test "without a token for its role, a connection is closed and its later lines aren't run" {
  with_server(() => {
    greeting = each("POINTS", "COORDINATOR guess", "COORDINATOR {token_of("ann")}", "TEAM")
    reply = write_bytes("stranger", "{greeting}\nPOINT 1 0 0\n", 1s)
    expect reply.bytes() == "ERR token\n"
    expect reply.is_closed()
    expect send("base", "POINTS") == "OK 0"
  })
}

test "only a coordinator loads the tasking, and a mistyped command doesn't end a connection" {
  with_server(() => {
    expect connect_team("ann") == "OK"
    expect send("ann", "POINT 1 0 0") == "ERR role"
    expect send("ann", "TARGET 1 0 0 1000 30 50") == "ERR role"
    expect send("ann", "PIONTS") == "ERR unknown"
    expect send("ann", "POINTS") == "OK 0"
  })
}

test "a client may be silent for hours once it has signed in, and not before" {
  with_server(() => {
    expect connect_team("ann") == "OK"
    _ = write_bytes("stranger", "", 1s)
    wait(5h)
    expect receive("stranger") == "BYE idle"
    expect send("ann", "POINTS") == "OK 0"
  })
}

// ## Removing

test "removing a target that can't be heard frees the teams for the others" {
  with_server(() => {
    load([hiker, "TARGET 2 0 0 1000 30 50", "POINT 1 0 3000"])
    expect send_out("ann") == "GO 1 0 3000 1"
    expect send("ann", "REMOVE TARGET 1") == "ERR role"
    expect send("base", "REMOVE TARGET 1") == "OK"
    expect send("base", "REMOVE TARGET 1") == "ERR missing"
    expect send("ann", "BEARING 1 1 0") == "ERR missing"
    expect send("ann", "NEXT") == "GO 1 0 3000 2"
  })
}

test "a removed target's number is busy while its team is out, even after a restart" {
  with_server(() => {
    load([hiker, "POINT 1 0 -900"])
    expect send_out("ann") == "GO 1 0 -900 1"
    expect send("base", hiker) == "ERR exists"
    expect send("base", "REMOVE TARGET 1") == "OK"
    another = "TARGET 1 20000 20000 5000 30 200"
    expect send("base", another) == "ERR busy"

    restart()
    expect send("base", another) == "ERR busy"
    load(["TARGET 2 20000 20000 5000 30 200"])
    expect connect_team("ann") == "GO 1 0 -900 1"
    expect send("ann", "BEARING 1 1 1800") == "ERR missing"
    expect send("ann", "GIVEUP") == "OK"
    load([another])
  })
}

test "a removed point's number can be used again, and no longer belongs to its old team" {
  with_server(() => {
    start_search(["0 3000"])
    line_up(["bob"])
    expect send("ann", "BEARING 1 1 1800").starts_with("OK")
    expect send("ann", "REMOVE POINT 1") == "ERR role"
    expect send("base", "REMOVE POINT 1") == "OK"
    expect send("base", "REMOVE POINT 1") == "ERR missing"
    expect receive("bob") == ""

    load(["POINT 1 3000 0"])
    expect receive("bob") == "GO 1 3000 0 1"
    expect send("ann", "BEARING 1 1 1800") == "ERR not_yours"
    expect send("bob", "BEARING 1 1 2700").ends_with("bearings 2")
  })
}

// ## Disconnecting

test "a team that disconnects returns its point to the pool" {
  with_server(() => {
    start_search(["0 3000"])
    line_up(["bob"])
    if each(true, false) {
      hang_up("ann")
    } else {
      expect send("ann", "x".repeat(2000)) == "BYE too_long"
    }

    expect receive("bob") == "GO 1 0 3000 1"
    expect connect_team("ann") == "OK"
    expect send("ann", "BEARING 1 1 0") == "ERR not_yours"
  })
}

test "a point that's left while the disk is full is returned once there's room" {
  with_server(() => {
    start_search(["0 3000"])
    line_up(["bob"])
    set_disk_fault(:full)
    hang_up("ann")
    wait(20s)
    expect receive("bob") == ""

    set_disk_fault(:ok)
    wait(20s)
    expect receive("bob") == "GO 1 0 3000 1"
  })
}

test "a team that connects again keeps its point, and its old connection can't act for it" {
  with_server(() => {
    start_search(["0 3000"])
    line_up(["bob"])
    expect send("ann-again", "TEAM {token_of("ann")}") == "GO 1 0 3000 1"
    reply = write_bytes(
      "ann",
      "{each("GIVEUP", "NEXT", "BEARING 1 1 0", "SILENT 1 1", "BLOCKED 1")}\n",
      1s,
    )
    expect reply.bytes() == "ERR replaced\n" and reply.is_closed()
    hang_up("ann")

    expect receive("bob") == ""
    expect send("ann-again", "BEARING 1 1 1800").ends_with("bearings 1")
  })
}

test "a team's old connection isn't given a point, and doesn't hold up the line" {
  with_server(() => {
    line_up(["ann", "bob"])
    expect send("ann-again", "TEAM {token_of("ann")}\nNEXT") == "OK"
    load([hiker, "POINT 1 0 3000"])
    expect receive("ann") == "ERR replaced"
    expect receive("bob") == "GO 1 0 3000 1"
    expect receive("ann-again") == ""
  })
}

test "a team that hangs up just as its turn comes doesn't strand the point" {
  with_server(() => {
    load([hiker])
    line_up(["ann", "bob"])
    _ = simulate(only: [], () => tasks.all(() => load(["POINT 1 0 3000"]), () => hang_up("ann")))
    expect receive("bob") == "GO 1 0 3000 1"
  })
}
