// A client signs in, and a team keeps its point for as long as it has a connection.
import tasks
import server/scenarios { set_disk_fault, wait, write_bytes }
import ./helpers { connect_team, hang_up, line_up, load, receive, send, token_of, with_server }
import ./hiker { go_south, hiker, start_search }

with scenarios

// ## Signing in

test "without a token for its role, a connection is closed and its later lines aren't run" {
  with_server(() => {
    greeting = each("POINTS", "COORDINATOR guess", "COORDINATOR {token_of("ann")}", "TEAM")
    reply = write_bytes("stranger", "{greeting}\nPOINT 1 0 0\n", 1s)
    expect reply.bytes() == "ERR token\n"
    expect reply.is_closed()
    expect send("base", "POINTS") == "OK 0"
  })
}

test "a client may be silent for hours once it has signed in, and not before" {
  with_server(() => {
    expect connect_team("ann") == "OK"
    _ = write_bytes("stranger", "", 1s)
    wait(5h)
    expect receive("stranger") == "BYE idle"
    expect send("ann", "POINTS") == "OK 0"
  })
}

// ## Disconnecting

test "a team that disconnects returns its point to the pool" {
  with_server(() => {
    start_search(["0 3000"])
    line_up(["bob"])
    if each(true, false) {
      hang_up("ann")
    } else {
      expect send("ann", "x".repeat(2000)) == "BYE too_long"
    }

    expect receive("bob") == "GO 1 0 3000 1"
    expect connect_team("ann") == "OK"
    expect send("ann", "BEARING 1 1 0") == "ERR not_yours"
  })
}

test "a team that leaves half a line for two minutes is disconnected, and loses its point" {
  with_server(() => {
    start_search(["0 -900"])
    line_up(["bob"])
    silence = write_bytes("ann", "BEARING 1 1 9", 115s)
    expect silence.bytes().is_empty() and not silence.is_closed()

    reply = write_bytes("ann", "", 10s)
    expect reply.bytes() == "BYE idle\n" and reply.is_closed()
    expect receive("bob") == go_south
    expect send("base", "BEARINGS 1") == "OK 0"
  })
}

// A simulated link holds 64 KB, which is less than these listings.
test "a team that leaves its replies unread for a minute is disconnected, and loses its point" {
  with_server(() => {
    start_search(["0 -900"])
    line_up(["bob"])
    _ = write_bytes("ann", "TARGETS\n".repeat(3000), 0s)
    wait(55s)
    expect receive("bob") == ""
    wait(10s)
    expect receive("bob") == go_south
  })
}

test "a point that's left while the disk is full is returned once there's room" {
  with_server(() => {
    start_search(["0 3000"])
    line_up(["bob"])
    set_disk_fault(:full)
    hang_up("ann")
    wait(20s)
    expect receive("bob") == ""

    set_disk_fault(:ok)
    wait(20s)
    expect receive("bob") == "GO 1 0 3000 1"
  })
}

test "a team that connects again keeps its point, and its old connection can't act for it" {
  with_server(() => {
    start_search(["0 3000"])
    line_up(["bob"])
    expect send("ann-again", "TEAM {token_of("ann")}") == "GO 1 0 3000 1"
    reply = write_bytes(
      "ann",
      "{each("GIVEUP", "NEXT", "BEARING 1 1 0", "SILENT 1 1", "BLOCKED 1")}\n",
      1s,
    )
    expect reply.bytes() == "ERR replaced\n" and reply.is_closed()
    hang_up("ann")

    expect receive("bob") == ""
    expect send("ann-again", "BEARING 1 1 1800").ends_with("bearings 1")
  })
}

test "a team's old connection still gets listings, until it tries to change something" {
  with_server(() => {
    start_search(["0 -900"])
    line_up(["bob"])
    expect send("ann-again", "TEAM {token_of("ann")}") == go_south
    expect send("ann", "POINTS") == "OK 1\n1 0 -900 held ann"

    reply = write_bytes("ann", "GIVEUP\n", 1s)
    expect reply.bytes() == "ERR replaced\n" and reply.is_closed()
    expect receive("bob") == ""
  })
}

test "a team's old connection isn't given a point, and doesn't hold up the line" {
  with_server(() => {
    line_up(["ann", "bob"])
    expect send("ann-again", "TEAM {token_of("ann")}\nNEXT") == "OK"
    load([hiker, "POINT 1 0 3000"])
    expect receive("ann") == "ERR replaced"
    expect receive("bob") == "GO 1 0 3000 1"
    expect receive("ann-again") == ""
  })
}

test "a team that hangs up just as its turn comes doesn't strand the point" {
  with_server(() => {
    load([hiker])
    line_up(["ann", "bob"])
    _ = simulate(only: [], () => tasks.all(() => load(["POINT 1 0 3000"]), () => hang_up("ann")))
    expect receive("bob") == "GO 1 0 3000 1"
  })
}
