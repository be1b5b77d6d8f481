// The tasking survives restarts, a full disk and any other fault.
import sim
import server/scenarios { set_disk_fault, wait, write_bytes }
import ./helpers {
  connect_base, connect_team, line_up, load, receive, restart, send, token_of, with_server,
}
import ./hiker {
  close_on_two_bearings, collar, hiker, no_bearings, one_bearing, start_search, three_places,
  two_bearings,
}

with scenarios

// ## Restarts

test "after a restart, a team has its point and its bearings, and nobody else is given the point" {
  with_server(() => {
    start_search(["0 3000"])
    line_up(["bob"])
    expect send("ann", "BEARING 1 1 1795").starts_with("OK")
    targets = send("base", "TARGETS")

    restart()
    expect send("base", "TARGETS") == targets
    line_up(["bob"])
    wait(9m)
    expect connect_team("ann") == "GO 1 0 3000 1"
    wait(5m)
    expect receive("bob") == ""
    expect send("ann", "BEARING 1 1 1800").starts_with("OK")
  })
}

test "a team that isn't back ten minutes after a restart loses its point" {
  with_server(() => {
    start_search(["0 3000"])
    line_up(["bob"])
    restart()
    line_up(["bob"])
    wait(10m)
    expect receive("bob") == "GO 1 0 3000 1"
    expect connect_team("ann") == "OK"
  })
}

// ## A full disk

test "a bearing that can't be saved doesn't count, and the team keeps its point to try again" {
  with_server(() => {
    start_search(["0 3000"])
    line_up(["bob"])
    set_disk_fault(:full)
    expect write_bytes("ann", "BEARING 1 1 1800\n", 30s).bytes() == "ERR down\n"
    expect send("base", "TARGETS").ends_with("bearings 0")

    set_disk_fault(:ok)
    wait(10s)
    expect send("ann", "BEARING 1 1 1800").ends_with("bearings 1")
  })
}

test "the first team keeps its place while the disk has no room for its assignment" {
  with_server(() => {
    load([hiker])
    line_up(["ann", "bob"])

    // The disk fills while the point is being synced, and so before it's assigned.
    set_disk_fault(:slow(2s))
    expect send("base", "POINT 1 0 3000") == ""
    set_disk_fault(:full)
    wait(20s)
    expect receive("base") == "OK"
    expect receive("ann") == ""

    set_disk_fault(:ok)
    wait(20s)
    expect receive("ann") == "GO 1 0 3000 1"
    expect receive("bob") == ""
  })
}

test "while the disk is full, a team can't sign in, and its earlier connection keeps its point" {
  with_server(() => {
    start_search(["0 3000"])
    line_up(["bob"])
    set_disk_fault(:full)
    reply = write_bytes("ann-again", "TEAM {token_of("ann")}\n", 30s)
    expect reply.bytes() == "ERR down\n" and reply.is_closed()

    set_disk_fault(:ok)
    wait(20s)
    expect receive("bob") == ""
    expect send("ann", "BEARING 1 1 1800").ends_with("bearings 1")
    load([collar])
    expect send("ann", "GIVEUP") == "OK"
    expect receive("bob") == "GO 1 0 3000 2"
  })
}

// ## Any fault

// This runs many times, each with a different fault inside `simulate`: a crash, a power loss, a
// full disk or a failed sync, at each write and sync in turn.
test "whatever fails, a confirmed bearing is kept, and a point is never two teams'" {
  with_server(() => {
    start_search(["0 3000"])
    line_up(["bob"])
    may_cut = each(true, false)
    left_out: List<sim.FaultKind> = if may_cut { [] } else { [:outage] }
    (bearing, give_up, orders) = simulate(except: left_out, () => {
      (send("ann", "BEARING 1 1 1800"), send("ann", "GIVEUP"), write_bytes("bob", "", 1s))
    })

    wait(10s)
    connect_base()
    if bearing.starts_with("OK") { expect send("base", "TARGETS").ends_with("bearings 1") }

    // An outage can reset a connection. That's a disconnect, which returns its point, as a crash
    // doesn't.
    has_bob_left = may_cut and (orders.is_closed() or write_bytes("bob", "", 1s).is_closed())

    // Each team connects again, without hanging up first, to ask where it stands.
    ann = send("ann-again", "TEAM {token_of("ann")}")
    bob = send("bob-again", "TEAM {token_of("bob")}")
    go = "GO 1 0 3000 1"
    expect (ann == go and bob == "OK") or (ann == "OK" and (bob == go or bob == "OK"))
    if give_up == "OK" { expect ann == "OK" }
    if orders.bytes().starts_with(go) and not has_bob_left { expect bob == go }
  })
}

test "whatever fails, the coordinator's confirmed changes are kept" {
  with_server(() => {
    load([hiker, "POINT 1 0 3000"])
    requests = ["POINT 2 5 5", "REMOVE POINT 1", "TARGET 2 0 0 1000 30 50", "REMOVE TARGET 1"]
    received = simulate(() => requests.map(request => send("base", request)))

    // On a slow disk, a reply may only arrive after the next request has been sent.
    replies = received.filter(text => not text.is_empty()).join("\n").lines()

    wait(10s)
    connect_base()
    (points, targets) = (send("base", "POINTS"), send("base", "TARGETS"))
    is_done = [
      points.contains("\n2 5 5 free"),
      not points.contains("\n1 "),
      targets.contains("\n2 open"),
      not targets.contains("\n1 "),
    ]

    for i, reply in replies {
      if reply.starts_with("OK") { expect is_done[i] }
    }
  })
}

test "whatever fails, a confirmed removal of a bearing is kept, and none is half done" {
  with_server(() => {
    close_on_two_bearings()
    reply = simulate(() => send("base", "REMOVE BEARING 1 -1000 0"))

    wait(10s)
    connect_base()
    is_removed = send("base", "BEARINGS 1") == "OK 1\n0 -900 0"
    expect send("base", "TARGETS")
      == "OK 1\n{if is_removed { one_bearing() } else { two_bearings() }}"
    if reply.starts_with("OK") { expect is_removed }
  })
}

test "whatever fails, a confirmed goal is kept, and none is half done" {
  with_server(() => {
    close_on_two_bearings()
    reply = simulate(() => send("base", "GOAL 1 100"))

    wait(10s)
    connect_base()
    targets = send("base", "TARGETS")
    if targets != "OK 1\n{two_bearings("open", goal: 100)}" {
      expect targets == "OK 1\n{two_bearings()}" and not reply.starts_with("OK")
    }
  })
}

test "whatever fails, a confirmed silence or block is kept, and so is undoing one" {
  with_server(() => {
    start_search(three_places)
    (connection, requests) =
      each(("ann", ["SILENT 1 1", "BLOCKED 1"]), ("base", ["RETRY 1", "UNBLOCK 1"]))
    is_undoing = connection == "base"
    if is_undoing {
      expect send("ann", "SILENT 1 1\nBLOCKED 1") == "OK {no_bearings()}\nOK"
    }

    received = simulate(() => requests.map(request => send(connection, request)))
    replies = received.filter(text => not text.is_empty()).join("\n").lines()

    wait(10s)
    connect_base()
    is_there = [
      send("base", "SILENCES 1") == "OK 1\n0 -900",
      send("base", "POINTS").contains("\n1 0 -900 blocked ann\n"),
    ]

    for i, reply in replies {
      if reply.starts_with("OK") { expect is_there[i] != is_undoing }
    }

    expect send("base", "TARGETS") == "OK 1\n{no_bearings()}"
  })
}

test "whatever fails, a team isn't passed while it's still waiting" {
  with_server(() => {
    load([hiker])
    line_up(["ann", "bob"])
    _ = simulate(() => send("base", "POINT 1 0 3000"))

    wait(30s)
    ann = write_bytes("ann", "", 1s)

    // A fault can end Ann's wait, or cut her connection, which returns any point that she was
    // given.
    if receive("bob").starts_with("GO") { expect ann.bytes() == "ERR down\n" or ann.is_closed() }
  })
}
