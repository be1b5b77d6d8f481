// The coordinator adds and removes points and targets.
import server/scenarios { power_loss, start }
import ./helpers {
  connect_base, connect_team, line_up, load, receive, restart, send, send_out, with_server,
}
import ./hiker { hiker, start_search }

with scenarios

// ## Adding

test "points are listed by number, and survive a power failure" {
  with_server(() => {
    expect send("base", "POINT 7 100 -200") == "OK"
    expect send("base", "POINT 3 0 10000000") == "OK"
    expect send("base", "POINT 7 1 1") == "ERR exists"
    expect send("base", "POINT 8 0 10000001") == "ERR range"
    expect send("base", "POINT 8 0") == "ERR args"

    power_loss()
    start([])
    connect_base()
    expect send("base", "POINTS") == "OK 2\n3 0 10000000 free\n7 100 -200 free"
  })
}

test "a target starts as its search circle, and survives a power failure" {
  with_server(() => {
    circle = "4 open at 10 -20 size 1415 goal 50 axes 1000 1000 toward 0 bearings 0"
    expect send("base", "TARGET 4 10 -20 1000 30 50") == "OK {circle}"
    expect send("base", "TARGET 4 0 0 1000 30 50") == "ERR exists"
    for bad in ["0 30 50", "100001 30 50", "1000 0 50", "1000 451 50", "1000 30 0", "1000 2.5 50"] {
      expect send("base", "TARGET 5 0 0 {bad}") == "ERR range"
    }

    power_loss()
    start([])
    connect_base()
    expect send("base", "TARGETS") == "OK 1\n{circle}"
  })
}

test "only a coordinator loads the tasking, and a mistyped command doesn't end a connection" {
  with_server(() => {
    expect connect_team("ann") == "OK"
    expect send("ann", "POINT 1 0 0") == "ERR role"
    expect send("ann", "TARGET 1 0 0 1000 30 50") == "ERR role"
    expect send("ann", "PIONTS") == "ERR unknown"
    expect send("ann", "POINTS") == "OK 0"
  })
}

// ## Removing

test "removing a target that can't be heard frees the teams for the others" {
  with_server(() => {
    load([hiker, "TARGET 2 0 0 1000 30 50", "POINT 1 0 3000"])
    expect send_out("ann") == "GO 1 0 3000 1"
    expect send("ann", "REMOVE TARGET 1") == "ERR role"
    expect send("base", "REMOVE TARGET 1") == "OK"
    expect send("base", "REMOVE TARGET 1") == "ERR missing"
    expect send("ann", "BEARING 1 1 0") == "ERR missing"
    expect send("ann", "NEXT") == "GO 1 0 3000 2"
  })
}

test "a removed target's number is busy while its team is out, even after a restart" {
  with_server(() => {
    load([hiker, "POINT 1 0 -900"])
    expect send_out("ann") == "GO 1 0 -900 1"
    expect send("base", hiker) == "ERR exists"
    expect send("base", "REMOVE TARGET 1") == "OK"
    another = "TARGET 1 20000 20000 5000 30 200"
    expect send("base", another) == "ERR busy"

    restart()
    expect send("base", another) == "ERR busy"
    load(["TARGET 2 20000 20000 5000 30 200"])
    expect connect_team("ann") == "GO 1 0 -900 1"
    expect send("ann", "BEARING 1 1 1800") == "ERR missing"
    expect send("ann", "GIVEUP") == "OK"
    load([another])
  })
}

test "a removed point's number can be used again, and no longer belongs to its old team" {
  with_server(() => {
    start_search(["0 3000"])
    line_up(["bob"])
    expect send("ann", "BEARING 1 1 1800").starts_with("OK")
    expect send("ann", "REMOVE POINT 1") == "ERR role"
    expect send("base", "REMOVE POINT 1") == "OK"
    expect send("base", "REMOVE POINT 1") == "ERR missing"
    expect receive("bob") == ""

    load(["POINT 1 3000 0"])
    expect receive("bob") == "GO 1 3000 0 1"
    expect send("ann", "BEARING 1 1 1800") == "ERR not_yours"
    expect send("bob", "BEARING 1 1 2700").ends_with("bearings 2")
  })
}
