// Idle teams wait in line, and are served in the order that they asked.
import tasks
import server/scenarios { checkpoint, send_sigterm, set_disk_fault, wait, write_bytes }
import ./helpers { connect_team, hang_up, line_up, load, receive, send, with_server }
import ./hiker { hiker }

with scenarios

test "idle teams are served in the order that they asked, and the first gets the best point" {
  with_server(() => {
    load(["POINT 1 0 3000", "POINT 2 0 1000"])
    line_up(["cat", "ann", "dan", "bob"])
    wait(3h)
    load([hiker])
    expect receive("cat") == "GO 2 0 1000 1"
    expect receive("ann") == "GO 1 0 3000 1"
    expect receive("dan") == ""
    expect send("base", "POINTS") == "OK 2\n1 0 3000 held ann\n2 0 1000 held cat"

    load(["POINT 3 0 2000"])
    expect receive("bob") == ""
    expect receive("dan") == "GO 3 0 2000 1"
  })
}

test "a team that gives up or asks again returns its point, and goes behind those that wait" {
  with_server(() => {
    line_up(["ann", "bob", "cat"])
    load([hiker, "POINT 1 0 3000"])
    expect receive("ann") == "GO 1 0 3000 1"
    expect send("ann", "NEXT") == ""
    expect receive("bob") == "GO 1 0 3000 1"
    expect send("bob", "GIVEUP\nNEXT") == "OK"
    expect receive("cat") == "GO 1 0 3000 1"
    expect send("cat", "GIVEUP") == "OK"
    expect receive("ann") == "GO 1 0 3000 1"
    expect receive("bob") == ""
  })
}

test "a team is sent at once when there's work, and a coordinator is never sent" {
  with_server(() => {
    load([hiker, "POINT 1 0 3000"])
    expect send("base", "NEXT") == "ERR role"
    expect connect_team("ann") == "OK"
    expect write_bytes("ann", "NEXT\n", 10ms).bytes() == "GO 1 0 3000 1\n"
  })
}

test "a team that hangs up leaves the line" {
  with_server(() => {
    line_up(["ann", "bob"])
    hang_up("ann")
    load([hiker, "POINT 1 0 3000"])
    expect receive("bob") == "GO 1 0 3000 1"
  })
}

test "teams that ask at once get different points, and don't pass one that was waiting" {
  with_server(() => {
    load(["POINT 1 0 1000", "POINT 2 0 2000", "POINT 3 0 3000"])
    line_up(["ann"])
    others = ["bob", "cat", "dan"]
    for team in others { expect connect_team(team) == "OK" }

    (_, replies) = simulate(only: [], () => {
      tasks.all(() => load([hiker]), () => tasks.map(others, team => send(team, "NEXT")))
    })

    expect receive("ann") == "GO 1 0 1000 1"
    expect replies.sorted() == ["", "GO 2 0 2000 1", "GO 3 0 3000 1"]
  })
}

test "on a slow disk, a team with a point to return doesn't fall behind one that asks after it" {
  with_server(() => {
    line_up(["ann"])
    load([hiker, "POINT 1 0 3000"])
    expect receive("ann") == "GO 1 0 3000 1"
    expect connect_team("bob") == "OK"

    set_disk_fault(:slow(2s))
    for team in ["ann", "bob"] { _ = write_bytes(team, "NEXT\n", 10ms) }
    wait(30s)
    expect receive("ann") == "GO 1 0 3000 1"
    expect receive("bob") == ""
  })
}

test "teams whose requests share one slow sync line up in the order that they asked" {
  with_server(() => {
    load([hiker])
    teams = ["dan", "ann", "cat", "bob"]
    for team in teams { expect connect_team(team) == "OK" }

    set_disk_fault(:slow(2s))
    for team in teams { _ = write_bytes(team, "NEXT\n", 10ms) }
    wait(10s)
    set_disk_fault(:ok)
    for number, team in teams {
      load(["POINT {number} 0 3000"])
      expect receive(team) == "GO {number} 0 3000 1"
    }
  })
}

test "a team whose NEXT can't be saved is told so, and doesn't hold up the line" {
  with_server(() => {
    load([hiker])
    for team in ["ann", "bob"] { expect connect_team(team) == "OK" }
    set_disk_fault(:full)
    expect write_bytes("ann", "NEXT\n", 30s).bytes() == "ERR down\n"

    set_disk_fault(:ok)
    wait(10s)
    load(["POINT 1 0 3000"])
    expect send("bob", "NEXT") == "GO 1 0 3000 1"
  })
}

test "as each team leaves the front of the line, the next is served at once" {
  with_server(() => {
    load(["POINT 1 0 1000", "POINT 2 0 2000", "POINT 3 0 3000", "POINT 4 0 4000"])
    line_up(["ann", "bob", "cat", "dan"])
    _ = write_bytes("base", "{hiker}\n", 10ms)
    expect write_bytes("dan", "", 10ms).bytes() == "GO 4 0 4000 1\n"
  })
}

test "a shutdown doesn't wait for the teams in line" {
  with_server(() => {
    line_up(["ann"])
    since = checkpoint()
    send_sigterm()
    expect since.exit_codes() == [0]
    expect checkpoint().at - since.at < 2000
    expect receive("ann") == "BYE draining"
  })
}
