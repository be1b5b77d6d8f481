// A NEXT that arrives before the team's GO is sent is a repeat, and any other is a new request.
import server/scenarios { set_disk_fault, wait, write_bytes }
import ./helpers { connect_team, line_up, load, receive, restart, send, token_of, with_server }
import ./hiker { collar, go_south, hiker, no_bearings, one_bearing, start_search }

with scenarios

// Ann and then Bob wait for a point, and Ann types these lines meanwhile.
fn type_while_waiting(lines: Str) {
  load([hiker])
  line_up(["ann", "bob"])
  expect send("ann", lines) == ""
}

// Ann connects again, and sends these lines in one write with her sign-in.
fn sign_in_again_with(lines: Str) -> Text { send("ann-again", "TEAM {token_of("ann")}\n{lines}") }

// ## Asking again while waiting

test "a NEXT that's typed while waiting gets the same GO in its turn, and a later one is new" {
  with_server(() => {
    type_while_waiting("TARGETS\nNEXT")
    targets = send("base", "TARGETS")
    wait(3h)
    load(["POINT 1 0 -900"])
    expect receive("ann") == "{go_south}\n{targets}\n{go_south}"
    expect receive("bob") == ""
    expect send("base", "POINTS") == "OK 1\n1 0 -900 held ann"

    expect send("ann", "NEXT") == ""
    expect receive("bob") == go_south
  })
}

test "a NEXT is a new request once the team has given its point up or reported from it" {
  with_server(() => {
    (request, reply, target) = each(("GIVEUP", "OK", 1), ("BEARING 1 1 0", "OK {one_bearing()}", 2))
    type_while_waiting("{request}\nNEXT")
    load([collar, "POINT 1 0 -900"])
    expect receive("ann") == "{go_south}\n{reply}"
    expect receive("bob") == "GO 1 0 -900 {target}"
  })
}

test "a NEXT behind a silence or a block is a new request, and the line keeps its order" {
  with_server(() => {
    (request, reply, status) =
      each(("SILENT 1 1", "OK {no_bearings()}", "free"), ("BLOCKED 1", "OK", "blocked ann"))

    type_while_waiting("{request}\nNEXT")
    expect send("base", "STALLED") == "OK 1\n{no_bearings()}"
    load(["POINT 1 0 -900"])
    expect receive("ann") == "{go_south}\n{reply}"
    expect receive("bob") == ""
    expect send("base", "POINTS") == "OK 1\n1 0 -900 {status}"

    load(["POINT 3 -1000 0"])
    expect receive("bob") == "GO 3 -1000 0 1"
    expect receive("ann") == ""
  })
}

test "a NEXT is still a repeat after a bearing or a silence that was refused" {
  with_server(() => {
    (request, reply) = each(
      ("BEARING 1 1 3600", "ERR range"),
      ("BEARING 1 2 0", "ERR missing"),
      ("SILENT 1 2", "ERR missing"),
    )
    type_while_waiting("{request}\nNEXT")
    load(["POINT 1 0 -900"])
    expect receive("ann") == "{go_south}\n{reply}\n{go_south}"
    expect receive("bob") == ""
  })
}

// The slow disk draws out each stage: saving the point, saving its assignment, and Ann's next line.
test "whenever a team asks again, it keeps its point unless it had been sent its GO by then" {
  with_server(() => {
    type_while_waiting("BEARING 1 2 0")
    wait(3h)
    set_disk_fault(:slow(2s))
    _ = write_bytes("base", "POINT 1 0 -900\n", 10ms)
    heard = write_bytes("ann", "", 500ms + 1s * each(0..8)).bytes()
    _ = write_bytes("ann", "NEXT\n", 1ms)

    wait(1h)
    expect receive("bob") == if heard.is_empty() { "" } else { go_south }
  })
}

test "a team that asks twice at once keeps its point, even if it didn't have to wait" {
  with_server(() => {
    load([hiker, "POINT 1 0 -900"])
    for team in ["ann", "bob"] { expect connect_team(team) == "OK" }
    set_disk_fault(:slow(2s))
    _ = write_bytes("ann", "NEXT\nNEXT\n", 10ms)
    _ = write_bytes("bob", "NEXT\n", 10ms)

    wait(1m)
    expect receive("ann") == "{go_south}\n{go_south}"
    expect receive("bob") == ""
  })
}

test "a NEXT isn't a repeat if by its turn the point is gone, or the connection is replaced" {
  with_server(() => {
    type_while_waiting("NEXT")
    set_disk_fault(:slow(2s))
    expect write_bytes("base", "POINT 1 0 -900\n", 3s).bytes() == "OK\n"

    // This is saved after Ann's assignment, and before her next line.
    is_removed = each(true, false)
    if is_removed {
      _ = send("base", "REMOVE POINT 1\nPOINT 1 0 -900")
    } else {
      _ = send("ann-again", "TEAM {token_of("ann")}")
    }

    wait(1m)
    if is_removed {
      expect receive("ann") == go_south
      expect receive("bob") == go_south
    } else {
      expect receive("ann") == "{go_south}\nERR replaced"
      expect receive("ann-again") == go_south
    }
  })
}

test "a team keeps its point through repeats while the disk is full" {
  with_server(() => {
    type_while_waiting("BEARING 1 1 0\nNEXT")
    set_disk_fault(:slow(2s))
    expect write_bytes("base", "POINT 1 0 -900\n", 3s).bytes() == "OK\n"
    set_disk_fault(:full)
    wait(1m)
    expect receive("ann") == "{go_south}\nERR down\n{go_south}"

    set_disk_fault(:ok)
    wait(20s)
    expect receive("bob") == ""
  })
}

test "a NEXT that's still arriving when the GO is sent is a new request" {
  with_server(() => {
    type_while_waiting("NEXT\r")
    _ = write_bytes("ann", "NE", 1s)
    wait(3h)
    load(["POINT 1 0 -900"])
    expect receive("ann") == "{go_south}\n{go_south}"
    expect send("ann", "XT") == ""
    expect receive("bob") == go_south
  })
}

// ## Asking with a sign-in

test "a NEXT that's sent with a sign-in is a repeat, even after a restart, and a later one is new" {
  with_server(() => {
    start_search(["0 -900"])
    if each(false, true) { restart() }
    line_up(["bob"])
    expect sign_in_again_with("NEXT") == "{go_south}\n{go_south}"
    expect receive("bob") == ""
    expect send("base", "POINTS") == "OK 1\n1 0 -900 held ann"

    expect send("ann-again", "NEXT") == ""
    expect receive("bob") == go_south
  })
}

test "a NEXT that's sent with a sign-in is new if the team has no point, or has just reported" {
  with_server(() => {
    start_search(["0 -900"])
    line_up(["bob"])
    if each(true, false) {
      expect sign_in_again_with("GIVEUP\nNEXT") == "{go_south}\nOK"
      expect receive("bob") == go_south
      return
    }

    expect sign_in_again_with("SILENT 1 1\nNEXT") == "{go_south}\nOK {no_bearings()}"
    expect send("base", "POINTS") == "OK 1\n1 0 -900 free"
    expect send("cat", "TEAM {token_of("cat")}\nNEXT") == "OK"
    for number, team in ["bob", "ann-again", "cat"] {
      load(["POINT {number + 2} 0 950"])
      expect receive(team) == "GO {number + 2} 0 950 1"
    }
  })
}
