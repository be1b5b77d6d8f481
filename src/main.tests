// These tests run the real main on a simulated network, disk and clock.
import server/scenarios { power_loss, start, write_bytes }

with scenarios

fn with_server(scenario: fn()) {
  scenarios.run(main, settings: ["--listen", "127.0.0.1:8090"], scenario)
}

// Sends a request on the named connection, which stays open. Returns what arrives within a second.
fn send(connection: Str, request: Str) -> Text {
  write_bytes(connection, "{request}\n", 1s).bytes().utf8_lossy().trim_end()
}

test "points are listed by number, and survive a power failure" {
  with_server(() => {
    expect send("base", "POINT 7 100 -200") == "OK"
    expect send("base", "POINT 3 0 10000000") == "OK"
    expect send("base", "POINT 7 1 1") == "ERR exists"
    expect send("base", "POINT 8 0 10000001") == "ERR range"
    expect send("base", "POINT 8 0") == "ERR args"

    power_loss()
    start([])
    expect send("later", "POINTS") == "OK 2\n3 0 10000000 free\n7 100 -200 free"
  })
}

test "a line that isn't a command closes the connection, and the lines after it aren't run" {
  with_server(() => {
    reply = write_bytes("stranger", "HELLO\nPOINT 1 0 0\n", 1s)
    expect reply.bytes() == "ERR unknown\n"
    expect reply.is_closed()
    expect send("base", "POINTS") == "OK 0"
  })
}
