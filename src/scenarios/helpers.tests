// The tests in this folder run the real main on a simulated network, disk and clock, with a file
// for each subject. These helpers run the server and talk to it, and hiker.tests has the search
// that most of the tests start from.
import server/scenarios { close, kill, power_loss, send_sigterm, start, write_bytes }
import ../main

pub fn token_of(name: Str) -> Text { "{name}-0123456789abcdef" }

// Starts the server, and signs a coordinator in on the connection "base".
pub fn with_server(scenario: fn()) {
  teams = Team.all.map(team => "{team.name}:{token_of(team.name)}").join(",")
  coordinators = "COORDINATORS=base:{token_of("base")}"
  scenarios.run(
    main.main,
    settings: ["--listen", "127.0.0.1:8090", coordinators, "TEAMS={teams}"],
    () => {
      connect_base()
      scenario()
    },
  )
}

// Ends the server in each way that it can end, and starts it again.
pub fn restart() {
  match each("sigterm", "kill", "power") {
    "sigterm" => send_sigterm()
    "kill" => kill()
    else => power_loss()
  }

  start([])
  connect_base()
}

// ## Connections

// Sends a request on the named connection, which stays open. Returns what arrives within a second.
pub fn send(connection: Str, request: Str) -> Text {
  write_bytes(connection, "{request}\n", 1s).bytes().utf8_lossy().trim_end()
}

pub fn receive(connection: Str) -> Text {
  write_bytes(connection, "", 1s).bytes().utf8_lossy().trim_end()
}

// Closes the named connection, whether or not it's open.
pub fn hang_up(connection: Str) {
  _ = write_bytes(connection, "", 1ms)
  close(connection)
}

// ## The coordinator

pub fn connect_base() {
  hang_up("base")
  expect send("base", "COORDINATOR {token_of("base")}") == "OK"
}

// Has the coordinator send each request, which must be accepted.
pub fn load(requests: [Str]) {
  for request in requests { expect send("base", request).starts_with("OK") }
}

// ## Teams

// These are the teams that have tokens.
pub type Team = ann | bob | cat | dan

// Signs a team in on a new connection that's named after it, and returns the reply.
pub fn connect_team(name: Str) -> Text {
  hang_up(name)
  send(name, "TEAM {token_of(name)}")
}

// Signs a team in, has it ask for a point, and returns the reply.
pub fn send_out(team: Str) -> Text {
  expect connect_team(team) == "OK"
  send(team, "NEXT")
}

// Signs each team in, and has it ask for a point when there's none to be had.
pub fn line_up(teams: [Str]) {
  for team in teams {
    expect connect_team(team) == "OK"
    expect send(team, "NEXT") == ""
  }
}
