// Handles one connection: it reads each line, carries it out, and sends the reply.
import error
import net
import tasks
import server/listener
import ./departures { Presence }
import ./engine
import ./line
import ./protocol { Request }
import ./refusal { Refusal }
import ./sessions { Session }
import ./sign_in { Tokens }

const max_line_size = 1_024

pub const options: listener.Options = listener.Options {
  files_per_connection: 0,
  idle_timeout: 30s,  // This only applies until the client has signed in.
  request_read_timeout: 2m,
  shutdown_timeout: 4s,
  limits: tasks.Limits { cpu: :per_slice(10s), memory: 8 << 20 },
}

pub fn handle_connection(edit connection: listener.Connection, tokens: Tokens) {
  connection.mark_idle()
  first_line = connection.read_line(max_line_size)
  greeting = protocol.parse_greeting(first_line) catch e {
    return connection.send("ERR {e.name}\n")
  }

  name = tokens.verify(connection.socket, greeting) catch e {
    return connection.send("ERR {e.name}\n")
  }

  match greeting.role {
    :coordinator => {
      connection.send("OK\n")
      serve_requests(edit connection, :coordinator)
    }
    :team => serve_team(edit connection, name)
  }
}

fn serve_team(edit connection: listener.Connection, team: Str) {
  // This comes first, since a sign-in that fails may still have been saved.
  presence = Presence(team)
  reply = engine.execute(:sign_in(presence.session)) catch e {
    Log.line("can't sign a team in: {e}")
    return connection.send("ERR down\n")
  }

  connection.send("{reply}\n")
  serve_requests(edit connection, :team(presence.session))
}

type Caller = coordinator | team(Session)

fn serve_requests(edit connection: listener.Connection, caller: Caller) {
  // A team may walk for hours between requests. TCP keepalive finds a connection that's dead.
  connection.idle_timeout = forever
  loop {
    connection.mark_idle()  // A shutdown doesn't wait for a connection that is between requests.
    request_line = connection.read_line(max_line_size)
    reply = respond(edit connection, caller, protocol.parse(request_line)) catch e {
      match e {
        listener.EndReason(reason) => fail reason
        Refusal(:replaced) => return connection.send("ERR replaced\n")
        Refusal(reason) => "ERR {reason.name}"
        error.Error(failure) => {
          Log.line("can't carry out a request: {failure}")
          "ERR down"
        }
      }
    }

    connection.send("{reply}\n")
  }
}

fn respond(edit connection: listener.Connection, caller: Caller, request: Request) -> Text {
  match (caller, request) {
    (_, :list_points) => engine.list_points()
    (_, :list_targets) => engine.list_targets()
    (:coordinator, :add_point(number, place)) => engine.execute(:add_point(number, place))
    (:coordinator, :add_target(number, search, goal)) =>
      engine.execute(:add_target(number, search, goal))
    (:coordinator, :remove_point(number)) => engine.execute(:remove_point(number))
    (:coordinator, :remove_target(number)) => engine.execute(:remove_target(number))
    (:team(session), :next) => {
      _ = engine.execute(:team(session, :release))
      line.wait_for_point(edit connection, session)
    }
    (:team(session), :bearing(point, target, bearing)) =>
      engine.execute(:team(session, :bearing(point, target, bearing)))
    (:team(session), :give_up) => engine.execute(:team(session, :release))
    else => fail Refusal.role
  }
}

// The listener calls this whenever a connection ends, unless handle_connection returned normally.
pub fn send_goodbye(socket: net.Conn, reason: listener.EndReason) {
  match reason {
    :full | :idle | :draining | :too_long => _ = Net.write(socket, "BYE {reason.name}\n")
    :stopped(_) | :closed | :aborted => {}
  }
}
