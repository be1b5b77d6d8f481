// Handles one connection: it reads each line, carries it out, and sends the reply.
import error
import net
import tasks
import server/listener
import ./engine
import ./protocol { Request, Role }
import ./refusal { Refusal }
import ./sign_in { Tokens }

const max_line_size = 1_024

pub const options: listener.Options = listener.Options {
  files_per_connection: 0,
  idle_timeout: 30s,  // This only applies until the client has signed in.
  request_read_timeout: 2m,
  shutdown_timeout: 4s,
  limits: tasks.Limits { cpu: :per_slice(10s), memory: 8 << 20 },
}

pub fn handle_connection(edit connection: listener.Connection, tokens: Tokens) {
  connection.mark_idle()
  line = connection.read_line(max_line_size)
  greeting = protocol.parse_greeting(line) catch e { return connection.send("ERR {e.name}\n") }
  _name = tokens.verify(connection.socket, greeting) catch e {
    return connection.send("ERR {e.name}\n")
  }

  connection.send("OK\n")

  // A team may walk for hours between requests. TCP keepalive finds a connection that's dead.
  connection.idle_timeout = forever
  loop {
    connection.mark_idle()  // A shutdown doesn't wait for a connection that is between requests.
    request_line = connection.read_line(max_line_size)
    reply = respond(greeting.role, protocol.parse(request_line)) catch e {
      match e {
        Refusal(reason) => "ERR {reason.name}"
        error.Error(failure) => {
          Log.line("can't carry out a request: {failure}")
          "ERR down"
        }
      }
    }

    connection.send("{reply}\n")
  }
}

fn respond(role: Role, request: Request) -> Text {
  match (role, request) {
    (_, :list_points) => engine.look_up(:points)
    (_, :list_targets) => engine.look_up(:targets)
    (:coordinator, :add_point(number, place)) => engine.execute(:add_point(number, place))
    (:coordinator, :add_target(number, search, goal)) =>
      engine.execute(:add_target(number, search, goal))
    (:team, :add_point(_, _) | :add_target(_, _, _)) => fail Refusal.role
  }
}

// The listener calls this whenever a connection ends, unless handle_connection returned normally.
pub fn send_goodbye(socket: net.Conn, reason: listener.EndReason) {
  match reason {
    :full | :idle | :draining | :too_long => _ = Net.write(socket, "BYE {reason.name}\n")
    :stopped(_) | :closed | :aborted => {}
  }
}
