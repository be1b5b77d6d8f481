// Handles one connection: it reads each line, carries it out, and sends the reply.
import error
import net
import sockets { Sockets }
import tasks
import server/listener
import ./departures { Presence }
import ./engine { Command }
import ./line
import ./protocol { Request }
import ./refusal { Refusal }
import ./repeats { Repeats }
import ./reply { Reply }
import ./sessions { Session }
import ./sign_in { Tokens }

const max_line_size = 1_024
const max_unanswered_time = 3m

pub const options: listener.Options = listener.Options {
  files_per_connection: 0,
  idle_timeout: 30s,  // This only applies until the client has signed in.
  request_read_timeout: 2m,
  shutdown_timeout: 4s,
  limits: tasks.Limits { cpu: :per_slice(10s), memory: 8 << 20 },
}

pub fn handle_connection(edit connection: listener.Connection, tokens: Tokens) {
  // A connection signs in once, and each of its commands is under that token's role and name.
  claim Tokens.verify.calls.size <= 1
  claim before engine.execute(command) {
    any Tokens.verify(_, _, greeting) returned name {
      match command {
        :sign_in(session) | :team(session, _) => greeting.role is :team and session.team == name
        else => greeting.role is :coordinator
      }
    }
  }

  // Before a team does anything, the system has been asked to drop its link if that goes dead.
  claim before engine.execute(command) {
    if command is :sign_in(_) | :team(_, _) {
      last Sockets.set_option(link, :user_timeout, limit) returned _
        and link == old connection.socket
        and limit is :time(silence)
        and 2m <= silence <= 3m
    }
  }

  connection.mark_idle()
  first_line = connection.read_line(max_line_size)
  greeting = protocol.parse_greeting(first_line) catch e {
    return connection.send("ERR {e.name}\n")
  }

  name = tokens.verify(connection.socket, greeting) catch e {
    return connection.send("ERR {e.name}\n")
  }

  match greeting.role {
    :coordinator => serve_requests(edit connection, :coordinator, Reply("OK"))
    :team => serve_team(edit connection, name)
  }
}

fn serve_team(edit connection: listener.Connection, team: Str) {
  drop_when_dead(connection.socket)

  // This comes before the sign-in, since one that fails may still have been saved.
  presence = Presence(team)
  reply = begin_session(presence.session) catch e {
    Log.line("can't sign a team in: {e}")
    return connection.send("ERR down\n")
  }

  serve_requests(edit connection, :team(presence.session, Repeats()), reply)
}

// Keepalive only checks a link that has nothing to deliver. Without a limit, the system would go on
// resending a reply for a quarter of an hour.
fn drop_when_dead(socket: net.Conn) {
  if Sockets.set_option(socket, :user_timeout, :time(max_unanswered_time)) is :failed(reason) {
    Log.line("can't limit how long a dead link keeps its point: {reason}")
  }
}

fn begin_session(session: Session) -> Reply {
  claim before engine.execute(command) { command == :sign_in(session) }

  engine.execute(:sign_in(session))
}

type Caller = coordinator | team(Session, Repeats)

spec fn Caller.session(self) -> Session? {
  if self is :team(session, _) { session } else { none }
}

fn Caller.send_reply(edit self, edit connection: listener.Connection, reply: Reply) {
  match edit self {
    :coordinator => connection.send("{reply.text}\n")
    :team(_, repeats) => repeats.send_reply(edit connection, reply)
  }
}

// `welcome` is the reply to the caller's sign-in.
fn serve_requests(edit connection: listener.Connection, take caller: Caller, welcome: Reply) {
  // What's carried out is the line that was just read.
  claim before respond(_, asking, request) {
    asking.session() == caller.session()
      and last protocol.parse(parsed) returned request
      and last listener.Connection.read_line returned read
      and parsed == read
  }

  claim after protocol.parse returned request { respond(request: request) called }

  caller.send_reply(edit connection, welcome)

  // A team may walk for hours between requests, and it's the system that finds a dead link.
  connection.idle_timeout = forever
  loop {
    connection.mark_idle()  // A shutdown doesn't wait for a connection that is between requests.
    request_line = connection.read_line(max_line_size)
    reply = respond(edit connection, caller, protocol.parse(request_line)) catch e {
      match e {
        listener.EndReason(reason) => fail reason
        Refusal(:replaced) => return connection.send("ERR replaced\n")
        Refusal(reason) => Reply("ERR {reason.name}")
        error.Error(failure) => {
          Log.line("can't carry out a request: {failure}")
          Reply("ERR down")
        }
      }
    }

    caller.send_reply(edit connection, reply)
  }
}

// The command whose answer is the reply to a request. It's none if the request is only for a
// listing, or isn't for this caller's role.
spec fn command_for(caller: Caller, request: Request) -> Command? {
  match (caller, request) {
    (:coordinator, :add_point(number, place)) => :add_point(number, place)
    (:coordinator, :add_target(number, search, goal)) => :add_target(number, search, goal)
    (:coordinator, :remove_point(number)) => :remove_point(number)
    (:coordinator, :remove_target(number)) => :remove_target(number)
    (:coordinator, :remove_bearing(target, from)) => :remove_bearing(target, from)
    (:coordinator, :retry(target)) => :retry(target)
    (:coordinator, :unblock(point)) => :unblock(point)
    (:coordinator, :set_goal(target, goal)) => :set_goal(target, goal)
    (:team(session, _), :next) => :team(session, :assign)
    (:team(session, _), :bearing(point, target, bearing)) =>
      :team(session, :bearing(point, target, bearing))
    (:team(session, _), :silence(point, target)) => :team(session, :silence(point, target))
    (:team(session, _), :block(point)) => :team(session, :block(point))
    (:team(session, _), :give_up) => :team(session, :release)
    else => none
  }
}

fn respond(edit connection: listener.Connection, caller: Caller, request: Request) -> Reply {
  // A request runs only its own command, except that NEXT first returns the team's point.
  claim before engine.execute(command) {
    command == command_for(caller, request)
      or (request is :next and caller is :team(session, _) and command == :team(session, :release))
  }

  // There's no way to a point but through the line.
  claim before engine.execute(command) {
    if command is :team(_, :assign) { line.has_turn() }
  }

  // Each reaches the engine, or for NEXT the line, and it's the engine's answer that's returned.
  claim if request is not :next and command_for(caller, request) is some(command) {
    engine.execute(command) called and if succeeds { engine.execute(command) returned result }
  }

  claim if request is :next and caller is :team(session, repeats) {
    Repeats.answer_next(repeats, _, session) called
      and if succeeds { Repeats.answer_next(repeats, _, session) returned result }
  }

  // Nothing gets around the rule for repeats.
  claim never uses line.wait_for_point except [Repeats.answer_next]
  claim before Repeats.answer_next(repeats, _, session) { caller == :team(session, repeats) }
  claim before engine.execute {
    if request is :next and caller is :team(_, repeats) and repeats.is_line_early() {
      engine.find_orders returned none
    }
  }

  match (caller, request) {
    (_, :list_points) => Reply(engine.list_points())
    (_, :list_targets) => Reply(engine.list_targets())
    (_, :list_stalled) => Reply(engine.list_stalled())
    (_, :list_bearings(target)) => Reply(engine.list_bearings(target))
    (_, :list_silences(target)) => Reply(engine.list_silences(target))
    (:coordinator, :add_point(number, place)) => engine.execute(:add_point(number, place))
    (:coordinator, :add_target(number, search, goal)) =>
      engine.execute(:add_target(number, search, goal))
    (:coordinator, :remove_point(number)) => engine.execute(:remove_point(number))
    (:coordinator, :remove_target(number)) => engine.execute(:remove_target(number))
    (:coordinator, :remove_bearing(target, from)) => engine.execute(:remove_bearing(target, from))
    (:coordinator, :retry(target)) => engine.execute(:retry(target))
    (:coordinator, :unblock(point)) => engine.execute(:unblock(point))
    (:coordinator, :set_goal(target, goal)) => engine.execute(:set_goal(target, goal))
    (:team(session, repeats), :next) => repeats.answer_next(edit connection, session)
    (:team(session, _), :bearing(point, target, bearing)) =>
      engine.execute(:team(session, :bearing(point, target, bearing)))
    (:team(session, _), :silence(point, target)) =>
      engine.execute(:team(session, :silence(point, target)))
    (:team(session, _), :block(point)) => engine.execute(:team(session, :block(point)))
    (:team(session, _), :give_up) => engine.execute(:team(session, :release))
    else => fail Refusal.role
  }
}

// The listener calls this whenever a connection ends, unless handle_connection returned normally.
pub fn send_goodbye(socket: net.Conn, reason: listener.EndReason) {
  match reason {
    :full | :idle | :draining | :too_long => _ = Net.write(socket, "BYE {reason.name}\n")
    :stopped(_) | :closed | :aborted => {}
  }
}
