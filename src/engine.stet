// Keeps the tasking as a log of commands. Each is on disk before its caller gets an answer, and a
// restart runs it again.
import bytes { Bytes }
import error
import server/state_machine
import ./ellipse { Ellipse }
import ./geometry { Bearing, Place, PointNumber }
import ./refusal { Refusal }
import ./reply { Kind, Reply }
import ./report
import ./sessions { Session, Sessions }
import ./target { Goal, Target }
import ./tasking { TargetNumber, Tasking }
import ./triangulation { Search }

pub type State { tasking: Tasking = Tasking(), sessions: Sessions = Sessions() }
pub State is Bytes { is_saved = true }

fn State.new() -> State {
  claim result.strands_no_point()

  State {}
}

pub type Command =
  | add_point(PointNumber, Place)
  | add_target(TargetNumber, Search, goal: Goal)
  | remove_point(PointNumber)
  | remove_target(TargetNumber)
  | remove_bearing(TargetNumber, from: Place)
  | sign_in(Session)
  | team(Session, TeamCommand)
  | retry(TargetNumber)
  | unblock(PointNumber)
  | set_goal(TargetNumber, goal: Goal)

pub type TeamCommand =
  | assign
  | release
  | bearing(PointNumber, TargetNumber, Bearing)
  | disconnect
  | silence(PointNumber, TargetNumber)
  | block(PointNumber)

pub Command is Bytes

type Query =
  | points
  | targets
  | stalled
  | bearings(TargetNumber)
  | silences(TargetNumber)
  | orders(Session)
  | has_work
  | sessions

type QueryResult = listing(Text) | orders(Text) | missing | has_work(Bool) | sessions(List<Session>)

pub shared port Engine = state_machine.Machine<State, Command, Query, Reply, Refusal, QueryResult>

// Loads what's saved in `folder`, and runs the engine for as long as `serve` runs.
pub fn run(folder: Path, serve: concurrent fn() fails error.Error) {
  config = state_machine.Config<Command> { may_grow: may_grow }
  state_machine.run(Engine, folder, State.new, config, apply, answer, serve)
}

// When memory is short, the other commands still run, so that room can be made.
fn may_grow(command: Command) -> Bool {
  command is :add_point(_, _) | :add_target(_, _, _) | :team(_, :bearing(_, _, _) | :silence(_, _))
}

pub fn execute(command: Command) -> Reply {
  claim before state_machine.execute<State, Command>(_, logged) { logged == command }
  claim if succeeds {
    state_machine.execute<State, Command, Query, Reply> returned result
  }

  state_machine.execute(Engine, command)
}

pub fn list_points() -> Text { listing(:points) }

pub fn list_targets() -> Text { listing(:targets) }

pub fn list_stalled() -> Text { listing(:stalled) }

pub fn list_bearings(target: TargetNumber) -> Text { listing(:bearings(target)) }

pub fn list_silences(target: TargetNumber) -> Text { listing(:silences(target)) }

fn listing(query: Query) -> Text {
  match state_machine.look_up(Engine, query) {
    :listing(text) => text
    :missing => fail Refusal.missing
    :orders(_) | :has_work(_) | :sessions(_) => panic("a listing was asked for")
  }
}

// The team's GO line. It's none if the team has no point, or this connection has been replaced.
pub fn find_orders(session: Session) -> Text? {
  claim before state_machine.look_up<State, Command, Query>(_, query) { query == :orders(session) }
  claim if succeeds {
    any state_machine.look_up<State, Command, Query, Reply, Refusal, QueryResult> returned found {
      if found is :orders(text) { result == text } else { result is none }
    }
  }

  :orders(text) = state_machine.look_up(Engine, :orders(session)) else return none
  text
}

pub fn has_work() -> Bool { state_machine.look_up(Engine, :has_work) is :has_work(true) }

pub fn list_sessions() -> List<Session> {
  :sessions(list) = state_machine.look_up(Engine, :sessions) else panic("sessions were asked for")
  list
}

// Whether a command is to be carried out, and not refused.
spec fn State.allows(self, command: Command) -> Bool {
  match command {
    :add_point(number, _) => not @tasking.points.has(number) and @tasking.points.size < 10_000
    :add_target(number, _, _) => @tasking.is_unused(number) and @tasking.targets.size < 1_000
    :remove_point(number) => @tasking.points.has(number)
    :remove_target(number) | :set_goal(number, _) => @tasking.targets.has(number)
    :remove_bearing(target, from) => @tasking.has_bearing(target, from)
    :retry(target) => @tasking.is_open(target)
    :unblock(point) => @tasking.blocked.has(point)
    :sign_in(_) => true
    :team(session, _) if @sessions.id_of(session.team) != session.id => false
    :team(_, :assign) => @tasking.has_work_for_any_target()
    :team(session, :bearing(point, target, _)) => @tasking.may_report(session.team, point, target)
    :team(session, :silence(point, target)) =>
      @tasking.may_report_silence(session.team, point, target)
    :team(session, :block(point)) => @tasking.is_sent_to(session.team, point)
    :team(_, :release | :disconnect) => true
  }
}

// All that a command does to the tasking. A team's command acts under its session's name alone.
spec fn is_carried_out(command: Command, before: Tasking, after: Tasking) -> Bool {
  match command {
    :add_point(number, place) =>
      after.points.get(number) == place and after.differs_only_in_point(before, number)
    :add_target(number, search, goal) => after.targets.get(number) is some(added)
      and added.is_new(search, goal)
      and after.differs_only_in_target(before, number)
    :remove_point(number) =>
      not after.points.has(number) and after.differs_only_in_point(before, number)
    :remove_target(number) =>
      not after.targets.has(number) and after.differs_only_in_target(before, number)
    :remove_bearing(target, from) => after.has_removed(before, target, from)
    :retry(target) => after.has_forgotten_silences(before, target)
    :unblock(point) => after.has_unblocked(before, point)
    :set_goal(target, goal) => after.has_set_goal(before, target, goal)
    :sign_in(_) => identical(after, before)
    :team(session, :assign) => after.assignments.get(session.team) is some(chosen)
      and before.is_right_choice(chosen)
      and after.differs_only_for(before, session.team)
    :team(session, :release | :disconnect) =>
      not after.assignments.has(session.team) and after.differs_only_for(before, session.team)
    :team(_, :bearing(point, target, bearing)) => after.has_recorded(before, point, target, bearing)
    :team(_, :silence(point, target)) => after.has_added_silence(before, point, target)
    :team(session, :block(point)) => after.has_blocked(before, session.team, point)
  }
}

// A team that has a point has a session, whose end will return it.
spec fn State.strands_no_point(self) -> Bool {
  every team, _ in @tasking.assignments { @sessions.id_of(team) is not none }
}

fn apply(edit state: State, command: Command) -> Reply {
  claim succeeds == (old state).allows(command)
  claim if succeeds { is_carried_out(command, old state.tasking, state.tasking) }
  claim if fails { identical(state, old state) }
  claim if (old state).strands_no_point() { state.strands_no_point() }

  // A silence or a block, or undoing one, never moves an ellipse, or closes or reopens a target.
  claim if command is :retry(_) | :unblock(_) | :team(_, :silence(_, _) | :block(_)) {
    every number, before in old state.tasking.targets {
      state.tasking.targets.get(number) is some(now)
        and identical(now.fix, before.fix)
        and now.is_within_goal() == before.is_within_goal()
    }
  }

  // A new goal never loses a bearing or a silence, on any target.
  claim if command is :set_goal(_, _) {
    every number, before in old state.tasking.targets {
      state.tasking.targets.get(number) is some(now)
        and identical(now.bearings, before.bearings)
        and identical(now.silences, before.silences)
    }
  }

  // A target has the last goal that was accepted for it.
  claim every number, now in state.tasking.targets {
    match command {
      :add_target(target, _, goal) | :set_goal(target, goal) if succeeds and target == number =>
        now.goal == goal
      else => (old state.tasking.targets).get(number)?.goal == now.goal
    }
  }

  // Only a team's own sign-in or disconnect changes which connection speaks for it.
  claim if succeeds {
    every team: Text {
      id = state.sessions.id_of(team)
      match command {
        :sign_in(session) if session.team == team => id == session.id
        :team(session, :disconnect) if session.team == team => id is none
        else => id == (old state.sessions).id_of(team)
      }
    }
  }

  // A team is told the point that it has, when it's sent out and when it signs in again.
  claim if succeeds and command is :sign_in(session) | :team(session, :assign) {
    if state.tasking.assignments.get(session.team) is some(held) {
      result == Reply { text: report.orders(state.tasking, held), kind: :orders }
    } else {
      result == Reply { text: "OK", kind: :other }
    }
  }

  // No other reply counts as orders, and just a bearing's or a silence's counts as a report.
  claim if succeeds and command is not :sign_in(_) | :team(_, :assign) {
    is_report = command is :team(_, :bearing(_, _, _) | :silence(_, _))
    result.kind == if is_report { Kind.accepted_report } else { Kind.other }
  }

  // A panic here would end the server. Only an ellipse that has no finite size or position can
  // cause one, and target.tests searches for those.
  claim never panics except [
    Ellipse.size,
    Ellipse.size_if_narrowed,
    Target.update_fix,
    report.whole,
  ]
  claim terminates

  match command {
    :add_point(number, place) => {
      state.tasking.add_point(number, place)
      Reply("OK")
    }
    :add_target(number, search, goal) => {
      state.tasking.add_target(number, search, goal)
      Reply("OK {report.target(state.tasking, number)}")
    }
    :remove_point(number) => {
      state.tasking.remove_point(number)
      Reply("OK")
    }
    :remove_target(number) => {
      state.tasking.remove_target(number)
      Reply("OK")
    }
    :remove_bearing(target, from) => {
      state.tasking.remove_bearing(target, from)
      Reply("OK {report.target(state.tasking, target)}")
    }
    :retry(target) => {
      state.tasking.forget_silences(target)
      Reply("OK")
    }
    :unblock(point) => {
      state.tasking.unblock(point)
      Reply("OK")
    }
    :set_goal(target, goal) => {
      state.tasking.set_goal(target, goal)
      Reply("OK {report.target(state.tasking, target)}")
    }
    :sign_in(session) => {
      state.sessions.begin(session)
      assignment = state.tasking.assignments.get(session.team) else return Reply("OK")
      Reply(report.orders(state.tasking, assignment), :orders)
    }
    :team(session, team_command) => apply_for_team(edit state, session, team_command)
  }
}

fn apply_for_team(edit state: State, session: Session, command: TeamCommand) -> Reply {
  // A connection that has been replaced can't change anything, not even by ending.
  claim if not (old state.sessions).is_latest(session) { fails and identical(state, old state) }

  // Otherwise a team that gives up or disconnects always returns its point.
  claim if (old state.sessions).is_latest(session) and command is :release | :disconnect {
    succeeds and not state.tasking.assignments.has(session.team)
  }

  if not state.sessions.is_latest(session) { fail Refusal.replaced }
  match command {
    :assign => {
      assignment = state.tasking.assign(session.team) else fail Refusal.no_work
      Reply(report.orders(state.tasking, assignment), :orders)
    }
    :release => {
      state.tasking.release(session.team)
      Reply("OK")
    }
    :bearing(point, target, bearing) => {
      state.tasking.accept_bearing(session.team, point, target, bearing)
      Reply("OK {report.target(state.tasking, target)}", :accepted_report)
    }
    :silence(point, target) => {
      state.tasking.accept_silence(session.team, point, target)
      Reply("OK {report.target(state.tasking, target)}", :accepted_report)
    }
    :block(point) => {
      state.tasking.block(session.team, point)
      Reply("OK")
    }
    :disconnect => {
      state.sessions.end(session.team)
      state.tasking.release(session.team)
      Reply("OK")
    }
  }
}

fn answer(state: State, query: Query) -> QueryResult {
  claim if query is :orders(session) and state.sessions.is_latest(session) {
    if state.tasking.assignments.get(session.team) is some(held) {
      result is :orders(text) and text == report.orders(state.tasking, held)
    } else {
      result is :missing
    }
  }

  claim if query is :has_work { result == :has_work(state.tasking.has_work_for_any_target()) }

  match query {
    :points => :listing(report.points(state.tasking))
    :targets => :listing(report.targets(state.tasking))
    :stalled => :listing(report.stalled(state.tasking))
    :bearings(number) => {
      found = state.tasking.targets.get(number) else return :missing
      :listing(report.bearings(found))
    }
    :silences(number) => {
      found = state.tasking.targets.get(number) else return :missing
      :listing(report.silences(found))
    }
    :orders(session) => {
      if not state.sessions.is_latest(session) { return :missing }
      held = state.tasking.assignments.get(session.team) else return :missing
      :orders(report.orders(state.tasking, held))
    }
    :has_work => :has_work(state.tasking.has_work())
    :sessions => :sessions(state.sessions.list())
  }
}
