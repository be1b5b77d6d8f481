// Keeps the tasking as a log of commands. Each is on disk before its caller gets an answer, and a
// restart runs it again.
import bytes { Bytes }
import error
import server/state_machine
import ./geometry { Bearing, Place, PointNumber }
import ./refusal { Refusal }
import ./report
import ./tasking { TargetNumber, Tasking }
import ./triangulation { Radius, Search }

pub type Command =
  | add_point(PointNumber, Place)
  | add_target(TargetNumber, Search, goal: Radius)
  | team(name: Text, TeamCommand)

pub type TeamCommand = assign | release | bearing(PointNumber, TargetNumber, Bearing)
pub Command is Bytes

type Query = points | targets | has_work
type QueryResult = listing(Text) | has_work(Bool)

// A command is answered with the text of its reply.
pub shared port Engine = state_machine.Machine<Tasking, Command, Query, Text, Refusal, QueryResult>

// Loads what's saved in `folder`, and runs the engine for as long as `serve` runs.
pub fn run(folder: Path, serve: concurrent fn() fails error.Error) {
  state_machine.run(Engine, folder, Tasking.new, execute: apply, look_up: answer, serve: serve)
}

pub fn execute(command: Command) -> Text { state_machine.execute(Engine, command) }

pub fn list_points() -> Text { listing(:points) }

pub fn list_targets() -> Text { listing(:targets) }

fn listing(query: Query) -> Text {
  :listing(text) = state_machine.look_up(Engine, query) else panic("a listing was asked for")
  text
}

pub fn has_work() -> Bool { state_machine.look_up(Engine, :has_work) is :has_work(true) }

fn apply(edit tasking: Tasking, command: Command) -> Text {
  match command {
    :add_point(number, place) => {
      tasking.add_point(number, place)
      "OK"
    }
    :add_target(number, search, goal) => {
      tasking.add_target(number, search, goal)
      "OK {report.target(tasking, number)}"
    }
    :team(name, team_command) => apply_for_team(edit tasking, name, team_command)
  }
}

fn apply_for_team(edit tasking: Tasking, team: Str, command: TeamCommand) -> Text {
  match command {
    :assign => {
      assignment = tasking.assign(team) else fail Refusal.no_work
      report.orders(tasking, assignment)
    }
    :release => {
      tasking.release(team)
      "OK"
    }
    :bearing(point, target, bearing) => {
      tasking.accept_bearing(team, point, target, bearing)
      "OK {report.target(tasking, target)}"
    }
  }
}

fn answer(tasking: Tasking, query: Query) -> QueryResult {
  match query {
    :points => :listing(report.points(tasking))
    :targets => :listing(report.targets(tasking))
    :has_work => :has_work(tasking.has_work())
  }
}
