// Keeps the tasking as a log of commands. Each is on disk before its caller gets an answer, and a
// restart runs it again.
import bytes { Bytes }
import error
import server/state_machine
import ./geometry { Place, PointNumber }
import ./refusal { Refusal }
import ./report
import ./tasking { TargetNumber, Tasking }
import ./triangulation { Radius, Search }

pub type Command = add_point(PointNumber, Place) | add_target(TargetNumber, Search, goal: Radius)
pub Command is Bytes

pub type Query = points | targets

// Commands and queries are both answered with the text of their reply.
pub shared port Engine = state_machine.Machine<Tasking, Command, Query, Text, Refusal, Text>

// Loads what's saved in `folder`, and runs the engine for as long as `serve` runs.
pub fn run(folder: Path, serve: concurrent fn() fails error.Error) {
  state_machine.run(Engine, folder, Tasking.new, execute: apply, look_up: answer, serve: serve)
}

pub fn execute(command: Command) -> Text { state_machine.execute(Engine, command) }

pub fn look_up(query: Query) -> Text { state_machine.look_up(Engine, query) }

fn apply(edit tasking: Tasking, command: Command) -> Text {
  match command {
    :add_point(number, place) => {
      tasking.add_point(number, place)
      "OK"
    }
    :add_target(number, search, goal) => {
      tasking.add_target(number, search, goal)
      "OK {report.target(tasking, number)}"
    }
  }
}

fn answer(tasking: Tasking, query: Query) -> Text {
  match query {
    :points => report.points(tasking)
    :targets => report.targets(tasking)
  }
}
