// df-tasking --listen HOST:PORT [--data DIR]
//
// Sends direction-finding teams to the observation points where their bearings will help most.
// COORDINATORS and TEAMS list who may sign in. README.md describes them, and the protocol.
import cli
import net
import system
import tasks
import server/listener
import server/state_machine
import ./departures { Departures }
import ./engine { Engine }
import ./line { Line }
import ./sign_in { Tokens }
import ./talk

// A command only comes from a connection, or from the end of one, and by way of a function whose
// claims say which commands it may run.
claim never uses engine.execute except [talk.handle_connection, departures.try_to_end]
claim never uses engine.execute except [talk.begin_session, talk.respond, departures.try_to_end]
claim never uses state_machine.call_all except [engine.execute, state_machine.look_up]

data Options is cli.Cli {
  listen: net.Address,  // where clients connect
  data: cli.File?,      // the folder that holds the tasking (data by default)
}

fn main() {
  system.private_file_modes()  // so that this machine's other users can't read what it saves
  options = cli.read<Options>("df-tasking")
  folder: Path = options.data?.path() else "data"
  tokens = Tokens.from_env()
  with Engine = state_machine.new(), Line = line.new(), Departures = departures.new() {
    engine.run(folder, () => serve(options.listen, tokens))
  }
}

fn serve(address: net.Address, tokens: Tokens) {
  interrupted = engine.list_sessions()  // This has to come before any team can sign in.
  has_listened = listener.serve(
    address.host,
    address.port,
    talk.options,
    port => Console.line("listening on {address.line_with_port(port)}"),
    connection => talk.handle_connection(edit connection, tokens),
    talk.send_goodbye,
    background: () => {
      _ = tasks.all(line.keep_moving, () => departures.return_points(interrupted))
    },
  )
  if not has_listened { tasks.quit(1) }
}
