// stacker --listen HOST:PORT [--data DIR]
//
// A TCP console that stacks advertisements onto newspaper pages. README.md lists the commands.
import cli
import net
import system
import tasks
import server/listener
import server/saved_state
import ./console { Session }
import ./state { State, database }
import ./talk

// An edition changes only through Session.run, so that function's claim covers every change.
claim never uses saved_state.Database.change except [talk.run_and_save]
claim never uses State.add except [Session.run]
claim never uses State.change except [Session.run]
claim never uses State.delete except [Session.run]

data Options is cli.Cli {
  listen: net.Address,  // where designers connect
  data: cli.File?,      // the folder that holds the editions (data by default)
}

fn serve(address: net.Address) {
  has_listened = listener.serve(
    address.host,
    address.port,
    talk.options,
    port => Console.line("listening on {address.line_with_port(port)}"),
    connection => talk.handle_connection(edit connection),
    talk.send_goodbye,
  )
  if not has_listened { tasks.quit(1) }
}

fn main() {
  system.private_file_modes()  // so that this machine's other users can't read what it saves
  options = cli.read<Options>("stacker")
  folder: Path = options.data?.path() else "data"
  with saved_state.Store = database.open_in(folder) {
    database.upkeep().run(() => serve(options.listen))
  }
}
