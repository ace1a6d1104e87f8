// creases --listen HOST:PORT [--data DIR] [--history N]
//
// A server where origami designers edit one crease pattern together. README.md has the protocol.
import cli
import net
import semaphore
import system
import tasks
import server/listener
import server/saved_state
import ./backlog
import ./history
import ./session { database }
import ./talk

data Options is cli.Cli {
  listen: net.Address,                       // where clients connect
  data: cli.File?,                           // the folder that holds the pattern (data by default)
  history: Size = history.default_capacity,  // how many revisions and changes are kept for rebasing
}

fn run_listener(address: net.Address, history_capacity: Size) {
  has_listened = listener.serve(
    address.host,
    address.port,
    talk.options,
    port => Console.line("listening on {address.line_with_port(port)}"),
    connection => talk.handle_connection(edit connection, history_capacity),
    talk.send_goodbye,
  )
  if not has_listened { tasks.quit(1) }
}

// The exit code is 2 for a bad option, 3 if the data is in use, 4 if it's damaged, and 1 for any
// other failure.
fn main() {
  system.private_file_modes()  // so that this machine's other users can't read what it saves
  options = cli.read<Options>("creases")
  data: Path = options.data?.path() else "data"
  with saved_state.Store = database.open_in(data, saved_state.Options {}),
      backlog.Door = semaphore.Semaphore.new(1) {
    database.upkeep().run(() => run_listener(options.listen, options.history))
  }
}
