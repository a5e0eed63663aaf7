// obstacles --listen HOST:PORT [--data DIR]
//
// Keeps the heights that crews report along link paths. README.md has the protocol.
import cli
import net
import system
import server/config
import server/listener
import server/state_machine
import ./state { Engine }
import ./talk

data Options is cli.Cli {
  listen: net.Address,  // where crews and planners connect
  data: cli.File?,      // the folder that holds the heights (data by default)
}

fn serve(address: net.Address) {
  has_listened = listener.serve(
    address.host,
    address.port,
    talk.options,
    port => Console.line("listening on {address.line_with_port(port)}"),
    connection => talk.handle_connection(edit connection),
    talk.send_goodbye,
  )
  if not has_listened { fail config.exit_error(1, "couldn't listen") }
}

// The exit code is:
// - 0 after a clean shutdown.
// - 2 for a bad option, for data that another build left in a crash and has to open first, or for
//   missing data if DATA_THERE=1 is set.
// - 3 if another server is using the data.
// - 4 if the data is damaged.
// - 1 for any other failure.
fn main() {
  system.private_file_modes()
  options = cli.read<Options>("obstacles")
  folder: Path = options.data?.path() else "data"
  with Engine = state_machine.new() { state.run(folder, () => serve(options.listen)) }
}
