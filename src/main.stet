// boarding-desk --listen HOST:PORT [--data DIR]
//
// A console that forms arriving pilgrims into busloads. README.md lists the commands.
import cli
import net
import system
import tasks
import server/listener
import server/saved_state
import ./access { Access }
import ./state { database }
import ./talk

data Options is cli.Cli {
  listen: net.Address,  // where dispatchers connect
  data: cli.File?,      // the folder for the desk's records (data by default)
}

fn serve(address: net.Address, policy: Access, options: listener.Options) {
  has_listened = listener.serve(
    address.host,
    address.port,
    options,
    port => Console.line("listening on {address.line_with_port(port)}"),
    connection => talk.handle_connection(edit connection, policy),
    talk.send_goodbye,
  )
  if not has_listened { tasks.quit(1) }
}

fn main() {
  system.private_file_modes()  // The records hold names and passport numbers.
  options = cli.read<Options>("boarding-desk")
  policy = access.from_settings()
  folder: Path = options.data?.path() else "data"
  with saved_state.Store = database.open_in(folder) {
    database.upkeep().run(() => serve(options.listen, policy, talk.options))
  }
}
