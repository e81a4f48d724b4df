// pedigree --port N [--data DIR] [--call-memory MIB]
//
// Answers questions about kinship in breeding pedigrees. README.md describes the protocol.
import cli
import net
import system
import tasks
import server/listener
import server/saved_state
import ./state { database }
import ./talk

type Mebibytes = Int where 1 <= it <= 1 << 20

data Options is cli.Cli {
  port: net.Port,                 // where to listen, on this machine
  data: cli.File?,                // the folder that holds the pedigrees (data by default)
  call_memory: Mebibytes = 1024,  // the most memory that one call may use, in MiB
}

fn serve(options: Options) {
  call_limits = tasks.Limits { memory: options.call_memory << 20 }
  has_listened = listener.serve(
    "127.0.0.1",
    options.port,
    talk.options,
    port => Console.line("listening on 127.0.0.1:{port}"),
    connection => talk.handle_connection(edit connection, call_limits),
    talk.send_goodbye,
  )
  if not has_listened { tasks.quit(1) }
}

fn main() {
  system.private_file_modes()  // so that this machine's other users can't read the saved files
  options = cli.read<Options>("pedigree")
  folder: Path = options.data?.path() else "data"
  with saved_state.Store = database.open_in(folder, saved_state.Options {}) {
    database.upkeep().run(() => serve(options))
  }
}
