// The crane move dependency server of SPEC.md. It listens on 127.0.0.1 at the port in PORT, and
// keeps its state in the folder that DATA names.
import net
import settings
import system
import tasks
import server/config
import server/listener
import server/saved_state
import ./disk_space
import ./state { database }
import ./talk

fn run_listener(port: net.Port, folder: Path, max_log_size: Int) {
  has_listened = listener.serve(
    "127.0.0.1",
    port,
    talk.options,
    number => Log.line("listening on 127.0.0.1:{number}"),
    connection => talk.handle_connection(edit connection),
    talk.send_goodbye,
    background: () => disk_space.keep_log_under(max_log_size, folder),
  )
  if not has_listened { tasks.quit(1) }
}

// `max_log_size` is a parameter only for the tests, which can't fill a log of the real size and so
// pass a small one.
fn run_server(max_log_size: Int) {
  system.private_file_modes()  // so that this machine's other users can't read what it saves
  port = settings.port("PORT") else fail config.exit_error(2, "PORT isn't set")
  folder = settings.path("DATA") else "data"  // This is where `database.open` looks.
  with saved_state.Store = database.open() {
    database.upkeep().run(() => run_listener(port, folder, max_log_size))
  }
}

// The exit code is 2 for a bad setting, 3 if the data is in use, 4 if it's damaged, and 1 for any
// other failure.
fn main() { run_server(disk_space.max_log_size) }
