// Handles one connection. A change gets its reply only once it's safely on disk, and a query
// sees only what's on disk.
import error
import net
import server/listener
import server/rules
import ./commands
import ./protocol
import ./queries
import ./refusal { Refusal }
import ./state { database }

const max_line_size = 2_097_152

// SPEC.md puts no time limit on a client. Every client is on this machine, so the system closes the
// connection of one that dies.
pub const options: listener.Options = listener.Options {
  idle_timeout: forever,
  read_timeout: forever,
  write_timeout: forever,
  shutdown_timeout: 4s,
}

pub fn handle_connection(edit connection: listener.Connection) {
  loop {
    connection.mark_idle()  // A shutdown doesn't wait for a connection that is between requests.
    reply = answer_request(edit connection) catch e {
      match e {
        Refusal(refusal) => refusal.reply()
        listener.EndReason(reason) => fail reason
        error.Error(failure) => {
          Log.line("can't save a change: {failure}")

          // An ERR promises that nothing changed, so if that isn't known, there's no reply.
          if not failure.had_no_effect() { return }
          Refusal.unavailable.reply()
        }
      }
    }

    connection.send("{reply}\n")
  }
}

// The server sends nothing unasked.
pub fn send_goodbye(_socket: net.Conn, _reason: listener.EndReason) {}

fn answer_request(edit connection: listener.Connection) -> Text {
  match protocol.parse(read_request(edit connection)) {
    :query(query) => queries.run(database.state(), query)
    :command(command) => {
      connection.flush()  // Earlier replies needn't wait for this change to reach the disk.
      database.change(rules.no_caller(), (state, _) => commands.run(edit state, command))
    }
  }
}

fn read_request(edit connection: listener.Connection) -> List<u8> {
  line = connection.read_line(max_line_size) catch :too_long {
    connection.skip_line()
    fail Refusal.too_long
  }

  // The limit is on all that comes before the LF, but read_line doesn't count a CR.
  if connection.had_crlf and line.size == max_line_size { fail Refusal.too_long }
  line
}
