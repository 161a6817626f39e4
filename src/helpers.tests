import ./commands
import ./protocol
import ./queries
import ./state { State }

// Handles a request as talk.stet does, but without a disk. A refused request's draft is discarded.
pub fn send(edit state: State, line: [u8]) -> Text {
  var draft = copy state
  reply = respond(edit draft, line) catch refusal { return refusal.reply() }
  state = draft
  reply
}

fn respond(edit state: State, line: [u8]) -> Text {
  match protocol.parse(line) {
    :query(query) => queries.run(state, query)
    :command(command) => commands.run(edit state, command)
  }
}
