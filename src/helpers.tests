import ./commands
import ./protocol
import ./queries
import ./state { State }

// The plan of SPEC.md's first example.
pub const example_plan =
  "PLAN v 30 1000 1000 2 A:20:0:1:1,B:10:0:1:2,C:20:4:-1:1 D:B,D:A,D:C,L:E:30:8:1:1"

// Handles a request as talk.stet does, but without a disk. A refused request's draft is discarded.
pub fn send(edit state: State, line: [u8]) -> Text {
  var draft = copy state
  reply = respond(edit draft, line) catch refusal { return refusal.reply() }
  state = draft
  reply
}

fn respond(edit state: State, line: [u8]) -> Text {
  match protocol.parse(line) {
    :query(query) => queries.run(state, query)
    :command(command) => commands.run(edit state, command)
  }
}
