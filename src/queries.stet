// The requests that only read.
import ./history
import ./protocol { Query }
import ./replies
import ./state { State }
import ./values { Count, Name, Position }

// Returns the reply.
pub fn run(state: State, query: Query) -> Text {
  match query {
    :trace(name, first, count) => read_history(state, name, first, count)
    :status(name) => replies.status(state.ship(name))
  }
}

fn read_history(state: State, name: Name, first: Position, count: Count) -> Text {
  ship = state.ship(name)
  entries = history.replay(ship.plan.start, state.confirmations(name))
  page = if first <= entries.size { entries[first - 1..].first_items(count) } else { [] }
  replies.history_page(entries.size, page)
}
