// The requests that only read.
import ./history { Entry }
import ./protocol { Query }
import ./refusal { Refusal }
import ./replies
import ./showing
import ./stability { Axis, Limits }
import ./state as stored { State }
import ./timeline
import ./values { Count, Name, Position }
import ./work

// Returns the reply.
pub fn run(state: State, query: Query) -> Text {
  // It's refused exactly if its ship isn't held, or if it's a SHOW and the stow wasn't kept.
  spec asked = match query {
    :trace(name, _, _) | :status(name) | :show(name) => name
  }

  claim if state.is_valid() {
    if state.record(asked) is none {
      fails Refusal.no_ship
    } else if query is :show(_) and state.record(asked)?.plan.stow is none {
      fails Refusal.no_stow
    } else {
      succeeds
    }
  }

  match query {
    :trace(name, first, count) => read_history(state, name, first, count)
    :status(name) => replies.status(state.ship(name))
    :show(name) => show(state, name)
  }
}

fn show(state: State, name: Name) -> Text {
  // The claims of `showing` hold for the ship that it reports.
  claim if succeeds and state.is_valid() {
    state.record(name) is some(ship)
      and work.is_known(ship)
      and result
        == replies.shown(ship.plan.moves.size, showing.current_stow(ship), showing.open_moves(ship))
  }

  ship = state.ship(name)
  proof stored.boxes_are_known(state, name)
  replies.shown(ship.plan.moves.size, showing.current_stow(ship), showing.open_moves(ship))
}

fn read_history(state: State, name: Name, first: Position, count: Count) -> Text {
  entries = whole_history(state, name)
  page = if first <= entries.size { entries[first - 1..].first_items(count) } else { [] }
  replies.history_page(entries.size, page)
}

fn whole_history(state: State, name: Name) -> List<Entry> {
  claim succeeds == (state.record(name) is not none)
  claim if succeeds and state.is_valid() and state.record(name) is some(ship) {
    timeline.is_history(result, ship.plan.value, state.stamps(name))
  }

  // **P5, in part.** Every entry is within the limits of its time, whatever order the confirmations
  // arrived in. `stored.points_keep_their_limits` shows that its point is settled within those.
  claim if succeeds and state.is_valid() {
    every entry in result {
      every limits: Limits, axis: Axis {
        if state.is_settled(name, timeline.point_of(entry), limits) {
          stability.is_within(entry.moments.on(axis), limits, axis)
        }
      }
    }
  }

  // It ends at the moments that STATUS and DONE report, and at the next dispatch's floor.
  claim if succeeds and state.is_valid() and state.record(name) is some(ship) {
    (result.last()?.moments else ship.plan.start) == ship.progress.moments
      and (result.last()?.confirmation.stamp else 0) == ship.progress.latest_stamp
  }

  ship = state.ship(name)
  confirmations = state.confirmations(name)
  entries = history.replay(ship.plan.start, confirmations)

  spec stamps = state.stamps(name)
  proof {
    if state.is_valid() {
      timeline.replay_gives_history(entries, confirmations, ship.plan.value, stamps)
      timeline.history_ends_at_record(entries, ship, stamps)
      timeline.history_is_within_limits(entries, ship, stamps)
    }
  }

  entries
}
