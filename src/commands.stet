// The requests that may change something. Each edits a draft of the State, which is discarded if
// the request is refused.
import ./moves { Bays }
import ./plans { Proposal }
import ./protocol { Command }
import ./refusal { Refusal }
import ./replies
import ./ships { Ship }
import ./state as stored { HistoryKey, State }
import ./values { Name, Stamp, Ticket }

// Returns the reply.
pub fn run(edit state: State, command: Command) -> Text {
  claim if succeeds and (old state).is_valid() { state.is_valid() }

  match command {
    :plan(name, proposal) => add_ship(edit state, name, proposal)
    :next(name, crane, range) => next_move(edit state, name, crane, range)
    :done(ticket, stamp) => confirm(edit state, ticket, stamp)
    :abort(ticket) => abort(edit state, ticket)
    :drop(name) => drop_ship(edit state, name)
  }
}

fn add_ship(edit state: State, name: Name, proposal: Proposal) -> Text {
  claim if succeeds and (old state).is_valid() { state.is_valid() }

  state.check_room_for_ship(name)
  ship = Ship(plans.check(proposal))
  state.add_ship(name, ship)
  proof stored.plan_keeps_valid(old state, state, name)
  replies.planned(ship.plan.value)
}

fn next_move(edit state: State, name: Name, crane: Name, range: Bays) -> Text {
  claim if succeeds and (old state).is_valid() { state.is_valid() }

  var ship = state.ship(name)
  if state.job_of_crane(crane) is some((held_on, job)) {
    if held_on != name { fail Refusal.busy }
    return replies.move(ship, job)
  }

  if ship.choose(range) is some(number) {
    job = ship.dispatch(number, crane, state.issue_ticket())
    state.save_progress(name, ship)
    proof stored.dispatch_keeps_valid(old state, state, name, job)
    return replies.move(ship, job)
  }

  number = ship.first_candidate(range) else return "IDLE"
  replies.wait(number, ship.obstacle(number) else panic("a move with no obstacle is chosen"))
}

fn confirm(edit state: State, ticket: Ticket, stamp: Stamp) -> Text {
  claim if succeeds and (old state).is_valid() { state.is_valid() }

  match state.ticket_state(ticket) {
    :active(name, index) => {
      var ship = state.ship(name)
      key: HistoryKey = (name, stamp, ship.progress.active[index].move)
      ship.confirm(index, stamp)
      state.save_progress(name, ship)
      state.add_to_history(key, ticket)
      proof stored.confirmation_keeps_valid(old state, state, name, index, stamp)
      confirmed_reply(state, key)
    }
    :done(name, first_stamp, move) => {
      if stamp != first_stamp { fail Refusal.conflict }
      confirmed_reply(state, (name, stamp, move))
    }
    :stale => fail Refusal.stale
  }
}

fn confirmed_reply(state: State, key: HistoryKey) -> Text {
  (position, later) = state.place_in_history(key)
  replies.confirmed(position, later, state.ship(key.0).progress.moments)
}

fn abort(edit state: State, ticket: Ticket) -> Text {
  claim if succeeds and (old state).is_valid() { state.is_valid() }

  match state.ticket_state(ticket) {
    :active(name, index) => {
      var ship = state.ship(name)
      ship.abort(index)
      state.save_progress(name, ship)
      proof stored.abort_keeps_valid(old state, state, name, index)
    }
    :done(_, _, _) => fail Refusal.conflict
    :stale => {}
  }

  "OK"
}

fn drop_ship(edit state: State, name: Name) -> Text {
  claim if succeeds and (old state).is_valid() { state.is_valid() }

  if not state.ship(name).progress.active.is_empty() { fail Refusal.busy }
  state.remove_ship(name)
  proof stored.drop_keeps_valid(old state, state, name)
  "OK"
}
