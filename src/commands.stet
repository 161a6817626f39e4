// The requests that may change something. Each edits a draft of the State, which is discarded if
// the request is refused.
import ./moves { Bays }
import ./plans { Amendment, Proposal }
import ./protocol { Command }
import ./refusal { Refusal }
import ./replies
import ./ships { Job, Obstacle, Ship }
import ./stability { Limits }
import ./state as stored { HistoryKey, State }
import ./values { Gap, Name, Stamp, Ticket }

// Returns the reply.
pub fn run(edit state: State, command: Command) -> Text {
  claim if succeeds { stored.keeps_rules(old state, state) }

  match command {
    :plan(name, proposal) => add_ship(edit state, name, proposal)
    :next(name, crane, range) => next_move(edit state, name, crane, range)
    :done(ticket, stamp) => confirm(edit state, ticket, stamp)
    :abort(ticket) => abort(edit state, ticket)
    :amend(name, amendment) => amend_ship(edit state, name, amendment)
    :limits(name, limits, gap) => set_limits(edit state, name, limits, gap)
    :drop(name) => drop_ship(edit state, name)
  }
}

fn add_ship(edit state: State, name: Name, proposal: Proposal) -> Text {
  claim if succeeds { stored.keeps_rules(old state, state) }

  // A plan that passes its checks is accepted if there's room, and is saved as it was checked.
  claim succeeds
    == ((old state).check_room_for_ship(name) succeeds and plans.check(proposal) succeeds)
  claim if succeeds {
    stored.saves_new_ship(old state, state, name)
      and state.record(name) is some(ship)
      and identical(ship.plan.value, plans.check(proposal))
      and result == replies.planned(ship.plan.value)
  }

  // Otherwise it's told its first fault: EXISTS, then FULL, and then what those checks found.
  claim if (old state).check_room_for_ship(name) fails no_room {
    fails told and told == no_room
  } else if plans.check(proposal) fails fault {
    fails told and told == fault
  }

  state.check_room_for_ship(name)
  ship = Ship(plans.check(proposal))
  state.add_ship(name, ship)
  proof stored.plan_keeps_valid(old state, state, name)
  replies.planned(ship.plan.value)
}

fn next_move(edit state: State, name: Name, crane: Name, range: Bays) -> Text {
  claim if succeeds { stored.keeps_rules(old state, state) }

  // An unknown ship is refused first, even if the crane is busy.
  spec before = old state
  claim if before.is_valid() and before.record(name) is none { fails Refusal.no_ship }

  // A crane that holds a move gets it again, and no other (R12).
  claim if before.record(name) is some(ship)
      and before.job_of_crane(crane) is some((held_on, job)) {
    if held_on == name {
      succeeds and result == replies.move(ship, job) and identical(state, before)
    } else {
      fails Refusal.busy
    }
  }

  // A free crane is never kept waiting while a move in its range can go (R9), unless the tickets or
  // the ship's stamps have run out (R25).
  claim if before.is_valid()
      and before.record(name) is some(ship)
      and before.is_free(crane)
      and ship.choose(range) is some(move) {
    if not ship.is_out_of_stamps() and Ticket.of(before.tickets_issued + 1) is some(ticket) {
      job = Job { move, crane, ticket, floor: ship.progress.latest_stamp }
      succeeds
        and stored.saves_dispatch(before, state, name, job)
        and result == replies.move(ship, job)
    } else {
      fails Refusal.full
    }
  }

  // Otherwise nothing changes, and it's told why (R10).
  claim if before.is_valid()
      and before.record(name) is some(ship)
      and before.is_free(crane)
      and ship.choose(range) is none {
    succeeds
      and identical(state, before)
      and if ship.first_candidate(range) is some(move) {
        any obstacle: Obstacle {
          ships.is_first_obstacle(ship, move, obstacle) and result == replies.wait(move, obstacle)
        }
      } else {
        result == "IDLE"
      }
  }

  var ship = state.ship(name)
  proof stored.valid_for(state, name)
  if state.job_of_crane(crane) is some((held_on, job)) {
    if held_on != name { fail Refusal.busy }
    return replies.move(ship, job)
  }

  if ship.choose(range) is some(number) {
    if ship.is_out_of_stamps() { fail Refusal.full }
    job = ship.dispatch(number, crane, state.issue_ticket())
    state.save_progress(name, ship)
    proof stored.dispatch_keeps_valid(old state, state, name, job)
    return replies.move(ship, job)
  }

  number = ship.first_candidate(range) else return "IDLE"
  replies.wait(number, ship.obstacle(number) else panic("a move with no obstacle is chosen"))
}

fn confirm(edit state: State, ticket: Ticket, stamp: Stamp) -> Text {
  claim if succeeds { stored.keeps_rules(old state, state) }

  // An active move is finished exactly if the stamp is past its floor (R13), and no other DONE
  // changes anything (R15).
  spec before = old state
  claim if before.is_valid() {
    if before.ticket_state(ticket) returns found {
      match found {
        :active(name, index) => if stamp > before.jobs(name)[index].floor {
          succeeds and stored.saves_confirmation(before, state, name, index, stamp)
        } else {
          fails Refusal.early(told) and told == before.jobs(name)[index].floor
        }
        :done(_, first_stamp, _) => if stamp == first_stamp {
          succeeds and identical(state, before)
        } else {
          fails Refusal.conflict
        }
        :stale => fails Refusal.stale
      }
    } else {
      fails Refusal.no_ticket
    }
  }

  // Its reply has the moments that the ship has now, even on a repeat.
  claim if succeeds
      and before.is_valid()
      and before.ticket_state(ticket) returns :active(name, _) | :done(name, _, _) {
    state.record(name) is some(ship) and any position: Size, later: Size {
      result == replies.confirmed(position, later, ship.progress.moments)
    }
  }

  match state.ticket_state(ticket) {
    :active(name, index) => {
      var ship = state.ship(name)
      key: HistoryKey = (name, stamp, ship.progress.active[index].move)
      ship.confirm(index, stamp)
      state.save_progress(name, ship)
      state.add_to_history(key, ticket)
      proof stored.confirmation_keeps_valid(old state, state, name, index, stamp)
      confirmed_reply(state, key)
    }
    :done(name, first_stamp, move) => {
      proof stored.valid_for(state, name)
      if stamp != first_stamp { fail Refusal.conflict }
      confirmed_reply(state, (name, stamp, move))
    }
    :stale => fail Refusal.stale
  }
}

fn confirmed_reply(state: State, key: HistoryKey) -> Text {
  (position, later) = state.place_in_history(key)
  replies.confirmed(position, later, state.ship(key.0).progress.moments)
}

fn abort(edit state: State, ticket: Ticket) -> Text {
  claim if succeeds { stored.keeps_rules(old state, state) }

  // It gives back the move that has this ticket, and no other (R16).
  spec before = old state
  claim if before.is_valid() {
    if before.ticket_state(ticket) returns found {
      match found {
        :active(name, index) => succeeds and stored.saves_abort(before, state, name, index)
        :done(_, _, _) => fails Refusal.conflict
        :stale => succeeds and identical(state, before)
      }
    } else {
      fails Refusal.no_ticket
    }
  }

  match state.ticket_state(ticket) {
    :active(name, index) => {
      var ship = state.ship(name)
      ship.abort(index)
      state.save_progress(name, ship)
      proof stored.abort_keeps_valid(old state, state, name, index)
    }
    :done(_, _, _) => fail Refusal.conflict
    :stale => {}
  }

  "OK"
}

fn amend_ship(edit state: State, name: Name, amendment: Amendment) -> Text {
  claim if succeeds { stored.keeps_rules(old state, state) }

  spec before = old state
  claim if before.is_valid() and before.record(name) is none { fails Refusal.no_ship }

  // It's accepted exactly if R21 allows it, and the amended plan is all that's saved.
  claim if before.record(name) is some(ship) {
    if ship.amended(amendment) fails refusal {
      fails told and told == refusal
    } else {
      succeeds
        and stored.saves_amendment(before, state, name)
        and state.record(name) is some(new_ship)
        and identical(new_ship, ship.amended(amendment))
        and result == replies.amended(new_ship)
    }
  }

  ship = state.ship(name).amended(amendment)
  state.save_plan(name, ship)
  proof stored.amendment_keeps_valid(old state, state, name)
  replies.amended(ship)
}

fn set_limits(edit state: State, name: Name, limits: Limits, gap: Gap) -> Text {
  claim if succeeds { stored.keeps_rules(old state, state) }

  spec before = old state
  claim if before.is_valid() and before.record(name) is none { fails Refusal.no_ship }

  // It's accepted exactly if R23 allows it, and the four values are all that changes.
  claim if before.record(name) is some(ship) {
    if ship.with_limits(limits, gap) fails refusal {
      fails told and told == refusal
    } else {
      succeeds
        and stored.saves_limit_change(before, state, name)
        and state.record(name) is some(new_ship)
        and new_ship.plan.limits == limits
        and new_ship.plan.gap == gap
    }
  }

  ship = state.ship(name).with_limits(limits, gap)
  state.save_plan(name, ship)
  proof stored.limit_change_keeps_valid(old state, state, name)
  "OK"
}

fn drop_ship(edit state: State, name: Name) -> Text {
  claim if succeeds { stored.keeps_rules(old state, state) }

  claim if (old state).is_valid() and (old state).record(name) is none { fails Refusal.no_ship }

  // A ship is dropped exactly if it has no active move (R18).
  claim if (old state).record(name) is some(ship) {
    if ship.progress.active.is_empty() {
      succeeds and stored.saves_drop(old state, state, name)
    } else {
      fails Refusal.busy
    }
  }

  if not state.ship(name).progress.active.is_empty() { fail Refusal.busy }
  state.remove_ship(name)
  proof stored.drop_keeps_valid(old state, state, name)
  "OK"
}
