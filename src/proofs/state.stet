// Why each change keeps the stored data valid.
part of state

pub proof fn valid_for(state: State, name: Name) {
  claim if state.is_valid() { state.is_valid_for(name) }
}

pub proof fn boxes_are_known(state: State, name: Name) {
  claim if state.is_valid() and state.record(name) is some(ship) and ship.plan.stow is not none {
    work.is_known(ship)
  }

  valid_for(state, name)
}

proof fn keys_give_confirmations(
  state: State,
  name: Name,
  ship: Ship,
  keys: [HistoryKey],
  confirmations: [Confirmation],
) {
  require state.is_valid() and keys.size == confirmations.size
  require every key in keys { key.0 == name and state.history.row(key) is not none }
  require every key: HistoryKey {
    if key.0 == name and state.history.row(key) is not none { keys.has(key) }
  }

  require every j in 0..keys.size {
    every i in 0..j { keys[i] != keys[j] }
  }

  require every i, confirmation in confirmations {
    keys[i].1 == confirmation.stamp
      and keys[i].2 == confirmation.move
      and timeline.has_true_change(confirmation, ship.plan.value)
  }

  claim timeline.are_confirmations(confirmations, ship.plan.value, state.stamps(name))

  stamps = state.stamps(name)
  prove every i, stamp in stamps {
    if stamp > 0 { keys.has((name, stamp, i + 1)) }
  }
}

// Only one list of stamps fits a ship's rows.
proof fn rows_give_stamps(state: State, name: Name, stamps: [Floor]) {
  require state.has_rows_for(name, stamps)
  require stamps.size == (state.plans.row(name)?.moves.size else 0)
  claim state.stamps(name) == stamps
}

proof fn untouched_stays_valid(before: State, after: State, name: Name) {
  require before.is_valid_for(name) and has_same_rows(before, after, name)
  claim after.is_valid_for(name) and past_is_settled(before, after, name)

  rows_give_stamps(after, name, before.stamps(name))
}

proof fn only_one_needs_proof(before: State, after: State, name: Name, stamps: [Floor]) {
  require before.ships_are_valid() and touches_only(before, after, name)
  require after.has_rows_for(name, stamps)
  require if after.record(name) is some(ship) {
    timeline.is_valid(ship, stamps)
  } else {
    after.plans.row(name) is none and after.progress.row(name) is none and stamps.is_empty()
  }

  require if before.record(name) is some(old_ship) and after.record(name) is some(new_ship) {
    timeline.settles_past(old_ship, before.stamps(name), new_ship, stamps)
  }

  claim after.ships_are_valid() and pasts_are_settled(before, after)

  rows_give_stamps(after, name, stamps)
  prove every other: Name {
    if other != name {
      after.is_valid_for(other) and past_is_settled(before, after, other)
    }
  } by {
    untouched_stays_valid(before, after, other)
  }
}

// No ship has gained a job, and the history has gained no row.
proof fn fewer_stay_distinct(before: State, after: State, name: Name, index: Int?) {
  require before.jobs_are_distinct() and before.done_tickets_are_distinct()
  require touches_only(before, after, name) and after.tickets_issued == before.tickets_issued
  require if index is some(at) {
    0 <= at < before.jobs(name).size and after.jobs(name) == before.jobs(name).without(at)
  } else {
    after.jobs(name).is_empty()
  }

  claim after.jobs_are_distinct()
  claim if every key: HistoryKey {
    after.history.row(key) is none or identical(after.history.row(key), before.history.row(key))
  } {
    after.done_tickets_are_distinct()
  }
}

proof fn new_job_is_distinct(before: State, after: State, name: Name, job: Job, index: Int) {
  require before.jobs_are_distinct() and before.done_tickets_are_distinct()
  require touches_only(before, after, name) and identical(after.history, before.history)
  require before.is_free(job.crane)
    and job.ticket == after.tickets_issued == before.tickets_issued + 1
  require after.jobs(name).get(index) == job
    and after.jobs(name).without(index) == before.jobs(name)
  claim after.jobs_are_distinct()
  claim after.done_tickets_are_distinct()
}

proof fn new_row_is_distinct(before: State, after: State, key: HistoryKey, index: Int) {
  require before.jobs_are_distinct() and before.done_tickets_are_distinct()
  require touches_only(before, after, key.0) and after.tickets_issued == before.tickets_issued
  require 0 <= index < before.jobs(key.0).size
    and after.jobs(key.0) == before.jobs(key.0).without(index)
  require after.history.row(key)?.ticket == before.jobs(key.0)[index].ticket
  require after.history.differs_only_at(before.history, key)
  claim after.done_tickets_are_distinct()
}

pub proof fn plan_keeps_valid(before: State, after: State, name: Name) {
  require saves_new_ship(before, after, name)
  claim if before.is_valid() { after.is_valid() and may_follow(before, after) }

  if before.is_valid() and after.record(name) is some(ship) {
    prove before.is_valid_for(name)
    stamps = range_list(0, ship.plan.moves.size).map(_ => Floor(0))
    fewer_stay_distinct(before, after, name, none)
    only_one_needs_proof(before, after, name, stamps)
  }
}

pub proof fn dispatch_keeps_valid(before: State, after: State, name: Name, job: Job) {
  require saves_dispatch(before, after, name, job)
  claim if before.is_valid() { after.is_valid() and may_follow(before, after) }

  if before.is_valid()
      and before.record(name) is some(old_ship)
      and after.record(name) is some(new_ship) {
    prove before.is_valid_for(name)
    prove every at, added in after.jobs(name) {
      if added == job and after.jobs(name).without(at) == before.jobs(name) {
        after.jobs_are_distinct() and after.done_tickets_are_distinct()
      }
    } by {
      new_job_is_distinct(before, after, name, job, at)
    }

    timeline.dispatch_keeps_valid(old_ship, new_ship, before.stamps(name), job)
    only_one_needs_proof(before, after, name, before.stamps(name))
  }
}

pub proof fn confirmation_keeps_valid(
  before: State,
  after: State,
  name: Name,
  index: Int,
  stamp: Stamp,
) {
  require saves_confirmation(before, after, name, index, stamp)
  claim if before.is_valid() { after.is_valid() and may_follow(before, after) }

  if before.is_valid()
      and before.record(name) is some(old_ship)
      and after.record(name) is some(new_ship) {
    prove before.is_valid_for(name)
    fewer_stay_distinct(before, after, name, index)
    new_row_is_distinct(before, after, (name, stamp, old_ship.progress.active[index].move), index)
    timeline.confirmation_keeps_valid(old_ship, new_ship, before.stamps(name), index, stamp)
    stamps = before.stamps(name).with_item_at(old_ship.progress.active[index].move - 1, stamp)
    only_one_needs_proof(before, after, name, stamps)
  }
}

pub proof fn abort_keeps_valid(before: State, after: State, name: Name, index: Int) {
  require saves_abort(before, after, name, index)
  claim if before.is_valid() { after.is_valid() and may_follow(before, after) }

  if before.is_valid()
      and before.record(name) is some(old_ship)
      and after.record(name) is some(new_ship) {
    prove before.is_valid_for(name)
    fewer_stay_distinct(before, after, name, index)
    timeline.abort_keeps_valid(old_ship, new_ship, before.stamps(name), index)
    only_one_needs_proof(before, after, name, before.stamps(name))
  }
}

pub proof fn amendment_keeps_valid(before: State, after: State, name: Name) {
  require saves_amendment(before, after, name)
  claim if before.is_valid() { after.is_valid() and may_follow(before, after) }

  if before.is_valid()
      and before.record(name) is some(old_ship)
      and after.record(name) is some(new_ship) {
    prove before.is_valid_for(name)
    stamps =
      range_list(0, new_ship.plan.moves.size).map(i => Floor(before.stamps(name).get(i) else 0))
    timeline.amendment_keeps_valid(old_ship, new_ship, before.stamps(name), stamps)
    only_one_needs_proof(before, after, name, stamps)
  }
}

pub proof fn limit_change_keeps_valid(before: State, after: State, name: Name) {
  require saves_limit_change(before, after, name)
  claim if before.is_valid() { after.is_valid() and may_follow(before, after) }

  if before.is_valid()
      and before.record(name) is some(old_ship)
      and after.record(name) is some(new_ship) {
    prove before.is_valid_for(name)
    timeline.limit_change_keeps_valid(old_ship, new_ship, before.stamps(name))
    only_one_needs_proof(before, after, name, before.stamps(name))
  }
}

pub proof fn drop_keeps_valid(before: State, after: State, name: Name) {
  require saves_drop(before, after, name)
  claim if before.is_valid() { after.is_valid() and may_follow(before, after) }

  if before.is_valid() {
    fewer_stay_distinct(before, after, name, none)
    only_one_needs_proof(before, after, name, [])
  }
}
