// Why each change keeps the stored data valid.
part of state

// Only one list of stamps fits a ship's rows.
proof fn rows_give_stamps(state: State, name: Name, stamps: [Floor]) {
  require state.has_rows_for(name, stamps)
  require stamps.size == (state.plans.row(name)?.moves.size else 0)
  claim state.stamps(name) == stamps

  prove every i, stamp in stamps { state.stamp_of(name, i + 1) == stamp }
}

proof fn untouched_stays_valid(before: State, after: State, name: Name) {
  require before.is_valid_for(name) and has_same_rows(before, after, name)
  claim after.is_valid_for(name)

  rows_give_stamps(after, name, before.stamps(name))
}

proof fn only_one_needs_proof(before: State, after: State, name: Name, stamps: [Floor]) {
  require before.is_valid() and touches_only(before, after, name)
  require after.has_rows_for(name, stamps)
  require if after.record(name) is some(ship) {
    timeline.is_valid(ship, stamps)
  } else {
    after.plans.row(name) is none and after.progress.row(name) is none and stamps.is_empty()
  }

  claim after.is_valid()

  rows_give_stamps(after, name, stamps)
  prove every other: Name {
    if other != name { after.is_valid_for(other) }
  } by {
    untouched_stays_valid(before, after, other)
  }
}

pub proof fn plan_keeps_valid(before: State, after: State, name: Name) {
  require is_plan(before, after, name)
  claim if before.is_valid() { after.is_valid() }

  if before.is_valid() and after.record(name) is some(ship) {
    prove before.is_valid_for(name)
    stamps = range_list(0, ship.plan.moves.size).map(_ => Floor(0))
    timeline.new_ship_is_valid(ship, stamps)
    only_one_needs_proof(before, after, name, stamps)
  }
}

pub proof fn dispatch_keeps_valid(before: State, after: State, name: Name, job: Job) {
  require is_dispatch(before, after, name, job)
  claim if before.is_valid() { after.is_valid() }

  if before.is_valid() and before.record(name) is some(was) and after.record(name) is some(now) {
    prove before.is_valid_for(name)
    timeline.dispatch_keeps_valid(was, now, before.stamps(name), job)
    only_one_needs_proof(before, after, name, before.stamps(name))
  }
}

pub proof fn confirmation_keeps_valid(
  before: State,
  after: State,
  name: Name,
  index: Int,
  stamp: Stamp,
) {
  require is_confirmation(before, after, name, index, stamp)
  claim if before.is_valid() { after.is_valid() }

  if before.is_valid() and before.record(name) is some(was) and after.record(name) is some(now) {
    prove before.is_valid_for(name)
    timeline.confirmation_keeps_valid(was, now, before.stamps(name), index, stamp)
    stamps = before.stamps(name).with_item_at(was.progress.active[index].move - 1, stamp)
    only_one_needs_proof(before, after, name, stamps)
  }
}

pub proof fn abort_keeps_valid(before: State, after: State, name: Name, index: Int) {
  require is_abort(before, after, name, index)
  claim if before.is_valid() { after.is_valid() }

  if before.is_valid() and before.record(name) is some(was) and after.record(name) is some(now) {
    prove before.is_valid_for(name)
    timeline.abort_keeps_valid(was, now, before.stamps(name), index)
    only_one_needs_proof(before, after, name, before.stamps(name))
  }
}

pub proof fn drop_keeps_valid(before: State, after: State, name: Name) {
  require is_drop(before, after, name)
  claim if before.is_valid() { after.is_valid() }

  if before.is_valid() { only_one_needs_proof(before, after, name, []) }
}
