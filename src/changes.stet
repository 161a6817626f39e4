// What each kind of change does to the stored data, as the claims in commands.stet state it. Each
// `saves_` term is about the whole State. What it does to one ship's record is in ship_rules.stet.
part of state

// ## What a command leaves alone

pub spec fn has_same_history(before: State, after: State, name: Name) -> Bool {
  every key: HistoryKey {
    if key.0 == name { identical(after.history.row(key), before.history.row(key)) }
  }
}

pub spec fn has_same_rows(before: State, after: State, name: Name) -> Bool {
  identical(after.plans.row(name), before.plans.row(name))
    and identical(after.progress.row(name), before.progress.row(name))
    and has_same_history(before, after, name)
}

// No other ship's plan, progress or history has changed.
pub spec fn touches_only(before: State, after: State, name: Name) -> Bool {
  every other: Name {
    if other != name { has_same_rows(before, after, other) }
  }
}

// What NEXT, DONE and ABORT share: no plan and no other ship has changed, and a sound ship is still
// sound.
spec fn keeps_plan(before: State, after: State, name: Name) -> Bool {
  old_ship = before.record(name) else return false
  new_ship = after.record(name) else return false
  touches_only(before, after, name)
    and identical(after.plans, before.plans)
    and identical(new_ship.plan, old_ship.plan)
    and if ships.is_sound(old_ship) { ships.is_sound(new_ship) }
}

// What AMEND and LIMITS share: no job, ticket, history, moment or other ship has changed, and a
// sound ship is still sound.
spec fn keeps_work(before: State, after: State, name: Name) -> Bool {
  old_ship = before.record(name) else return false
  new_ship = after.record(name) else return false
  touches_only(before, after, name)
    and after.plans.size() == before.plans.size()
    and identical(after.progress, before.progress)
    and identical(after.history, before.history)
    and after.tickets_issued == before.tickets_issued
    and if ships.is_sound(old_ship) { ships.is_sound(new_ship) }
}

// ## What each command saves

// PLAN has added a sound ship under a free name, with every move pending.
pub spec fn saves_new_ship(before: State, after: State, name: Name) -> Bool {
  ship = after.record(name) else return false
  before.plans.row(name) is none
    and after.plans.size() <= values.max_ships
    and ships.is_sound(ship)
    and ships.is_untouched(ship.progress)
    and touches_only(before, after, name)
    and identical(after.history, before.history)
    and after.tickets_issued == before.tickets_issued
}

// NEXT has given a free crane one job, under the next ticket (R11), with a stamp left for it (R25).
pub spec fn saves_dispatch(before: State, after: State, name: Name, job: Job) -> Bool {
  old_ship = before.record(name) else return false
  new_ship = after.record(name) else return false
  keeps_plan(before, after, name)
    and ships.is_dispatch(old_ship.progress, new_ship.progress, job)
    and identical(after.history, before.history)
    and job.ticket == after.tickets_issued == before.tickets_issued + 1
    and before.is_free(job.crane)
    and Stamp.of(job.floor + 1) is not none
}

// DONE has finished the job at `index`, and the history has one new row, with its ticket and stamp.
pub spec fn saves_confirmation(
  before: State,
  after: State,
  name: Name,
  index: Int,
  stamp: Stamp,
) -> Bool {
  old_ship = before.record(name) else return false
  new_ship = after.record(name) else return false
  job = old_ship.progress.active.get(index) else return false
  key: HistoryKey = (name, stamp, job.move)
  keeps_plan(before, after, name)
    and ships.is_confirmation(old_ship, new_ship.progress, index, stamp)
    and after.history.row(key)?.ticket == job.ticket
    and after.history.differs_only_at(before.history, key)
    and after.tickets_issued == before.tickets_issued
}

// ABORT has given back the job at `index`.
pub spec fn saves_abort(before: State, after: State, name: Name, index: Int) -> Bool {
  old_ship = before.record(name) else return false
  new_ship = after.record(name) else return false
  keeps_plan(before, after, name)
    and ships.is_abort(old_ship.progress, new_ship.progress, index)
    and identical(after.history, before.history)
    and after.tickets_issued == before.tickets_issued
}

// AMEND has added moves to one ship's plan or cancelled pending ones, and nothing else (P8).
pub spec fn saves_amendment(before: State, after: State, name: Name) -> Bool {
  old_ship = before.record(name) else return false
  new_ship = after.record(name) else return false
  keeps_work(before, after, name)
    and if ships.is_sound(old_ship) { ships.is_amendment(old_ship, new_ship) }
}

// LIMITS has changed one ship's limits and gap, and nothing else (P12).
pub spec fn saves_limit_change(before: State, after: State, name: Name) -> Bool {
  old_ship = before.record(name) else return false
  new_ship = after.record(name) else return false
  keeps_work(before, after, name) and ships.is_limit_change(old_ship, new_ship)
}

// DROP has removed all the rows of a ship that had no active move.
pub spec fn saves_drop(before: State, after: State, name: Name) -> Bool {
  before.jobs(name).is_empty()
    and after.plans.row(name) is none
    and after.plans.size() <= before.plans.size()
    and after.progress.row(name) is none
    and (every key: HistoryKey {
      if key.0 == name { after.history.row(key) is none }
    })
    and touches_only(before, after, name)
    and after.tickets_issued == before.tickets_issued
}
