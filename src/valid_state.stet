// What's true of the stored data at all times, and how it may change. A new server starts out
// valid, and `State.rules` has every change prove that it keeps it so.
//
// Validity has three layers, and each includes the one before:
// 1. `ships.is_sound` is about one ship's record. Its moments are true and stay within its limits,
//    its cranes are apart with their ways clear, and its plan can be played.
// 2. `timeline.is_valid` adds that ship's history. The done moves are the ones with stamps, and
//    each is stamped after its blockers.
// 3. `State.is_valid` has that for every stored ship. It adds what spans them: there are at most
//    32, no crane holds two moves, and no two moves have one ticket.
//
// `work.is_known` isn't a fourth layer, and no change has to keep it. It follows from the second
// for a ship whose stow was kept, as `boxes_are_known` shows, and the claims about real boxes need
// it.
part of state

pub spec fn State.is_valid(self) -> Bool {
  opaque

  claim if result { @tickets_issued >= 0 }

  @tickets_issued >= 0
    and @plans.size() <= values.max_ships
    and @ships_are_valid()
    and @jobs_are_distinct()
    and @done_tickets_are_distinct()
}

// The store starts a new server from the fields' defaults, and doesn't call `State.new`.
pub proof fn new_state_is_valid() {
  claim State {}.is_valid()
  claim State {}.tickets_issued == 0  // So the first ticket is 1 (R11).
}

// ## Ships

pub spec fn State.ships_are_valid(self) -> Bool {
  opaque
  every name: Name { @is_valid_for(name) }
}

// The ship that `State.ship` returns.
pub spec fn State.record(self, name: Name) -> Ship? {
  plan = try @plans.row(name)
  progress = try @progress.row(name)
  if any job in progress.active { job.move > plan.moves.size } { return none }
  Ship { plan, progress }
}

// The stamp of a move in a ship's history, or 0 if it isn't there.
spec fn State.stamp_of(self, name: Name, move: Int) -> Floor {
  opaque

  claim if result > 0 {
    1 <= move <= values.max_moves and @history.row((name, result, move)) is not none
  }

  claim every stamp: Stamp {
    if 1 <= move <= values.max_moves and @history.row((name, stamp, move)) is not none {
      result > 0
    }
  }

  (key, _) =
    @history.entries().first_where(((key, _)) => key.0 == name and key.2 == move) else return 0
  key.1
}

// A ship's history, in the form that timeline.stet takes.
pub spec fn State.stamps(self, name: Name) -> [Floor] {
  opaque
  size = @plans.row(name)?.moves.size else 0
  range_list(0, size).map(i => @stamp_of(name, i + 1))
}

// Whether a ship's rows in the history are one for each of these stamps that isn't 0, and no
// others.
pub spec fn State.has_rows_for(self, name: Name, stamps: [Floor]) -> Bool {
  every key: HistoryKey {
    if key.0 == name {
      (@history.row(key) is not none) == (stamps.get(key.2 - 1) == key.1)
    }
  }
}

// A name has no rows at all, or else a plan, progress and history that make a valid ship.
pub spec fn State.is_valid_for(self, name: Name) -> Bool {
  @has_rows_for(name, @stamps(name))
    and if @record(name) is some(ship) {
      timeline.is_valid(ship, @stamps(name))
    } else {
      @plans.row(name) is none and @progress.row(name) is none
    }
}

// **P9.** However a ship was amended, no crane holds a move whose box is absent or buried, or whose
// target is filled or has nothing under it.
pub proof fn jobs_are_possible(state: State, name: Name, ship: Ship) {
  require state.is_valid() and state.record(name) is some(held) and identical(held, ship)
  require ship.plan.stow is not none
  claim every job in ship.progress.active { work.is_possible(ship, ship.move(job.move)) } by {
    boxes_are_known(state, name)
    work.unblocked_is_possible(ship, job.move)
  }
}

// ## Cranes and tickets

pub spec fn State.jobs(self, name: Name) -> [Job] {
  progress = @progress.row(name) else return []
  progress.active
}

pub spec fn State.is_free(self, crane: Name) -> Bool {
  every name: Name {
    every job in @jobs(name) { job.crane != crane }
  }
}

// Whether no move has this ticket, whether active or done.
pub spec fn State.is_unused(self, ticket: Ticket) -> Bool {
  (every name: Name {
    every job in @jobs(name) { job.ticket != ticket }
  }) and every key: HistoryKey { @history.row(key)?.ticket != ticket }
}

// No two active moves, on any ships, have the same crane or ticket. Each ticket has been issued, so
// the counter won't give it again.
pub spec fn State.jobs_are_distinct(self) -> Bool {
  opaque
  every name: Name {
    every i, a in @jobs(name) {
      a.ticket <= @tickets_issued and every other: Name {
        every j, b in @jobs(other) {
          if name != other or i != j { a.crane != b.crane and a.ticket != b.ticket }
        }
      }
    }
  }
}

// A done move's ticket has been issued too, and no other move has it, whether done or active.
pub spec fn State.done_tickets_are_distinct(self) -> Bool {
  opaque
  every key: HistoryKey {
    if @history.row(key) is some(done) {
      done.ticket <= @tickets_issued
        and (every other: HistoryKey {
          if @history.row(other)?.ticket == done.ticket { other == key }
        })
        and every name: Name {
          every job in @jobs(name) { job.ticket != done.ticket }
        }
    }
  }
}

// ## How it may change

pub spec fn may_follow(before: State, after: State) -> Bool {
  opaque
  plan_changes_are_allowed(before, after)
    and history_is_kept(before, after)
    and new_jobs_are_fresh(before, after)
    and new_jobs_can_be_confirmed(before, after)
    and new_rows_were_jobs(before, after)
    and pasts_are_settled(before, after)
}

// A plan stays as it is, is amended (R21), gets new limits and gap (R23), or is dropped while it
// has no active move (R18). So a numbered move never changes.
spec fn plan_changes_are_allowed(before: State, after: State) -> Bool {
  every name: Name {
    before.plans.row(name) is none
      or identical(after.plans.row(name), before.plans.row(name))
      or (before.record(name) is some(old_ship)
        and after.record(name) is some(new_ship)
        and (ships.is_amendment(old_ship, new_ship) or ships.is_limit_change(old_ship, new_ship)))
      or (after.plans.row(name) is none and before.jobs(name).is_empty())
  }
}

// A done move keeps its stamp and its ticket until its ship is dropped.
spec fn history_is_kept(before: State, after: State) -> Bool {
  every key: HistoryKey {
    before.history.row(key) is none
      or identical(after.history.row(key), before.history.row(key))
      or after.plans.row(key.0) is none
  }
}

// A job never changes. A new one has a ticket that was never issued before, so a stale ticket stays
// stale, and its floor is the latest stamp (R11).
spec fn new_jobs_are_fresh(before: State, after: State) -> Bool {
  every name: Name {
    every job in after.jobs(name) {
      before.jobs(name).has(job)
        or (job.ticket > before.tickets_issued
          and before.progress.row(name)?.latest_stamp == job.floor)
    }
  }
}

// No crane is sent on a move unless there's a stamp that DONE would accept for it (R13). An older
// release may have saved such a job, so this isn't part of `is_valid`.
spec fn new_jobs_can_be_confirmed(before: State, after: State) -> Bool {
  every name: Name {
    every job in after.jobs(name) {
      before.jobs(name).has(job) or any stamp: Stamp { stamp > job.floor }
    }
  }
}

// Only an active move becomes done, under its own ticket and past its floor (R5 and R13).
spec fn new_rows_were_jobs(before: State, after: State) -> Bool {
  every key: HistoryKey {
    if before.history.row(key) is none and after.history.row(key) is some(done) {
      any job in before.jobs(key.0) {
        job.move == key.2 and job.ticket == done.ticket and job.floor < key.1
      }
    }
  }
}

// No change, such as new limits or a late confirmation, takes a ship's past outside the limits of
// its time (R24).
pub spec fn pasts_are_settled(before: State, after: State) -> Bool {
  opaque
  every name: Name { past_is_settled(before, after, name) }
}

spec fn past_is_settled(before: State, after: State, name: Name) -> Bool {
  old_ship = before.record(name) else return true
  new_ship = after.record(name) else return true
  timeline.settles_past(old_ship, before.stamps(name), new_ship, after.stamps(name))
}

pub spec fn State.is_settled(self, name: Name, point: Point, limits: Limits) -> Bool {
  @record(name) is some(ship) and timeline.is_settled(point, limits, ship, @stamps(name))
}

// **P5, in part.** `run` begins with the change that takes a ship's latest stamp to or past a
// point. Whatever follows, that point stays within the limits that the ship had then.
pub proof fn points_keep_their_limits(run: [State], name: Name, point: Point, limits: Limits) {
  require run.size >= 2
  require every i in 1..run.size {
    may_follow(run[i - 1], run[i]) and run[i].record(name) is not none
  }

  require run[0].record(name) is some(old_ship)
    and run[1].record(name) is some(new_ship)
    and old_ship.progress.latest_stamp < point.stamp <= new_ship.progress.latest_stamp
    and old_ship.plan.limits == limits
  decreases run.size
  claim run[run.size - 1].is_settled(name, point, limits)

  if run.size > 2 {
    points_keep_their_limits(run[..run.size - 1], name, point, limits)
  }

  prove past_is_settled(run[run.size - 2], run[run.size - 1], name)
}

// What `State.rules` needs of a change.
pub spec fn keeps_rules(before: State, after: State) -> Bool {
  after.tickets_issued >= before.tickets_issued
    and if before.is_valid() { after.is_valid() and may_follow(before, after) }
}
