// The terms that the claims about one ship use. None of this runs.
part of ships

// ## Which moves may go

// Whether a move is active or pending.
pub spec fn is_open(ship: Ship, number: Int) -> Bool {
  1 <= number <= ship.plan.moves.size
    and not ship.progress.done.has(number)
    and not ship.plan.cancelled.has(number)
}

pub spec fn is_pending(ship: Ship, number: Int) -> Bool {
  is_open(ship, number) and every job in ship.progress.active { job.move != number }
}

pub spec fn is_candidate(ship: Ship, number: Int, range: Bays) -> Bool {
  is_pending(ship, number)
    and range.low <= ship.move(number).span().low
    and ship.move(number).span().high <= range.high
}

pub spec fn blocks(ship: Ship, other: Int, number: Int) -> Bool {
  moves.blocks(ship.plan.moves, ship.progress.done, ship.plan.cancelled, other, number)
}

pub spec fn is_blocked(ship: Ship, number: Int) -> Bool {
  any other in 1..number { blocks(ship, other, number) }
}

pub spec fn are_near(ship: Ship, a: Move, b: Move) -> Bool {
  moves.distance(a.span(), b.span()) < ship.plan.gap
}

pub spec fn is_near_active(ship: Ship, move: Move) -> Bool {
  any job in ship.progress.active { are_near(ship, move, ship.move(job.move)) }
}

pub spec fn under_way(ship: Ship) -> [Transfer] {
  ship.progress.active.map(job => ship.move(job.move).transfer())
}

pub spec fn is_safe(ship: Ship, move: Move) -> Bool {
  stability.is_safe(ship.progress.moments, ship.plan.limits, under_way(ship) + [move.transfer()])
}

pub spec fn can_go(ship: Ship, number: Int, range: Bays) -> Bool {
  is_candidate(ship, number, range)
    and not is_blocked(ship, number)
    and not is_near_active(ship, ship.move(number))
    and is_safe(ship, ship.move(number))
}

// The NEAR of both NEXT and LIMITS relies on this, and so does STATUS's list of active moves.
pub spec fn is_in_order(jobs: [Job]) -> Bool {
  every j in 0..jobs.size {
    every i in 0..j { jobs[i].move < jobs[j].move }
  }
}

// Whether `other` is the lowest-numbered blocker of a move that isn't done.
pub spec fn is_first_blocker(ship: Ship, number: Int, other: Int) -> Bool {
  blocks(ship, other, number) and every lower in 1..other { not blocks(ship, lower, number) }
}

// Whether `other` is the lowest-numbered active move that a move is near.
pub spec fn is_first_near(ship: Ship, move: Move, other: Int) -> Bool {
  (any job in ship.progress.active {
    job.move == other and are_near(ship, move, ship.move(job.move))
  })
    and every job in ship.progress.active {
      if job.move < other { not are_near(ship, move, ship.move(job.move)) }
    }
}

// Whether `axis` is the first one on which a move isn't safe.
pub spec fn is_first_unsafe(ship: Ship, move: Move, axis: Axis) -> Bool {
  transfers = under_way(ship) + [move.transfer()]
  stability.is_first_unsafe(axis, ship.progress.moments, ship.plan.limits, transfers)
}

// Whether WAIT should give this reason for a move (R10).
pub spec fn is_first_obstacle(ship: Ship, number: MoveNumber, obstacle: Obstacle) -> Bool {
  require number <= ship.plan.moves.size

  move = ship.move(number)
  match obstacle {
    :blocked(other) => is_first_blocker(ship, number, other)
    :near(other) => not is_blocked(ship, number) and is_first_near(ship, move, other)
    :unstable(axis) => not is_blocked(ship, number)
      and not is_near_active(ship, move)
      and is_first_unsafe(ship, move, axis)
  }
}

// Whether `number` is the lowest-numbered active move that's near a lower one, and `other` is the
// lowest that it's near (R23).
pub spec fn is_first_near_pair(ship: Ship, number: Int, other: Int) -> Bool {
  other < number
    and (any job in ship.progress.active {
      job.move == number and is_first_near(ship, ship.move(job.move), other)
    })
    and every a in ship.progress.active {
      every b in ship.progress.active {
        if b.move < a.move < number { not are_near(ship, ship.move(a.move), ship.move(b.move)) }
      }
    }
}

// ## The harm that must never happen

// However the active moves go, the ship stays within its limits.
pub spec fn stays_stable(ship: Ship) -> Bool {
  stability.is_safe(ship.progress.moments, ship.plan.limits, under_way(ship))
}

// No two cranes work closer together than the gap, so no move is held twice either.
pub spec fn cranes_are_apart(ship: Ship) -> Bool {
  every i, a in ship.progress.active {
    every j, b in ship.progress.active {
      if i != j { not are_near(ship, ship.move(a.move), ship.move(b.move)) }
    }
  }
}

// No crane holds a move that's done or cancelled, or that has an unfinished move in its way.
pub spec fn ways_are_clear(ship: Ship) -> Bool {
  every job in ship.progress.active { is_open(ship, job.move) and not is_blocked(ship, job.move) }
}

// The total effect of the done moves on one moment.
pub spec fn done_effect(plan: Plan, done: BitSet, axis: Axis) -> Int {
  range_list(0, plan.moves.size).sum(i => effect_if(done.has(i + 1), plan, i, axis))
}

// The effect of the move at this index if it counts, and otherwise 0.
pub spec fn effect_if(counts: Bool, plan: Plan, index: Int, axis: Axis) -> Int {
  if counts and plan.moves.get(index) is some(move) { moves.effect(move, axis) } else { 0 }
}

// The recorded moments are the true ones: the starting stow's, with all done moves applied (R5).
pub spec fn has_true_moments(ship: Ship) -> Bool {
  every axis: Axis {
    ship.progress.moments.on(axis)
      == ship.plan.start.on(axis) + done_effect(ship.plan.value, ship.progress.done, axis)
  }
}

// Only the plan's moves are done or cancelled, and none is both.
pub spec fn has_known_numbers(ship: Ship) -> Bool {
  every number: Int {
    (is_done, is_cancelled) = (ship.progress.done.has(number), ship.plan.cancelled.has(number))
    if is_done or is_cancelled {
      1 <= number <= ship.plan.moves.size and is_done != is_cancelled
    }
  }
}

// The first of the layers of validity that valid_state.stet describes.
pub spec fn is_sound(ship: Ship) -> Bool {
  stays_stable(ship)
    and has_true_moments(ship)
    and cranes_are_apart(ship)
    and ways_are_clear(ship)
    and is_in_order(ship.progress.active)
    and has_known_numbers(ship)
    and ship.plan.is_playable()
}

// ## What each update does

// Whether every move is pending.
pub spec fn is_untouched(progress: Progress) -> Bool {
  progress.active.is_empty()
    and progress.latest_stamp == 0
    and every number: Int { not progress.done.has(number) }
}

// `job` has become active, and nothing else has changed. Its floor is the latest stamp (R11).
pub spec fn is_dispatch(before: Progress, after: Progress, job: Job) -> Bool {
  job.floor == before.latest_stamp
    and identical(after, Progress { ..before, active: after.active })
    and any index, added in after.active {
      added == job and after.active.without(index) == before.active
    }
}

// The move at `index` of `active` has become done, with a stamp that's past its floor (R13).
pub spec fn is_confirmation(ship: Ship, after: Progress, index: Int, stamp: Int) -> Bool {
  before = ship.progress
  job = before.active.get(index) else return false
  transfer = ship.move(job.move).transfer()
  stamp > job.floor
    and after.active == before.active.without(index)
    and after.latest_stamp == max(before.latest_stamp, stamp)
    and (every number: Int {
      after.done.has(number) == (before.done.has(number) or number == job.move)
    })
    and every axis: Axis {
      after.moments.on(axis)
        == before.moments.on(axis) + stability.change_in(:set_down, transfer, axis)
    }
}

// The move at `index` of `active` is no longer there, and nothing else has changed (R16).
pub spec fn is_abort(before: Progress, after: Progress, index: Int) -> Bool {
  0 <= index < before.active.size
    and after.active == before.active.without(index)
    and identical(after, Progress { ..before, active: after.active })
}

// The plan has grown, or pending moves have been cancelled, and nothing else has changed (P8).
pub spec fn is_amendment(before: Ship, after: Ship) -> Bool {
  identical(after.progress, before.progress)
    and after.plan.extends(before.plan.value)
    and every number: Int {
      if after.plan.cancelled.has(number) {
        before.plan.cancelled.has(number) or is_pending(before, number)
      }
    }
}

// Nothing has changed but the limits and the gap (P12).
pub spec fn is_limit_change(before: Ship, after: Ship) -> Bool {
  identical(after.progress, before.progress) and identical(after.plan.value, Plan {
    ..before.plan.value,
    limits: after.plan.limits,
    gap: after.plan.gap,
  })
}
