// How a ship's record fits its history. Only claims use this module. They give a history as a list
// of `stamps`, which has the stamp of move n at index n - 1, or 0 if that move isn't done.
part proofs/timeline

import ./history { Confirmation, Entry }
import ./moves { MoveNumber }
import ./plans { Plan }
import ./ships { Job, Ship }
import ./stability { Axis, Limits, Side }
import ./values { Floor, Stamp }

// The done moves are the ones with stamps, and `latest_stamp` is the greatest stamp, or 0. No floor
// is past it.
pub spec fn agrees(ship: Ship, stamps: [Floor]) -> Bool {
  latest = ship.progress.latest_stamp
  stamps.size == ship.plan.moves.size
    and (every i, stamp in stamps {
      (stamp > 0) == ship.progress.done.has(i + 1) and stamp <= latest
    })
    and (latest == 0 or stamps.has(latest))
    and every job in ship.progress.active { job.floor <= latest }
}

// Whether the move at index `i` is a blocker of the one at `j` (R6).
spec fn is_blocker(plan: Plan, i: Int, j: Int) -> Bool {
  0 <= i < j < plan.moves.size
    and not plan.cancelled.has(i + 1)
    and moves.shares_stack_or_box(plan.moves[i], plan.moves[j])
}

// No move is stamped at or before one of its blockers. An active move's floor is what keeps
// this true once it's confirmed.
pub spec fn blockers_come_first(ship: Ship, stamps: [Floor]) -> Bool {
  stamps.size == ship.plan.moves.size
    and (every j, stamp in stamps {
      every i in 0..j {
        if stamp > 0 and is_blocker(ship.plan.value, i, j) { 0 < stamps[i] < stamp }
      }
    })
    and every job in ship.progress.active {
      every i in 0..job.move - 1 {
        if is_blocker(ship.plan.value, i, job.move - 1) { 0 < stamps[i] <= job.floor }
      }
    }
}

// The second of the layers of validity that valid_state.stet describes.
pub spec fn is_valid(ship: Ship, stamps: [Floor]) -> Bool {
  opaque
  ships.is_sound(ship) and agrees(ship, stamps) and blockers_come_first(ship, stamps)
}

// ## The history stays within the limits of its time

// A point in a history: just after where this move would come, if it had this stamp.
pub data Point { stamp: Stamp, move: MoveNumber }

pub spec fn is_done_by(point: Point, stamps: [Floor], index: Int) -> Bool {
  stamp = stamps.get(index) else 0
  0 < stamp and (stamp < point.stamp or (stamp == point.stamp and index < point.move))
}

// One moment of the starting stow, with all the moves up to a point applied (R14).
pub spec fn moment_at(point: Point, plan: Plan, stamps: [Floor], axis: Axis) -> Int {
  opaque
  plan.start.on(axis) + range_list(0, plan.moves.size)
    .sum(i => ships.effect_if(is_done_by(point, stamps, i), plan, i, axis))
}

// How far down or up a job may yet take a moment at a point. It can't be stamped at or before its
// floor, so it leaves those points alone.
spec fn swing(job: Job, point: Point, plan: Plan, axis: Axis, side: Side) -> Int {
  opaque
  move = plan.moves.get(job.move - 1) else return 0
  if job.floor < point.stamp { stability.furthest_change(move.transfer(), axis, side) } else { 0 }
}

// A point is within these limits, with room for the confirmations that may still arrive late.
spec fn is_stable_at(
  point: Point,
  limits: Limits,
  ship: Ship,
  stamps: [Floor],
  axis: Axis,
) -> Bool {
  opaque
  plan = ship.plan.value
  moment = moment_at(point, plan, stamps, axis)
  lowest = moment + ship.progress.active.sum(job => swing(job, point, plan, axis, :low))
  highest = moment + ship.progress.active.sum(job => swing(job, point, plan, axis, :high))
  stability.is_within(lowest, limits, axis) and stability.is_within(highest, limits, axis)
}

// A point is within these limits for good. No active move can take it outside them, and no later
// dispatch can be stamped that early.
pub spec fn is_settled(point: Point, limits: Limits, ship: Ship, stamps: [Floor]) -> Bool {
  point.stamp <= ship.progress.latest_stamp
    and every axis: Axis { is_stable_at(point, limits, ship, stamps, axis) }
}

// A ship's earlier limits aren't stored, so this is a rule for each change: a settled point stays
// so, and those that the latest stamp now reaches are settled within the limits in force.
pub spec fn settles_past(
  before: Ship,
  old_stamps: [Floor],
  after: Ship,
  new_stamps: [Floor],
) -> Bool {
  opaque
  every point: Point, limits: Limits {
    is_reached = before.progress.latest_stamp < point.stamp <= after.progress.latest_stamp
    if is_settled(point, limits, before, old_stamps)
        or (is_reached and limits == before.plan.limits) {
      is_settled(point, limits, after, new_stamps)
    }
  }
}

// ## What TRACE reads

// Whether these are the done moves, each once, and each with its own stamp and effect.
pub spec fn are_confirmations(confirmations: [Confirmation], plan: Plan, stamps: [Floor]) -> Bool {
  history.has_distinct_moves(confirmations)
    and (every confirmation in confirmations { is_true(confirmation, plan, stamps) })
    and every i, stamp in stamps {
      if stamp > 0 {
        any confirmation in confirmations { confirmation.move == i + 1 }
      }
    }
}

pub spec fn is_true(confirmation: Confirmation, plan: Plan, stamps: [Floor]) -> Bool {
  stamps.get(confirmation.move - 1) == confirmation.stamp and has_true_change(confirmation, plan)
}

pub spec fn has_true_change(confirmation: Confirmation, plan: Plan) -> Bool {
  move = plan.moves.get(confirmation.move - 1) else return false
  every axis: Axis { confirmation.change.on(axis) == moves.effect(move, axis) }
}

pub spec fn point_of(entry: Entry) -> Point {
  Point { stamp: entry.confirmation.stamp, move: entry.confirmation.move }
}

// Whether these entries have just the done moves, by stamp and then by move number.
spec fn are_in_order(entries: [Entry], plan: Plan, stamps: [Floor]) -> Bool {
  are_confirmations(entries.map(entry => entry.confirmation), plan, stamps)
    and every j in 0..entries.size {
      every i in 0..j {
        history.is_before(entries[i].confirmation, entries[j].confirmation)
      }
    }
}

// Whether these entries are a ship's whole history, in order, with the right moments (R14).
pub spec fn is_history(entries: [Entry], plan: Plan, stamps: [Floor]) -> Bool {
  are_in_order(entries, plan, stamps) and every entry in entries {
    every axis: Axis {
      entry.moments.on(axis) == moment_at(point_of(entry), plan, stamps, axis)
    }
  }
}
