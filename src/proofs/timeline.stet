// Why each change to a ship keeps it valid.
part of timeline

// A swing goes at least as far as doing nothing, and as finishing the move.
proof fn swing_bounds(job: Job, point: Point, plan: Plan, axis: Axis) {
  spec low = swing(job, point, plan, axis, :low)
  spec high = swing(job, point, plan, axis, :high)
  claim low <= 0 <= high
  claim low <= ships.effect_if(job.floor < point.stamp, plan, job.move - 1, axis) <= high
}

proof fn swings_span_zero(jobs: [Job], point: Point, plan: Plan, axis: Axis) {
  claim jobs.sum(job => swing(job, point, plan, axis, :low)) <= 0
  claim jobs.sum(job => swing(job, point, plan, axis, :high)) >= 0
}

// At a point that has every done move before it, the moments are the current ones.
proof fn end_is_current(point: Point, ship: Ship, stamps: [Floor], axis: Axis) {
  require ships.has_true_moments(ship) and agrees(ship, stamps)
  require every i, stamp in stamps {
    if stamp > 0 { is_done_by(point, stamps, i) }
  }

  claim moment_at(point, ship.plan.value, stamps, axis) == ship.progress.moments.on(axis)

  sum_same(
    range_list(0, stamps.size),
    i => ships.effect_if(is_done_by(point, stamps, i), ship.plan.value, i, axis),
    i => ships.effect_if(ship.progress.done.has(i + 1), ship.plan.value, i, axis),
  )
}

// Past the latest stamp, R8 is all that's needed.
proof fn future_is_stable(point: Point, ship: Ship, stamps: [Floor], axis: Axis) {
  require ships.is_sound(ship) and agrees(ship, stamps) and point.stamp > ship.progress.latest_stamp
  claim is_stable_at(point, ship.plan.limits, ship, stamps, axis)

  end_is_current(point, ship, stamps, axis)
  all_swing(point, ship, axis, :low)
  all_swing(point, ship, axis, :high)
}

proof fn all_swing(point: Point, ship: Ship, axis: Axis, side: Side) {
  require ships.stays_stable(ship) and every job in ship.progress.active { job.floor < point.stamp }

  spec total = ship.progress.active.sum(job => swing(job, point, ship.plan.value, axis, side))
  claim stability.is_within(ship.progress.moments.on(axis) + total, ship.plan.limits, axis)

  transfers = ships.under_way(ship)
  stability.furthest_is_within(ship.progress.moments, ship.plan.limits, transfers, axis, side)
}

// A point that has one more move before it gains that move's effect.
proof fn one_more_move(
  plan: Plan,
  from: Point,
  old_stamps: [Floor],
  to: Point,
  new_stamps: [Floor],
  at: Int,
  axis: Axis,
) {
  require 0 <= at < plan.moves.size and not is_done_by(from, old_stamps, at)
  require every i in 0..plan.moves.size {
    i == at or is_done_by(from, old_stamps, i) == is_done_by(to, new_stamps, i)
  }

  claim moment_at(to, plan, new_stamps, axis)
    == moment_at(from, plan, old_stamps, axis)
      + ships.effect_if(is_done_by(to, new_stamps, at), plan, at, axis)

  sum_differs_at(
    range_list(0, plan.moves.size),
    at,
    i => ships.effect_if(is_done_by(from, old_stamps, i), plan, i, axis),
    i => ships.effect_if(is_done_by(to, new_stamps, i), plan, i, axis),
  )
}

// The job at `index` ends, having changed the moment at a point by no more than it could swing.
proof fn ending_is_stable(
  point: Point,
  limits: Limits,
  before: Ship,
  old_stamps: [Floor],
  after: Ship,
  new_stamps: [Floor],
  index: Int,
  axis: Axis,
) {
  require is_stable_at(point, limits, before, old_stamps, axis)
    and identical(after.plan, before.plan)
  require 0 <= index < before.progress.active.size
    and after.progress.active == before.progress.active.without(index)

  spec plan = before.plan.value
  spec job = before.progress.active[index]
  spec change = moment_at(point, plan, new_stamps, axis) - moment_at(point, plan, old_stamps, axis)

  require change == 0
    or change == ships.effect_if(job.floor < point.stamp, plan, job.move - 1, axis)

  claim is_stable_at(point, limits, after, new_stamps, axis)

  swing_bounds(job, point, plan, axis)
  swings_span_zero(after.progress.active, point, plan, axis)
}

proof fn dispatch_is_stable(
  point: Point,
  limits: Limits,
  before: Ship,
  after: Ship,
  stamps: [Floor],
  index: Int,
  axis: Axis,
) {
  require is_stable_at(point, limits, before, stamps, axis) and identical(after.plan, before.plan)
  require point.stamp <= after.progress.latest_stamp
  require after.progress.active.get(index)?.floor == after.progress.latest_stamp
  require after.progress.active.without(index) == before.progress.active
  claim is_stable_at(point, limits, after, stamps, axis)
}

proof fn amendment_is_stable(
  point: Point,
  limits: Limits,
  before: Ship,
  after: Ship,
  old_stamps: [Floor],
  new_stamps: [Floor],
  axis: Axis,
) {
  require is_stable_at(point, limits, before, old_stamps, axis)
    and identical(after.progress, before.progress)
  require after.plan.extends(before.plan.value) and old_stamps.size == before.plan.moves.size
  require new_stamps.size == after.plan.moves.size
    and every i, stamp in new_stamps { stamp == (old_stamps.get(i) else 0) }
  claim is_stable_at(point, limits, after, new_stamps, axis)

  (earlier, plan) = (before.plan.value, after.plan.value)
  ships.new_moves_add_nothing(
    earlier,
    plan,
    axis,
    i => is_done_by(point, old_stamps, i),
    i => is_done_by(point, new_stamps, i),
  )
  sum_same(
    after.progress.active,
    job => swing(job, point, plan, axis, :low),
    job => swing(job, point, earlier, axis, :low),
  )
  sum_same(
    after.progress.active,
    job => swing(job, point, plan, axis, :high),
    job => swing(job, point, earlier, axis, :high),
  )
}

// ## From `history.replay` to a ship's history

// The moves up to an entry's point are those of the entries up to it.
proof fn prefix_is_done(entries: [Entry], plan: Plan, stamps: [Floor], last: Int) {
  require are_in_order(entries, plan, stamps) and 0 <= last < entries.size
  claim every j, entry in entries {
    is_done_by(point_of(entries[last]), stamps, entry.confirmation.move - 1) == (j <= last)
  }
}

proof fn prefix_adds_up(entries: [Entry], plan: Plan, stamps: [Floor], last: Int, axis: Axis) {
  require are_in_order(entries, plan, stamps) and 0 <= last < entries.size
  decreases last
  claim moment_at(point_of(entries[last]), plan, stamps, axis)
    == plan.start.on(axis) + entries[..last + 1].sum(entry => entry.confirmation.change.on(axis))

  point = point_of(entries[last])
  at = point.move - 1

  // Each entry's point has just one more move before it than the last entry's.
  prefix_is_done(entries, plan, stamps, last)
  if last == 0 {
    one_more_move(plan, point, [], point, stamps, at, axis)
  } else {
    prefix_adds_up(entries, plan, stamps, last - 1, axis)
    one_more_move(plan, point_of(entries[last - 1]), stamps, point, stamps, at, axis)
  }
}

// ## What the other modules use

pub proof fn replay_gives_history(
  entries: [Entry],
  given: [Confirmation],
  plan: Plan,
  stamps: [Floor],
) {
  require are_confirmations(given, plan, stamps)
  require is_permutation(entries.map(entry => entry.confirmation), given)
  require every j in 0..entries.size {
    every i in 0..j {
      history.is_before(entries[i].confirmation, entries[j].confirmation)
    }
  }

  require every i, entry in entries {
    history.is_total(entry.moments, plan.start, entries[..i + 1])
  }

  claim is_history(entries, plan, stamps)

  prove every i, entry in entries {
    every axis: Axis {
      entry.moments.on(axis) == moment_at(point_of(entry), plan, stamps, axis)
    }
  } by {
    prefix_adds_up(entries, plan, stamps, i, :heel)
    prefix_adds_up(entries, plan, stamps, i, :trim)
    prefix_adds_up(entries, plan, stamps, i, :height)  // One argument serves for each axis.
  }
}

pub proof fn history_ends_at_record(entries: [Entry], ship: Ship, stamps: [Floor]) {
  require is_valid(ship, stamps) and is_history(entries, ship.plan.value, stamps)
  claim (entries.last()?.moments else ship.plan.start) == ship.progress.moments
  claim (entries.last()?.confirmation.stamp else 0) == ship.progress.latest_stamp

  if entries.last() is some(last) {
    prefix_is_done(entries, ship.plan.value, stamps, entries.size - 1)
    prove every axis: Axis { last.moments.on(axis) == ship.progress.moments.on(axis) } by {
      end_is_current(point_of(last), ship, stamps, axis)
    }
  } else {
    prove every axis: Axis {
      ships.done_effect(ship.plan.value, ship.progress.done, axis) == 0
    }
  }
}

pub proof fn history_is_within_limits(entries: [Entry], ship: Ship, stamps: [Floor]) {
  require is_history(entries, ship.plan.value, stamps)
  claim every entry in entries {
    every limits: Limits, axis: Axis {
      if is_settled(point_of(entry), limits, ship, stamps) {
        stability.is_within(entry.moments.on(axis), limits, axis)
      }
    }
  }

  prove every point: Point, limits: Limits, axis: Axis {
    if is_stable_at(point, limits, ship, stamps, axis) {
      stability.is_within(moment_at(point, ship.plan.value, stamps, axis), limits, axis)
    }
  } by {
    swings_span_zero(ship.progress.active, point, ship.plan.value, axis)
  }
}

pub proof fn dispatch_keeps_valid(before: Ship, after: Ship, stamps: [Floor], job: Job) {
  require is_valid(before, stamps) and ships.is_sound(after) and identical(after.plan, before.plan)
  require ships.is_dispatch(before.progress, after.progress, job)
  claim is_valid(after, stamps)
  claim settles_past(before, stamps, after, stamps)

  prove every index, added in after.progress.active {
    if added == job and after.progress.active.without(index) == before.progress.active {
      settles_past(before, stamps, after, stamps)
    }
  } by {
    prove every point: Point, limits: Limits, axis: Axis {
      if is_settled(point, limits, before, stamps) {
        is_stable_at(point, limits, after, stamps, axis)
      }
    } by {
      dispatch_is_stable(point, limits, before, after, stamps, index, axis)
    }
  }
}

pub proof fn confirmation_keeps_valid(
  before: Ship,
  after: Ship,
  stamps: [Floor],
  index: Int,
  stamp: Stamp,
) {
  require is_valid(before, stamps) and ships.is_sound(after) and identical(after.plan, before.plan)
  require ships.is_confirmation(before, after.progress, index, stamp)

  spec at = before.progress.active[index].move - 1
  claim at < stamps.size and stamps[at] == 0 and is_valid(after, stamps.with_item_at(at, stamp))
  claim settles_past(before, stamps, after, stamps.with_item_at(at, stamp))

  prove every point: Point, axis: Axis {
    if point.stamp > before.progress.latest_stamp {
      is_stable_at(point, before.plan.limits, before, stamps, axis)
    }
  } by {
    future_is_stable(point, before, stamps, axis)
  }

  new_stamps = stamps.with_item_at(at, stamp)
  prove every point: Point, limits: Limits, axis: Axis {
    if is_stable_at(point, limits, before, stamps, axis) {
      is_stable_at(point, limits, after, new_stamps, axis)
    }
  } by {
    one_more_move(before.plan.value, point, stamps, point, new_stamps, at, axis)
    ending_is_stable(point, limits, before, stamps, after, new_stamps, index, axis)
  }
}

pub proof fn abort_keeps_valid(before: Ship, after: Ship, stamps: [Floor], index: Int) {
  require is_valid(before, stamps) and ships.is_sound(after) and identical(after.plan, before.plan)
  require ships.is_abort(before.progress, after.progress, index)
  claim is_valid(after, stamps)
  claim settles_past(before, stamps, after, stamps)

  prove every point: Point, limits: Limits, axis: Axis {
    if is_stable_at(point, limits, before, stamps, axis) {
      is_stable_at(point, limits, after, stamps, axis)
    }
  } by {
    ending_is_stable(point, limits, before, stamps, after, stamps, index, axis)
  }
}

// The new moves have no stamps.
pub proof fn amendment_keeps_valid(
  before: Ship,
  after: Ship,
  old_stamps: [Floor],
  new_stamps: [Floor],
) {
  require is_valid(before, old_stamps)
    and ships.is_sound(after)
    and ships.is_amendment(before, after)
  require new_stamps.size == after.plan.moves.size
    and every i, stamp in new_stamps { stamp == (old_stamps.get(i) else 0) }
  claim old_stamps.size <= new_stamps.size and is_valid(after, new_stamps)
  claim settles_past(before, old_stamps, after, new_stamps)

  prove every point: Point, limits: Limits, axis: Axis {
    if is_stable_at(point, limits, before, old_stamps, axis) {
      is_stable_at(point, limits, after, new_stamps, axis)
    }
  } by {
    amendment_is_stable(point, limits, before, after, old_stamps, new_stamps, axis)
  }
}

pub proof fn limit_change_keeps_valid(before: Ship, after: Ship, stamps: [Floor]) {
  require is_valid(before, stamps)
    and ships.is_sound(after)
    and ships.is_limit_change(before, after)
  claim is_valid(after, stamps)
  claim settles_past(before, stamps, after, stamps)
}
