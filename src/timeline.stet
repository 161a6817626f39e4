// How a ship's record fits its history. Only claims use this module. They give a history as a list
// of `stamps`, which has the stamp of move n at index n - 1, or 0 if that move isn't done.
import ./moves
import ./ships { Job, Ship }
import ./values { Floor, Stamp }

// The done moves are the ones with stamps, and `latest_stamp` is the greatest stamp, or 0.
pub spec fn agrees(ship: Ship, stamps: [Floor]) -> Bool {
  latest = ship.progress.latest_stamp
  stamps.size == ship.plan.moves.size
    and (every i, stamp in stamps {
      (stamp > 0) == ship.progress.done.has(i + 1) and stamp <= latest
    })
    and (latest == 0 or stamps.has(latest))
}

// No move is stamped at or before one of its blockers, so the history never shows a box going
// through another. An active move's floor is what keeps this true once it's confirmed.
pub spec fn blockers_come_first(ship: Ship, stamps: [Floor]) -> Bool {
  plan = ship.plan.moves
  stamps.size == plan.size
    and (every j, stamp in stamps {
      every i in 0..j {
        if stamp > 0 and moves.shares_stack_or_box(plan[i], plan[j]) { 0 < stamps[i] < stamp }
      }
    })
    and every job in ship.progress.active {
      every i in 0..job.move - 1 {
        if moves.shares_stack_or_box(plan[i], plan[job.move - 1]) { 0 < stamps[i] <= job.floor }
      }
    }
}

pub spec fn is_valid(ship: Ship, stamps: [Floor]) -> Bool {
  opaque
  ships.is_sound(ship) and agrees(ship, stamps) and blockers_come_first(ship, stamps)
}

// ## Each change to a ship keeps it valid

pub proof fn new_ship_is_valid(ship: Ship, stamps: [Floor]) {
  require ships.is_sound(ship) and ships.is_untouched(ship.progress)
  require stamps.size == ship.plan.moves.size and every stamp in stamps { stamp == 0 }
  claim is_valid(ship, stamps)
}

pub proof fn dispatch_keeps_valid(before: Ship, after: Ship, stamps: [Floor], job: Job) {
  require is_valid(before, stamps) and ships.is_sound(after) and identical(after.plan, before.plan)
  require ships.is_dispatch(before.progress, after.progress, job)
  claim is_valid(after, stamps)
}

pub proof fn confirmation_keeps_valid(
  before: Ship,
  after: Ship,
  stamps: [Floor],
  index: Int,
  stamp: Stamp,
) {
  require is_valid(before, stamps) and ships.is_sound(after) and identical(after.plan, before.plan)
  require ships.is_confirmation(before, after.progress, index, stamp)

  spec at = before.progress.active[index].move - 1
  claim at < stamps.size and stamps[at] == 0 and is_valid(after, stamps.with_item_at(at, stamp))
}

pub proof fn abort_keeps_valid(before: Ship, after: Ship, stamps: [Floor], index: Int) {
  require is_valid(before, stamps) and ships.is_sound(after) and identical(after.plan, before.plan)
  require ships.is_abort(before.progress, after.progress, index)
  claim is_valid(after, stamps)
}
