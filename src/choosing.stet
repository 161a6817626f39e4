// Which of a ship's moves may go next (R9), and why the others have to wait (R10).
part of ships

// ## Choosing

// Whether no stamp is past the floor that a dispatch would get, so that its move could never be
// confirmed (R25).
pub fn Ship.is_out_of_stamps(self) -> Bool {
  // NEXT's and STATUS's claims call this too, so only this claim would notice a needless refusal.
  claim result == (@progress.latest_stamp == 1_000_000_000_000)

  Stamp.of(@progress.latest_stamp + 1) is none
}

// Returns the move that a free crane with this range should get.
pub fn Ship.choose(self, range: Bays) -> MoveNumber? {
  // **P3.** It gives the lowest-numbered move that can go, and none exactly when none can.
  claim (result is none) == every number in 1..=@plan.moves.size { not can_go(self, number, range) }
  claim if result is some(chosen) {
    can_go(self, chosen, range) and every number in 1..chosen { not can_go(self, number, range) }
  }

  var unfinished = Footprint()
  for index, move in @plan.moves {
    invariant every number in 1..=index { not can_go(self, number, range) }
    invariant every later: Move {
      unfinished.overlaps(later) == any earlier in 1..=index {
        is_open(self, earlier) and moves.shares_stack_or_box(@plan.moves[earlier - 1], later)
      }
    }

    if not @has_open_move(index + 1) { continue }

    // An active move is near itself, so it's never chosen again.
    if range.contains(move.span())
        and not unfinished.overlaps(move)
        and @first_near(move) is none
        and @unstable_axis(move) is none {
      return index + 1
    }

    unfinished.add(move)
  }

  none
}

// Returns the lowest-numbered active move that this one is near.
fn Ship.first_near(self, move: Move) -> MoveNumber? {
  claim (result is not none) == is_near_active(self, move)
  claim if is_in_order(@progress.active) and result is some(other) {
    is_first_near(self, move, other)
  }

  span = move.span()
  @progress.active.first_where(job => span.is_near(@move(job.move).span(), @plan.gap))?.move
}

fn Ship.unstable_axis(self, move: Move) -> Axis? {
  claim (result is none) == is_safe(self, move)
  claim if result is some(axis) { is_first_unsafe(self, move, axis) }

  var transfers = @active_transfers()
  transfers.push(move.transfer())
  stability.unstable_axis(@progress.moments, @plan.limits, transfers)
}

fn Ship.active_transfers(self) -> List<Transfer> {
  claim result == under_way(self)

  @progress.active.map(job => @move(job.move).transfer())
}

// ## Waiting

// Why a pending move can't go.
pub type Obstacle = blocked(by: MoveNumber) | near(to: MoveNumber) | unstable(Axis)

// Returns the lowest-numbered pending move in the range.
pub fn Ship.first_candidate(self, range: Bays) -> MoveNumber? {
  claim (result is none)
    == every number in 1..=@plan.moves.size { not is_candidate(self, number, range) }
  claim if result is some(first) {
    is_candidate(self, first, range)
      and every number in 1..first { not is_candidate(self, number, range) }
  }

  for index, move in @plan.moves {
    if range.contains(move.span()) and @has_pending_move(index + 1) { return index + 1 }
  }

  none
}

// Returns the first reason that a pending move can't go.
pub fn Ship.obstacle(self, number: MoveNumber) -> Obstacle? {
  require number <= @plan.moves.size
  claim if is_blocked(self, number) {
    result is some(:blocked(_))
  } else if is_near_active(self, @move(number)) {
    result is some(:near(_))
  } else if not is_safe(self, @move(number)) {
    result is some(:unstable(_))
  } else {
    result is none
  }

  claim if is_in_order(@progress.active) and result is some(obstacle) {
    is_first_obstacle(self, number, obstacle)
  }

  if moves.first_blocker(@plan.moves, @progress.done, @plan.cancelled, number) is some(other) {
    return :blocked(other)
  }

  if @first_near(@move(number)) is some(other) { return :near(other) }
  :unstable(try @unstable_axis(@move(number)))
}
