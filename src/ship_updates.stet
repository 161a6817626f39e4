// What NEXT, DONE, ABORT, AMEND and LIMITS do to a ship's record.
part of ships

// Makes a move active.
pub fn Ship.dispatch(edit self, number: MoveNumber, crane: Name, ticket: Ticket) -> Job {
  require number <= @plan.moves.size
  proved require can_go(self, number, moves.whole_ship)
  claim result.move == number and result.crane == crane and result.ticket == ticket
  claim identical(@plan, old @plan) and is_dispatch(old @progress, @progress, result)
  claim if is_sound(old self) { is_sound(self) }

  job = Job { move: number, crane, ticket, floor: @progress.latest_stamp }
  index = @progress.active.count(other => other.move < number)
  proof count_finds_place(@progress.active, number)
  @progress.active.insert(index, job)

  prove @progress.active[index] == job and @progress.active.without(index) == old @progress.active
  spec before = under_way(old self)
  spec added = @move(number).transfer()
  prove under_way(self) == before[..index] + [added] + before[index..]
  proof stability.order_is_irrelevant(@progress.moments, @plan.limits, before, added, index)
  job
}

// Makes the move at this index of `active` done.
pub fn Ship.confirm(edit self, index: Size, stamp: Stamp) {
  require index < @progress.active.size
  spec floor = old @progress.active[index].floor
  claim if stamp <= floor {
    fails Refusal.early(told) and told == floor and identical(self, old self)
  } else {
    succeeds and identical(@plan, old @plan) and is_confirmation(old self, @progress, index, stamp)
  }

  claim if is_sound(old self) { is_sound(self) }

  job = @progress.active[index]
  if stamp <= job.floor { fail Refusal.early(job.floor) }

  @progress.done.add(job.move)
  @progress.moments = @progress.moments.plus(@move(job.move).transfer().change())
  @progress.latest_stamp = max(@progress.latest_stamp, stamp)
  _ = @progress.active.remove(index)

  prove if stays_stable(old self) { stays_stable(self) } by {
    stability.ending_is_safe(
      old @progress.moments,
      @progress.moments,
      @plan.limits,
      under_way(old self),
      index,
      :set_down,
    )
  }

  prove if is_sound(old self) { has_true_moments(self) } by {
    one_more_done(@plan.value, old @progress.done, @progress.done, old @progress.active[index].move)
  }
}

// Makes the move at this index of `active` pending again.
pub fn Ship.abort(edit self, index: Size) {
  require index < @progress.active.size
  claim identical(@plan, old @plan) and is_abort(old @progress, @progress, index)
  claim if is_sound(old self) { is_sound(self) }

  _ = @progress.active.remove(index)

  prove if stays_stable(old self) { stays_stable(self) } by {
    stability.ending_is_safe(
      @progress.moments,
      @progress.moments,
      @plan.limits,
      under_way(old self),
      index,
      :not_begun,
    )
  }
}

// Returns the ship with some pending moves cancelled, and new ones added (R21).
pub fn Ship.amended(self, amendment: Amendment) -> Ship {
  // The refusals come in R21's order, and the last of them is for `Plan.amended` to give.
  claim if @plan.stow is none {
    fails Refusal.no_stow
  } else if amendment.last != @plan.moves.size {
    fails Refusal.wrong_last(told) and told == @plan.moves.size
  } else if any number in amendment.cancel { not is_pending(self, number) } {
    fails Refusal.not_pending(told)
      and amendment.cancels(told)
      and not is_pending(self, told)
      and every number in amendment.cancel { number >= told or is_pending(self, number) }
  } else if @plan.amended(amendment) fails fault {
    fails told and told == fault
  } else {
    succeeds and identical(result.plan.value, @plan.amended(amendment))
  }

  claim if succeeds { identical(result.progress, @progress) }
  claim if succeeds and is_sound(self) { is_amendment(self, result) and is_sound(result) }

  last = @plan.moves.size
  if @plan.stow is none { fail Refusal.no_stow }
  if amendment.last != last { fail Refusal.wrong_last(last) }
  for number in amendment.cancel {
    if not @has_pending_move(number) { fail Refusal.not_pending(number) }
  }

  ship = Ship { plan: Frozen.of(@plan.amended(amendment)), progress: @progress }
  proof {
    if is_sound(self) { amendment_is_sound(self, ship) }
  }

  ship
}

// Returns the ship with new limits and a new gap, unless it already breaks them (R23).
pub fn Ship.with_limits(self, limits: Limits, gap: Gap) -> Ship {
  // It's refused exactly if the new values would put cranes too close or the ship at risk.
  spec asked = Ship { plan: Frozen.of(Plan { ..@plan.value, limits, gap }), progress: @progress }
  claim if is_in_order(@progress.active) {
    if not cranes_are_apart(asked) {
      fails Refusal.near(number, other) and is_first_near_pair(asked, number, other)
    } else if not stays_stable(asked) {
      fails Refusal.unstable(axis)
        and stability.is_first_unsafe(axis, @progress.moments, limits, under_way(asked))
    } else {
      succeeds
    }
  }

  // So it can be resent.
  claim if is_sound(self) and limits == @plan.limits and gap == @plan.gap { succeeds }

  claim if succeeds {
    result.plan.limits == limits and result.plan.gap == gap and is_limit_change(self, result)
  }

  claim if succeeds and is_sound(self) { is_sound(result) }

  ship = Ship { plan: Frozen.of(Plan { ..@plan.value, limits, gap }), progress: @progress }
  if ship.first_near_pair() is some((number, other)) { fail Refusal.near(number, other) }
  if stability.unstable_axis(@progress.moments, limits, ship.active_transfers()) is some(axis) {
    fail Refusal.unstable(axis)
  }

  ship
}

// Returns the lowest-numbered active move that's near a lower one, and the lowest that it's near.
//
// This works only because `active` is by rising move number. An active move is near itself, so
// `first_near` gives the move itself unless a lower one is near it, and the loop meets the lowest
// such move first.
fn Ship.first_near_pair(self) -> (MoveNumber, MoveNumber)? {
  claim if is_in_order(@progress.active) {
    if result is some((number, other)) {
      not cranes_are_apart(self) and is_first_near_pair(self, number, other)
    } else {
      cranes_are_apart(self)
    }
  }

  for job in @progress.active {
    if @first_near(@move(job.move)) is some(other) and other != job.move {
      return (job.move, other)
    }
  }

  none
}
