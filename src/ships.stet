// One ship's record: which of its moves may go next (R9 and R10), and how they change state (R5).
part proofs/ships

import bitset { BitSet }
import ./moves { Bays, Footprint, Move, MoveNumber }
import ./plans { Amendment, Plan }
import ./refusal { Refusal }
import ./stability { Axis, Limits, Moments, Transfer }
import ./values { Floor, Gap, Name, Stamp, Ticket }

// An active move.
pub data Job { move: MoveNumber, crane: Name, ticket: Ticket, floor: Floor }

// All that changes as the cranes work. A move that isn't done, active or cancelled is pending.
pub data Progress {
  done: BitSet,       // The numbers of the done moves.
  active: List<Job>,  // By rising move number, as `is_in_order` says.
  moments: Moments,
  latest_stamp: Floor,
}

pub data Ship { plan: Frozen<Plan>, progress: Progress }
  where every job in progress.active { job.move <= plan.moves.size }

// Why a pending move can't go.
pub type Obstacle = blocked(by: MoveNumber) | near(to: MoveNumber) | unstable(Axis)

// Whether every move is pending.
pub spec fn is_untouched(progress: Progress) -> Bool {
  progress.active.is_empty()
    and progress.latest_stamp == 0
    and every number: Int { not progress.done.has(number) }
}

pub fn Ship.new(take plan: Plan) -> Ship {
  proved require stability.is_safe(plan.start, plan.limits, [])
  proved require plan.is_playable() and every number: Int { not plan.cancelled.has(number) }
  claim is_sound(result)
  claim identical(result.plan.value, plan) and is_untouched(result.progress)

  progress = Progress { done: BitSet(), active: [], moments: plan.start, latest_stamp: 0 }
  Ship { plan: Frozen.of(plan), progress }
}

pub fn Ship.move(self, number: MoveNumber) -> Move {
  require number <= @plan.moves.size

  @plan.moves[number - 1]
}

// ## The rules, as the claims state them

// Whether a move is active or pending.
pub spec fn is_open(ship: Ship, number: Int) -> Bool {
  1 <= number <= ship.plan.moves.size
    and not ship.progress.done.has(number)
    and not ship.plan.cancelled.has(number)
}

pub spec fn is_pending(ship: Ship, number: Int) -> Bool {
  is_open(ship, number) and every job in ship.progress.active { job.move != number }
}

pub spec fn is_candidate(ship: Ship, number: Int, range: Bays) -> Bool {
  is_pending(ship, number)
    and range.low <= ship.move(number).span().low
    and ship.move(number).span().high <= range.high
}

pub spec fn blocks(ship: Ship, other: Int, number: Int) -> Bool {
  moves.blocks(ship.plan.moves, ship.progress.done, ship.plan.cancelled, other, number)
}

pub spec fn is_blocked(ship: Ship, number: Int) -> Bool {
  any other in 1..number { blocks(ship, other, number) }
}

pub spec fn are_near(ship: Ship, a: Move, b: Move) -> Bool {
  moves.distance(a.span(), b.span()) < ship.plan.gap
}

pub spec fn is_near_active(ship: Ship, move: Move) -> Bool {
  any job in ship.progress.active { are_near(ship, move, ship.move(job.move)) }
}

pub spec fn under_way(ship: Ship) -> [Transfer] {
  ship.progress.active.map(job => ship.move(job.move).transfer())
}

pub spec fn is_safe(ship: Ship, move: Move) -> Bool {
  stability.is_safe(ship.progress.moments, ship.plan.limits, under_way(ship) + [move.transfer()])
}

pub spec fn can_go(ship: Ship, number: Int, range: Bays) -> Bool {
  is_candidate(ship, number, range)
    and not is_blocked(ship, number)
    and not is_near_active(ship, ship.move(number))
    and is_safe(ship, ship.move(number))
}

// NEAR and STATUS both rely on this.
pub spec fn is_in_order(jobs: [Job]) -> Bool {
  every j in 0..jobs.size {
    every i in 0..j { jobs[i].move < jobs[j].move }
  }
}

// Whether `other` is the lowest-numbered blocker of a move that isn't done.
pub spec fn is_first_blocker(ship: Ship, number: Int, other: Int) -> Bool {
  blocks(ship, other, number) and every lower in 1..other { not blocks(ship, lower, number) }
}

// Whether `other` is the lowest-numbered active move that a move is near.
pub spec fn is_first_near(ship: Ship, move: Move, other: Int) -> Bool {
  (any job in ship.progress.active {
    job.move == other and are_near(ship, move, ship.move(job.move))
  })
    and every job in ship.progress.active {
      if job.move < other { not are_near(ship, move, ship.move(job.move)) }
    }
}

// Whether `axis` is the first one on which a move isn't safe.
pub spec fn is_first_unsafe(ship: Ship, move: Move, axis: Axis) -> Bool {
  transfers = under_way(ship) + [move.transfer()]
  stability.is_first_unsafe(axis, ship.progress.moments, ship.plan.limits, transfers)
}

// Whether WAIT should give this reason for a move (R10).
pub spec fn is_first_obstacle(ship: Ship, number: MoveNumber, obstacle: Obstacle) -> Bool {
  require number <= ship.plan.moves.size

  move = ship.move(number)
  match obstacle {
    :blocked(other) => is_first_blocker(ship, number, other)
    :near(other) => not is_blocked(ship, number) and is_first_near(ship, move, other)
    :unstable(axis) => not is_blocked(ship, number)
      and not is_near_active(ship, move)
      and is_first_unsafe(ship, move, axis)
  }
}

// Whether `number` is the lowest-numbered active move that's near a lower one, and `other` is the
// lowest that it's near (R23).
pub spec fn is_first_near_pair(ship: Ship, number: Int, other: Int) -> Bool {
  other < number
    and (any job in ship.progress.active {
      job.move == number and is_first_near(ship, ship.move(job.move), other)
    })
    and every a in ship.progress.active {
      every b in ship.progress.active {
        if b.move < a.move < number { not are_near(ship, ship.move(a.move), ship.move(b.move)) }
      }
    }
}

// ## The harm that must never happen

// However the active moves go, the ship stays within its limits.
pub spec fn stays_stable(ship: Ship) -> Bool {
  stability.is_safe(ship.progress.moments, ship.plan.limits, under_way(ship))
}

// No two cranes work closer together than the gap, so no move is held twice either.
pub spec fn cranes_are_apart(ship: Ship) -> Bool {
  every i, a in ship.progress.active {
    every j, b in ship.progress.active {
      if i != j { not are_near(ship, ship.move(a.move), ship.move(b.move)) }
    }
  }
}

// No crane holds a move that's done or cancelled, or that has an unfinished move in its way.
pub spec fn ways_are_clear(ship: Ship) -> Bool {
  every job in ship.progress.active { is_open(ship, job.move) and not is_blocked(ship, job.move) }
}

// The total effect of the done moves on one moment.
pub spec fn done_effect(plan: Plan, done: BitSet, axis: Axis) -> Int {
  range_list(0, plan.moves.size).sum(i => effect_if(done.has(i + 1), plan, i, axis))
}

// The effect of the move at this index if it counts, and otherwise 0.
pub spec fn effect_if(counts: Bool, plan: Plan, index: Int, axis: Axis) -> Int {
  if counts and plan.moves.get(index) is some(move) { moves.effect(move, axis) } else { 0 }
}

// The recorded moments are the true ones: the starting stow's, with all done moves applied (R5).
pub spec fn has_true_moments(ship: Ship) -> Bool {
  every axis: Axis {
    ship.progress.moments.on(axis)
      == ship.plan.start.on(axis) + done_effect(ship.plan.value, ship.progress.done, axis)
  }
}

// Only the plan's moves are done or cancelled, and none is both.
pub spec fn has_known_numbers(ship: Ship) -> Bool {
  every number: Int {
    (is_done, is_cancelled) = (ship.progress.done.has(number), ship.plan.cancelled.has(number))
    if is_done or is_cancelled {
      1 <= number <= ship.plan.moves.size and is_done != is_cancelled
    }
  }
}

pub spec fn is_sound(ship: Ship) -> Bool {
  stays_stable(ship)
    and has_true_moments(ship)
    and cranes_are_apart(ship)
    and ways_are_clear(ship)
    and is_in_order(ship.progress.active)
    and has_known_numbers(ship)
    and ship.plan.is_playable()
}

// ## Choosing

// Whether no stamp is past the floor that a dispatch would get, so that its move could never be
// confirmed (R25).
pub fn Ship.is_out_of_stamps(self) -> Bool {
  // NEXT's and STATUS's claims call this too, so only this claim would notice a needless refusal.
  claim result == (@progress.latest_stamp == 1_000_000_000_000)

  Stamp.of(@progress.latest_stamp + 1) is none
}

// Returns the move that a free crane with this range should get.
pub fn Ship.choose(self, range: Bays) -> MoveNumber? {
  // **P3.** It gives the lowest-numbered move that can go, and none exactly when none can.
  claim (result is none) == every number in 1..=@plan.moves.size { not can_go(self, number, range) }
  claim if result is some(chosen) {
    can_go(self, chosen, range) and every number in 1..chosen { not can_go(self, number, range) }
  }

  var unfinished = Footprint()
  for index, move in @plan.moves {
    invariant every number in 1..=index { not can_go(self, number, range) }
    invariant every later: Move {
      unfinished.overlaps(later) == any earlier in 1..=index {
        is_open(self, earlier) and moves.shares_stack_or_box(@plan.moves[earlier - 1], later)
      }
    }

    if not @is_open(index + 1) { continue }

    // An active move is near itself, so it's never chosen again.
    if range.contains(move.span())
        and not unfinished.overlaps(move)
        and @first_near(move) is none
        and @unstable_axis(move) is none {
      return index + 1
    }

    unfinished.add(move)
  }

  none
}

// Returns the lowest-numbered active move that this one is near.
fn Ship.first_near(self, move: Move) -> MoveNumber? {
  claim (result is not none) == is_near_active(self, move)
  claim if is_in_order(@progress.active) and result is some(other) {
    is_first_near(self, move, other)
  }

  span = move.span()
  @progress.active.first_where(job => span.is_near(@move(job.move).span(), @plan.gap))?.move
}

fn Ship.unstable_axis(self, move: Move) -> Axis? {
  claim (result is none) == is_safe(self, move)
  claim if result is some(axis) { is_first_unsafe(self, move, axis) }

  var transfers = @progress.active.map(job => @move(job.move).transfer())
  transfers.push(move.transfer())
  stability.unstable_axis(@progress.moments, @plan.limits, transfers)
}

// ## Waiting

// Returns the lowest-numbered pending move in the range.
pub fn Ship.first_candidate(self, range: Bays) -> MoveNumber? {
  claim (result is none)
    == every number in 1..=@plan.moves.size { not is_candidate(self, number, range) }
  claim if result is some(first) {
    is_candidate(self, first, range)
      and every number in 1..first { not is_candidate(self, number, range) }
  }

  for index, move in @plan.moves {
    if range.contains(move.span()) and @is_pending(index + 1) { return index + 1 }
  }

  none
}

pub fn Ship.is_open(self, number: MoveNumber) -> Bool {
  not @progress.done.has(number) and not @plan.cancelled.has(number)
}

pub fn Ship.is_pending(self, number: MoveNumber) -> Bool {
  @is_open(number) and @progress.active.all(job => job.move != number)
}

pub fn Ship.pending_count(self) -> Int {
  @plan.moves.size - @plan.cancelled.count() - @progress.done.count() - @progress.active.size
}

// Returns the first reason that a pending move can't go.
pub fn Ship.obstacle(self, number: MoveNumber) -> Obstacle? {
  require number <= @plan.moves.size
  claim if is_blocked(self, number) {
    result is some(:blocked(_))
  } else if is_near_active(self, @move(number)) {
    result is some(:near(_))
  } else if not is_safe(self, @move(number)) {
    result is some(:unstable(_))
  } else {
    result is none
  }

  claim if is_in_order(@progress.active) and result is some(obstacle) {
    is_first_obstacle(self, number, obstacle)
  }

  if moves.first_blocker(@plan.moves, @progress.done, @plan.cancelled, number) is some(other) {
    return :blocked(other)
  }

  if @first_near(@move(number)) is some(other) { return :near(other) }
  :unstable(try @unstable_axis(@move(number)))
}

// ## Status

pub type Status = complete | working | ready | stuck

pub fn Ship.status(self) -> Status {
  spec is_complete = every number in 1..=@plan.moves.size { not is_open(self, number) }
  spec is_ready = not @is_out_of_stamps()
    and any number in 1..=@plan.moves.size { can_go(self, number, moves.whole_ship) }
  claim if ways_are_clear(self) { (result is :complete) == is_complete }
  claim (result is :working) == (@progress.active.size > 0)
  claim (result is :ready) == (@progress.active.is_empty() and is_ready)

  if not @progress.active.is_empty() { return :working }
  if @first_candidate(moves.whole_ship) is none { return :complete }
  if @is_out_of_stamps() or @choose(moves.whole_ship) is none { :stuck } else { :ready }
}

// ## Changes

// `job` has become active, and nothing else has changed. Its floor is the latest stamp (R11).
pub spec fn is_dispatch(before: Progress, after: Progress, job: Job) -> Bool {
  job.floor == before.latest_stamp
    and identical(after, Progress { ..before, active: after.active })
    and any index, added in after.active {
      added == job and after.active.without(index) == before.active
    }
}

// The move at `index` of `active` has become done, with a stamp that's past its floor (R13).
pub spec fn is_confirmation(ship: Ship, after: Progress, index: Int, stamp: Int) -> Bool {
  before = ship.progress
  job = before.active.get(index) else return false
  transfer = ship.move(job.move).transfer()
  stamp > job.floor
    and after.active == before.active.without(index)
    and after.latest_stamp == max(before.latest_stamp, stamp)
    and (every number: Int {
      after.done.has(number) == (before.done.has(number) or number == job.move)
    })
    and every axis: Axis {
      after.moments.on(axis)
        == before.moments.on(axis) + stability.change_in(:set_down, transfer, axis)
    }
}

// The move at `index` of `active` is no longer there, and nothing else has changed (R16).
pub spec fn is_abort(before: Progress, after: Progress, index: Int) -> Bool {
  0 <= index < before.active.size
    and after.active == before.active.without(index)
    and identical(after, Progress { ..before, active: after.active })
}

// The plan has grown, or pending moves have been cancelled, and nothing else has changed (P8).
pub spec fn is_amendment(before: Ship, after: Ship) -> Bool {
  identical(after.progress, before.progress)
    and after.plan.extends(before.plan.value)
    and every number: Int {
      if after.plan.cancelled.has(number) {
        before.plan.cancelled.has(number) or is_pending(before, number)
      }
    }
}

// Nothing has changed but the limits and the gap (P12).
pub spec fn is_limit_change(before: Ship, after: Ship) -> Bool {
  identical(after.progress, before.progress) and identical(after.plan.value, Plan {
    ..before.plan.value,
    limits: after.plan.limits,
    gap: after.plan.gap,
  })
}

// Makes a move active.
pub fn Ship.dispatch(edit self, number: MoveNumber, crane: Name, ticket: Ticket) -> Job {
  require number <= @plan.moves.size
  proved require can_go(self, number, moves.whole_ship)
  claim result.move == number and result.crane == crane and result.ticket == ticket
  claim identical(@plan, old @plan) and is_dispatch(old @progress, @progress, result)
  claim if is_sound(old self) { is_sound(self) }

  job = Job { move: number, crane, ticket, floor: @progress.latest_stamp }
  index = @progress.active.count(other => other.move < number)
  proof count_finds_place(@progress.active, number)
  @progress.active.insert(index, job)

  prove @progress.active[index] == job and @progress.active.without(index) == old @progress.active
  spec before = under_way(old self)
  spec added = @move(number).transfer()
  prove under_way(self) == before[..index] + [added] + before[index..]
  proof stability.order_is_irrelevant(@progress.moments, @plan.limits, before, added, index)
  job
}

// Makes the move at this index of `active` done.
pub fn Ship.confirm(edit self, index: Size, stamp: Stamp) {
  require index < @progress.active.size
  spec floor = old @progress.active[index].floor
  claim if stamp <= floor {
    fails Refusal.early(told) and told == floor and identical(self, old self)
  } else {
    succeeds and identical(@plan, old @plan) and is_confirmation(old self, @progress, index, stamp)
  }

  claim if is_sound(old self) { is_sound(self) }

  job = @progress.active[index]
  if stamp <= job.floor { fail Refusal.early(job.floor) }

  @progress.done.add(job.move)
  @progress.moments = @progress.moments.plus(@move(job.move).transfer().change())
  @progress.latest_stamp = max(@progress.latest_stamp, stamp)
  _ = @progress.active.remove(index)

  prove if stays_stable(old self) { stays_stable(self) } by {
    stability.ending_is_safe(
      old @progress.moments,
      @progress.moments,
      @plan.limits,
      under_way(old self),
      index,
      :set_down,
    )
  }

  prove if is_sound(old self) { has_true_moments(self) } by {
    one_more_done(@plan.value, old @progress.done, @progress.done, old @progress.active[index].move)
  }
}

// Makes the move at this index of `active` pending again.
pub fn Ship.abort(edit self, index: Size) {
  require index < @progress.active.size
  claim identical(@plan, old @plan) and is_abort(old @progress, @progress, index)
  claim if is_sound(old self) { is_sound(self) }

  _ = @progress.active.remove(index)

  prove if stays_stable(old self) { stays_stable(self) } by {
    stability.ending_is_safe(
      @progress.moments,
      @progress.moments,
      @plan.limits,
      under_way(old self),
      index,
      :not_begun,
    )
  }
}

// Returns the ship with some pending moves cancelled, and new ones added (R21).
pub fn Ship.amended(self, amendment: Amendment) -> Ship {
  // The refusals come in R21's order, and the last of them is for `Plan.amended` to give.
  claim if @plan.stow is none {
    fails Refusal.no_stow
  } else if amendment.last != @plan.moves.size {
    fails Refusal.wrong_last(told) and told == @plan.moves.size
  } else if any number in amendment.cancel { not is_pending(self, number) } {
    fails Refusal.not_pending(told)
      and amendment.cancels(told)
      and not is_pending(self, told)
      and every number in amendment.cancel { number >= told or is_pending(self, number) }
  } else if @plan.amended(amendment) fails fault {
    fails told and told == fault
  } else {
    succeeds and identical(result.plan.value, @plan.amended(amendment))
  }

  claim if succeeds { identical(result.progress, @progress) }
  claim if succeeds and is_sound(self) { is_amendment(self, result) and is_sound(result) }

  last = @plan.moves.size
  if @plan.stow is none { fail Refusal.no_stow }
  if amendment.last != last { fail Refusal.wrong_last(last) }
  for number in amendment.cancel {
    if number > last or not @is_pending(number) { fail Refusal.not_pending(number) }
  }

  ship = Ship { plan: Frozen.of(@plan.amended(amendment)), progress: @progress }
  proof {
    if is_sound(self) { amendment_is_sound(self, ship) }
  }

  ship
}

// Returns the ship with new limits and a new gap, unless it already breaks them (R23).
pub fn Ship.with_limits(self, limits: Limits, gap: Gap) -> Ship {
  // It's refused exactly if the new values would put cranes too close or the ship at risk.
  spec asked = Ship { plan: Frozen.of(Plan { ..@plan.value, limits, gap }), progress: @progress }
  claim if is_in_order(@progress.active) {
    if not cranes_are_apart(asked) {
      fails Refusal.near(number, other) and is_first_near_pair(asked, number, other)
    } else if not stays_stable(asked) {
      fails Refusal.unstable(axis)
        and stability.is_first_unsafe(axis, @progress.moments, limits, under_way(asked))
    } else {
      succeeds
    }
  }

  // So it can be resent.
  claim if is_sound(self) and limits == @plan.limits and gap == @plan.gap { succeeds }

  claim if succeeds {
    result.plan.limits == limits and result.plan.gap == gap and is_limit_change(self, result)
  }

  claim if succeeds and is_sound(self) { is_sound(result) }

  ship = Ship { plan: Frozen.of(Plan { ..@plan.value, limits, gap }), progress: @progress }

  // An active move is near itself, and may be near no other.
  for job in @progress.active {
    if ship.first_near(ship.move(job.move)) is some(other) and other != job.move {
      fail Refusal.near(job.move, other)
    }
  }

  transfers = @progress.active.map(job => ship.move(job.move).transfer())
  if stability.unstable_axis(@progress.moments, limits, transfers) is some(axis) {
    fail Refusal.unstable(axis)
  }

  ship
}
