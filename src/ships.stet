// One ship's record, and the state of its moves (R5) and of the whole ship (R17). Its parts choose
// a crane's move, update the record, and define the terms that the claims use.
part choosing, ship_updates, ship_rules, proofs/ships

import bitset { BitSet }
import ./moves { Bays, Footprint, Move, MoveNumber }
import ./plans { Amendment, Plan }
import ./refusal { Refusal }
import ./stability { Axis, Limits, Moments, Transfer }
import ./values { Floor, Gap, Name, Stamp, Ticket }

// An active move.
pub data Job { move: MoveNumber, crane: Name, ticket: Ticket, floor: Floor }

// All that changes as the cranes work. A move that isn't done, active or cancelled is pending.
pub data Progress {
  done: BitSet,       // The numbers of the done moves.
  active: List<Job>,  // By rising move number, as `is_in_order` says.
  moments: Moments,
  latest_stamp: Floor,
}

pub data Ship { plan: Frozen<Plan>, progress: Progress }
  where every job in progress.active { job.move <= plan.moves.size }

pub fn Ship.new(take plan: Plan) -> Ship {
  proved require stability.is_safe(plan.start, plan.limits, [])
  proved require plan.is_playable() and every number: Int { not plan.cancelled.has(number) }
  claim is_sound(result)
  claim identical(result.plan.value, plan) and is_untouched(result.progress)

  progress = Progress { done: BitSet(), active: [], moments: plan.start, latest_stamp: 0 }
  Ship { plan: Frozen.of(plan), progress }
}

pub fn Ship.move(self, number: MoveNumber) -> Move {
  require number <= @plan.moves.size

  @plan.moves[number - 1]
}

// ## The state of each move

// Whether the plan has a move with this number that's active or pending.
pub fn Ship.has_open_move(self, number: MoveNumber) -> Bool {
  claim result == is_open(self, number)

  number <= @plan.moves.size and not @progress.done.has(number) and not @plan.cancelled.has(number)
}

pub fn Ship.has_pending_move(self, number: MoveNumber) -> Bool {
  claim result == is_pending(self, number)

  @has_open_move(number) and @progress.active.all(job => job.move != number)
}

pub fn Ship.pending_count(self) -> Int {
  @plan.moves.size - @plan.cancelled.count() - @progress.done.count() - @progress.active.size
}

// ## Status

pub type Status = complete | working | ready | stuck

pub fn Ship.status(self) -> Status {
  spec is_complete = every number in 1..=@plan.moves.size { not is_open(self, number) }
  spec is_ready = not @is_out_of_stamps()
    and any number in 1..=@plan.moves.size { can_go(self, number, moves.whole_ship) }
  claim if ways_are_clear(self) { (result is :complete) == is_complete }
  claim (result is :working) == (@progress.active.size > 0)
  claim (result is :ready) == (@progress.active.is_empty() and is_ready)

  if not @progress.active.is_empty() { return :working }
  if @first_candidate(moves.whole_ship) is none { return :complete }
  if @is_out_of_stamps() or @choose(moves.whole_ship) is none { :stuck } else { :ready }
}
