// A ship's moments (R1), and whether they stay within its limits while boxes move (R8).
part proofs/stability

import ./values { Limit, Slot, Weight }

pub data Moments { heel: Int, trim: Int, height: Int }
pub data Limits { heel: Limit, trim: Limit, height: Limit }
pub type Axis = heel | trim | height

pub const zero = Moments { heel: 0, trim: 0, height: 0 }

pub fn Moments.plus(self, other: Moments) -> Moments {
  Moments { heel: @heel + other.heel, trim: @trim + other.trim, height: @height + other.height }
}

// R1 for one box. On the quay, it has no slot.
pub spec fn moment_of(weight: Int, place: Slot?, axis: Axis) -> Int {
  slot = place else return 0
  match axis {
    :heel => weight * slot.stack.row
    :trim => weight * slot.stack.bay
    :height => weight * slot.tier
  }
}

// What a box in this slot adds to the ship's moments.
pub fn contribution(weight: Weight, slot: Slot) -> Moments {
  claim every axis: Axis { result.on(axis) == moment_of(weight, slot, axis) }

  Moments {
    heel: weight * slot.stack.row,
    trim: weight * slot.stack.bay,
    height: weight * slot.tier,
  }
}

pub fn Moments.on(self, axis: Axis) -> Int {
  match axis {
    :heel => @heel
    :trim => @trim
    :height => @height
  }
}

// ## Safety

// What a box contributes where its move begins, and where it ends. On the quay, that's zero.
pub data Transfer { source: Moments, target: Moments }

// How a finished move has changed the ship's moments.
pub fn Transfer.change(self) -> Moments {
  Moments {
    heel: @target.heel - @source.heel,
    trim: @target.trim - @source.trim,
    height: @target.height - @source.height,
  }
}

pub type Phase = not_begun | lifted | set_down

pub spec fn change_in(phase: Phase, transfer: Transfer, axis: Axis) -> Int {
  match phase {
    :not_begun => 0
    :lifted => -transfer.source.on(axis)
    :set_down => transfer.target.on(axis) - transfer.source.on(axis)
  }
}

// The two directions in which a move under way can take a moment.
pub type Side = low | high

// The phase in which a transfer has taken a moment furthest to one side.
spec fn furthest_phase(transfer: Transfer, axis: Axis, side: Side) -> Phase {
  (a, b) = (transfer.source.on(axis), transfer.target.on(axis))
  match side {
    :low => if a <= 0 and a <= b { :not_begun } else if b >= 0 { :lifted } else { :set_down }
    :high => if a >= 0 and a >= b { :not_begun } else if b <= 0 { :lifted } else { :set_down }
  }
}

// The least or the greatest change that a transfer makes in any of its phases.
pub spec fn furthest_change(transfer: Transfer, axis: Axis, side: Side) -> Int {
  claim every phase: Phase {
    change = change_in(phase, transfer, axis)
    if side is :low { result <= change } else { change <= result }
  }

  change_in(furthest_phase(transfer, axis, side), transfer, axis)
}

pub spec fn furthest_total(transfers: [Transfer], axis: Axis, side: Side) -> Int {
  transfers.sum(transfer => furthest_change(transfer, axis, side))
}

// The total change in a moment, when each transfer is in the phase at its index.
pub spec fn total_change(phases: [Phase], transfers: [Transfer], axis: Axis) -> Int {
  require phases.size == transfers.size

  range_list(0, transfers.size).sum(i => change_in(phases[i], transfers[i], axis))
}

pub spec fn is_within(moment: Int, limits: Limits, axis: Axis) -> Bool {
  match axis {
    :heel => moment.abs() <= limits.heel
    :trim => moment.abs() <= limits.trim
    :height => moment <= limits.height
  }
}

// Whether one moment is within its limit for every way of choosing the transfers' phases.
pub spec fn is_safe_on(
  axis: Axis,
  current: Moments,
  limits: Limits,
  transfers: [Transfer],
) -> Bool {
  every phases: List<Phase> {
    if phases.size == transfers.size {
      is_within(current.on(axis) + total_change(phases, transfers, axis), limits, axis)
    }
  }
}

pub spec fn is_safe(current: Moments, limits: Limits, transfers: [Transfer]) -> Bool {
  is_safe_on(:heel, current, limits, transfers)
    and is_safe_on(:trim, current, limits, transfers)
    and is_safe_on(:height, current, limits, transfers)
}

// Whether `axis` is the first of heel, trim and height that isn't safe.
pub spec fn is_first_unsafe(
  axis: Axis,
  current: Moments,
  limits: Limits,
  transfers: [Transfer],
) -> Bool {
  not is_safe_on(axis, current, limits, transfers)
    and (axis is :heel or is_safe_on(:heel, current, limits, transfers))
    and (axis is :heel | :trim or is_safe_on(:trim, current, limits, transfers))
}

// Returns the first axis on which these transfers could take the ship past its limit.
pub fn unstable_axis(current: Moments, limits: Limits, transfers: [Transfer]) -> Axis? {
  // **P2.** The transfers are allowed exactly when no choice of their phases breaks a limit.
  claim (result is none) == is_safe(current, limits, transfers)
  claim if result is some(axis) { is_first_unsafe(axis, current, limits, transfers) }

  if not stays_within(:heel, current, limits, transfers) { return :heel }
  if not stays_within(:trim, current, limits, transfers) { return :trim }
  if not stays_within(:height, current, limits, transfers) { return :height }
  none
}

fn stays_within(axis: Axis, current: Moments, limits: Limits, transfers: [Transfer]) -> Bool {
  claim result == is_safe_on(axis, current, limits, transfers)

  proof extremes_decide(axis, current, limits, transfers)

  lowest = current.on(axis) + transfers.sum(transfer => transfer.least_change(axis))
  highest = current.on(axis) + transfers.sum(transfer => transfer.greatest_change(axis))
  match axis {
    :heel => -limits.heel <= lowest and highest <= limits.heel
    :trim => -limits.trim <= lowest and highest <= limits.trim
    :height => highest <= limits.height
  }
}

fn Transfer.least_change(self, axis: Axis) -> Int {
  min(0, min(0, @target.on(axis)) - @source.on(axis))
}

fn Transfer.greatest_change(self, axis: Axis) -> Int {
  max(0, max(0, @target.on(axis)) - @source.on(axis))
}
