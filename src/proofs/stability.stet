// Why it's enough to test the lowest and the highest value of a moment.
part of stability

spec fn lowest_phase(transfer: Transfer, axis: Axis) -> Phase {
  (a, b) = (transfer.source.on(axis), transfer.target.on(axis))
  if a <= 0 and a <= b { :not_begun } else if b >= 0 { :lifted } else { :set_down }
}

spec fn highest_phase(transfer: Transfer, axis: Axis) -> Phase {
  (a, b) = (transfer.source.on(axis), transfer.target.on(axis))
  if a >= 0 and a >= b { :not_begun } else if b <= 0 { :lifted } else { :set_down }
}

spec fn least_total(transfers: [Transfer], axis: Axis) -> Int {
  transfers.sum(transfer => change_in(lowest_phase(transfer, axis), transfer, axis))
}

spec fn greatest_total(transfers: [Transfer], axis: Axis) -> Int {
  transfers.sum(transfer => change_in(highest_phase(transfer, axis), transfer, axis))
}

proof fn extremes_are_reached(transfers: [Transfer], axis: Axis) {
  claim total_change(transfers.map(transfer => lowest_phase(transfer, axis)), transfers, axis)
    == least_total(transfers, axis)
  claim total_change(transfers.map(transfer => highest_phase(transfer, axis)), transfers, axis)
    == greatest_total(transfers, axis)
}

proof fn extremes_decide(axis: Axis, current: Moments, limits: Limits, transfers: [Transfer]) {
  require transfers.size <= 1 << 48
  claim is_safe_on(axis, current, limits, transfers)
    == (is_within(current.on(axis) + least_total(transfers, axis), limits, axis)
      and is_within(current.on(axis) + greatest_total(transfers, axis), limits, axis))

  extremes_are_reached(transfers, axis)
  prove every phases: List<Phase> {
    if phases.size == transfers.size {
      least_total(transfers, axis)
        <= total_change(phases, transfers, axis)
        <= greatest_total(transfers, axis)
    }
  }
}

pub type Side = low | high

// The least or the greatest change that a transfer makes in any of its phases.
pub spec fn furthest_change(transfer: Transfer, axis: Axis, side: Side) -> Int {
  claim every phase: Phase {
    change = change_in(phase, transfer, axis)
    if side is :low { result <= change } else { change <= result }
  }

  phase = if side is :low { lowest_phase(transfer, axis) } else { highest_phase(transfer, axis) }
  change_in(phase, transfer, axis)
}

pub proof fn furthest_is_within(
  current: Moments,
  limits: Limits,
  transfers: [Transfer],
  axis: Axis,
  side: Side,
) {
  require transfers.size <= 1 << 48 and is_safe(current, limits, transfers)
  claim is_within(
    current.on(axis) + transfers.sum(transfer => furthest_change(transfer, axis, side)),
    limits,
    axis,
  )

  extremes_decide(axis, current, limits, transfers)
}

// ## How safety carries over as moves begin and end

pub proof fn order_is_irrelevant(
  current: Moments,
  limits: Limits,
  others: [Transfer],
  added: Transfer,
  at: Int,
) {
  require 0 <= at <= others.size < 1 << 48
  require is_safe(current, limits, others + [added])
  claim is_safe(current, limits, others[..at] + [added] + others[at..])

  prove every axis: Axis {
    is_safe_on(axis, current, limits, others + [added])
      == is_safe_on(axis, current, limits, others[..at] + [added] + others[at..])
  } by {
    extremes_decide(axis, current, limits, others + [added])
    extremes_decide(axis, current, limits, others[..at] + [added] + others[at..])
  }
}

// The transfer at `at` ends in `phase`, which takes the moments from `before` to `after`.
pub proof fn ending_is_safe(
  before: Moments,
  after: Moments,
  limits: Limits,
  transfers: [Transfer],
  at: Int,
  phase: Phase,
) {
  require 0 <= at < transfers.size <= 1 << 48
  require is_safe(before, limits, transfers)
  require every axis: Axis {
    after.on(axis) == before.on(axis) + change_in(phase, transfers[at], axis)
  }

  claim is_safe(after, limits, transfers.without(at))

  prove every axis: Axis {
    if is_safe_on(axis, before, limits, transfers) {
      is_safe_on(axis, after, limits, transfers.without(at))
    }
  } by {
    extremes_decide(axis, before, limits, transfers)
    extremes_decide(axis, after, limits, transfers.without(at))
  }
}
