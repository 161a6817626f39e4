// Why it's enough to test the lowest and the highest value of a moment.
part of stability

// The most items that a list can hold in running code, so it rules out no caller. A list in a proof
// has no limit, and without this one the prover takes about ten times as long over these lemmas.
const max_list_size = 1 << 48

// Some choice of phases gives the furthest total, so safety covers it.
pub proof fn furthest_is_within(
  current: Moments,
  limits: Limits,
  transfers: [Transfer],
  axis: Axis,
  side: Side,
) {
  require transfers.size <= max_list_size
  claim if is_safe_on(axis, current, limits, transfers) {
    is_within(current.on(axis) + furthest_total(transfers, axis, side), limits, axis)
  }

  phases = transfers.map(transfer => furthest_phase(transfer, axis, side))
  prove total_change(phases, transfers, axis) == furthest_total(transfers, axis, side)
}

proof fn extremes_decide(axis: Axis, current: Moments, limits: Limits, transfers: [Transfer]) {
  require transfers.size <= max_list_size
  claim is_safe_on(axis, current, limits, transfers)
    == (is_within(current.on(axis) + furthest_total(transfers, axis, :low), limits, axis)
      and is_within(current.on(axis) + furthest_total(transfers, axis, :high), limits, axis))

  furthest_is_within(current, limits, transfers, axis, :low)   // The lowest value can be reached,
  furthest_is_within(current, limits, transfers, axis, :high)  // and so can the highest.

  // Every other choice of phases lies between them.
  prove every phases: List<Phase> {
    if phases.size == transfers.size {
      furthest_total(transfers, axis, :low)
        <= total_change(phases, transfers, axis)
        <= furthest_total(transfers, axis, :high)
    }
  }
}

// ## How safety carries over as moves begin and end

pub proof fn order_is_irrelevant(
  current: Moments,
  limits: Limits,
  others: [Transfer],
  added: Transfer,
  at: Int,
) {
  require 0 <= at <= others.size < max_list_size
  require is_safe(current, limits, others + [added])
  claim is_safe(current, limits, others[..at] + [added] + others[at..])

  prove every axis: Axis {
    is_safe_on(axis, current, limits, others + [added])
      == is_safe_on(axis, current, limits, others[..at] + [added] + others[at..])
  } by {
    extremes_decide(axis, current, limits, others + [added])
    extremes_decide(axis, current, limits, others[..at] + [added] + others[at..])
  }
}

// The transfer at `at` ends in `phase`, which takes the moments from `before` to `after`.
pub proof fn ending_is_safe(
  before: Moments,
  after: Moments,
  limits: Limits,
  transfers: [Transfer],
  at: Int,
  phase: Phase,
) {
  require 0 <= at < transfers.size <= max_list_size
  require is_safe(before, limits, transfers)
  require every axis: Axis {
    after.on(axis) == before.on(axis) + change_in(phase, transfers[at], axis)
  }

  claim is_safe(after, limits, transfers.without(at))

  prove every axis: Axis {
    if is_safe_on(axis, before, limits, transfers) {
      is_safe_on(axis, after, limits, transfers.without(at))
    }
  } by {
    extremes_decide(axis, before, limits, transfers)
    extremes_decide(axis, after, limits, transfers.without(at))
  }
}
