// Why it's enough to test the lowest and the highest value of a moment.
part of stability

spec fn lowest_phase(transfer: Transfer, axis: Axis) -> Phase {
  (a, b) = (transfer.source.on(axis), transfer.target.on(axis))
  if a <= 0 and a <= b { :not_begun } else if b >= 0 { :lifted } else { :set_down }
}

spec fn highest_phase(transfer: Transfer, axis: Axis) -> Phase {
  (a, b) = (transfer.source.on(axis), transfer.target.on(axis))
  if a >= 0 and a >= b { :not_begun } else if b <= 0 { :lifted } else { :set_down }
}

spec fn least_total(transfers: [Transfer], axis: Axis) -> Int {
  transfers.sum(transfer => change_in(lowest_phase(transfer, axis), transfer, axis))
}

spec fn greatest_total(transfers: [Transfer], axis: Axis) -> Int {
  transfers.sum(transfer => change_in(highest_phase(transfer, axis), transfer, axis))
}

proof fn total_is_between(phases: [Phase], transfers: [Transfer], axis: Axis) {
  require phases.size == transfers.size
  claim least_total(transfers, axis) <= total_change(phases, transfers, axis)
  claim total_change(phases, transfers, axis) <= greatest_total(transfers, axis)
}

proof fn extremes_are_reached(transfers: [Transfer], axis: Axis) {
  claim total_change(transfers.map(transfer => lowest_phase(transfer, axis)), transfers, axis)
    == least_total(transfers, axis)
  claim total_change(transfers.map(transfer => highest_phase(transfer, axis)), transfers, axis)
    == greatest_total(transfers, axis)
}

proof fn extremes_decide(axis: Axis, current: Moments, limits: Limits, transfers: [Transfer]) {
  require transfers.size <= 1 << 48
  claim is_safe_on(axis, current, limits, transfers)
    == (is_within(current.on(axis) + least_total(transfers, axis), limits, axis)
      and is_within(current.on(axis) + greatest_total(transfers, axis), limits, axis))

  extremes_are_reached(transfers, axis)
  prove every phases: List<Phase> {
    if phases.size == transfers.size {
      least_total(transfers, axis)
        <= total_change(phases, transfers, axis)
        <= greatest_total(transfers, axis)
    }
  } by {
    total_is_between(phases, transfers, axis)
  }
}
