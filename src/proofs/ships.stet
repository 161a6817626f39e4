// Lemmas about a ship's record.
part of ships

// In jobs that are in order, those below a number all come first.
proof fn count_finds_place(jobs: [Job], number: Int) {
  claim if is_in_order(jobs) {
    every i, job in jobs {
      (job.move < number) == (i < jobs.count(other => other.move < number))
    }
  }

  if jobs.size > 0 { count_finds_place(jobs[..jobs.size - 1], number) }
}

proof fn one_more_done(plan: Plan, before: BitSet, after: BitSet, move: Int) {
  require 1 <= move <= plan.moves.size and not before.has(move)
  require every number: Int { after.has(number) == (before.has(number) or number == move) }
  claim every axis: Axis {
    done_effect(plan, after, axis)
      == done_effect(plan, before, axis) + moves.effect(plan.moves[move - 1], axis)
  } by {
    sum_differs_at(
      range_list(0, plan.moves.size),
      move - 1,
      i => effect_if(before.has(i + 1), plan, i, axis),
      i => effect_if(after.has(i + 1), plan, i, axis),
    )
  }
}
