// Lemmas about a ship's record.
part of ships

// In jobs that are in order, those below a number all come first.
proof fn count_finds_place(jobs: [Job], number: Int) {
  claim if is_in_order(jobs) {
    every i, job in jobs {
      (job.move < number) == (i < jobs.count(other => other.move < number))
    }
  }

  if jobs.size > 0 { count_finds_place(jobs[..jobs.size - 1], number) }
}

proof fn one_more_done(plan: Plan, before: BitSet, after: BitSet, move: Int) {
  require 1 <= move <= plan.moves.size and not before.has(move)
  require every number: Int { after.has(number) == (before.has(number) or number == move) }
  claim every axis: Axis {
    done_effect(plan, after, axis)
      == done_effect(plan, before, axis) + moves.effect(plan.moves[move - 1], axis)
  } by {
    sum_differs_at(
      range_list(0, plan.moves.size),
      move - 1,
      i => effect_if(before.has(i + 1), plan, i, axis),
      i => effect_if(after.has(i + 1), plan, i, axis),
    )
  }
}

proof fn amendment_is_sound(before: Ship, after: Ship) {
  require is_sound(before) and is_amendment(before, after) and after.plan.is_playable()
  claim is_sound(after)

  prove under_way(after) == under_way(before)
  prove every axis: Axis {
    done_effect(after.plan.value, after.progress.done, axis)
      == done_effect(before.plan.value, before.progress.done, axis)
  } by {
    new_moves_add_nothing(
      before.plan.value,
      after.plan.value,
      axis,
      i => before.progress.done.has(i + 1),
      i => after.progress.done.has(i + 1),
    )
  }
}

// A total of effects stays the same when a plan grows, if none of the new moves counts.
pub proof fn new_moves_add_nothing(
  before: Plan,
  after: Plan,
  axis: Axis,
  counted: fn(Int) -> Bool,
  counts: fn(Int) -> Bool,
) {
  require before.moves.is_prefix_of(after.moves)
  require every i in 0..after.moves.size { counts(i) == (i < before.moves.size and counted(i)) }
  claim range_list(0, after.moves.size).sum(i => effect_if(counts(i), after, i, axis))
    == range_list(0, before.moves.size).sum(i => effect_if(counted(i), before, i, axis))

  sum_same(
    range_list(0, before.moves.size),
    i => effect_if(counts(i), after, i, axis),
    i => effect_if(counted(i), before, i, axis),
  )
  prove range_list(before.moves.size, after.moves.size)
      .sum(i => effect_if(counts(i), after, i, axis))
    == 0
}
