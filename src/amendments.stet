// Checks that a plan can still be played once it's amended (R21).
part of plans

// An amendment as the planner sent it.
pub data Amendment { last: Last, cancel: List<MoveNumber>, moves: List<MoveEntry> }
  where is_rising(cancel) and last + moves.size <= values.max_moves

pub fn is_rising(numbers: [MoveNumber]) -> Bool {
  every i in 1..numbers.size { numbers[i - 1] < numbers[i] }
}

// Returns the plan with these moves cancelled, and the new ones added.
pub fn Plan.amended(self, amendment: Amendment) -> Plan {
  require amendment.last == @moves.size

  // It's refused exactly if the amended plan has a bad move, and the first one is named.
  spec script = @amended_script(amendment)
  claim if @stow is not none and @is_playable() {
    if are_good_amended(script, @moves, script.moves.size) {
      succeeds
    } else {
      fails Refusal.bad_move(number, fault)
        and is_first_amended_fault(script, @moves, number, fault)
    }
  }

  claim if succeeds {
    every number: Int {
      result.cancelled.has(number) == (@cancelled.has(number) or amendment.cancels(number))
    }
  }

  claim if succeeds and @is_playable() and @can_take(amendment) {
    result.is_playable() and result.extends(self) and result.script() == script
  }

  var stow = check_stow(@starting_stow(), proof_only(script)), plan = copy self
  plan.cancelled = with_numbers(@cancelled, amendment.cancel)
  plan.play_kept_moves(edit stow, proof_only(script))
  plan.add_moves(amendment.moves, stow, proof_only(script))
  proof {
    if @is_playable() and @can_take(amendment) { script_is_kept(plan, script) }
  }

  plan
}

fn with_numbers(take set: BitSet, numbers: [MoveNumber]) -> BitSet {
  claim every n: Int {
    result.has(n) == ((old set).has(n) or any number in numbers { number == n })
  }

  for number in numbers { set.add(number) }
  set
}

// Plays the moves that aren't cancelled, each of which has to come out as it did before.
fn Plan.play_kept_moves(self, edit stow: Stow, script: ProofOnly<Script>) {
  proved require stow.is_after(script, 0)
  proved require every i in 0..@moves.size {
    script.entry(i) == if @cancelled.has(i + 1) { none } else { @entry_at(i) }
  }

  claim if succeeds {
    are_good_amended(script, @moves, @moves.size) and stow.is_after(script, @moves.size)
  } else {
    fails Refusal.bad_move(number, fault) and is_first_amended_fault(script, @moves, number, fault)
  }

  for index, move in @moves {
    invariant stow.is_after(script, index) and are_good_amended(script, @moves, index)

    number = index + 1
    if @cancelled.has(number) { continue }

    entry = @entry_of(move)
    spec before = stow
    proof fault_is_found(script, index, entry, before)
    (weight, route) = stow.play(entry) catch fault { fail Refusal.bad_move(number, fault) }

    proof play_goes_on(script, index, entry, before, stow, Move { box: move.box, weight, route })
    if weight != move.weight or route != move.route { fail Refusal.bad_move(number, :changed) }
  }
}
