// Checks that a plan can still be played once it's amended (R21).
part of plans

// An amendment as the planner sent it.
pub data Amendment { last: Last, cancel: List<MoveNumber>, moves: List<MoveEntry> }
  where is_rising(cancel) and last + moves.size <= values.max_moves

pub fn is_rising(numbers: [MoveNumber]) -> Bool {
  every i in 1..numbers.size { numbers[i - 1] < numbers[i] }
}

// Returns the plan with these moves cancelled, and the new ones added.
pub fn Plan.amended(self, amendment: Amendment) -> Plan {
  require amendment.last == @moves.size

  spec script = @amended_script(amendment)
  var stow = check_stow(@starting_stow(), proof_only(script)), plan = copy self
  for number in amendment.cancel { plan.cancelled.add(number) }
  plan.play_kept_moves(edit stow)
  plan.add_moves(amendment.moves, stow, proof_only(script))
  plan
}

// Plays the moves that aren't cancelled, each of which has to come out as it did before.
fn Plan.play_kept_moves(self, edit stow: Stow) {
  for index, move in @moves {
    number = index + 1
    if @cancelled.has(number) { continue }

    (weight, route) = stow.play(@entry_of(move)) catch fault {
      fail Refusal.bad_move(number, fault)
    }

    if weight != move.weight or route != move.route { fail Refusal.bad_move(number, :changed) }
  }
}
